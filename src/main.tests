// These tests run the real main on a simulated machine.
import server/scenarios { CommandResult, run_command, write_file }

fn with_tool(scene: fn()) { scenarios.run(main, autostart: false, scene) }

test "concentrations are printed in ppm" with scenarios {
  with_tool(() => {
    write_file("tank", "powder Salt\n N 10%\n Mo 0.0001%\nwater 30 L\ndose 40 g Salt\n")
    expect run_command("tank") == CommandResult {
      stdout: """
        The tank holds 30 L.

        Nutrient     Now  Ceiling  (ppm)
        N         133.33        -
        Mo         <0.01        -

        """,
    }
  })
}

test "a nutrient is marked when it's over its ceiling, and not when it's at it" with scenarios {
  with_tool(() => {
    ceilings = "oxide K2O is 0.83 K\nceiling N 100 ppm\nceiling K2O 100 mg/L\nceiling Na 0 ppm\n"
    log = "powder Salt\n N 10%\n K 10%\nwater 40 L\ndose 40 g Salt"
    expect run_command("-", input: ceilings + log).stdout == """
      The tank holds 40 L.

      Nutrient     Now  Ceiling  (ppm)
      N         100.00   100.00
      K         100.00    83.00  OVER
      Na          0.00     0.00

      """
  })
}

test "a mistake prints its line, and no results" with scenarios {
  with_tool(() => {
    expect run_command("-", input: "bottle Grow\n N 2%\nwater 30 L\ndose 2 tsp Grow")
      == CommandResult {
        exit_code: 1,
        stderr: "lettuce: line 4: Grow has no density, so its volume can't be turned into a weight\n",
      }
  })
}

test "a notebook that can't be read" with scenarios {
  with_tool(() => {
    expect run_command("x")
      == CommandResult { exit_code: 2, stderr: "lettuce: \"x\": no such file or folder\n" }
    write_file("x", [u8(0xff), 0xfe])
    expect run_command("x")
      == CommandResult { exit_code: 2, stderr: "lettuce: the notebook isn't UTF-8 text\n" }
  })
}
