// These tests run the real main on a simulated machine.
import server/scenarios { CommandResult, run_command, write_file }
import ./helpers { batch, sample, sample_tank, sample_with_log }

// The tests of each subject use this too, to try that subject through the whole command.
pub fn with_tool(scene: fn()) { scenarios.run(main, autostart: false, scene) }

pub fn run_with_log(log: Str, args: Str = "-") -> CommandResult {
  run_command(args, input: sample_with_log(log))
}

test "concentrations are printed in ppm" with scenarios {
  with_tool(() => {
    write_file("tank", "powder Salt\n N 10%\n Mo 0.0001%\nwater 30 L\ndose 40 g Salt\n")
    expect run_command("tank") == CommandResult {
      stdout: """
        The tank holds 30 L.

        Nutrient     Now  Ceiling  (ppm)
        N         133.33        -
        Mo         <0.01        -

        No dose: the notebook has no mix.

        """,
    }
  })
}

test "a nutrient is marked when it's over its ceiling, and not when it's at it" with scenarios {
  with_tool(() => {
    ceilings = "oxide K2O is 0.83 K\nceiling N 100 ppm\nceiling K2O 100 mg/L\nceiling Na 0 ppm\n"
    log = "powder Salt\n N 10%\n K 10%\nwater 40 L\ndose 40 g Salt"
    expect run_command("-", input: ceilings + log).stdout == """
      The tank holds 40 L.

      Nutrient     Now  Ceiling  (ppm)
      N         100.00   100.00
      K         100.00    83.00   OVER
      Na          0.00     0.00

      No dose: the notebook has no mix.

      """
  })
}

test "a mistake prints its line, and no results" with scenarios {
  with_tool(() => {
    expect run_command("-", input: "bottle Grow\n N 2%\nwater 30 L\ndose 2 tsp Grow")
      == CommandResult {
        exit_code: 1,
        stderr: "lettuce: line 4: Grow has no density, so its volume can't be turned into a weight\n",
      }
  })
}

test "a notebook that can't be read" with scenarios {
  with_tool(() => {
    expect run_command("x")
      == CommandResult { exit_code: 2, stderr: "lettuce: \"x\": no such file or folder\n" }
    write_file("x", [u8(0xff), 0xfe])
    expect run_command("x")
      == CommandResult { exit_code: 2, stderr: "lettuce: the notebook isn't UTF-8 text\n" }
  })
}

test "the sample notebook" with scenarios {
  with_tool(() => {
    write_file("tank", sample)
    expect run_command("tank").stdout == """
      The tank holds 40 L.

      Nutrient     Now  After dose  Ceiling  (ppm)
      N         113.13      154.08   180.00
      P          28.66       39.00        -
      K         130.84      178.03   220.00
      Ca         99.61      135.77        -
      Mg         27.66       37.72        -
      S          28.24       38.43        -
      Fe          1.75        2.38     4.00

      Next dose: the usual mix for 10.64 L of water.

      Part A   266 marks  (5 full syringes and 16 marks)
      Part B   266 marks  (5 full syringes and 16 marks)
      Cal-Mag   34 marks

      Once it's in the tank, add this to the log:
      dose 53.2 mL Part A
      dose 53.2 mL Part B
      dose 6.8 mL Cal-Mag

      """
  })
}

test "a notebook in teaspoons and oxides gets a dose in marks" with scenarios {
  with_tool(() => {
    input = """
      syringe 10 mL marked every 0.5 mL
      oxide K2O is 0.83 K
      ceiling K2O 100 ppm
      bottle Grow
        N 50 ppm at 1 tsp/gal
        K2O 75 ppm at 1 tsp/gal
      mix
        2 tsp/gal Grow
      2027-01-01 water 40 L
      2027-01-01 dose 50 mL Grow
      2027-01-05 evaporate to 36 L
      2027-01-05 drain 9 L
      2027-01-05 water to 40 L

      """
    write_file("tank.txt", input)
    expect run_command("tank.txt") == CommandResult {
      stdout: """
        The tank holds 40 L.

        Nutrient    Now  After dose  Ceiling  (ppm)
        N         36.00       66.19        -
        K         44.82       82.40    83.00

        Next dose: the usual mix for 12.1 L of water.
        The K ceiling cuts it down from 25.56 L.

        Grow  63 marks  (3 full syringes and 3 marks)

        Once it's in the tank, add this to the log:
        dose 31.5 mL Grow

        """,
    }
  })
}

test "--for chooses the water to feed, and a ceiling still cuts it" with scenarios {
  with_tool(() => {
    write_file("tank", sample)
    expect run_command("tank --for 4L").stdout.contains("dose 20 mL Part A\n")
    expect run_command("tank --for 10gal").stdout
      .contains("17.16 L of water.\nThe N ceiling cuts it down from 37.85 L.\n")
    expect run_command("tank --for 5g") == CommandResult {
      exit_code: 2,
      stderr: "lettuce: --for: expected a volume, but found a weight\n",
    }

    for wrong in ["5", "0L", "5L5"] { expect run_command("tank --for {wrong}").exit_code == 2 }
  })
}

test "--change needs a tank entry, but a mistake is reported first" with scenarios {
  with_tool(() => {
    without = sample_with_log(batch).replace(sample_tank, "")
    expect run_command("- --change", input: without) == CommandResult {
      exit_code: 2,
      stderr: "lettuce: --change needs an entry in the notebook such as "
        + "\"tank 40 L marked every 1 L\"\n",
    }

    expect run_command("- --change", input: without + "water 1 g") == CommandResult {
      exit_code: 1,
      stderr: "lettuce: line 49: expected a volume, but found a weight\n",
    }
  })
}
