// The report for --change. plan.tests has the choice of a drain.
import server/scenarios { CommandResult, run_command }
import ./main { with_tool }

test "--change drains for a ceiling, with no mix and the tank entry last" with scenarios {
  with_tool(() => {
    input = """
      ceiling Na 50 ppm
      powder Salt
        Na 40%
      water 20 L
      dose 5 g Salt
      tank 20 L marked every 2 L

      """
    expect run_command("- --change", input: input) == CommandResult {
      stdout: """
        The tank holds 20 L.

        Nutrient     Now  After change  Ceiling  (ppm)
        Na        100.00         50.00    50.00   OVER

        Drain 10 L, down to the 10 L mark.
        Add 10 L of water, up to the 20 L mark.
        No dose: the notebook has no mix.

        Once it's done, add this to the log:
        drain to 10 L
        water to 20 L

        """,
    }
  })
}

test "--change has no plan for a dry tank, even after drain all" with scenarios {
  with_tool(() => {
    input = """
      tank 10 L marked every 1 L
      syringe 10 mL marked every 1 mL
      ceiling N 150 ppm
      bottle Grow
        N 50 g/L
      mix
        2 mL/L Grow
      water 10 L
      dose 40 mL Grow
      evaporate all
      drain all

      """
    expect run_command("- --change", input: input) == CommandResult {
      stdout: """
        The tank holds 0 L.

        Nutrient  Now  Ceiling  (ppm)
        N           -   150.00   OVER

        No plan: add water first.

        """,
    }
  })
}
