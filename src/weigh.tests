// The weights that --weigh shows.
import server/scenarios { CommandResult, run_command }
import ./main { with_tool }

test "a concentrate isn't weighed by its ingredient's density" with scenarios {
  with_tool(() => {
    input = """
      syringe 10 mL marked every 1 mL
      bottle Grow
        density 1.25 g/mL
        N 4%
      concentrate Weak
        500 mL Grow
        makes 1 L
      mix
        1 mL/L Grow
        2 mL/L Weak
      water 15 L

      """
    expect run_command("- --weigh", input: input) == CommandResult {
      stdout: """
        The tank holds 15 L.

        Nutrient   Now  After dose  Ceiling  (ppm)
        N         0.00       99.70        -

        Next dose: the usual mix for 15 L of water.

        Grow  15 marks      18.7 g  (1 full syringe and 5 marks)
        Weak  30 marks  no density  (3 full syringes)

        Once it's in the tank, add this to the log:
        dose 15 mL Grow
        dose 30 mL Weak

        """,
    }
  })
}
