// The report for --change. plan.tests has the choice of a drain.
import server/scenarios { CommandResult, run_command }
import ./helpers { batch, change_for, lines_to_log, status_for, three_bottles }
import ./main { run_with_log, with_tool }

// The mix has no Na.
const change_setup = """
  syringe 60 mL marked every 1 mL
  bottle Grow
    N 30 g/L
    K 40 g/L
  bottle Phos
    P 100 g/L
  bottle Kelp
    Na 20 g/L
  mix
    5 mL/L Grow
    0.25 mL/L Phos

  """

test "--change drains a tank that's over a ceiling, refills it and doses it" with scenarios {
  with_tool(() => {
    expect run_with_log("{batch}dose 200 mL Part B\nwater to 40 L", "- --change") == CommandResult {
      stdout: """
        The tank holds 40 L.

        Nutrient     Now  After change  Ceiling  (ppm)
        N         248.68        177.14   180.00   OVER
        P          39.28         38.85        -
        K         179.30        177.35   220.00
        Ca        251.59        164.47        -
        Mg         38.37         37.95        -
        S          38.70         38.28        -
        Fe          2.40          2.37     4.00

        Drain 30 L, down to the 10 L mark.
        Add 30 L of water, up to the 40 L mark.
        Next dose: the usual mix for 29.88 L of water.

        Part A   747 marks  (14 full syringes and 47 marks)
        Part B   747 marks  (14 full syringes and 47 marks)
        Cal-Mag   97 marks  (1 full syringe and 47 marks)

        Once it's done, add this to the log:
        drain to 10 L
        water to 40 L
        dose 149.4 mL Part A
        dose 149.4 mL Part B
        dose 19.4 mL Cal-Mag

        """,
    }
  })
}

test "--change makes room for the dose that --for asks for" with scenarios {
  with_tool(() => {
    expect run_with_log("{batch}evaporate to 25 L", "- --change --for 15L") == CommandResult {
      stdout: """
        The tank holds 25 L.

        Nutrient     Now  After change  Ceiling  (ppm)
        N         249.30        176.06   180.00   OVER
        P          62.84         44.40        -
        K         286.88        202.70   220.00   OVER
        Ca        220.41        155.59        -
        Mg         61.39         43.33        -
        S          61.92         43.75        -
        Fe          3.84          2.71     4.00

        Drain 6 L, down to the 19 L mark.
        Add 21 L of water, up to the 40 L mark.
        Next dose: the usual mix for 15 L of water.

        Part A   375 marks  (7 full syringes and 25 marks)
        Part B   375 marks  (7 full syringes and 25 marks)
        Cal-Mag   48 marks

        Once it's done, add this to the log:
        drain to 19 L
        water to 40 L
        dose 75 mL Part A
        dose 75 mL Part B
        dose 9.6 mL Cal-Mag

        """,
    }
  })
}

test "a plan makes room for the dose that a short nutrient calls for" {
  entries = "ceiling N 170 ppm\ntank 40 L marked every 1 L\n"
  log = "water 40 L\ndose 300 mL Grow\ndose 10 mL Phos"
  expect change_for(change_setup + entries + log) == """
    The tank holds 40.31 L.

    Nutrient     Now  After change  Ceiling  (ppm)
    N         223.27        169.44   170.00   OVER
    P          24.81         22.98        -
    K         297.69        225.93        -

    Drain 23.31 L, down to the 17 L mark.
    Add 23 L of water, up to the 40 L mark.
    Next dose: the usual mix for 20 L of water.

    Grow  100 marks  (1 full syringe and 40 marks)
    Phos    5 marks

    Once it's done, add this to the log:
    drain to 17 L
    water to 40 L
    dose 100 mL Grow
    dose 5 mL Phos

    """
}

test "a ceiling on a nutrient that the mix lacks can call for draining the whole tank" {
  rest = "ceiling Na 20 ppm\nwater 35 L\ndose 200 mL Kelp\ntank 10 gal marked every 2 gal"
  expect change_for(change_setup + rest) == """
    The tank holds 35.2 L.

    Nutrient     Now  After change  Ceiling  (ppm)
    N           0.00        149.01        -
    P           0.00         23.65        -
    K           0.00        198.67        -
    Na        113.64          0.00    20.00   OVER

    Drain the whole tank.
    Add 37.85 L of water, up to the 37.85 L mark.
    Next dose: the usual mix for 37.85 L of water.

    Grow  189 marks  (3 full syringes and 9 marks)
    Phos    9 marks

    Once it's done, add this to the log:
    drain all
    water to 37.85411784 L
    dose 189 mL Grow
    dose 9 mL Phos

    """
}

test "--change drains for a ceiling, with no mix and the tank entry last" with scenarios {
  with_tool(() => {
    input = """
      ceiling Na 50 ppm
      powder Salt
        Na 40%
      water 20 L
      dose 5 g Salt
      tank 20 L marked every 2 L

      """
    expect run_command("- --change", input: input) == CommandResult {
      stdout: """
        The tank holds 20 L.

        Nutrient     Now  After change  Ceiling  (ppm)
        Na        100.00         50.00    50.00   OVER

        Drain 10 L, down to the 10 L mark.
        Add 10 L of water, up to the 20 L mark.
        No dose: the notebook has no mix.

        Once it's done, add this to the log:
        drain to 10 L
        water to 20 L

        """,
    }
  })
}

test "with no mix there's still a plan, whose levels are exact in the lines to log" {
  entries = "tank 5/3 L marked every 1/3 L\nceiling Na 100 ppm\npowder Salt\n Na 40%\n"
  expect change_for(entries + "water 2 L\ndose 1 g Salt") == """
    The tank holds 2 L.

    Nutrient     Now  After change  Ceiling  (ppm)
    Na        200.00         80.00   100.00   OVER

    Drain 1.33 L, down to the 0.67 L mark.
    Add 1 L of water, up to the 1.67 L mark.
    No dose: the notebook has no mix.

    Once it's done, add this to the log:
    drain to 2/3 L
    water to 5/3 L

    """
}

test "--change only adds water if that's enough" with scenarios {
  with_tool(() => {
    expect run_with_log("{batch}evaporate to 33 L", "- --change") == CommandResult {
      stdout: """
        The tank holds 33 L.

        Nutrient     Now  After change  Ceiling  (ppm)
        N         188.87        155.82   180.00   OVER
        P          47.61         39.28        -
        K         217.34        179.30   220.00
        Ca        166.98        137.76        -
        Mg         46.51         38.37        -
        S          46.91         38.70        -
        Fe          2.91          2.40     4.00

        No drain is needed.
        Add 7 L of water, up to the 40 L mark.
        No dose: the tank is at or above the usual strength.

        Once it's done, add this to the log:
        water to 40 L

        """,
    }
  })
}

test "minor parts that aren't dosed aren't counted in a plan" {
  text =
    three_bottles.replace("1 mL/L Kelp", "10 mL/L Kelp").replace("0.1 mL/L Iron", "4 mL/L Iron")
  expect change_for(text + "tank 0.4 L marked every 0.1 L") == """
    The tank holds 0 L.

    Nutrient  Now  After change  Ceiling  (ppm)
    N           -          0.00   150.00

    No drain is needed.
    Add 0.4 L of water, up to the 0.4 L mark.
    No dose: Grow comes to less than one mark.

    Once it's done, add this to the log:
    water to 0.4 L

    """
}

test "a full tank that only needs a dose gets no water" {
  printed = change_for("{three_bottles}tank 5 L marked every 1 L\nwater 5 L")
  expect printed.contains("Now  After change  Ceiling")
  expect printed.contains("\n\nNo drain is needed.\nNext dose: the usual mix for 5 L of water.\n\n")
  expect printed.ends_with("it's done, add this to the log:\ndose 10 mL Grow\ndose 5 mL Kelp\n")
}

test "--change has nothing to do for a fresh batch" with scenarios {
  with_tool(() => {
    expect run_with_log(batch, "- --change") == CommandResult {
      stdout: """
        The tank holds 40.43 L.

        Nutrient     Now  Ceiling  (ppm)
        N         154.17   180.00
        P          38.86        -
        K         177.41   220.00
        Ca        136.30        -
        Mg         37.97        -
        S          38.29        -
        Fe          2.37     4.00

        No drain is needed.
        No dose: Part A comes to less than one mark.

        """,
    }
  })
}

// Only Boost is due a mark, and the Ca ceiling has no room for it.
const near_calcium_ceiling = """
  tank 15 L marked every 1 L
  syringe 10 mL marked every 1 mL
  ceiling Ca 80 ppm
  bottle Grow
    N 120 g/L
  bottle Boost
    Ca 20 g/L
  mix
    1 tsp/gal Grow
    4 mL/L Boost
  water 15 L
  dose 19 mL Grow
  dose 60 mL Boost

  """

test "--change doesn't drain a fresh batch for a ceiling that stops no dose" with scenarios {
  with_tool(() => {
    expect run_command("- --change", input: near_calcium_ceiling) == CommandResult {
      stdout: """
        The tank holds 15.08 L.

        Nutrient     Now  Ceiling  (ppm)
        N         151.20        -
        Ca         79.58    80.00

        No drain is needed.
        No dose: Grow comes to less than one mark.

        """,
    }
  })
}

test "--change has no plan if the dose wouldn't fit in fresh water" with scenarios {
  with_tool(() => {
    expect run_with_log(batch, "- --change --for 50L") == CommandResult {
      stdout: """
        The tank holds 40.43 L.

        Nutrient     Now  Ceiling  (ppm)
        N         154.17   180.00
        P          38.86        -
        K         177.41   220.00
        Ca        136.30        -
        Mg         37.97        -
        S          38.29        -
        Fe          2.37     4.00

        No plan: the N ceiling would cut the dose even in fresh water.

        """,
    }
  })
}

test "with no plan, the ceiling that's named is the tightest in fresh water" {
  ceilings = "ceiling Na 1 ppm\nceiling N 100 ppm\nceiling K 100 ppm\nceiling P 20 ppm\n"
  log = "tank 40 L marked every 1 L\nwater 9 L\ndose 50 mL Kelp\n" + each("", "evaporate all")
  expect change_for(change_setup + ceilings + log)
    .ends_with("OVER\n\nNo plan: the K ceiling would cut the dose even in fresh water.\n")
}

test "a tank that has dried out with too much in it has no plan" {
  text = "{three_bottles}tank 5 L marked every 1 L\ndose 16 mL Grow\nevaporate all\n"
  expect change_for(text) == """
    The tank holds 0 L.

    Nutrient  Now  Ceiling  (ppm)
    N           -   150.00   OVER

    No plan: add water first.

    """
}

test "--change has no plan for a dry tank, even after drain all" with scenarios {
  with_tool(() => {
    input = """
      tank 10 L marked every 1 L
      syringe 10 mL marked every 1 mL
      ceiling N 150 ppm
      bottle Grow
        N 50 g/L
      mix
        2 mL/L Grow
      water 10 L
      dose 40 mL Grow
      evaporate all
      drain all

      """
    expect run_command("- --change", input: input) == CommandResult {
      stdout: """
        The tank holds 0 L.

        Nutrient  Now  Ceiling  (ppm)
        N           -   150.00   OVER

        No plan: add water first.

        """,
    }
  })
}

// Returns the nutrients with their figures in this column, except those that there's none of.
fn figures_in(printed: Str, column: Size) -> List<Text> {
  rows = printed.split_text("\n\n").list()[1].lines()
  rows[1..].filter_map(row => {
    cells = row.words().list()
    if cells[column] == "0.00" { none } else { "{cells[0]} {cells[column]}" }
  })
}

type TankMarks = Int where 1 <= it <= 12
type Level = Int where 1 <= it <= 60

test "a plan's lines are accepted, give its figures and leave nothing OVER" (
  marks: TankMarks,
  liters: Level,
  grow: u8,
  kelp: u8,
  sodium: u8,
) {
  unit = each("0 L", "0/3 L", "/7 gal", " tsp")
  text = "{change_setup}tank {marks}{unit} marked every 1{unit}\n"
    + "ceiling N 160 ppm\nceiling Na {sodium} ppm\n"
    + "bottle Rain\ndose {liters} L Rain\ndose {grow} mL Grow\ndose {kelp} mL Kelp\n"
  planned = change_for(text)
  logged = lines_to_log(planned)
  printed = status_for(text + logged)
  expect figures_in(printed, 1) == figures_in(planned, if logged.is_empty() { 1 } else { 2 })
  expect not printed.contains("OVER")
}
