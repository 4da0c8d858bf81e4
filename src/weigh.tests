// The weights that --weigh shows.
import server/scenarios { CommandResult, run_command }
import ./helpers { batch, refilled_batch, sample_with_log, status_for, three_bottles, with_density }
import ./main { with_tool }

// The sample notebook with another log, and a density for each of its concentrates.
fn with_densities(log: Str, part_a: Str = "1.12 g/mL", part_b: Str = "1.07 g/mL") -> Text {
  with_density(with_density(sample_with_log(log), "Part A", part_a), "Part B", part_b)
}

test "--weigh shows what each part of a fresh batch weighs" with scenarios {
  with_tool(() => {
    expect run_command("- --weigh", input: with_densities("water 40 L")) == CommandResult {
      stdout: """
        The tank holds 40 L.

        Nutrient   Now  After dose  Ceiling  (ppm)
        N         0.00      154.17   180.00
        P         0.00       38.86        -
        K         0.00      177.41   220.00
        Ca        0.00      136.30        -
        Mg        0.00       37.97        -
        S         0.00       38.29        -
        Fe        0.00        2.37     4.00

        Next dose: the usual mix for 40 L of water.

        Part A   1000 marks  224.0 g  (20 full syringes)
        Part B   1000 marks  214.0 g  (20 full syringes)
        Cal-Mag   130 marks   29.9 g  (2 full syringes and 30 marks)

        Once it's in the tank, add this to the log:
        dose 200 mL Part A
        dose 200 mL Part B
        dose 26 mL Cal-Mag

        """,
    }
  })
}

test "a weight is rounded down, and only shown with --weigh" with scenarios {
  with_tool(() => {
    input = with_densities(refilled_batch)
    expect run_command("- --weigh", input: input) == CommandResult {
      stdout: """
        The tank holds 40 L.

        Nutrient     Now  After dose  Ceiling  (ppm)
        N         117.27      154.11   180.00
        P          29.56       38.85        -
        K         134.95      177.35   220.00
        Ca        103.68      136.24        -
        Mg         28.88       37.95        -
        S          29.13       38.28        -
        Fe          1.81        2.37     4.00

        Next dose: the usual mix for 9.58 L of water.

        Part A   239 marks  53.5 g  (4 full syringes and 39 marks)
        Part B   239 marks  51.1 g  (4 full syringes and 39 marks)
        Cal-Mag   31 marks   7.1 g

        Once it's in the tank, add this to the log:
        dose 47.8 mL Part A
        dose 47.8 mL Part B
        dose 6.2 mL Cal-Mag

        """,
    }

    expect run_command("-", input: input) == CommandResult {
      stdout: """
        The tank holds 40 L.

        Nutrient     Now  After dose  Ceiling  (ppm)
        N         117.27      154.11   180.00
        P          29.56       38.85        -
        K         134.95      177.35   220.00
        Ca        103.68      136.24        -
        Mg         28.88       37.95        -
        S          29.13       38.28        -
        Fe          1.81        2.37     4.00

        Next dose: the usual mix for 9.58 L of water.

        Part A   239 marks  (4 full syringes and 39 marks)
        Part B   239 marks  (4 full syringes and 39 marks)
        Cal-Mag   31 marks

        Once it's in the tank, add this to the log:
        dose 47.8 mL Part A
        dose 47.8 mL Part B
        dose 6.2 mL Cal-Mag

        """,
    }
  })
}

test "a dose that a ceiling cuts is weighed as cut, by densities in any units" with scenarios {
  with_tool(() => {
    input = with_densities(refilled_batch, "5.5 g/tsp", "9 lb/gal")
    expect run_command("- --for 20L --weigh", input: input) == CommandResult {
      stdout: """
        The tank holds 40 L.

        Nutrient     Now  After dose  Ceiling  (ppm)
        N         117.27      179.11   180.00
        P          29.56       45.16        -
        K         134.95      206.15   220.00
        Ca        103.68      158.33        -
        Mg         28.88       44.10        -
        S          29.13       44.49        -
        Fe          1.81        2.76     4.00

        Next dose: the usual mix for 16.08 L of water.
        The N ceiling cuts it down from 20 L.

        Part A   402 marks  89.7 g  (8 full syringes and 2 marks)
        Part B   402 marks  86.7 g  (8 full syringes and 2 marks)
        Cal-Mag   52 marks  11.9 g  (1 full syringe and 2 marks)

        Once it's in the tank, add this to the log:
        dose 80.4 mL Part A
        dose 80.4 mL Part B
        dose 10.4 mL Cal-Mag

        """,
    }
  })
}

test "--weigh weighs a plan's dose, whichever option comes first" with scenarios {
  with_tool(() => {
    input = with_densities("{batch}dose 200 mL Part B\nwater to 40 L")
    args = each("- --weigh --change", "--change --weigh -")
    expect run_command(args, input: input) == CommandResult {
      stdout: """
        The tank holds 40 L.

        Nutrient     Now  After change  Ceiling  (ppm)
        N         248.68        177.14   180.00   OVER
        P          39.28         38.85        -
        K         179.30        177.35   220.00
        Ca        251.59        164.47        -
        Mg         38.37         37.95        -
        S          38.70         38.28        -
        Fe          2.40          2.37     4.00

        Drain 30 L, down to the 10 L mark.
        Add 30 L of water, up to the 40 L mark.
        Next dose: the usual mix for 29.88 L of water.

        Part A   747 marks  167.3 g  (14 full syringes and 47 marks)
        Part B   747 marks  159.8 g  (14 full syringes and 47 marks)
        Cal-Mag   97 marks   22.3 g  (1 full syringe and 47 marks)

        Once it's done, add this to the log:
        drain to 10 L
        water to 40 L
        dose 149.4 mL Part A
        dose 149.4 mL Part B
        dose 19.4 mL Cal-Mag

        """,
    }
  })
}

test "0 marks weigh 0.0 g" with scenarios {
  with_tool(() => {
    expect run_command("- --weigh --for 0.2L", input: with_densities("water 40 L"))
      == CommandResult {
        stdout: """
          The tank holds 40 L.

          Nutrient   Now  After dose  Ceiling  (ppm)
          N         0.00        0.70   180.00
          P         0.00        0.20        -
          K         0.00        0.90   220.00
          Ca        0.00        0.57        -
          Mg        0.00        0.15        -
          S         0.00        0.19        -
          Fe        0.00        0.01     4.00

          Next dose: the usual mix for 0.2 L of water.

          Part A   5 marks  1.1 g
          Part B   5 marks  1.0 g
          Cal-Mag  0 marks  0.0 g  (too little for this syringe)

          Once it's in the tank, add this to the log:
          dose 1 mL Part A
          dose 1 mL Part B

          """,
      }
  })
}

test "marks that weigh less than a tenth of a gram aren't shown as nothing" with scenarios {
  with_tool(() => {
    input = with_densities("water 40 L").replace("10 mL marked every 0.2", "1 mL marked every 0.01")
    expect run_command("- --weigh --for 0.1L", input: input) == CommandResult {
      stdout: """
        The tank holds 40 L.

        Nutrient   Now  After dose  Ceiling  (ppm)
        N         0.00        0.39   180.00
        P         0.00        0.10        -
        K         0.00        0.45   220.00
        Ca        0.00        0.34        -
        Mg        0.00        0.09        -
        S         0.00        0.10        -
        Fe        0.00        0.01     4.00

        Next dose: the usual mix for 0.1 L of water.

        Part A   50 marks   0.5 g
        Part B   50 marks   0.5 g
        Cal-Mag   6 marks  <0.1 g

        Once it's in the tank, add this to the log:
        dose 0.5 mL Part A
        dose 0.5 mL Part B
        dose 0.06 mL Cal-Mag

        """,
    }
  })
}

test "a weight is exact at the edge of a tenth, and in grams however large" {
  (liters, density, cells) = each(
    ("1", "0.99999999999999999999", "1 mark  <0.1 g"),
    ("1", "1", "1 mark  0.1 g"),
    ("3", "2/3", "3 marks  0.2 g"),
    ("10", "0.99999999999999999999", "10 marks  0.9 g"),
    ("20000", "1.15", "20000 marks  2300.0 g"),
    ("100000000000000000001", "1", "100000000000000000001 marks  10000000000000000000.1 g"),
  )
  text = "syringe 10 mL marked every 0.1 mL\nbottle A\n density {density} g/mL\n N 1 g/L\n"
    + "mix\n 0.1 mL/L A\nwater {liters} L"
  expect status_for(text, weigh: true).contains("\nA  {cells}")
}

test "a part with no density gets no weight, and the others still do" {
  text = three_bottles.replace("bottle Kelp\n", "bottle Kelp\n  density 1.05 g/mL\n") + "water 5 L"
  expect status_for(text, weigh: true) == """
    The tank holds 5 L.

    Nutrient   Now  After dose  Ceiling  (ppm)
    N         0.00       99.70   150.00

    Next dose: the usual mix for 5 L of water.

    Grow  10 marks  no density  (1 full syringe)
    Iron   0 marks       0.0 g  (too little for this syringe)
    Kelp   5 marks       5.2 g  (lists no nutrients, so none are counted)

    Once it's in the tank, add this to the log:
    dose 10 mL Grow
    dose 5 mL Kelp

    """
}

test "a concentrate isn't weighed by its ingredient's density" with scenarios {
  with_tool(() => {
    input = """
      syringe 10 mL marked every 1 mL
      bottle Grow
        density 1.25 g/mL
        N 4%
      concentrate Weak
        500 mL Grow
        makes 1 L
      mix
        1 mL/L Grow
        2 mL/L Weak
      water 15 L

      """
    expect run_command("- --weigh", input: input) == CommandResult {
      stdout: """
        The tank holds 15 L.

        Nutrient   Now  After dose  Ceiling  (ppm)
        N         0.00       99.70        -

        Next dose: the usual mix for 15 L of water.

        Grow  15 marks      18.7 g  (1 full syringe and 5 marks)
        Weak  30 marks  no density  (3 full syringes)

        Once it's in the tank, add this to the log:
        dose 15 mL Grow
        dose 30 mL Weak

        """,
    }
  })
}

test "with no dose there's nothing to weigh" with scenarios {
  with_tool(() => {
    expect run_command("- --weigh", input: with_densities("{batch}dose 200 mL Part B"))
      == CommandResult {
        stdout: """
          The tank holds 40.63 L.

          Nutrient     Now  Ceiling  (ppm)
          N         244.85   180.00   OVER
          P          38.67        -
          K         176.54   220.00
          Ca        247.71        -
          Mg         37.78        -
          S          38.10        -
          Fe          2.36     4.00

          No dose: the N ceiling leaves too little room.

          """,
      }
  })
}
