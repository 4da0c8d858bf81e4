// How much water a dose feeds, by the total of the mix's nutrients or by N, P or K alone.
import server/scenarios { CommandResult }
import ./helpers { MarksPerLiter, batch, lines_to_log, status_for }
import ./main { run_with_log, with_tool }
import ./notebook { Notebook }
import ./nutrients { Element }
import ./ratio { Ratio }

fn unfed_after(log: Str) -> Text {
  text = "{supplies}mix\n 10 mL/L Grow\nwater 40 L\n{log}"
  mix_of(text).unfed_liters(Notebook.read(text).tank).in_full()
}

test "water that replaces a drain is unfed, and water that replaces evaporation isn't" {
  expect unfed_after("") == "40"
  expect unfed_after("dose 400 mL Grow") == "0"
  expect unfed_after("dose 400 mL Grow\ndrain 10 L\nwater 10 L") == "10"
  expect unfed_after("dose 400 mL Grow\nevaporate 10 L\nwater {each(0, 10)} L") == "0"
}

test "the mix's nutrients count wherever they came from, and others don't" {
  expect unfed_after("dose 25 g Salt") == "19.8"
  expect unfed_after("dose 900 g Bloom") == "40"
}

test "any nutrient of the mix counts toward the tank's strength" {
  symbol = each(Element.all).symbol
  text = "{supplies}bottle One\n {symbol} 5 g/L\nmix\n 10 mL/L One\nwater 40 L\ndose 300 mL One"
  expect mix_of(text).unfed_liters(Notebook.read(text).tank).in_full() == "10"
}

test "only N, P and K call for a dose by themselves" {
  symbol = each(Element.all).symbol
  other = if symbol == "Mg" { "S" } else { "Mg" }
  text = "{supplies}bottle Two\n {symbol} 5 g/L\n {other} 5 g/L\npowder Extra\n {other} 10%\n"
    + "mix\n 10 mL/L Two\nwater 40 L\ndose 100 g Extra"
  expect mix_of(text).unfed_liters(Notebook.read(text).tank).in_full()
    == if symbol is "N" | "P" | "K" { "40" } else { "0" }
}

test "a short nutrient is rounded to the marks of its main source, or the first of a tie" {
  // A mark of Fine feeds 3 L, and one of Coarse 4 L. At 12 g/L, Coarse supplies as much as Fine.
  (fine, coarse) = (" 1/3 mL/L Fine\n", " 1/4 mL/L Coarse\n")
  (grams, parts, liters) = each(
    (11, coarse + fine, "9"),
    (12, fine + coarse, "9"),
    (12, coarse + fine, "8"),
    (13, fine + coarse, "8"),
  )
  symbol = each("N", "P", "K")
  text = "syringe 1 mL marked every 1 mL\nbottle Fine\n {symbol} 9 g/L\n"
    + "bottle Coarse\n {symbol} {grams} g/L\nbottle Mag\n Mg 50 g/L\npowder Epsom\n Mg 10%\n"
    + "mix\n 1 mL/L Mag\n{parts}water 11 L\ndose 100 g Epsom"
  expect mix_of(text).unfed_liters(Notebook.read(text).tank).in_full() == liters
}

// All of the P comes from Phos, which has one mark for every 4 L.
const coarse_setup = """
  syringe 60 mL marked every 1 mL
  bottle Grow
    N 30 g/L
    K 40 g/L
  bottle Phos
    P 100 g/L
  bottle Silica
    Si 20 g/L
  mix
    5 mL/L Grow
    0.25 mL/L Phos
    1 mL/L Silica

  """

test "a nutrient other than N, P or K counts only through the total" {
  log = "water 40 L\ndose 200 mL Grow\ndose 10 mL Phos"
  expect status_for(coarse_setup + log) == """
    The tank holds 40.21 L.

    Nutrient     Now  After dose  Ceiling  (ppm)
    N         149.22      155.89        -
    P          24.87       24.86        -
    K         198.96      207.86        -
    Si          0.00        0.50        -

    Next dose: the usual mix for 2 L of water.

    Grow    9 marks
    Phos    0 marks  (too little for this syringe)
    Silica   1 mark

    Once it's in the tank, add this to the log:
    dose 9 mL Grow
    dose 1 mL Silica

    """
}

test "3 L short of P is nothing, if a mark of its part feeds 4 L" {
  log = "water 43 L\ndose 220 mL Grow\ndose 10 mL Phos\ndose 44 mL Silica"
  expect status_for(coarse_setup + log) == """
    The tank holds 43.27 L.

    Nutrient     Now  Ceiling  (ppm)
    N         152.52        -
    P          23.11        -
    K         203.36        -
    Si         20.34        -

    No dose: the tank is at or above the usual strength.

    """
}

test "5 L short of P is 4 L, if a mark of its part feeds 4 L" {
  log = "water 45 L\ndose 230 mL Grow\ndose 10 mL Phos\ndose 46 mL Silica"
  expect status_for(coarse_setup + log) == """
    The tank holds 45.29 L.

    Nutrient     Now  After dose  Ceiling  (ppm)
    N         152.36      165.52        -
    P          22.08       24.28        -
    K         203.15      220.70        -
    Si         20.32       22.07        -

    Next dose: the usual mix for 4 L of water.

    Grow    20 marks
    Phos      1 mark
    Silica   4 marks

    Once it's in the tank, add this to the log:
    dose 20 mL Grow
    dose 1 mL Phos
    dose 4 mL Silica

    """
}

test "a part that's hard to measure doesn't have her overfeed the others week after week" {
  var text = coarse_setup + "water 40 L\n"
  drained = each(1, 3, 5, 7)
  for _ in 0..20 {
    printed = status_for(text)
    text.add(lines_to_log(printed))

    // A fresh batch has 149 ppm of N, and the 4 L that a mark of Phos feeds adds 15.
    expect Notebook.read(text).tank.ppm(:nitrogen) is some(ppm) and ppm.at_most(Ratio(164))
    text.add("drain {drained} L\nwater to 40 L\n")
  }
}

test "plain water with a supplement in it gets the whole mix" with scenarios {
  with_tool(() => {
    expect run_with_log("water 40 L\ndose 110 g Epsom salt") == CommandResult {
      stdout: """
        The tank holds 40 L.

        Nutrient     Now  After dose  Ceiling  (ppm)
        N           0.00      154.17   180.00
        P           0.00       38.86        -
        K           0.00      177.41   220.00
        Ca          0.00      136.30        -
        Mg        269.50      304.63        -
        S         354.75      389.30        -
        Fe          0.00        2.37     4.00

        Next dose: the usual mix for 40 L of water.

        Part A   1000 marks  (20 full syringes)
        Part B   1000 marks  (20 full syringes)
        Cal-Mag   130 marks  (2 full syringes and 30 marks)

        Once it's in the tank, add this to the log:
        dose 200 mL Part A
        dose 200 mL Part B
        dose 26 mL Cal-Mag

        """,
    }
  })
}

test "water that replaces a drain is fed in spite of a supplement" with scenarios {
  with_tool(() => {
    expect run_with_log("{batch}drain 10 L\nwater to 40 L\ndose 20 g Epsom salt") == CommandResult {
      stdout: """
        The tank holds 40 L.

        Nutrient     Now  After dose  Ceiling  (ppm)
        N         117.27      154.11   180.00
        P          29.56       38.85        -
        K         134.95      177.35   220.00
        Ca        103.68      136.24        -
        Mg         77.88       86.82        -
        S          93.63      102.62        -
        Fe          1.81        2.37     4.00

        Next dose: the usual mix for 9.56 L of water.

        Part A   239 marks  (4 full syringes and 39 marks)
        Part B   239 marks  (4 full syringes and 39 marks)
        Cal-Mag   31 marks

        Once it's in the tank, add this to the log:
        dose 47.8 mL Part A
        dose 47.8 mL Part B
        dose 6.2 mL Cal-Mag

        """,
    }
  })
}

type Drained = Int where 1 <= it <= 40

test "what a drain took of N, P and K is put back, whatever else is plentiful" (
  rates: [MarksPerLiter; 4],
  drained: Drained,
  plentiful: Element,
  grams: u8,
) {
  // Each of N, P and K has a part of its own, and so does the plentiful nutrient.
  var symbols: List<Text> = ["N", "P", "K"]
  _ = symbols.push_unique(plentiful.symbol)
  var bottles = "", parts = "", doses = "", ml_per_liter = 1000
  for at, symbol in symbols {
    bottles.add("bottle Part {symbol}\n {symbol} 10 g/L\n")
    parts.add(" {rates[at]} mL/L Part {symbol}\n")
    doses.add("dose {40 * rates[at]} mL Part {symbol}\n")
    ml_per_liter += rates[at]
  }

  text = "syringe 10 mL marked every 1 mL\n{bottles}mix\n{parts}water 40 L\n{doses}"
    + "drain {drained * ml_per_liter} mL\nwater {drained} L\n"
    + "powder Supplement\n {plentiful.symbol} 10%\ndose {grams} g Supplement"
  printed = status_for(text)
  for at, symbol in symbols {
    expect printed.contains("\ndose {drained * rates[at]} mL Part {symbol}\n")
  }
}
