import ./notebook { Notebook }
import ./outline { Mistake }

// This is eight lines long.
const supplies = """
  syringe 10 mL marked every 0.5 mL
  bottle Grow
    N 1%
    density 1.25 g/mL
  bottle Bloom
    P 2%
  powder Salt
    N 10%

  """

fn mix_of(text: Str) -> Mix { Notebook.read(text).mix else panic("the test has a mix") }

fn unfed_after(log: Str) -> Text {
  text = "{supplies}mix\n 10 mL/L Grow\nwater 40 L\n{log}"
  mix_of(text).unfed_liters(Notebook.read(text).tank).in_full()
}

test "a rate in any unit becomes marks" {
  mix = mix_of("{supplies}mix\n {each("10 mL/L", "7.68 tsp/gal", "25 g per 2 L")} Grow")
  expect mix.parts[0].marks_per_liter.in_full() == "20"
  expect mix.per_liter().of(:nitrogen).in_full() == "125"
}

test "a mark has a weight only by its product's own density, and not an ingredient's" {
  recipe = " 1 L Grow\n makes 1 L\n"
  concentrates = "concentrate Thick\n density 1.5 g/mL\n{recipe}concentrate Thin\n{recipe}"
  mix = mix_of("{supplies}{concentrates}mix\n 1 g/L Grow\n 1 mL/L Thick\n 1 mL/L Thin")
  expect mix.parts.map(part => part.mark_weight?.in_full() else "-") == ["625", "750", "-"]
}

test "water that replaces a drain is unfed, and water that replaces evaporation isn't" {
  expect unfed_after("") == "40"
  expect unfed_after("dose 400 mL Grow") == "0"
  expect unfed_after("dose 400 mL Grow\ndrain 10 L\nwater 10 L") == "10"
  expect unfed_after("dose 400 mL Grow\nevaporate 10 L\nwater {each(0, 10)} L") == "0"
}

test "the mix's nutrients count wherever they came from, and others don't" {
  expect unfed_after("dose 25 g Salt") == "19.8"
  expect unfed_after("dose 900 g Bloom") == "40"
}

test "a mix that can't be measured is refused" {
  wrong = each("1 g/L Salt", "1 g/L Bloom", "1 mL/L Bloom", "1 mL/L grow", "1 mL Grow", "1 mL/L X")
  expect mix_of("{supplies}mix\n 1 mL/L Grow\n {wrong}") fails Mistake { line: 11, .. }
  expect mix_of("{supplies}mix\n 0 mL/L Grow") fails Mistake { line: 10, .. }
  expect mix_of("{supplies}mix") fails Mistake { line: 9, reason: "this mix supplies no nutrients" }
  expect mix_of("{supplies}mix\n 1 mL/L Grow\nmix\n 2 mL/L Grow") fails Mistake { line: 11, .. }
  expect mix_of("bottle A\n N 1 g/L\nmix\n 1 mL/L A") fails Mistake { line: 3, .. }
}

test "a wrong syringe is refused" {
  (capacity, mark) = each(("0 mL", "1 mL"), ("1 mL", "0 mL"), ("1 mL", "0.3 mL"), ("2 g", "1 g"))
  expect Notebook.read("syringe {capacity} marked every {mark}") fails Mistake { line: 1, .. }
  expect Notebook.read("{supplies}syringe 1 mL marked every 1 mL") fails Mistake { line: 9, .. }
}

test "any nutrient of the mix counts toward the tank's strength" {
  symbol = each(Element.all).symbol
  text = "{supplies}bottle One\n {symbol} 5 g/L\nmix\n 10 mL/L One\nwater 40 L\ndose 300 mL One"
  expect mix_of(text).unfed_liters(Notebook.read(text).tank).in_full() == "10"
}

test "a short nutrient is rounded to the marks of its main source, or the first of a tie" {
  // A mark of Fine feeds 3 L, and one of Coarse 4 L. At 12 g/L, Coarse supplies as much as Fine.
  (fine, coarse) = (" 1/3 mL/L Fine\n", " 1/4 mL/L Coarse\n")
  (grams, parts, liters) = each(
    (11, coarse + fine, "9"),
    (12, fine + coarse, "9"),
    (12, coarse + fine, "8"),
    (13, fine + coarse, "8"),
  )
  symbol = each("N", "P", "K")
  text = "syringe 1 mL marked every 1 mL\nbottle Fine\n {symbol} 9 g/L\n"
    + "bottle Coarse\n {symbol} {grams} g/L\nbottle Mag\n Mg 50 g/L\npowder Epsom\n Mg 10%\n"
    + "mix\n 1 mL/L Mag\n{parts}water 11 L\ndose 100 g Epsom"
  expect mix_of(text).unfed_liters(Notebook.read(text).tank).in_full() == liters
}

test "only N, P and K call for a dose by themselves" {
  symbol = each(Element.all).symbol
  other = if symbol == "Mg" { "S" } else { "Mg" }
  text = "{supplies}bottle Two\n {symbol} 5 g/L\n {other} 5 g/L\npowder Extra\n {other} 10%\n"
    + "mix\n 10 mL/L Two\nwater 40 L\ndose 100 g Extra"
  expect mix_of(text).unfed_liters(Notebook.read(text).tank).in_full()
    == if symbol is "N" | "P" | "K" { "40" } else { "0" }
}
