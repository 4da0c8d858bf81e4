import ./notebook { Notebook }

// A mark of A has 10 mg of N, and a mark of B has 5 mg of N and 20 mg of K.
const setup = """
  syringe 10 mL marked every 1 mL
  bottle A
    N 10 g/L
  bottle B
    N 5 g/L
    K 20 g/L
  powder Salt
    Na 40%
  mix
    4 mL/L A
    2 mL/L B
  water 10 L

  """

// Returns the marks of A and B for 10 L of water, and the ceiling that cut them.
fn dose_with(lines: Str) -> Text {
  notebook = Notebook.read(setup + lines)
  mix = notebook.mix else panic("the setup has a mix")
  dose = suggest(mix, notebook.tank, notebook.ceilings, Ratio(10))
  "{dose.marks[0]} {dose.marks[1]} {dose.portion.limit()?.element.symbol else "-"}"
}

test "a dose may reach a ceiling exactly, but not pass it by a hair" {
  expect dose_with("") == "40 20 -"
  expect dose_with("ceiling N 50 ppm") == "40 20 -"
  expect dose_with("ceiling N 49.99999999999999999999999 ppm") == "39 19 N"
}

test "the tightest ceiling cuts every part alike" {
  // A has no K, so it gets its 11th mark, which falls due before B's 6th.
  expect dose_with("ceiling N 25 ppm\nceiling K 10 ppm") == "11 5 K"
  expect dose_with("ceiling K 10 ppm\nceiling N 25 ppm") == "11 5 K"
  expect dose_with("ceiling N 25 ppm\nceiling K 20 ppm") == "20 10 N"
}

test "what's in the tank takes up room" {
  expect dose_with("ceiling K 40 ppm\ndose 15 mL B\nwater to 10 L") == "11 5 K"
}

test "there's no dose when there's no room" {
  expect dose_with("ceiling N 0 ppm") == "0 0 N"
  expect dose_with("ceiling K 40 ppm\ndose 20 mL B\nevaporate 5 L") == "0 0 K"
  expect dose_with("ceiling N 40 ppm\ndrain all") == "0 0 N"
}

test "a nutrient that the mix lacks doesn't stop it" {
  expect dose_with("ceiling Na 50 ppm\ndose 10 g Salt") == "40 20 -"
}

test "a nutrient at its ceiling only stops the marks that have it" {
  expect dose_with(each("ceiling K 0 ppm", "ceiling K 40 ppm\ndrain all")) == "1 0 K"
}

test "of two ceilings that the next larger dose would break, the first is named" {
  expect dose_with("ceiling N 14 ppm\nceiling K 10 ppm") == "11 5 N"
  expect dose_with("ceiling K 10 ppm\nceiling N 14 ppm") == "11 5 K"
}
