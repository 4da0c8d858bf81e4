// A fresh batch has 100 mg of N for each liter of water. A gram of Salt has 400 mg of Na.
// A dose of Rain is water that may go above twice the fill level.
const setup = """
  tank 10 L marked every 1 L
  syringe 10 mL marked every 1 mL
  bottle Grow
    N 50 g/L
  bottle Rain
  powder Salt
    Na 40%
  mix
    2 mL/L Grow

  """

fn plan_for(text: Str, water: Ratio? = none) -> Text {
  notebook = Notebook.read(text)
  gauge = notebook.gauge else panic("the notebook has a tank")
  plan = choose(notebook, gauge, water) else {
    return "none, {limit_in_fresh_water(notebook, gauge, water)?.element.symbol else "dry"}"
  }

  "down to {level_text(plan.drain_to)}, up to {level_text(plan.water_to)}"
}

fn level_text(level: Ratio?) -> Text { level.map(liters => liters.in_full()) else "-" }

test "a drain may leave a nutrient at its ceiling, but not a hair over" {
  (ppm, plan) = each(
    ("40", "down to -, up to -"),
    ("39.99999999999999999999999", "down to 9, up to 10"),
    ("20", "down to 5, up to 10"),
    ("19.99999999999999999999999", "down to 4, up to 10"),
    ("4", "down to 1, up to 10"),
    ("0", "down to 0, up to 10"),
  )
  shelf = each(setup, setup.cut_text("mix\n").0)
  expect plan_for("{shelf}ceiling Na {ppm} ppm\nwater 10 L\ndose 1 g Salt") == plan
}

test "water alone is enough if it can dilute what's over" {
  level = each("5", "0.001", "0")
  expect plan_for("{setup}ceiling Na 40 ppm\nwater {level} L\ndose 1 g Salt")
    == "down to -, up to 10"
}

test "a drain ends below both the present level and the fill level" {
  (level, grams, mark) = each(("5", 1, 4), ("5.5", 1, 5), ("30", 3, 9))
  expect plan_for("{setup}ceiling Na 39 ppm\ndose {level} L Rain\ndose {grams} g Salt")
    == "down to {mark}, up to 10"
}

test "a tank that's far above its fill level is left there if it works" {
  expect plan_for("{setup}dose 30 L Rain") == "down to -, up to -"
}

test "a ceiling that only cuts the dose calls for a drain too" {
  text = "{setup}ceiling N 120 ppm\nwater 10 L\ndose 20 mL Grow\nwater to 10 L"
  expect plan_for(text, Ratio(2)) == "down to -, up to -"
  expect plan_for(text, Ratio(5)) == "down to 7, up to 10"
  expect plan_for(text, Ratio(12)) == "down to 0, up to 10"
  expect plan_for(text, Ratio(13)) == "none, N"
}

test "the highest mark that works is found, though lower ones fail" {
  // A mark of Grow feeds 5 L. The room is always half a liter's worth less than what's unfed, which
  // only takes a mark off the dose when 5 L or 10 L is unfed.
  text = setup.replace("every 1 mL", "every 10 mL")
    + "ceiling N 95 ppm\nwater 10 L\ndose 19.9 mL Grow\ndose 1 g Salt\nwater to 10 L\n"
  expect plan_for(text + "ceiling Na 24 ppm") == "down to 6, up to 10"
  expect plan_for(text + "ceiling Na 20 ppm") == "down to 4, up to 10"
  expect plan_for(text + "ceiling Na 0 ppm") == "none, N"
}

test "no drain helps a tank that has dried out" {
  text = "{setup}ceiling Na 39 ppm\nwater 10 L\ndose 1 g Salt\nevaporate all\n"
  expect plan_for(text) == "none, dry"
  expect plan_for(text + "ceiling N 50 ppm") == "none, N"
  expect plan_for(text + "water 10 L") == "down to 9, up to 10"
}
