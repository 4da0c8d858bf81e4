import server/scenarios { CommandResult, run_command }
import ./main { with_tool }
import ./nutrients { Element }
import ./outline { Mistake }

// These four lines leave 40 L with 100 ppm of nitrogen.
const fed = "powder Salt\n N 10%\nwater 40 L\n2027-01-02 dose 40 g Salt\n"

fn after(log: Str) -> Text {
  tank = Notebook.read(fed + log).tank
  "{tank.liters.in_full()} L, {tank.nutrients.of(:nitrogen).in_full()} mg"
}

test "each way to write an event" {
  expect after(each("water 10 L", "Water to 50L", "2027-01-02 water 10 L")) == "50 L, 4000 mg"
  expect after(each("evaporate 10 L", "evaporate to 30 L")) == "30 L, 4000 mg"
  expect after(each("drain 10 L", "9999-12-31 drain to 30 L")) == "30 L, 3000 mg"
  expect after(each("drain all", "drain to 0 L")) == "0 L, 0 mg"
  expect after("evaporate all") == "0 L, 4000 mg"
}

test "draining a tank that has dried out leaves its salts" {
  expect after("evaporate all\ndrain all\nwater 1 L") == "1 L, 4000 mg"
}

test "topping up to a mark needs no line for the evaporation before it" {
  expect after("water to 39 L") == after("evaporate to 35 L\nwater 4 L")
}

test "a top-up may name exactly half of the level, but not a hair less" {
  expect after("water to 20 L") == "20 L, 4000 mg"
  low = each("19.99999999999999999999999 L", "40 mL", "0 L")
  expect after("water to {low}") fails Mistake { line: 5, .. }
  expect after("drain to 4 L\nwater to 4 L") == "4 L, 400 mg"
}

test "only a dry tank can be topped up to nothing" {
  expect after("evaporate all\nwater to 0 L") == "0 L, 4000 mg"
  expect after("evaporate to 0.001 mL\nwater to 0 L") fails Mistake { line: 6, .. }
}

test "a wrong line is refused by its number" {
  wrong = each(
    "drain 41 L",
    "drain to 41 L",
    "evaporate to 41 L",
    "water 1 kg",
    "water -1 L",
    "flush",
    "dose 1 tsp Salt",
    "dose 1 g Pepper",
    "dose 1 g",
    "2027-01-01 water 1 L",
    "2027-02-30 water 1 L",
    "  water 1 L",
    "bottle",
  )
  expect after(wrong) fails Mistake { line: 5, .. }
}

test "a date can't go backward, even past an undated line" with scenarios {
  with_tool(() => {
    input = "2027-01-05 water 40 L\nevaporate 2 L\n2027-01-04 water to 40 L\n"
    expect run_command("-", input: input) == CommandResult {
      exit_code: 1,
      stderr: "lettuce: line 3: the log has to be in order, but 2027-01-04 is below 2027-01-05\n",
    }
  })
}

test "a ceiling that couldn't be applied is refused" {
  wrong = each("Nitrogen 200 ppm", "P2O5 100 ppm", "K 200", "K 2%", "n 150 ppm")
  expect after("ceiling N 200 ppm\nceiling {wrong}") fails Mistake { line: 6, .. }
}

test "a dose counts the same however its product is labeled and measured" {
  (kind, level) = each(("bottle", "40.01"), ("powder", "40"))
  label = each("2%", "2.5% w/v", "25 g/L", "50 ppm at 2 mL/L", "60 ppm at 3 g/L")
  amount = each("10 mL", "12.5 g")
  expect after("{kind} Grow\n N {label}\n density 1.25 g/mL\ndose {amount} Grow")
    == "{level} L, 4250 mg"
}

test "with no density, a dose has to be measured as its label is written" {
  kind = each("bottle", "powder")
  (label, same_way, other_way) = each(("2%", "12.5 g", "10 mL"), ("25 g/L", "10 mL", "12.5 g"))
  shelf = "bottle Other\n density 1 g/mL\n{kind} Grow\n N {label}\n"
  level = if kind == "bottle" and same_way == "10 mL" { "40.01" } else { "40" }
  expect after("{shelf}dose {same_way} Grow") == "{level} L, 4250 mg"
  expect after("{shelf}dose {other_way} Grow") fails Mistake { line: 9, .. }
}

test "a spoon of a powder with no density is refused" with scenarios {
  with_tool(() => {
    input = "powder Epsom salt\n  Mg 9.8%\nwater 40 L\ndose 1 tsp Epsom salt\n"
    expect run_command("-", input: input) == CommandResult {
      exit_code: 1,
      stderr: "lettuce: line 4: Epsom salt has no density, so its volume can't be turned into a weight\n",
    }
  })
}

// This runs from a fluffy powder to well past the heaviest salt.
type RealGramsPerLiter = Int where 30 <= it <= 10_000

test "a real density is accepted, and one that's 1,000 times off isn't" (grams: RealGramsPerLiter) {
  product =
    each("bottle X\n N 1%", "bottle X\n Mo 1 mg/L", "powder X\n N 1%", "concentrate X\n makes 1 L")
  (right, wrong) = each(
    ("{grams}/1000 g/mL", "{grams}/1000 g/L"),
    ("{grams}/200 g per 5 mL", "{grams}/200 mg per 5 mL"),
    ("{grams} g/L", "{grams} kg/L"),
    ("{grams} mg/mL", "{grams} g/mL"),
  )
  if product.starts_with("powder") or 500 <= grams <= 2500 {
    expect after("{product}\n density {right}") == "40 L, 4000 mg"
  }

  expect after("{product}\n density {wrong}") fails Mistake { line: 7, .. }
}

test "with no density, a volume still can't hold more than any could" (grams: RealGramsPerLiter) {
  product = each("bottle X\n N {grams} g per 1", "concentrate X\n {grams * 10} g Salt\n makes 1")
  if grams <= 2500 { expect after("{product} L") == "40 L, 4000 mg" }
  expect after("{product} mL") fails Mistake { .. }
}

test "an oxide only ever counts as its own element" (own: Element, other: Element) {
  formula = own.symbol + each("O", "O2", "O3", "2O", "2O5", "205", "₂O₅")
  written = each(formula, formula.lower_ascii(), formula.upper_ascii())
  rest = "powder X\n {written} 10%\ndose 1 g X"
  tank = Notebook.read("oxide {written} is 0.5 {own.symbol}\n{rest}").tank
  expect tank.nutrients.of(own).in_full() == "50"
  if other == own { return }
  expect Notebook.read("oxide {written} is 0.5 {other.symbol}") fails Mistake { line: 1, .. }
}

test "a factor for anything but a plain oxide is taken as it's written" {
  (name, symbol) = each(("potash", "K"), ("K2SO4", "S"), ("NaNO3", "N"), ("B12", "Co"))
  expect after("oxide {name} is 0.1 {symbol}") == "40 L, 4000 mg"
}

test "a line under a commented-out heading is named in its turn, ahead of what its entry lacks" {
  expect after("concentrate A\n 1 g Salt\n# mix well\n makes 1 L") fails Mistake { line: 8, .. }
  expect after("bottle A\n# bottle B\n N 1%\nflush") fails Mistake { line: 7, .. }
  expect after("flush\nbottle A\n# bottle B\n N 1%") fails Mistake { line: 5, .. }
  expect after("bottle A\n N 1\n# bottle B\n N 1%") fails Mistake { line: 6, .. }
}

test "a liquid's density is accepted just if it's from 0.5 to 2.5 g/mL" (drawn: RealGramsPerLiter) {
  grams = each(drawn, 499, 500, 2500, 2501)
  product = each("bottle X\n N 1%", "bottle X\n Mo 1 mg/L", "concentrate X\n makes 1 L")
  density = each("{grams}/1000 g/mL", "{grams}/200 g per 5 mL", "{grams} g/L", "{grams} mg/mL")
  if 500 <= grams <= 2500 {
    expect after("{product}\n density {density}") == "40 L, 4000 mg"
  } else {
    expect after("{product}\n density {density}") fails Mistake { line: 7, .. }
  }
}

test "only a powder's nutrients may add up to more than 2.5 g/mL" (drawn: RealGramsPerLiter) {
  grams = each(drawn, 2500, 2501)
  rest = grams - 10
  label = " K 10 g/L\n N " + each("{rest} g/L", "{rest}/10% w/v", "{rest} ppm at 1 mL/L")
  expect after("powder X\n{label}") == "40 L, 4000 mg"

  (liquid, line) =
    each(("bottle X\n{label}", 7), ("concentrate X\n {10 * grams} g Salt\n makes 1 L", 5))
  if grams <= 2500 {
    expect after(liquid) == "40 L, 4000 mg"
  } else {
    expect after(liquid) fails mistake and mistake.line == line
  }
}
