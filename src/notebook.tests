import server/scenarios { CommandResult, run_command }
import ./helpers { tank_after }
import ./main { with_tool }
import ./nutrients { Element }
import ./outline { Mistake }

test "each way to write an event" {
  expect tank_after(each("water 10 L", "Water to 50L", "2027-01-02 water 10 L")) == "50 L, 4000 mg"
  expect tank_after(each("evaporate 10 L", "evaporate to 30 L")) == "30 L, 4000 mg"
  expect tank_after(each("drain 10 L", "9999-12-31 drain to 30 L")) == "30 L, 3000 mg"
  expect tank_after(each("drain all", "drain to 0 L")) == "0 L, 0 mg"
  expect tank_after("evaporate all") == "0 L, 4000 mg"
}

test "draining a tank that has dried out leaves its salts" {
  expect tank_after("evaporate all\ndrain all\nwater 1 L") == "1 L, 4000 mg"
}

test "topping up to a mark needs no line for the evaporation before it" {
  expect tank_after("water to 39 L") == tank_after("evaporate to 35 L\nwater 4 L")
}

test "a top-up may name exactly half of the level, but not a hair less" {
  expect tank_after("water to 20 L") == "20 L, 4000 mg"
  low = each("19.99999999999999999999999 L", "40 mL", "0 L")
  expect tank_after("water to {low}") fails Mistake { line: 5, .. }
  expect tank_after("drain to 4 L\nwater to 4 L") == "4 L, 400 mg"
}

test "only a dry tank can be topped up to nothing" {
  expect tank_after("evaporate all\nwater to 0 L") == "0 L, 4000 mg"
  expect tank_after("evaporate to 0.001 mL\nwater to 0 L") fails Mistake { line: 6, .. }
}

test "a wrong line is refused by its number" {
  wrong = each(
    "drain 41 L",
    "drain to 41 L",
    "evaporate to 41 L",
    "water 1 kg",
    "water -1 L",
    "flush",
    "dose 1 tsp Salt",
    "dose 1 g Pepper",
    "dose 1 g",
    "2027-01-01 water 1 L",
    "2027-02-30 water 1 L",
    "  water 1 L",
    "bottle",
  )
  expect tank_after(wrong) fails Mistake { line: 5, .. }
}

test "a date can't go backward, even past an undated line" with scenarios {
  with_tool(() => {
    input = "2027-01-05 water 40 L\nevaporate 2 L\n2027-01-04 water to 40 L\n"
    expect run_command("-", input: input) == CommandResult {
      exit_code: 1,
      stderr: "lettuce: line 3: the log has to be in order, but 2027-01-04 is below 2027-01-05\n",
    }
  })
}

test "a ceiling that couldn't be applied is refused" {
  wrong = each("Nitrogen 200 ppm", "P2O5 100 ppm", "K 200", "K 2%", "n 150 ppm")
  expect tank_after("ceiling N 200 ppm\nceiling {wrong}") fails Mistake { line: 6, .. }
}

test "a dose counts the same however its product is labeled and measured" {
  (kind, level) = each(("bottle", "40.01"), ("powder", "40"))
  label = each("2%", "2.5% w/v", "25 g/L", "50 ppm at 2 mL/L", "60 ppm at 3 g/L")
  amount = each("10 mL", "12.5 g")
  expect tank_after("{kind} Grow\n N {label}\n density 1.25 g/mL\ndose {amount} Grow")
    == "{level} L, 4250 mg"
}

test "with no density, a dose has to be measured as its label is written" {
  kind = each("bottle", "powder")
  (label, same_way, other_way) = each(("2%", "12.5 g", "10 mL"), ("25 g/L", "10 mL", "12.5 g"))
  shelf = "bottle Other\n density 1 g/mL\n{kind} Grow\n N {label}\n"
  level = if kind == "bottle" and same_way == "10 mL" { "40.01" } else { "40" }
  expect tank_after("{shelf}dose {same_way} Grow") == "{level} L, 4250 mg"
  expect tank_after("{shelf}dose {other_way} Grow") fails Mistake { line: 9, .. }
}

test "a spoon of a powder with no density is refused" with scenarios {
  with_tool(() => {
    input = "powder Epsom salt\n  Mg 9.8%\nwater 40 L\ndose 1 tsp Epsom salt\n"
    expect run_command("-", input: input) == CommandResult {
      exit_code: 1,
      stderr: "lettuce: line 4: Epsom salt has no density, so its volume can't be turned into a weight\n",
    }
  })
}

test "an oxide only ever counts as its own element" (own: Element, other: Element) {
  formula = own.symbol + each("O", "O2", "O3", "2O", "2O5", "205", "₂O₅")
  written = each(formula, formula.lower_ascii(), formula.upper_ascii())
  rest = "powder X\n {written} 10%\ndose 1 g X"
  tank = Notebook.read("oxide {written} is 0.5 {own.symbol}\n{rest}").tank
  expect tank.nutrients.of(own).in_full() == "50"
  if other == own { return }
  expect Notebook.read("oxide {written} is 0.5 {other.symbol}") fails Mistake { line: 1, .. }
}

test "a factor for anything but a plain oxide is taken as it's written" {
  (name, symbol) = each(("potash", "K"), ("K2SO4", "S"), ("NaNO3", "N"), ("B12", "Co"))
  expect tank_after("oxide {name} is 0.1 {symbol}") == "40 L, 4000 mg"
}

test "a line under a commented-out heading is named in its turn, ahead of what its entry lacks" {
  expect tank_after("concentrate A\n 1 g Salt\n# mix well\n makes 1 L") fails Mistake {
    line: 8,
    ..,
  }

  expect tank_after("bottle A\n# bottle B\n N 1%\nflush") fails Mistake { line: 7, .. }
  expect tank_after("flush\nbottle A\n# bottle B\n N 1%") fails Mistake { line: 5, .. }
  expect tank_after("bottle A\n N 1\n# bottle B\n N 1%") fails Mistake { line: 6, .. }
}
