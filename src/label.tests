import ./helpers { tank_after }
import ./notebook { Notebook }
import ./outline { Mistake, entries }
import ./product { Form }

fn factors_of(definitions: [Str]) -> Factors {
  var factors = Factors()
  for definition in definitions {
    var phrase = Phrase(definition)
    factors.define(edit phrase)
  }

  factors
}

pub fn labeled(lines: [Str], form: Form = :liquid) -> Product {
  var product = Product("Grow", form)
  details = entries("bottle Grow\n " + lines.join("\n "))[0].details
  read_label(edit product, details, factors_of(["P2O5 is 0.4364 P", "SO3 is 0.4 S"]))
  product
}

pub fn milligrams(product: Product, amount: Str, element: Element) -> Text {
  var phrase = Phrase(amount)
  product.nutrients_in(phrase.amount()).of(element).in_full()
}

test "a label by weight" {
  product = labeled([each("N 4%", "n 4 % w/w", "N 20 ppm at 0.5 g/L")])
  expect milligrams(product, "10 g", :nitrogen) == "400"
  expect milligrams(product, "10 mL", :nitrogen) fails Refusal { .. }
}

test "a label by volume" {
  product = labeled([each("Ca 3.84% w/v", "Ca 38.4 g/L", "Ca 50 ppm at 1 tsp/gal")])
  expect milligrams(product, "10 mL", :calcium) == "384"
  expect milligrams(product, "10 g", :calcium) fails Refusal { .. }
}

test "a density can come after the nutrients" {
  expect milligrams(labeled(["N 2%", "density 6 g/tsp"]), "1 tbsp", :nitrogen) == "360"
}

test "a wrong line is refused" {
  wrong = each(
    "K2O 38%",
    "Nitrogen 4%",
    "P2O5 18%",
    "N 93%",
    "N 4",
    "N 4 ppm",
    "N 4 ppm at 0 mL/L",
    "N 4 mL/L",
    "N 4% v/v",
    "density 0 g/mL",
    "density 1.2",
    "density 1 mL/mL",
  )
  expect labeled(["P 8%", wrong]) fails Mistake { line: 3, .. }
  expect labeled(["density 1 g/mL", "density 2 g/mL"]) fails Mistake { line: 3, .. }
}

test "an oxide counts as its element" {
  expect milligrams(labeled(["P2O5 18%"]), "1 g", :phosphorus) == "78.552"
  expect milligrams(labeled(["SO3 225%"]), "1 g", :sulfur) == "900"

  by_volume = labeled([each("SO3 5% w/v", "SO3 50 g/L", "SO3 100 ppm at 2 mL/L")])
  expect milligrams(by_volume, "1 mL", :sulfur) == "20"
}

test "a wrong factor is refused" {
  wrong = each("P2O5 is 2.29 P", "P2O5 is 0 P", "P is 0.5 P", "P2O5 is 0.4 Q", "k2o is 0.8 K")
  expect factors_of(["K2O is 0.83 K", wrong]) fails Refusal { .. }
}

test "an oxide's factor can't name another element" {
  expect factors_of(["K2O is 0.83 P"]) fails Refusal { reason: "K2O is an oxide of K, not of P" }
}

test "an oxide only ever counts as its own element" (own: Element, other: Element) {
  formula = own.symbol + each("O", "O2", "O3", "2O", "2O5", "205", "₂O₅")
  written = each(formula, formula.lower_ascii(), formula.upper_ascii())
  rest = "powder X\n {written} 10%\ndose 1 g X"
  tank = Notebook.read("oxide {written} is 0.5 {own.symbol}\n{rest}").tank
  expect tank.nutrients.of(own).in_full() == "50"
  if other == own { return }
  expect Notebook.read("oxide {written} is 0.5 {other.symbol}") fails Mistake { line: 1, .. }
}

test "a factor for anything but a plain oxide is taken as it's written" {
  (name, symbol) = each(("potash", "K"), ("K2SO4", "S"), ("NaNO3", "N"), ("B12", "Co"))
  expect tank_after("oxide {name} is 0.1 {symbol}") == "40 L, 4000 mg"
}
