import ./outline { Mistake, entries }
import ./tank { Tank }

// Returns a shelf with a powder, a bottle and these concentrates.
pub fn stocked(recipes: Str) -> Shelf {
  var shelf = Shelf()
  shelf.add_labeled(entries("powder Salt\n N 10%")[0], :powder, Factors())
  shelf.add_labeled(entries("bottle Grow\n N 2%\n density 1.2 g/mL")[0], :liquid, Factors())
  for entry in entries(recipes) { shelf.add_concentrate(entry) }
  shelf
}

pub fn nitrogen_in(shelf: Shelf, dose: Str) -> Text {
  var phrase = Phrase(dose), tank = Tank()
  shelf.serving(edit phrase).pour_into(edit tank)
  tank.nutrients.of(:nitrogen).in_full()
}

pub const stock = "concentrate Part A\n 100 g Salt\n 100 mL Grow\n makes 500 mL\n"

test "a concentrate spreads its ingredients through its finished volume" {
  expect nitrogen_in(stocked(stock), "500 mL Part A") == "12400"
  expect nitrogen_in(stocked(stock), "1 mL part a") == "24.8"
}

test "a blend of liquids can make just their own volume" {
  shelf = stocked(stock + "concentrate Blend\n 60 mL Grow\n 40 mL Part A\n makes 100 mL")
  expect nitrogen_in(shelf, "100 mL Blend") == "2432"
}

test "a concentrate can be made from another" {
  shelf = stocked(stock + "concentrate Weak\n makes 1 L\n 100 mL Part A")
  expect nitrogen_in(shelf, "1 mL Weak") == "2.48"
}

test "a concentrate doesn't borrow an ingredient's density" {
  expect nitrogen_in(stocked(stock), "11 g Part A") fails Refusal {
    reason: "Part A has no density, so its weight can't be turned into a volume",
  }

  expect nitrogen_in(stocked(stock + " density 1.1 g/mL"), "11 g Part A") == "248"
}

test "a wrong recipe is refused" {
  wrong_line = each("1 tsp Salt", "1 g Pepper", "1 mL A", "makes 2 L")
  expect stocked("concentrate A\n makes 1 L\n {wrong_line}") fails Mistake { line: 3, .. }
  expect stocked("concentrate A\n 1 g Salt\n makes 1 kg") fails Mistake { line: 3, .. }

  wrong_whole =
    each("A\n 1 g Salt", "A\n makes 0 L", "A\n 2 L Grow\n makes 1 L", "SALT\n makes 1 L")
  expect stocked("concentrate {wrong_whole}") fails Mistake { line: 1, .. }
}
