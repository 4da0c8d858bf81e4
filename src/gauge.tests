import ./notebook { Notebook }
import ./outline { Mistake }

fn gauge_in(text: Str) -> Text {
  gauge = Notebook.read(text).gauge else return "none"
  "{gauge.fill_level().in_full()} L at mark {gauge.fill_mark}"
}

test "a tank has from 1 to 1,000 marks, in any units of volume" {
  expect gauge_in("water 40 L") == "none"
  expect gauge_in("tank 40 L marked every 1 L") == "40 L at mark 40"
  expect gauge_in("Tank 40L Marked Every 40L") == "40 L at mark 1"
  expect gauge_in("tank 40 L marked every 40 mL") == "40 L at mark 1000"
  expect gauge_in("tank 2/3 L marked every 1/3 L") == "2/3 L at mark 2"
  expect gauge_in("tank 10 gal marked every 1 qt") == "37.85411784 L at mark 40"
}

test "any other tank is a mistake in its line" {
  wrong = each(
    "tank 40 L marked every 3 L",
    "tank 40 L marked every 1 gal",
    "tank 40 L marked every 80 L",
    "tank 40.00000000000000000000001 L marked every 1 L",
    "tank 1001 L marked every 1 L",
    "tank 18446744073709551615 L marked every 1 L",
    "tank 18446744073709551617 L marked every 1 L",
    "tank 0 L marked every 1 L",
    "tank 40 L marked every 0 L",
    "tank 0 L marked every 0 L",
    "tank 40 kg marked every 1 L",
    "tank 40 L marked every 1 kg",
    "tank 40 L marked every 1 L or so",
    "tank 40 L",
    "tank",
    "  tank 40 L marked every 1 L",
    "2027-01-01 tank 40 L marked every 1 L",
  )
  expect gauge_in("water 1 L\n{wrong}\nwater 1 L") fails Mistake { line: 2, .. }
}

test "a second tank is refused, even if it's the same" {
  entry = "tank 40 L marked every 1 L\n"
  expect gauge_in("{entry}water 1 L\n{entry}") fails Mistake { line: 3, .. }
}
