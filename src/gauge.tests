import server/scenarios { CommandResult, run_command }
import ./helpers { bare_sample, batch, sample, sample_tank, status_for, with_line }
import ./main { with_tool }
import ./notebook { Notebook }
import ./outline { Mistake }

fn gauge_in(text: Str) -> Text {
  gauge = Notebook.read(text).gauge else return "none"
  "{gauge.fill_level().in_full()} L at mark {gauge.fill_mark}"
}

test "a tank has from 1 to 1,000 marks, in any units of volume" {
  expect gauge_in("water 40 L") == "none"
  expect gauge_in("tank 40 L marked every 1 L") == "40 L at mark 40"
  expect gauge_in("Tank 40L Marked Every 40L") == "40 L at mark 1"
  expect gauge_in("tank 40 L marked every 40 mL") == "40 L at mark 1000"
  expect gauge_in("tank 2/3 L marked every 1/3 L") == "2/3 L at mark 2"
  expect gauge_in("tank 10 gal marked every 1 qt") == "37.85411784 L at mark 40"
}

test "any other tank is a mistake in its line" {
  wrong = each(
    "tank 40 L marked every 3 L",
    "tank 40 L marked every 1 gal",
    "tank 40 L marked every 80 L",
    "tank 40.00000000000000000000001 L marked every 1 L",
    "tank 1001 L marked every 1 L",
    "tank 18446744073709551615 L marked every 1 L",
    "tank 18446744073709551617 L marked every 1 L",
    "tank 0 L marked every 1 L",
    "tank 40 L marked every 0 L",
    "tank 0 L marked every 0 L",
    "tank 40 kg marked every 1 L",
    "tank 40 L marked every 1 kg",
    "tank 40 L marked every 1 L or so",
    "tank 40 L",
    "tank",
    "  tank 40 L marked every 1 L",
    "2027-01-01 tank 40 L marked every 1 L",
  )
  expect gauge_in("water 1 L\n{wrong}\nwater 1 L") fails Mistake { line: 2, .. }
}

test "a second tank is refused, even if it's the same" {
  entry = "tank 40 L marked every 1 L\n"
  expect gauge_in("{entry}water 1 L\n{entry}") fails Mistake { line: 3, .. }
}

type Liters = Int where 0 <= it <= 25
type Rise = water(Liters) | water_to(Liters) | dose(Liters)

test "the first water above twice the fill level is refused, wherever the tank entry is" (
  rises: List<Rise>,
) {
  var lines: List<Text> = ["bottle Rain"], level = 0
  var first_over: Int? = none
  for rise in rises {
    :water(liters) | :water_to(liters) | :dose(liters) = rise
    level += liters
    if level > 20 and rise is not :dose(_) and first_over is none { first_over = lines.size }
    lines.push(match rise {
      :water(_) => "water {liters} L"
      :water_to(_) => "2027-01-07 water to {level} L"
      :dose(_) => "dose {liters} L Rain"
    })
  }

  at = each(0..=lines.size)
  lines.insert(at, "tank 10 L marked every 2 L")
  if first_over is some(over) {
    expect Notebook.read(lines.join("\n")) fails mistake
      and mistake.line == over + if at <= over { 2 } else { 1 }
  } else {
    expect Notebook.read(lines.join("\n")).tank.liters.in_full() == "{level}"
  }
}

test "water may leave twice the fill level, but not a hair more, even if it adds nothing" {
  entry = "\nTANK 10 gal marked every 1 gal"
  expect gauge_in(each("water 20 gal", "water to 80 qt") + entry) == "37.85411784 L at mark 10"
  wrong = each("water 0 L", "water to 20.00000000000000000000001 gal")
  expect gauge_in("bottle Rain\ndose 21 gal Rain\n{wrong}{entry}") fails Mistake { line: 3, .. }
}

test "a top-up to 400 L, typed for 40 L, is refused" with scenarios {
  with_tool(() => {
    expect run_command("-", input: bare_sample("{batch}water to 400 L\n{sample_tank}"))
      == CommandResult {
        exit_code: 1,
        stderr: "lettuce: line 38: this leaves 400 L in the tank, which is more than twice its "
          + "fill level of 40 L\n",
      }
  })
}

test "too much water is named in its turn among other mistakes" {
  entry = "tank 40 L marked every 1 L"
  expect gauge_in("water to 400 L\nwater to 40 L\n{entry}") fails Mistake { line: 1, .. }
  expect gauge_in("flush\nwater to 400 L\n{entry}") fails Mistake { line: 1, .. }
  expect gauge_in("water to 400 L\n{entry} or so") fails Mistake { line: 2, .. }
  expect gauge_in("water 40 L\n{entry}\ntank 4 L marked every 1 L") fails Mistake { line: 3, .. }
}

test "a faulty tank entry sets no limit on the water above it" with scenarios {
  with_tool(() => {
    input = "water to 400 L\ndrain 5 L\ntank 40 L marked every 3 L\n"
    expect run_command("-", input: input) == CommandResult {
      exit_code: 1,
      stderr: "lettuce: line 3: the fill level has to be a whole number of marks, from 1 to 1,000\n",
    }
  })
}

test "a tank entry changes no report, wherever it stands, if the water is within its limit" {
  without = sample.replace(sample_tank, "")
  lines = without.lines()
  at = each(0..=lines.size)
  if lines.get(at) is some(line) and line.starts_with(" ") { return }
  expect status_for(with_line(without, "tank 20 L marked every 1 L", at)) == status_for(without)
}
