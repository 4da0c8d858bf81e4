// What the lines of the log do to the tank.
import server/scenarios { CommandResult, run_command }
import ./helpers { batch, tank_after }
import ./main { run_with_log, with_tool }
import ./outline { Mistake }

test "each way to write an event" {
  expect tank_after(each("water 10 L", "Water to 50L", "2027-01-02 water 10 L")) == "50 L, 4000 mg"
  expect tank_after(each("evaporate 10 L", "evaporate to 30 L")) == "30 L, 4000 mg"
  expect tank_after(each("drain 10 L", "9999-12-31 drain to 30 L")) == "30 L, 3000 mg"
  expect tank_after(each("drain all", "drain to 0 L")) == "0 L, 0 mg"
  expect tank_after("evaporate all") == "0 L, 4000 mg"
}

test "draining a tank that has dried out leaves its salts" {
  expect tank_after("evaporate all\ndrain all\nwater 1 L") == "1 L, 4000 mg"
}

test "topping up to a mark needs no line for the evaporation before it" {
  expect tank_after("water to 39 L") == tank_after("evaporate to 35 L\nwater 4 L")
}

test "a top-up may name exactly half of the level, but not a hair less" {
  expect tank_after("water to 20 L") == "20 L, 4000 mg"
  low = each("19.99999999999999999999999 L", "40 mL", "0 L")
  expect tank_after("water to {low}") fails Mistake { line: 5, .. }
  expect tank_after("drain to 4 L\nwater to 4 L") == "4 L, 400 mg"
}

test "only a dry tank can be topped up to nothing" {
  expect tank_after("evaporate all\nwater to 0 L") == "0 L, 4000 mg"
  expect tank_after("evaporate to 0.001 mL\nwater to 0 L") fails Mistake { line: 6, .. }
}

test "a top-up to 4 L, typed for 40 L, is refused" with scenarios {
  with_tool(() => {
    expect run_with_log("{batch}water to 4 L\ndrain 3 L\nwater to 40 L") == CommandResult {
      exit_code: 1,
      stderr: "lettuce: line 50: by the log, the tank holds 40.426 L here, and 4 L is less than half "
        + "of that. If the level really fell that far, write \"evaporate to\" or \"drain to\" first\n",
    }
  })
}

test "a top-up may name half the level, or any level once its fall is logged" with scenarios {
  with_tool(() => {
    log = "{batch}water to 40 L\nwater to 20 L\nevaporate to 3 L\nwater to 4 L"
    expect run_with_log(log) == CommandResult {
      stdout: """
        The tank holds 4 L.

        Nutrient      Now  Ceiling  (ppm)
        N         1558.15   180.00   OVER
        P          392.76        -
        K         1793.02   220.00   OVER
        Ca        1377.55        -
        Mg         383.70        -
        S          387.00        -
        Fe          24.00     4.00   OVER

        No dose: the tank is at or above the usual strength.

        """,
    }
  })
}

test "a dose counts the same however its product is labeled and measured" {
  (kind, level) = each(("bottle", "40.01"), ("powder", "40"))
  label = each("2%", "2.5% w/v", "25 g/L", "50 ppm at 2 mL/L", "60 ppm at 3 g/L")
  amount = each("10 mL", "12.5 g")
  expect tank_after("{kind} Grow\n N {label}\n density 1.25 g/mL\ndose {amount} Grow")
    == "{level} L, 4250 mg"
}

test "with no density, a dose has to be measured as its label is written" {
  kind = each("bottle", "powder")
  (label, same_way, other_way) = each(("2%", "12.5 g", "10 mL"), ("25 g/L", "10 mL", "12.5 g"))
  shelf = "bottle Other\n density 1 g/mL\n{kind} Grow\n N {label}\n"
  level = if kind == "bottle" and same_way == "10 mL" { "40.01" } else { "40" }
  expect tank_after("{shelf}dose {same_way} Grow") == "{level} L, 4250 mg"
  expect tank_after("{shelf}dose {other_way} Grow") fails Mistake { line: 9, .. }
}

test "a spoon of a powder with no density is refused" with scenarios {
  with_tool(() => {
    input = "powder Epsom salt\n  Mg 9.8%\nwater 40 L\ndose 1 tsp Epsom salt\n"
    expect run_command("-", input: input) == CommandResult {
      exit_code: 1,
      stderr: "lettuce: line 4: Epsom salt has no density, so its volume can't be turned into a weight\n",
    }
  })
}
