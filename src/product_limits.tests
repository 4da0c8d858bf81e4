// The limits on a product's density and nutrients, for labels and for recipes.
import server/scenarios { CommandResult, run_command }
import ./helpers { bare_sample, refilled_batch, tank_after, with_density }
import ./label { labeled, milligrams }
import ./main { with_tool }
import ./outline { Mistake }
import ./shelf { nitrogen_in, stock, stocked }

// This runs from a fluffy powder to well past the heaviest salt.
type RealGramsPerLiter = Int where 30 <= it <= 10_000

test "only a powder's density may be outside 0.5 to 2.5 g/mL" (drawn: RealGramsPerLiter) {
  grams = each(drawn, 499, 500, 2500, 2501)
  density = each("{grams}/1000 g/mL", "{grams}/200 g per 5 mL", "{grams} g/L", "{grams} mg/mL")
  expect tank_after("powder X\n N 1%\n density {density}") == "40 L, 4000 mg"

  liquid = each("bottle X\n N 1%", "bottle X\n Mo 1 mg/L", "concentrate X\n makes 1 L")
  if 500 <= grams <= 2500 {
    expect tank_after("{liquid}\n density {density}") == "40 L, 4000 mg"
  } else {
    expect tank_after("{liquid}\n density {density}") fails Mistake { line: 7, .. }
  }
}

test "a real density that's 1,000 times off is refused" (grams: RealGramsPerLiter) {
  product =
    each("bottle X\n N 1%", "bottle X\n Mo 1 mg/L", "powder X\n N 1%", "concentrate X\n makes 1 L")
  wrong = each("{grams}/1000 g/L", "{grams}/200 mg per 5 mL", "{grams} kg/L", "{grams} g/mL")
  expect tank_after("{product}\n density {wrong}") fails Mistake { line: 7, .. }
}

test "a liquid's density that's ten times off is refused" with scenarios {
  with_tool(() => {
    density = each("1120 g per 100 mL", "112 g/L")
    input = with_density(bare_sample(refilled_batch), "Part A", density)
    expect run_command("- --weigh", input: input) == CommandResult {
      exit_code: 1,
      stderr: "lettuce: line 24: a liquid's density has to be from 0.5 to 2.5 g/mL, "
        + "so check its units\n",
    }
  })
}

test "a density in g/L for g/mL is refused, even if the label is all by weight" {
  expect labeled(["N 5%", "density 1.2 g/L"]) fails Mistake { line: 3, .. }
  expect labeled(["N 1% w/v", "K 4% w/v", "density 1.2 g/L"]) fails Mistake {
    line: 4,
    reason: "a liquid's density has to be from 0.5 to 2.5 g/mL, so check its units",
  }
}

test "the limits of a powder" {
  expect labeled([each("density 23.01 g/L", "density 23 g/mL")], :powder).density is not none
  expect labeled([each("density 23 g/L", "density 23.01 g/mL")], :powder) fails Mistake {
    line: 2,
    reason: "a density has to be above 0.023 g/mL and at most 23, so check its units",
  }

  expect milligrams(labeled(["N 23 g/mL"], :powder), "1 mL", :nitrogen) == "23000"
  expect labeled(["N 23.01 g/mL"], :powder) fails Mistake {
    line: 2,
    reason: "the nutrients in Grow come to more than 23 g/mL, so check its units",
  }
}

test "only a powder's nutrients may add up to more than 2.5 g/mL" (drawn: RealGramsPerLiter) {
  grams = each(drawn, 2500, 2501)
  rest = grams - 10
  label = " K 10 g/L\n N " + each("{rest} g/L", "{rest}/10% w/v", "{rest} ppm at 1 mL/L")
  expect tank_after("powder X\n{label}") == "40 L, 4000 mg"

  (liquid, line) = each(
    ("bottle X\n{label}", 7),
    ("bottle X\n N {grams} g per 1 L", 6),
    ("concentrate X\n {10 * grams} g Salt\n makes 1 L", 5),
  )
  if grams <= 2500 {
    expect tank_after(liquid) == "40 L, 4000 mg"
  } else {
    expect tank_after(liquid) fails mistake and mistake.line == line
  }
}

test "with no density, a liter's nutrients still can't fit in 1 mL" (grams: RealGramsPerLiter) {
  product = each("bottle X\n N {grams} g per 1", "concentrate X\n {grams * 10} g Salt\n makes 1")
  expect tank_after("{product} mL") fails Mistake { .. }
}

test "a liquid that holds more nutrients than any could is refused" with scenarios {
  with_tool(() => {
    (grow, line) = each(
      ("bottle Grow\n  N 500% w/v", 3),
      ("powder Salt\n  N 10%\nconcentrate Grow\n  120 g Salt\n  makes 1 mL", 4),
    )
    input = "syringe 10 mL marked every 1 mL\n{grow}\nmix\n  1 mL/L Grow\nwater 40 L\n"
    expect run_command("-", input: input) == CommandResult {
      exit_code: 1,
      stderr: "lettuce: line {line}: the nutrients in Grow come to more than 2.5 g/mL, "
        + "so check its units\n",
    }
  })
}

test "nutrients by volume count toward 100% once there's a density" {
  at_limit = ["N 50%", "K 600 g/L", "density 1.2 g/mL"]
  expect milligrams(labeled(at_limit), "1 g", :potassium) == "500"

  wrong = each(
    ["N 50%", "K 601 g/L", "density 1.2 g/mL"],
    ["density 1.2 g/mL", "N 50%", "K 601 g/L"],
    ["N 20% w/v", "K 40% w/v", "density 599 g/L"],
  )
  expect labeled(wrong) fails Mistake {
    line: 4,
    reason: "the nutrients in Grow come to more than 100% of its weight",
  }
}

test "a concentrate can't weigh less than its nutrients" {
  strong = stock.replace("100 g Salt", "2976 g Salt")  // This has 600 g/L of N.
  expect nitrogen_in(stocked(strong + " density 600 g/L"), "1 g Part A") == "1000"
  expect stocked(stock + " density 1.1 g/L") fails Mistake { line: 5, .. }
  expect stocked(strong + " density 599.9 g/L") fails Mistake {
    line: 1,
    reason: "the nutrients in Part A come to more than 100% of its weight",
  }
}

test "a liquid that breaks both limits on nutrients is refused by its weight" with scenarios {
  with_tool(() => {
    input = "bottle Grow\n  density 1.2 g/mL\n  N 300% w/v\nwater 40 L\n"
    expect run_command("-", input: input) == CommandResult {
      exit_code: 1,
      stderr: "lettuce: line 3: the nutrients in Grow come to more than 100% of its weight\n",
    }
  })
}
