// 40 L with 100 ppm of nitrogen.
fn fed_tank() -> Tank {
  var tank = Tank(), nutrients = Nutrients.empty()
  nutrients.set(:nitrogen, Ratio(4000))
  tank.add_water(Ratio(39))
  tank.pour(nutrients, Ratio(1))
  tank
}

fn Tank.nitrogen(self) -> Text? { @ppm(:nitrogen).map(ppm => ppm.in_full()) }

test "evaporation concentrates, and a top-up undoes it" {
  var tank = fed_tank()
  tank.evaporate(Ratio(8))
  expect tank.nitrogen() == "125"
  tank.top_up_to(Ratio(40))
  expect tank.nitrogen() == "100"
}

test "a drain keeps the concentration, and a top-up then dilutes" {
  var tank = fed_tank()
  tank.drain(Ratio(10))
  expect tank.nitrogen() == "100"
  tank.add_water(Ratio(10))
  expect tank.nitrogen() == "75"
}

test "a tank that dries out keeps its salts, and one that's drained doesn't" {
  var tank = fed_tank()
  tank.evaporate(Ratio(40))
  expect tank.nitrogen() is none
  tank.drain(Ratio(0))
  tank.add_water(Ratio(20))
  expect tank.nitrogen() == "200"
  tank.drain(Ratio(20))
  tank.add_water(Ratio(20))
  expect tank.nitrogen() == "0"
}

test "more can't leave than is there" {
  var tank = fed_tank()
  expect tank.drain(Ratio(401, 10)) fails Refusal {
    reason: "by the log, the tank holds only 40 L here, which is less than 40.1 L",
  }

  expect tank.evaporate(Ratio(41)) fails Refusal { .. }
}
