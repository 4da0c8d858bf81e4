import ./units { liters, milligrams }

// It has 2% nitrogen by weight, and 1 g of iron in each liter.
fn grow(take density: Density?) -> Product {
  var product = Product { ..Product("Grow", :liquid), density }
  product.per_milligram.set(:nitrogen, Ratio(2, 100))
  product.per_liter.set(:iron, Ratio(1000))
  product
}

test "10 mL at 1.2 g/mL holds the same as 12 g" {
  product = grow(Ratio(1_200_000))
  amount = each(liters(Ratio(1, 100)), milligrams(Ratio(12_000)))
  expect product.nutrients_in(amount).of(:nitrogen).in_full() == "240"
  expect product.nutrients_in(amount).of(:iron).in_full() == "10"
  expect product.known_volume(amount).in_full() == "0.01"
}

test "a liquid isn't assumed to weigh what water does" {
  expect grow(none).nutrients_in(liters(Ratio(1))) fails Refusal {
    reason: "Grow has no density, so its volume can't be turned into a weight",
  }

  expect grow(none).nutrients_in(milligrams(Ratio(1))) fails Refusal {
    reason: "Grow has no density, so its weight can't be turned into a volume",
  }
}

test "a spoon of powder adds no volume" {
  powder = Product { ..grow(Ratio(1_200_000)), form: :powder }
  expect powder.known_volume(liters(Ratio(5, 1000))).is_zero()
}
