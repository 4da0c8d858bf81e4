fn shown(amount: Amount) -> Text {
  "{amount.size.in_full()} {if amount.measure is :weight { "mg" } else { "L" }}"
}

fn amount_of(text: Str) -> Text {
  var phrase = Phrase(text)
  amount = phrase.amount()
  phrase.end()
  shown(amount)
}

fn rate_of(text: Str) -> Text {
  var phrase = Phrase(text)
  shown(phrase.rate())
}

test "each unit has its defined size" {
  expect amount_of(each("1 mL", "1ml", "1 cc")) == "0.001 L"
  expect amount_of(each("2 L", "2l", "2 liters", "2 Litres")) == "2 L"
  expect amount_of(each("1 tsp", "1 teaspoon", "1/3 tbsp")) == "0.00492892159375 L"
  expect amount_of(each("1 fl oz", "2 tablespoons")) == "0.0295735295625 L"
  expect amount_of("1 cup") == "0.2365882365 L"
  expect amount_of("1 qt") == "0.946352946 L"
  expect amount_of("1 gal") == "3.785411784 L"
  expect amount_of(each("1000 mg", "1 g", ".001 kg")) == "1000 mg"
  expect amount_of("1 wt oz") == "28349.523125 mg"
  expect amount_of("1 lb") == "453592.37 mg"
}

test "a unit's other names mean the same" {
  names = each(
    "L liter liters litre litres",
    "tsp teaspoon teaspoons",
    "tbsp tablespoon tablespoons",
    "cup cups",
    "qt quart quarts",
    "gal gallon gallons",
    "g gram grams",
    "lb lbs pound pounds",
  )
    .words()
    .list()
  for name in names { expect amount_of("3 {name}") == amount_of("3 {names[0]}") }
}

test "a rate is the amount for one liter" {
  expect rate_of(each("1 tsp/gal", "1 teaspoon per gallon", "1/2tsp / 2 qt")) == "1/768 L"
  expect rate_of(each("0.6 g/L", "12 g per 20 L", "60 mg/100mL")) == "600 mg"
}

test "what's unclear is refused" {
  expect amount_of("1 oz") fails Refusal {
    reason: "oz can be a volume or a weight, so write fl oz or wt oz",
  }

  expect amount_of(
    each("", "5", "L", "-5 L", "1,5 L", "1 1/2 tsp", "5 fl", "5 µL", "5 L x")
  ) fails Refusal { .. }
  expect rate_of(each("1 tsp", "1 tsp/", "1 tsp/0 L", "1 tsp/kg", "1 tsp perL")) fails Refusal {
    ..,
  }
}

test "a keyword is a whole word" {
  var phrase = Phrase("Total  Part   A")
  expect not phrase.accept("to")
  expect phrase.accept("total")
  expect phrase.name() == "Part A"
}

test "no text makes the reader panic" (text: Text) {
  _ = rate_of("1" + text) catch _ { "" }
}
