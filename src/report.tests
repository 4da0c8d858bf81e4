import ./helpers { lines_to_log, status_for, three_bottles }

test "each reason for no dose" {
  (log, reason) = each(
    ("", "add water first"),
    ("water 0.4 L", "Grow comes to less than one mark"),
    ("water 10 L\ndose 25 mL Grow", "the tank is at or above the usual strength"),
    ("ceiling Fe 1 ppm\nwater 10 L\ndose 1 mL Iron", "the Fe ceiling leaves too little room"),
  )
  expect status_for(three_bottles + log).ends_with("\n\nNo dose: {reason}.\n")
}

test "a part that's too small to draw, or that lists no nutrients, is pointed out" {
  expect status_for(three_bottles + "water 5 L") == """
    The tank holds 5 L.

    Nutrient   Now  After dose  Ceiling  (ppm)
    N         0.00       99.70   150.00

    Next dose: the usual mix for 5 L of water.

    Grow  10 marks  (1 full syringe)
    Iron   0 marks  (too little for this syringe)
    Kelp   5 marks  (lists no nutrients, so none are counted)

    Once it's in the tank, add this to the log:
    dose 10 mL Grow
    dose 5 mL Kelp

    """
}

test "the lines that she logs are exactly what she poured" {
  (syringe, ml_per_mark) = each(
    ("10 mL marked every 0.2 mL", Ratio(1, 5)),
    ("1 mL marked every 0.005 mL", Ratio(1, 200)),
    ("1 mL marked every 1/7 mL", Ratio(1, 7)),
    ("2 tsp marked every 1/8 tsp", Ratio(492_892_159_375, 800_000_000_000)),
    ("1 fl oz marked every 1/9 tsp", Ratio(492_892_159_375, 900_000_000_000)),
  )
  text = three_bottles.replace("10 mL marked every 1 mL", syringe) + "water 37.3 L\n"
  printed = status_for(text)
  logged = lines_to_log(printed)
  expect not logged.is_empty()
  tank = Notebook.read(text + logged).tank

  poured = ["Grow", "Iron", "Kelp"].map(name => marks_shown(printed, name).times(ml_per_mark))
  expect tank.nutrients.of(:nitrogen).equals(poured[0].times(Ratio(50)))
  expect tank.nutrients.of(:iron).equals(poured[1].times(Ratio(20)))
  expect tank.liters.times(Ratio(1000))
    .equals(Ratio(37_300).plus(poured[0]).plus(poured[1]).plus(poured[2]))
}

fn marks_shown(printed: Str, name: Str) -> Ratio {
  row = printed.cut_text("\n{name} ").1 else panic("each part has a row")
  Ratio(row.words().list()[0].to_u64() else panic("marks are a whole number"))
}

test "the line to log finds its product, even if the name can't be printed as it is" {
  name = each("Grow\u{200e}", "\u{202a}Grow", "Gr\u{1b}ow", "Grün", "Grow #2", "4-18-38")
  text = three_bottles.replace("Grow", name) + "water 5 L\n"
  logged = lines_to_log(status_for(text))
  expect logged.chars.all(c => c == '\n' or not c.is_unsafe_to_print())
  expect Notebook.read(text + logged).tank.nutrients.of(:nitrogen).in_full() == "500"
}

test "each nutrient has its own row, and is marked OVER even beside a dose" {
  (fed, over) = each((Element.nitrogen, Element.aluminum), (Element.aluminum, Element.nitrogen))
  var label = "powder Salt\n", ceilings = "", rows = List<Text>()
  for at, element in Element.all {
    // The dose takes 9 L to 10 L, and adds 1,000 ppm of one element.
    (now, after) = (10 * (at + 1), 9 * (at + 1) + if element == fed { 1000 } else { 0 })
    (ceiling, mark) = if element == over { (now - 1, " OVER") } else { (2000 + at, "") }
    label.add(" {element.symbol} {now} ppm at 10 g/L\n")
    ceilings.add("ceiling {element.symbol} {ceiling} ppm\n")
    rows.push("{element.symbol} {now}.00 {after}.00 {ceiling}.00{mark}")
  }

  mix = "syringe 1 L marked every 1 L\nbottle Feed\n {fed.symbol} 10 g/L\nmix\n 1 L per 9 L Feed\n"
  printed = status_for("{label}{ceilings}{mix}water 9 L\ndose 90 g Salt", Ratio(9))
  expect printed.lines()[3..3 + rows.size].map(row => row.words().list().join(" ")) == rows
}

test "an empty notebook has no table" {
  expect status_for("") == "The tank holds 0 L.\n\nNo dose: the notebook has no mix.\n"
}

test "a dose is counted out in her own syringe" {
  (capacity, words) = each(
    (22, ""),
    (21, "  (1 full syringe)"),
    (20, "  (1 full syringe and 1 mark)"),
    (8, "  (2 full syringes and 5 marks)"),
    (1, "  (21 full syringes)"),
  )
  text = "syringe {capacity} mL marked every 1 mL\nbottle A\n N 1 g/L\nmix\n 1 mL/L A\nwater 21 L"
  expect status_for(text).contains("\nA  21 marks{words}\n")
}

test "a nutrient that only the dose brings has a row" {
  expect status_for(three_bottles + "water 10 L")
    .contains("\nFe        0.00        1.99        -\n")
}

test "with no dose, there's no column for one" {
  expect status_for(three_bottles + "water 0.4 L") == """
    The tank holds 0.4 L.

    Nutrient   Now  Ceiling  (ppm)
    N         0.00   150.00

    No dose: Grow comes to less than one mark.

    """
}
