import ./notebook { Notebook }
import ./outline { Mistake }

// This is eight lines long.
const supplies = """
  syringe 10 mL marked every 0.5 mL
  bottle Grow
    N 1%
    density 1.25 g/mL
  bottle Bloom
    P 2%
  powder Salt
    N 10%

  """

fn mix_of(text: Str) -> Mix { Notebook.read(text).mix else panic("the test has a mix") }

test "a rate in any unit becomes marks" {
  mix = mix_of("{supplies}mix\n {each("10 mL/L", "7.68 tsp/gal", "25 g per 2 L")} Grow")
  expect mix.parts[0].marks_per_liter.in_full() == "20"
  expect mix.per_liter().of(:nitrogen).in_full() == "125"
}

test "a mark has a weight only by its product's own density, and not an ingredient's" {
  recipe = " 1 L Grow\n makes 1 L\n"
  concentrates = "concentrate Thick\n density 1.5 g/mL\n{recipe}concentrate Thin\n{recipe}"
  mix = mix_of("{supplies}{concentrates}mix\n 1 g/L Grow\n 1 mL/L Thick\n 1 mL/L Thin")
  expect mix.parts.map(part => part.mark_weight?.in_full() else "-") == ["625", "750", "-"]
}

test "a mix that can't be measured is refused" {
  wrong = each("1 g/L Salt", "1 g/L Bloom", "1 mL/L Bloom", "1 mL/L grow", "1 mL Grow", "1 mL/L X")
  expect mix_of("{supplies}mix\n 1 mL/L Grow\n {wrong}") fails Mistake { line: 11, .. }
  expect mix_of("{supplies}mix\n 0 mL/L Grow") fails Mistake { line: 10, .. }
  expect mix_of("{supplies}mix") fails Mistake { line: 9, reason: "this mix supplies no nutrients" }
  expect mix_of("{supplies}mix\n 1 mL/L Grow\nmix\n 2 mL/L Grow") fails Mistake { line: 11, .. }
  expect mix_of("bottle A\n N 1 g/L\nmix\n 1 mL/L A") fails Mistake { line: 3, .. }
}

test "a wrong syringe is refused" {
  (capacity, mark) = each(("0 mL", "1 mL"), ("1 mL", "0 mL"), ("1 mL", "0.3 mL"), ("2 g", "1 g"))
  expect Notebook.read("syringe {capacity} marked every {mark}") fails Mistake { line: 1, .. }
  expect Notebook.read("{supplies}syringe 1 mL marked every 1 mL") fails Mistake { line: 9, .. }
}
