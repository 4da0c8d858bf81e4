// Reads the lines of a product's label.
import ./factors { Factors }
import ./nutrients { Element }
import ./outline { Line }
import ./phrase { Phrase }
import ./product { Product }
import ./ratio { Ratio }
import ./refusal { Refusal }
import ./units { Measure }

// The milligrams of a substance in each milligram or liter of a product.
data Strength { per: Measure, milligrams: Ratio }

pub fn read_label(edit product: Product, lines: [Line], factors: Factors) {
  claim if succeeds and (old product).is_within_limits() { product.is_within_limits() }

  var listed = Set<Element>()
  for line in lines {
    line.parse((edit phrase) => {
      if phrase.accept("density") { return read_density(edit product, edit phrase) }
      element = read_nutrient(edit product, edit phrase, factors)
      if not listed.add(element) {
        fail Refusal("{element.symbol} is on this label already, so give its total once")
      }
    })
  }
}

pub fn read_density(edit product: Product, edit phrase: Phrase) {
  claim if succeeds { product.is_within_limits() }

  if product.density is not none { fail Refusal("{product.name} has a density already") }
  density = weight_per_liter(edit phrase)
  product.form.check_density(density)
  product.density = density
  product.check_nutrients()
}

fn read_nutrient(edit product: Product, edit phrase: Phrase, factors: Factors) -> Element {
  claim if succeeds and (old product).is_within_limits() { product.is_within_limits() }

  substance = factors.substance(edit phrase)
  strength = read_strength(edit phrase)
  milligrams = strength.milligrams.times(substance.share).in_lowest_terms()
  match strength.per {
    :weight => product.per_milligram.set(substance.element, milligrams)
    :volume => product.per_liter.set(substance.element, milligrams)
  }

  product.check_nutrients()
  substance.element
}

// Reads "4%", "4% w/w", "4% w/v", "42 ppm at 1 tsp/gal" or "1.5 g/L".
fn read_strength(edit phrase: Phrase) -> Strength {
  start = phrase
  number = phrase.number()
  if phrase.accept("%") {
    // 1% w/v is 1 g in 100 mL.
    if phrase.accept("w/v") {
      return Strength { per: :volume, milligrams: number.times(Ratio(10_000)) }
    }

    _ = phrase.accept("w/w")
    return Strength { per: :weight, milligrams: number.times(Ratio(1, 100)) }
  }

  if phrase.accept("ppm") {
    if not phrase.accept("at") { fail phrase.expected("a rate, as in 42 ppm at 1 tsp/gal") }
    rate = phrase.rate()
    if rate.size.is_zero() { fail Refusal("a rate of 0 can't supply a nutrient") }
    return Strength { per: rate.measure, milligrams: number.over(rate.size) }
  }

  phrase = start
  Strength { per: :volume, milligrams: weight_per_liter(edit phrase) }
}

fn weight_per_liter(edit phrase: Phrase) -> Ratio {
  rate = phrase.rate()
  if rate.measure is :volume {
    fail Refusal("expected a weight for a volume, such as 1.2 g/mL")
  }

  rate.size
}
