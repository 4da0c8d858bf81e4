// Reads the lines of a product's label.
import ./exact { Exact, equals_compare_alike }
import ./factors { Factors }
import ./nutrients { Element }
import ./outline { Line }
import ./phrase { Phrase }
import ./product { Density, Product, fits_in_a_liter, fits_in_a_liter_of_liquid, is_liquid_density }
import ./ratio { Ratio }
import ./refusal { Refusal }
import ./units { Measure }

// The milligrams of a substance in each milligram or liter of a product.
data Strength { per: Measure, milligrams: Ratio }

pub fn read_label(edit product: Product, lines: [Line], factors: Factors) {
  claim if succeeds and (old product).is_possible() { product.is_possible() }

  var listed = Set<Element>()
  for line in lines {
    line.parse((edit phrase) => {
      if phrase.accept("density") { return read_density(edit product, edit phrase) }
      element = read_nutrient(edit product, edit phrase, factors)
      if not listed.add(element) {
        fail Refusal("{element.symbol} is on this label already, so give its total once")
      }
    })
  }
}

pub fn read_density(edit product: Product, edit phrase: Phrase) {
  claim if succeeds { product.is_possible() }

  if product.density is not none { fail Refusal("{product.name} has a density already") }
  written = weight_per_liter(edit phrase)
  if product.form is :liquid and not is_liquid_density(written) {
    fail Refusal("a liquid's density has to be from 0.5 to 2.5 g/mL, so check its units")
  }

  product.density = Density.of(written)
    else fail Refusal("a density has to be above 0.023 g/mL and at most 23, so check its units")
  check_weight(product)
}

// This adds up elements and not oxides, since a true label can have more than 100% of those.
pub fn check_weight(product: Product) {
  claim if succeeds { product.has_possible_strength() }

  var share = product.per_milligram.total(Element.all)
  if product.density is not none {
    share = product.nutrients_in(units.milligrams(Ratio(1))).total(Element.all)
  }

  if not share.at_most(Ratio(1)) {
    fail Refusal("the nutrients in {product.name} come to more than 100% of its weight")
  }

  in_a_liter = product.per_liter.total(Element.all)
  spec listed = product.per_liter.sum(Element.all, Element.all.size)
  spec limit = Exact.whole(2_500_000)
  proof equals_compare_alike(in_a_liter.exact(), limit, listed, limit)
  if product.form is :liquid and not fits_in_a_liter_of_liquid(in_a_liter) {
    fail Refusal("the nutrients in {product.name} come to more than 2.5 g/mL, so check its units")
  }

  if not fits_in_a_liter(in_a_liter) {
    fail Refusal("the nutrients in {product.name} come to more than 23 g/mL, so check its units")
  }
}

fn read_nutrient(edit product: Product, edit phrase: Phrase, factors: Factors) -> Element {
  claim if succeeds and (old product).is_possible() { product.is_possible() }

  substance = factors.substance(edit phrase)
  strength = read_strength(edit phrase)
  milligrams = strength.milligrams.times(substance.share).in_lowest_terms()
  match strength.per {
    :weight => product.per_milligram.set(substance.element, milligrams)
    :volume => product.per_liter.set(substance.element, milligrams)
  }

  check_weight(product)
  substance.element
}

// Reads "4%", "4% w/w", "4% w/v", "42 ppm at 1 tsp/gal" or "1.5 g/L".
fn read_strength(edit phrase: Phrase) -> Strength {
  start = phrase
  number = phrase.number()
  if phrase.accept("%") {
    // 1% w/v is 1 g in 100 mL.
    if phrase.accept("w/v") {
      return Strength { per: :volume, milligrams: number.times(Ratio(10_000)) }
    }

    _ = phrase.accept("w/w")
    return Strength { per: :weight, milligrams: number.times(Ratio(1, 100)) }
  }

  if phrase.accept("ppm") {
    if not phrase.accept("at") { fail phrase.expected("a rate, as in 42 ppm at 1 tsp/gal") }
    rate = phrase.rate()
    if rate.size.is_zero() { fail Refusal("a rate of 0 can't supply a nutrient") }
    return Strength { per: rate.measure, milligrams: number.over(rate.size) }
  }

  phrase = start
  Strength { per: :volume, milligrams: weight_per_liter(edit phrase) }
}

fn weight_per_liter(edit phrase: Phrase) -> Ratio {
  rate = phrase.rate()
  if rate.measure is :volume {
    fail Refusal("expected a weight for a volume, such as 1.2 g/mL")
  }

  rate.size
}
