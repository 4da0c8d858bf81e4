// The limits on a product's density and nutrients, which catch a slip in their units.
part of product

// These are in grams for each liter. A liquid's range is narrow, so that a slip of ten times shows.
const lightest_liquid: u64 = 500
const heaviest_liquid: u64 = 2500

// Osmium, the densest of all, is 22.6 g/mL. A powder's range spans less than a factor of 1,000, so
// that g/L written for g/mL always falls outside it.
const too_light_for_a_powder: u64 = 23
const heaviest_powder: u64 = 23_000

// Returns this weight in milligrams, as the rest of the program keeps it.
fn grams(count: u64) -> Ratio { Ratio(1000 * count) }

// Returns the most that a liter of this form may weigh, or may hold of nutrients.
fn Form.heaviest(self) -> Ratio {
  match self {
    :liquid => grams(heaviest_liquid)
    :powder => grams(heaviest_powder)
  }
}

// Writes a liter's weight in g/mL.
fn per_milliliter(weight: Ratio) -> Text { weight.over(grams(1000)).in_full() }

// Refuses a density that no product of this form has.
pub fn Form.check_density(self, density: Ratio) {
  claim succeeds == @allows_density(density.exact())

  heaviest = @heaviest()
  match self {
    :liquid => {
      lightest = grams(lightest_liquid)
      if lightest.at_most(density) and density.at_most(heaviest) { return }
      fail Refusal(
        "a liquid's density has to be from {per_milliliter(lightest)} "
          + "to {per_milliliter(heaviest)} g/mL, so check its units"
      )
    }
    :powder => {
      too_light = grams(too_light_for_a_powder)
      if not density.at_most(too_light) and density.at_most(heaviest) { return }
      fail Refusal(
        "a density has to be above {per_milliliter(too_light)} g/mL "
          + "and at most {per_milliliter(heaviest)}, so check its units"
      )
    }
  }
}

// Refuses a product that lists more nutrients than it could hold.
pub fn Product.check_nutrients(self) {
  claim if succeeds { @has_possible_strength() }

  if @is_outweighed_by_nutrients() {
    fail Refusal("the nutrients in {@name} come to more than 100% of its weight")
  }

  if @is_too_strong_for_its_form() {
    limit = per_milliliter(@form.heaviest())
    fail Refusal("the nutrients in {@name} come to more than {limit} g/mL, so check its units")
  }
}

// This adds up elements and not oxides, since a true label can have more than 100% of those. It
// takes a density to count the ones that are given by volume.
fn Product.is_outweighed_by_nutrients(self) -> Bool {
  share = if @density is none {
    @per_milligram.total(Element.all)
  } else {
    @nutrients_in(units.milligrams(Ratio(1))).total(Element.all)
  }

  not share.at_most(Ratio(1))
}

fn Product.is_too_strong_for_its_form(self) -> Bool {
  claim result == not @has_possible_strength()

  in_a_liter = @per_liter.total(Element.all)
  spec listed = @per_liter.sum(Element.all, Element.all.size)
  proof equals_compare_alike(in_a_liter.exact(), @form.limit(), listed, @form.limit())
  not in_a_liter.at_most(@form.heaviest())
}

// The spec functions below have their own numbers, so that a slip in the constants above shows.
pub spec fn Product.is_within_limits(self) -> Bool {
  @has_possible_strength()
    and if @density is some(density) { @form.allows_density(density.exact()) }
}

// True if the nutrients that it lists by volume are within its form's limit.
pub spec fn Product.has_possible_strength(self) -> Bool {
  @per_liter.sum(Element.all, Element.all.size).at_most(@form.limit())
}

pub spec fn Form.allows_density(self, density: Exact) -> Bool {
  density.at_most(@limit()) and match self {
    :liquid => grams_per_liter(500).at_most(density)
    :powder => not density.at_most(grams_per_liter(23))
  }
}

spec fn Form.limit(self) -> Exact {
  match self {
    :liquid => grams_per_liter(2500)
    :powder => grams_per_liter(23_000)
  }
}

spec fn grams_per_liter(count: Int) -> Exact { Exact.whole(1000 * count) }
