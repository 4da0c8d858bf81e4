// What a bottle, a powder or a homemade concentrate holds.
part product_limits

import ./exact { Exact, equals_compare_alike, sum_grows, zero_adds_nothing }
import ./nutrients { Element, Nutrients }
import ./ratio { Ratio }
import ./refusal { Refusal }
import ./units { Amount, Measure }

pub type Form = liquid | powder

// In milligrams for each liter.
pub type Density = Ratio where not it.is_zero()

// A label can give some nutrients by weight and others by volume. Each stays as it was given, so
// that a density is only needed by someone who measures the product the other way.
pub data Product {
  name: Text,
  form: Form,
  density: Density?,
  per_milligram: Nutrients,
  per_liter: Nutrients,
}

pub fn Product.new(take name: Text, form: Form) -> Product {
  Product {
    name,
    form,
    density: none,
    per_milligram: Nutrients.empty(),
    per_liter: Nutrients.empty(),
  }
}

// The amount's weight or volume. It's 0 if finding it would take a density that the product lacks.
pub spec fn Product.size_of(self, amount: Amount, wanted: Measure) -> Exact {
  if amount.measure == wanted { return amount.size.exact() }
  density = @density else return Exact.whole(0)
  match wanted {
    :weight => amount.size.exact().times(density.exact())
    :volume => amount.size.exact().over(density.exact())
  }
}

// The milligrams of an element that the label says are in the amount.
pub spec fn Product.content(self, amount: Amount, element: Element) -> Exact {
  by_weight = @per_milligram.of(element).exact().times(@size_of(amount, :weight))
  by_volume = @per_liter.of(element).exact().times(@size_of(amount, :volume))
  by_weight.plus(by_volume)
}

// The liters by which the amount raises a level.
pub spec fn Product.rise(self, amount: Amount) -> Exact {
  if @form is :liquid { @size_of(amount, :volume) } else { Exact.whole(0) }
}

// Returns the amount's weight or volume. This is the only place where one becomes the other.
pub fn Product.convert(self, amount: Amount, wanted: Measure) -> Ratio {
  claim fails == (amount.measure != wanted and @density is none)
  claim if succeeds { result.exact() == @size_of(amount, wanted) }
  claim if succeeds and amount.measure == wanted { result == amount.size }
  claim if succeeds and amount.measure != wanted and @density is some(density) {
    match wanted {
      :weight => result.exact() == amount.size.exact().times(density.exact())
      :volume => result.exact().times(density.exact()).equals(amount.size.exact())
    }
  }

  if amount.measure == wanted { return amount.size }
  density = @density else fail Refusal(
    "{@name} has no density, so its {amount.measure.name} can't be turned into a {wanted.name}"
  )

  match wanted {
    :weight => amount.size.times(density)
    :volume => amount.size.over(density)
  }
}

// With no density, the product has to be measured in the way that its label is written.
pub spec fn Product.lacks_density_for(self, amount: Amount) -> Bool {
  @density is none and match amount.measure {
    :weight => not @per_liter.is_empty()
    :volume => not @per_milligram.is_empty()
  }
}

pub fn Product.nutrients_in(self, amount: Amount) -> Nutrients {
  claim fails == @lacks_density_for(amount)
  claim if succeeds {
    every element: Element { result.of(element).exact().equals(@content(amount, element)) }
  }

  var by_weight = Nutrients.empty()
  if not @per_milligram.is_empty() { by_weight = @per_milligram.times(@convert(amount, :weight)) }
  if @per_liter.is_empty() {
    prove every element: Element {
      by_weight.of(element).exact().equals(@content(amount, element))
    } by {
      zero_adds_nothing(
        by_weight.of(element).exact(),
        @per_milligram.of(element).exact().times(@size_of(amount, :weight)),
        @per_liter.of(element).exact().times(@size_of(amount, :volume)),
      )
    }

    return by_weight
  }

  by_volume = @per_liter.times(@convert(amount, :volume))
  found = by_weight.plus(by_volume)
  prove every element: Element { found.of(element).exact().equals(@content(amount, element)) } by {
    sum_grows(
      by_weight.of(element).exact(),
      by_volume.of(element).exact(),
      found.of(element).exact(),
      @per_milligram.of(element).exact().times(@size_of(amount, :weight)),
      @per_liter.of(element).exact().times(@size_of(amount, :volume)),
    )
  }

  found
}

// Returns the liters that the amount is known to add to water. A powder dissolves, and the volume
// of a weighed liquid with no density is unknown. Leaving those out overstates a concentration at
// first, but a later drain of a set volume then takes too large a share of the nutrients.
pub fn Product.known_volume(self, amount: Amount) -> Ratio {
  claim succeeds and result.exact() == @rise(amount)
  claim if succeeds and amount.measure is :weight and @density is none { result.exact().is_zero() }

  is_known = @form is :liquid and (amount.measure is :volume or @density is not none)
  if is_known { @convert(amount, :volume) } else { Ratio(0) }
}
