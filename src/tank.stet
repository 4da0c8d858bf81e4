// The reservoir: its level, and the nutrients supplied to it that haven't been drained.
import ./exact { Exact, same_share }
import ./nutrients { Element, Nutrients }
import ./ratio { Ratio }
import ./refusal { Refusal }

pub type Tank { pub readonly liters: Ratio, pub readonly nutrients: Nutrients }

pub spec fn Tank.weight(self, element: Element) -> Exact { @nutrients.of(element).exact() }

pub spec fn Tank.is_empty(self) -> Bool {
  @liters.exact().is_zero() and every element: Element { @weight(element).is_zero() }
}

pub fn Tank.new() -> Tank { Tank { liters: Ratio(0), nutrients: Nutrients.empty() } }

// Returns the concentration in mg/L, or none if the tank is dry.
pub fn Tank.ppm(self, element: Element) -> Ratio? {
  claim (result is none) == @liters.exact().is_zero()
  claim if result is some(ppm) { ppm.exact().times(@liters.exact()).equals(@weight(element)) }

  if @liters.is_zero() { none } else { @nutrients.of(element).over(@liters) }
}

pub fn Tank.add_water(edit self, liters: Ratio) {
  claim @liters.exact().equals((old @liters).exact().plus(liters.exact()))
  claim @nutrients == old @nutrients

  @liters = @liters.plus(liters)
}

// Tops up to a mark. If the log had left the level above it, the difference has evaporated, but a
// fall of more than half is likelier to be a slip.
pub fn Tank.top_up_to(edit self, level: Ratio) {
  claim succeeds == (old @liters).exact().at_most(level.exact().times(Exact.whole(2)))
  claim @liters == if succeeds { level } else { old @liters }
  claim @nutrients == old @nutrients

  if not @liters.at_most(level.times(Ratio(2))) {
    fail Refusal(
      "by the log, the tank holds {@liters.in_full()} L here, and {level.in_full()} L is less than "
        + "half of that. If the level really fell that far, "
        + "write \"evaporate to\" or \"drain to\" first"
    )
  }

  @liters = level
}

pub fn Tank.pour(edit self, nutrients: Nutrients, liters: Ratio) {
  claim @liters.exact().equals((old @liters).exact().plus(liters.exact()))
  claim every element: Element {
    @weight(element).equals((old self).weight(element).plus(nutrients.of(element).exact()))
  }

  @liters = @liters.plus(liters)
  @nutrients = @nutrients.plus(nutrients)
}

pub fn Tank.evaporate(edit self, liters: Ratio) {
  claim succeeds == liters.exact().at_most((old @liters).exact())
  claim if succeeds {
    @liters.exact().plus(liters.exact()).equals((old @liters).exact())
  }

  claim @nutrients == old @nutrients

  @liters = @level_less(liters)
}

pub fn Tank.drain(edit self, liters: Ratio) {
  claim succeeds == liters.exact().at_most((old @liters).exact())
  claim if succeeds {
    @liters.exact().plus(liters.exact()).equals((old @liters).exact())
  }

  claim if fails or liters.exact().is_zero() { self == old self }

  // What's left of each nutrient is to what there was, as the new level is to the old.
  claim every element: Element {
    @weight(element)
      .times((old @liters).exact())
      .equals((old self).weight(element).times(@liters.exact()))
  }

  if liters.is_zero() { return }
  left = @level_less(liters)
  share_left = left.over(@liters).in_lowest_terms()
  prove share_left.exact().times(@liters.exact()).equals(left.exact())

  // Starting afresh drops the long fractions that earlier drains built up.
  @nutrients = if left.is_zero() { Nutrients.empty() } else { @nutrients.times(share_left) }
  prove every element: Element {
    @weight(element).times(@liters.exact()).equals((old self).weight(element).times(left.exact()))
  } by {
    same_share(
      (old self).weight(element),
      @liters.exact(),
      share_left.exact(),
      @weight(element),
      left.exact(),
    )
  }

  @liters = left
}

// Returns the level minus `liters`, which the tank has to hold.
pub fn Tank.level_less(self, liters: Ratio) -> Ratio {
  @liters.minus(liters) else fail Refusal(
    "by the log, the tank holds only {@liters.in_full()} L here, which is less than {liters.in_full()} L"
  )
}
