// Chooses the next dose.
part dose_lemmas, dose_portion, dose_spec

import big { Nat }
import ./ceiling { Ceiling }
import ./exact {
  Exact, order_chains, plus_keeps_order, gain_grows, sum_grows, times_keeps_order, whole_is_least,
}
import ./mix { Mix }
import ./nutrients { Element, Nutrients }
import ./ratio { Ratio }
import ./tank { Tank }

pub data Dose {
  wanted: Ratio,  // the liters of water that it would feed with no ceilings
  portion: Portion,
  marks: List<Nat>,  // one for each part of the mix
  tank_after: Tank,
}

// Returns the dose for what's unfed in the tank, or for `water` liters if that's given.
pub fn next_for(mix: Mix, tank: Tank, ceilings: [Ceiling], water: Ratio?) -> Dose {
  claim result.wanted == (water else mix.unfed_liters(tank))
  claim result.is_safe(mix, tank, ceilings)
  claim result.is_justified(mix, tank, ceilings, result.wanted)
  claim (result.portion.limit() is not none) == is_limited(mix, tank, ceilings, result.wanted)
  claim every ceiling in ceilings {
    if ceiling.holds_in(tank) { ceiling.holds_in(result.tank_after) }
  } by {
    ceiling_still_holds(ceiling, tank, result.tank_after, drawn(mix, result.marks, mix.parts.size))
  }

  // No ceiling is blamed when there would be no dose without any.
  claim if result.portion.limit() is not none { is_due(mix, result.wanted) }

  // Unless a nutrient of the mix is over its ceiling, a dose that's due is the largest that fits.
  claim if is_due(mix, result.wanted) and not is_stopped(mix, tank, ceilings) {
    result.is_largest(mix, tank, ceilings)
  } by {
    nothing_larger_fits(result, mix, tank, ceilings)
  }

  suggest(mix, tank, ceilings, water else mix.unfed_liters(tank))
}

pub fn Dose.is_worth_giving(self, mix: Mix) -> Bool {
  claim result == (@marks.get(mix.main_part()) is some(marks) and marks.value() > 0)

  has_main_part(mix, @marks)
}

// The minor parts alone would barely feed the tank, so they'd be suggested again on every run.
fn has_main_part(mix: Mix, marks: [Nat]) -> Bool {
  claim every liters: Ratio {
    if is_usual_mix(mix, marks, liters.exact()) { result == is_due(mix, liters) }
  }

  not marks[mix.main_part()].is_zero()
}

// Returns the usual mix for `wanted` liters of water, or for as many as the ceilings allow.
fn suggest(mix: Mix, tank: Tank, ceilings: [Ceiling], wanted: Ratio) -> Dose {
  claim result.wanted == wanted
  claim result.is_safe(mix, tank, ceilings)
  claim result.is_justified(mix, tank, ceilings, wanted)
  claim (result.portion.limit() is not none) == is_limited(mix, tank, ceilings, wanted)

  portion = largest_portion(mix, tank, ceilings, wanted)
  marks = marks_for(mix, portion.liters())
  tank_after = poured(mix, marks, tank)
  prove every ceiling in ceilings { ceiling.is_respected(tank, tank_after) } by {
    allowed_dose_respects_ceiling(
      ceiling,
      tank,
      tank_after,
      supplied(mix, marks, ceiling.element, mix.parts.size),
      drawn(mix, marks, mix.parts.size),
    )
  }

  Dose { wanted, portion, marks, tank_after }
}

fn poured(mix: Mix, marks: [Nat], tank: Tank) -> Tank {
  require marks.size == mix.parts.size
  claim is_poured(mix, marks, mix.parts.size, tank, result)

  var after = tank
  for at, part in mix.parts {
    // The parts that are done are in the tank.
    invariant is_poured(mix, marks, at, tank, after)

    spec before = after
    count = Ratio.whole(marks[at])
    nutrients = part.per_mark.times(count)
    after.pour(nutrients, mix.syringe.liters_per_mark.times(count))
    proof one_more_is_poured(mix, marks, at, tank, before, nutrients, after)
  }

  after
}
