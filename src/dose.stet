// Chooses the next dose.
part dose_lemmas

import big { Nat }
import ./ceiling { Ceiling }
import ./exact {
  Exact, equality_chains, order_chains, plus_keeps_order, gain_grows, times_keeps_order,
}
import ./mix { Mix }
import ./nutrients { Element, Nutrients }
import ./ratio { Ratio }
import ./tank { Tank }

// How many liters of water a dose feeds, and the ceiling that kept it from feeding more, if any.
pub data Portion { liters: Ratio, limit: Ceiling? }

pub data Dose {
  wanted: Ratio,  // the liters of water that it would feed with no ceilings
  portion: Portion,
  marks: List<Nat>,  // one for each part of the mix
  tank_after: Tank,
}

// The milligrams of an element in these marks of the first `count` parts.
pub spec fn supplied(mix: Mix, marks: [Nat], element: Element, count: Int) -> Exact {
  if not 0 < count <= min(mix.parts.size, marks.size) { return Exact.whole(0) }
  per_mark = mix.parts[count - 1].per_mark.of(element).exact()
  supplied(mix, marks, element, count - 1)
    .plus(per_mark.times(Exact.whole(marks[count - 1].value())))
}

// The liters in the first `count` of these marks.
pub spec fn drawn(mix: Mix, marks: [Nat], count: Int) -> Exact {
  if not 0 < count <= marks.size { return Exact.whole(0) }
  drawn(mix, marks, count - 1)
    .plus(mix.syringe.liters_per_mark.exact().times(Exact.whole(marks[count - 1].value())))
}

// True if `after` is `tank` plus these marks of the first `count` parts, and nothing else.
pub spec fn is_poured(mix: Mix, marks: [Nat], count: Int, tank: Tank, after: Tank) -> Bool {
  after.liters.exact().equals(tank.liters.exact().plus(drawn(mix, marks, count)))
    and every element: Element {
      after.weight(element).equals(tank.weight(element).plus(supplied(mix, marks, element, count)))
    }
}

// True if each part gets its usual rate for `liters` of water, rounded down to a whole mark.
pub spec fn is_usual_mix(mix: Mix, marks: [Nat], liters: Exact) -> Bool {
  marks.size == mix.parts.size and every at, part in mix.parts {
    due = part.marks_per_liter.exact().times(liters)
    Exact.whole(marks[at].value()).at_most(due)
      and not Exact.whole(marks[at].value() + 1).at_most(due)
  }
}

// True if feeding `liters` of water leaves no room under the ceiling at the tank's present level.
pub spec fn uses_all_room(ceiling: Ceiling, tank: Tank, per_liter: Exact, liters: Exact) -> Bool {
  not per_liter.is_zero()
    and ceiling.capacity(tank).at_most(tank.weight(ceiling.element).plus(per_liter.times(liters)))
}

// True if the marks take no nutrient above its ceiling, and add none of one that's there already.
pub spec fn fits(mix: Mix, marks: [Nat], tank: Tank, ceilings: [Ceiling]) -> Bool {
  every ceiling in ceilings {
    ceiling.allows(tank, supplied(mix, marks, ceiling.element, mix.parts.size))
  }
}

// True if the ceiling's nutrient is over it already, and the mix supplies that nutrient.
pub spec fn stops(ceiling: Ceiling, mix: Mix, tank: Tank) -> Bool {
  not ceiling.holds_in(tank) and not mix.usual(ceiling.element, mix.parts.size).is_zero()
}

// True if no usual mix that fits, for `wanted` liters or less, has more marks of any part.
pub spec fn Dose.is_largest(self, mix: Mix, tank: Tank, ceilings: [Ceiling]) -> Bool {
  every other: [Nat], liters: Exact {
    if liters.at_most(@wanted.exact())
        and is_usual_mix(mix, other, liters)
        and fits(mix, other, tank, ceilings) {
      is_within(other, @marks)
    }
  }
}

pub spec fn is_within(fewer: [Nat], more: [Nat]) -> Bool {
  fewer.size == more.size and every at, marks in fewer { marks.value() <= more[at].value() }
}

// True if the marks fit. That also has to show in `tank_after`, which is the tank plus those marks.
pub spec fn Dose.is_safe(self, mix: Mix, tank: Tank, ceilings: [Ceiling]) -> Bool {
  is_poured(mix, @marks, mix.parts.size, tank, @tank_after)
    and fits(mix, @marks, tank, ceilings)
    and every ceiling in ceilings { ceiling.is_respected(tank, @tank_after) }
}

// True if the dose is the usual mix, for less water than was wanted only if a ceiling is reached
// and that changes the marks.
pub spec fn Dose.is_enough(self, mix: Mix, tank: Tank, ceilings: [Ceiling], wanted: Ratio) -> Bool {
  liters = @portion.liters.exact()
  is_usual_mix(mix, @marks, liters)
    and liters.at_most(wanted.exact())
    and if @portion.limit is some(limit) {
      ceilings.has(limit)
        and uses_all_room(limit, tank, mix.usual(limit.element, mix.parts.size), liters)
        and not is_usual_mix(mix, @marks, wanted.exact())
    } else {
      @portion.liters == wanted
    }
}

// Returns the dose for what's unfed in the tank, or for `water` liters if that's given.
pub fn next_for(mix: Mix, tank: Tank, ceilings: [Ceiling], water: Ratio?) -> Dose {
  claim result.wanted == (water else mix.unfed_liters(tank))
  claim result.is_safe(mix, tank, ceilings)
  claim result.is_enough(mix, tank, ceilings, result.wanted)
  claim every ceiling in ceilings {
    if ceiling.holds_in(tank) { ceiling.holds_in(result.tank_after) }
  } by {
    ceiling_still_holds(ceiling, tank, result.tank_after, drawn(mix, result.marks, mix.parts.size))
  }

  // Unless a nutrient of the mix is over its ceiling, she's never given less than would fit.
  claim if every ceiling in ceilings { not stops(ceiling, mix, tank) } {
    result.is_largest(mix, tank, ceilings)
  }

  suggest(mix, tank, ceilings, water else mix.unfed_liters(tank))
}

// The minor parts alone would barely feed the tank, so they'd be suggested again on every run.
pub fn Dose.is_worth_giving(self, mix: Mix) -> Bool { not @marks[mix.main_part()].is_zero() }

// Returns the usual mix for `wanted` liters of water, or for as many as the ceilings allow.
fn suggest(mix: Mix, tank: Tank, ceilings: [Ceiling], wanted: Ratio) -> Dose {
  claim result.wanted == wanted
  claim result.is_safe(mix, tank, ceilings)
  claim result.is_enough(mix, tank, ceilings, wanted)

  portion = largest_portion(mix, tank, ceilings, wanted)

  // Rounding to the nearest mark could cross a ceiling.
  marks = mix.parts.map(part => part.marks_per_liter.times(portion.liters).floor())
  prove every ceiling in ceilings {
    ceiling.allows(tank, supplied(mix, marks, ceiling.element, mix.parts.size))
  } by {
    rounded_dose_is_allowed(ceiling, tank, mix, marks, portion.liters.exact())
  }

  tank_after = poured(mix, marks, tank)
  prove every ceiling in ceilings { ceiling.is_respected(tank, tank_after) } by {
    allowed_dose_respects_ceiling(
      ceiling,
      tank,
      tank_after,
      supplied(mix, marks, ceiling.element, mix.parts.size),
      drawn(mix, marks, mix.parts.size),
    )
  }

  // A ceiling that falls within the last mark of each part has cut nothing.
  if is_full_dose(mix, marks, wanted) {
    return Dose { wanted, portion: Portion { liters: wanted, limit: none }, marks, tank_after }
  }

  Dose { wanted, portion, marks, tank_after }
}

fn is_full_dose(mix: Mix, marks: [Nat], liters: Ratio) -> Bool {
  require marks.size == mix.parts.size
  claim result == is_usual_mix(mix, marks, liters.exact())

  for at, part in mix.parts {
    if marks[at].compare(part.marks_per_liter.times(liters).floor()) != 0 { return false }
  }

  true
}

fn largest_portion(mix: Mix, tank: Tank, ceilings: [Ceiling], wanted: Ratio) -> Portion {
  claim every ceiling in ceilings { may_feed(ceiling, tank, mix, result.liters.exact()) }
  claim result.liters.exact().at_most(wanted.exact())
  claim if result.limit is some(limit) {
    ceilings.has(limit)
      and uses_all_room(
        limit,
        tank,
        mix.usual(limit.element, mix.parts.size),
        result.liters.exact(),
      )
  } else {
    result.liters == wanted
  }

  var portion = Portion { liters: wanted, limit: none }
  for at, ceiling in ceilings {
    invariant every done in 0..at { may_feed(ceilings[done], tank, mix, portion.liters.exact()) }

    liters = most_liters(ceiling, tank, mix) else continue

    if portion.liters.at_most(liters) {
      proof may_feed_less(ceiling, tank, mix, portion.liters.exact(), liters.exact())
    } else {
      proof order_chains(liters.exact(), portion.liters.exact(), wanted.exact())

      portion = Portion { liters, limit: ceiling }
    }
  }

  portion
}

// Returns the most water that the ceiling lets the mix feed, or none if the mix lacks its element.
// The room is measured at the tank's present level, without counting on the dose's own volume to
// dilute it. So the ceiling also holds between one part and the next, in any order.
fn most_liters(ceiling: Ceiling, tank: Tank, mix: Mix) -> Ratio? {
  spec usual = mix.usual(ceiling.element, mix.parts.size)
  claim (result is none) == usual.is_zero()
  claim if result is some(liters) {
    may_feed(ceiling, tank, mix, liters.exact())
      and uses_all_room(ceiling, tank, usual, liters.exact())
  }

  nutrients = mix.per_liter()
  per_liter = nutrients.of(ceiling.element)
  prove per_liter.exact().equals(usual)
  if per_liter.is_zero() { return none }
  room = ceiling.room_in(tank) else return Ratio(0)
  most = room.over(per_liter)
  proof room_is_filled(
    tank.weight(ceiling.element),
    room.exact(),
    ceiling.capacity(tank),
    per_liter.exact(),
    usual,
    most.exact(),
  )
  most
}

fn poured(mix: Mix, marks: [Nat], tank: Tank) -> Tank {
  require marks.size == mix.parts.size
  claim is_poured(mix, marks, mix.parts.size, tank, result)

  var after = tank
  for at, part in mix.parts {
    // The parts that are done are in the tank.
    invariant is_poured(mix, marks, at, tank, after)

    spec before = after
    count = Ratio.whole(marks[at])
    nutrients = part.per_mark.times(count)
    after.pour(nutrients, mix.syringe.liters_per_mark.times(count))
    proof one_more_is_poured(mix, marks, at, tank, before, nutrients, after)
  }

  after
}
