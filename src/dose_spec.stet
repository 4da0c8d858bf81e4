// The terms that the claims on a dose use. None of this is built.
part of dose

// The milligrams of an element in these marks of the first `count` parts.
pub spec fn supplied(mix: Mix, marks: [Nat], element: Element, count: Int) -> Exact {
  if not 0 < count <= min(mix.parts.size, marks.size) { return Exact.whole(0) }
  per_mark = mix.parts[count - 1].per_mark.of(element).exact()
  supplied(mix, marks, element, count - 1)
    .plus(per_mark.times(Exact.whole(marks[count - 1].value())))
}

// The liters in the first `count` of these marks.
pub spec fn drawn(mix: Mix, marks: [Nat], count: Int) -> Exact {
  if not 0 < count <= marks.size { return Exact.whole(0) }
  drawn(mix, marks, count - 1)
    .plus(mix.syringe.liters_per_mark.exact().times(Exact.whole(marks[count - 1].value())))
}

// True if `after` is `tank` plus these marks of the first `count` parts, and nothing else.
pub spec fn is_poured(mix: Mix, marks: [Nat], count: Int, tank: Tank, after: Tank) -> Bool {
  after.liters.exact().equals(tank.liters.exact().plus(drawn(mix, marks, count)))
    and every element: Element {
      after.weight(element).equals(tank.weight(element).plus(supplied(mix, marks, element, count)))
    }
}

// True if each part gets its usual rate for `liters` of water, rounded down to a whole mark.
pub spec fn is_usual_mix(mix: Mix, marks: [Nat], liters: Exact) -> Bool {
  marks.size == mix.parts.size and every at, part in mix.parts {
    due = part.marks_per_liter.exact().times(liters)
    Exact.whole(marks[at].value()).at_most(due)
      and not Exact.whole(marks[at].value() + 1).at_most(due)
  }
}

// True if the main part comes to a whole mark for this much water.
pub spec fn is_due(mix: Mix, liters: Ratio) -> Bool {
  any at, part in mix.parts {
    mix.is_main_part(at)
      and Exact.whole(1).at_most(part.marks_per_liter.exact().times(liters.exact()))
  }
}

// True if the marks take no nutrient above its ceiling, and add none of one that's there already.
pub spec fn fits(mix: Mix, marks: [Nat], tank: Tank, ceilings: [Ceiling]) -> Bool {
  every ceiling in ceilings {
    ceiling.allows(tank, supplied(mix, marks, ceiling.element, mix.parts.size))
  }
}

// True if the ceiling's nutrient is over it already, and the mix supplies that nutrient.
pub spec fn stops(ceiling: Ceiling, mix: Mix, tank: Tank) -> Bool {
  not ceiling.holds_in(tank) and not mix.usual(ceiling.element, mix.parts.size).is_zero()
}

pub spec fn is_stopped(mix: Mix, tank: Tank, ceilings: [Ceiling]) -> Bool {
  any ceiling in ceilings { stops(ceiling, mix, tank) }
}

// True if `over` is the first of the ceilings that stops the dose.
pub spec fn stops_first(over: Ceiling, mix: Mix, tank: Tank, ceilings: [Ceiling]) -> Bool {
  any at, ceiling in ceilings {
    ceiling == over and stops(over, mix, tank) and not is_stopped(mix, tank, ceilings[..at])
  }
}

// True if no usual mix that fits, for `wanted` liters or less, has more marks of any part.
pub spec fn Dose.is_largest(self, mix: Mix, tank: Tank, ceilings: [Ceiling]) -> Bool {
  every other: [Nat], liters: Exact {
    if liters.at_most(@wanted.exact())
        and is_usual_mix(mix, other, liters)
        and fits(mix, other, tank, ceilings) {
      is_within(other, @marks)
    }
  }
}

pub spec fn is_within(fewer: [Nat], more: [Nat]) -> Bool {
  fewer.size == more.size and every at, marks in fewer { marks.value() <= more[at].value() }
}

// True if the marks fit. That also has to show in `tank_after`, which is the tank plus those marks.
pub spec fn Dose.is_safe(self, mix: Mix, tank: Tank, ceilings: [Ceiling]) -> Bool {
  is_poured(mix, @marks, mix.parts.size, tank, @tank_after)
    and fits(mix, @marks, tank, ceilings)
    and every ceiling in ceilings { ceiling.is_respected(tank, @tank_after) }
}

// True if this is no water, or just what whole marks of one of the parts feed.
spec fn is_at_a_mark(mix: Mix, liters: Exact) -> Bool {
  liters.is_zero() or any part in mix.parts {
    not part.marks_per_liter.exact().is_zero() and part.can_feed(liters)
  }
}

// True if no less water than `liters` gets these marks.
pub spec fn is_least_water(mix: Mix, marks: [Nat], liters: Exact) -> Bool {
  every other: Exact {
    if is_usual_mix(mix, marks, other) { liters.at_most(other) }
  }
}

// True if `larger` is the smallest usual mix that has more than these marks.
pub spec fn is_next_larger(mix: Mix, marks: [Nat], larger: [Nat]) -> Bool {
  not is_within(larger, marks)
    and (any liters: Exact { is_usual_mix(mix, larger, liters) })
    and every other: [Nat], liters: Exact {
      if is_usual_mix(mix, other, liters) { is_within(other, marks) or is_within(larger, other) }
    }
}

// True if `limit` is the first of the ceilings that these marks would break.
pub spec fn breaks_first(
  mix: Mix,
  marks: [Nat],
  tank: Tank,
  ceilings: [Ceiling],
  limit: Ceiling,
) -> Bool {
  any at, ceiling in ceilings {
    ceiling == limit
      and not limit.allows(tank, supplied(mix, marks, limit.element, mix.parts.size))
      and fits(mix, marks, tank, ceilings[..at])
  }
}

// True if `limit` is the first ceiling that the next larger dose than these marks would break.
pub spec fn is_cut_by(
  limit: Ceiling,
  mix: Mix,
  marks: [Nat],
  tank: Tank,
  ceilings: [Ceiling],
) -> Bool {
  any larger: [Nat] {
    is_next_larger(mix, marks, larger) and breaks_first(mix, larger, tank, ceilings, limit)
  }
}

// True if the portion, which gets these marks, is all the water that was wanted, or else names the
// ceiling that stops it or keeps it from being any larger. It's empty if no dose is due.
pub spec fn Portion.is_explained(
  self,
  mix: Mix,
  marks: [Nat],
  tank: Tank,
  ceilings: [Ceiling],
  wanted: Ratio,
) -> Bool {
  liters = @liters().exact()
  can_go_ahead = is_due(mix, wanted) and not is_stopped(mix, tank, ceilings)
  match self {
    :none_due => not is_due(mix, wanted) and liters.is_zero()
    :stopped(over) =>
      is_due(mix, wanted) and liters.is_zero() and stops_first(over, mix, tank, ceilings)
    :whole(_) => can_go_ahead and @liters() == wanted
    :cut(_, limit) => can_go_ahead
      and not is_usual_mix(mix, marks, wanted.exact())
      and is_least_water(mix, marks, liters)
      and is_cut_by(limit, mix, marks, tank, ceilings)
  }
}

// True if the dose is the usual mix, for less water than was wanted only as a ceiling explains.
pub spec fn Dose.is_justified(
  self,
  mix: Mix,
  tank: Tank,
  ceilings: [Ceiling],
  wanted: Ratio,
) -> Bool {
  liters = @portion.liters().exact()
  is_usual_mix(mix, @marks, liters)
    and liters.at_most(wanted.exact())
    and @portion.is_explained(mix, @marks, tank, ceilings, wanted)
}
