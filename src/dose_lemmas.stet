// Why a dose stays under the ceilings, and why no larger one does.
part of dose

proof fn less_is_allowed(ceiling: Ceiling, tank: Tank, less: Exact, more: Exact) {
  require less.at_most(more), ceiling.allows(tank, more)
  claim ceiling.allows(tank, less)

  held = tank.weight(ceiling.element)
  if not more.is_zero() { plus_keeps_order(held, held, less, more) }
}

proof fn same_is_allowed(ceiling: Ceiling, tank: Tank, a: Exact, b: Exact) {
  require a.equals(b)
  claim ceiling.allows(tank, a) == ceiling.allows(tank, b)

  if ceiling.allows(tank, a) { less_is_allowed(ceiling, tank, b, a) }
  if ceiling.allows(tank, b) { less_is_allowed(ceiling, tank, a, b) }
}

proof fn no_marks_supply_nothing(mix: Mix, marks: [Nat], element: Element, count: Int) {
  require every each in marks { each.value() == 0 }
  claim supplied(mix, marks, element, count).is_zero()

  if count > 0 { no_marks_supply_nothing(mix, marks, element, count - 1) }
}

proof fn empty_dose_fits(mix: Mix, marks: [Nat], tank: Tank, ceilings: [Ceiling]) {
  require is_usual_mix(mix, marks, Exact.whole(0))
  claim fits(mix, marks, tank, ceilings)

  prove every element: Element { supplied(mix, marks, element, marks.size).is_zero() } by {
    no_marks_supply_nothing(mix, marks, element, marks.size)
  }
}

proof fn fewer_marks_supply_less(
  mix: Mix,
  fewer: [Nat],
  more: [Nat],
  element: Element,
  count: Int,
) {
  require is_within(fewer, more), fewer.size == mix.parts.size, 0 <= count <= fewer.size
  claim supplied(mix, fewer, element, count).at_most(supplied(mix, more, element, count))

  if count > 0 {
    last = count - 1
    fewer_marks_supply_less(mix, fewer, more, element, last)
    per_mark = mix.parts[last].per_mark.of(element).exact()
    (low, high) = (Exact.whole(fewer[last].value()), Exact.whole(more[last].value()))
    plus_keeps_order(
      supplied(mix, fewer, element, last),
      supplied(mix, more, element, last),
      per_mark.times(low),
      per_mark.times(high),
    )
  }
}

proof fn fewer_marks_fit(mix: Mix, fewer: [Nat], more: [Nat], tank: Tank, ceilings: [Ceiling]) {
  require is_within(fewer, more), fewer.size == mix.parts.size, fits(mix, more, tank, ceilings)
  claim fits(mix, fewer, tank, ceilings)

  count = mix.parts.size
  prove every ceiling in ceilings {
    ceiling.allows(tank, supplied(mix, fewer, ceiling.element, count))
  } by {
    element = ceiling.element
    fewer_marks_supply_less(mix, fewer, more, element, count)
    less_is_allowed(
      ceiling,
      tank,
      supplied(mix, fewer, element, count),
      supplied(mix, more, element, count),
    )
  }
}

proof fn less_water_gets_fewer_marks(
  mix: Mix,
  fewer: [Nat],
  less: Exact,
  marks: [Nat],
  liters: Exact,
) {
  require is_usual_mix(mix, fewer, less), is_usual_mix(mix, marks, liters), less.at_most(liters)
  claim is_within(fewer, marks)

  prove every at, part in mix.parts { fewer[at].value() <= marks[at].value() } by {
    rate = part.marks_per_liter.exact()
    times_keeps_order(less, liters, rate)
    order_chains(Exact.whole(fewer[at].value()), rate.times(less), rate.times(liters))
  }
}

proof fn cut_dose_is_smaller(
  mix: Mix,
  marks: [Nat],
  whole: [Nat],
  wanted: Exact,
  tank: Tank,
  ceilings: [Ceiling],
) {
  require is_usual_mix(mix, whole, wanted)
  require fits(mix, marks, tank, ceilings), not fits(mix, whole, tank, ceilings)
  claim every liters: Exact {
    if is_usual_mix(mix, marks, liters) { not wanted.at_most(liters) }
  } by {
    if wanted.at_most(liters) {
      less_water_gets_fewer_marks(mix, whole, wanted, marks, liters)
      fewer_marks_fit(mix, whole, marks, tank, ceilings)
    }
  }
}

proof fn water_is_least(mix: Mix, marks: [Nat], liters: Exact) {
  require is_usual_mix(mix, marks, liters), is_at_a_mark(mix, liters)
  claim is_least_water(mix, marks, liters)

  prove every other: Exact {
    if is_usual_mix(mix, marks, other) { liters.at_most(other) }
  } by {
    prove every at, part in mix.parts {
      rate = part.marks_per_liter.exact()
      if not rate.is_zero() and rate.times(liters).is_whole() { liters.at_most(other) }
    } by {
      whole_is_least(part.marks_per_liter.exact(), liters, other, marks[at].value())
    }
  }
}

// True if the part at this position gets more than its `marks` for this much water.
spec fn gets_more(mix: Mix, marks: [Nat], at: Int, liters: Exact) -> Bool {
  0 <= at < min(marks.size, mix.parts.size)
    and Exact.whole(marks[at].value() + 1)
      .at_most(mix.parts[at].marks_per_liter.exact().times(liters))
}

proof fn dose_is_next(mix: Mix, marks: [Nat], larger: [Nat], next: Exact) {
  require marks.size == mix.parts.size, is_usual_mix(mix, larger, next)
  require every liters: Exact {
    next.at_most(liters) == any at in 0..marks.size { gets_more(mix, marks, at, liters) }
  }

  claim is_next_larger(mix, marks, larger)

  prove every other: [Nat], liters: Exact {
    if is_usual_mix(mix, other, liters) { is_within(other, marks) or is_within(larger, other) }
  } by {
    if next.at_most(liters) {
      less_water_gets_fewer_marks(mix, larger, next, other, liters)
    }
  }
}

// Any larger dose has at least the marks of the next larger one, which breaks a ceiling.
proof fn nothing_larger_fits(given: Dose, mix: Mix, tank: Tank, ceilings: [Ceiling]) {
  require given.is_justified(mix, tank, ceilings, given.wanted)
  require is_due(mix, given.wanted), not is_stopped(mix, tank, ceilings)
  claim given.is_largest(mix, tank, ceilings)

  fed = given.portion.liters().exact()
  prove every other: [Nat], liters: Exact {
    if liters.at_most(given.wanted.exact())
        and is_usual_mix(mix, other, liters)
        and fits(mix, other, tank, ceilings) {
      is_within(other, given.marks)
    }
  } by {
    if given.portion is :whole(_) {
      less_water_gets_fewer_marks(mix, other, liters, given.marks, fed)
    } else {
      prove every larger: [Nat] {
        if is_within(larger, other) { fits(mix, larger, tank, ceilings) }
      } by {
        fewer_marks_fit(mix, larger, other, tank, ceilings)
      }
    }
  }
}

proof fn one_more_is_poured(
  mix: Mix,
  marks: [Nat],
  at: Int,
  tank: Tank,
  before: Tank,
  nutrients: Nutrients,
  after: Tank,
) {
  require 0 <= at < marks.size, marks.size == mix.parts.size

  spec count = Exact.whole(marks[at].value())
  spec liters = mix.syringe.liters_per_mark.exact().times(count)

  require is_poured(mix, marks, at, tank, before)
  require after.liters.exact().equals(before.liters.exact().plus(liters))
  require every element: Element {
    nutrients.of(element).exact().equals(mix.parts[at].per_mark.of(element).exact().times(count))
      and after.weight(element).equals(before.weight(element).plus(nutrients.of(element).exact()))
  }

  claim is_poured(mix, marks, at + 1, tank, after)

  gain_grows(
    tank.liters.exact(),
    drawn(mix, marks, at),
    before.liters.exact(),
    liters,
    liters,
    after.liters.exact(),
  )
  prove every element: Element {
    after.weight(element).equals(tank.weight(element).plus(supplied(mix, marks, element, at + 1)))
  } by {
    gain_grows(
      tank.weight(element),
      supplied(mix, marks, element, at),
      before.weight(element),
      nutrients.of(element).exact(),
      mix.parts[at].per_mark.of(element).exact().times(count),
      after.weight(element),
    )
  }
}

// A dose's own volume only adds room under a ceiling.
proof fn allowed_dose_respects_ceiling(
  ceiling: Ceiling,
  tank: Tank,
  after: Tank,
  added: Exact,
  liters: Exact,
) {
  require ceiling.allows(tank, added)
  require after.weight(ceiling.element).equals(tank.weight(ceiling.element).plus(added))
  require after.liters.exact().equals(tank.liters.exact().plus(liters))
  claim ceiling.is_respected(tank, after)

  if not added.is_zero() {
    prove tank.liters.exact().at_most(after.liters.exact())
    times_keeps_order(tank.liters.exact(), after.liters.exact(), ceiling.ppm.exact())
    weight = after.weight(ceiling.element)
    order_chains(weight, tank.weight(ceiling.element).plus(added), ceiling.capacity(tank))
    order_chains(weight, ceiling.capacity(tank), ceiling.capacity(after))
  }
}

proof fn ceiling_still_holds(ceiling: Ceiling, tank: Tank, after: Tank, liters: Exact) {
  require ceiling.holds_in(tank), ceiling.is_respected(tank, after)
  require after.liters.exact().equals(tank.liters.exact().plus(liters))
  claim ceiling.holds_in(after)

  weight = after.weight(ceiling.element)
  if weight.equals(tank.weight(ceiling.element)) {
    prove tank.liters.exact().at_most(after.liters.exact())
    times_keeps_order(tank.liters.exact(), after.liters.exact(), ceiling.ppm.exact())
    order_chains(weight, tank.weight(ceiling.element), ceiling.capacity(tank))
  }
}
