// Why a dose stays under the ceilings: the unrounded mix does, and any less of it does too.
part of dose

spec fn may_feed(ceiling: Ceiling, tank: Tank, mix: Mix, liters: Exact) -> Bool {
  ceiling.allows(tank, mix.usual(ceiling.element, mix.parts.size).times(liters))
}

proof fn room_is_filled(
  held: Exact,
  room: Exact,
  capacity: Exact,
  per_liter: Exact,
  usual: Exact,
  liters: Exact,
) {
  require room.plus(held).equals(capacity),
    per_liter.equals(usual),
    liters.times(per_liter).equals(room)
  claim held.plus(usual.times(liters)).equals(capacity)

  equality_chains(usual.times(liters), per_liter.times(liters), room)
}

proof fn less_is_allowed(ceiling: Ceiling, tank: Tank, less: Exact, more: Exact) {
  require less.at_most(more), ceiling.allows(tank, more)
  claim ceiling.allows(tank, less)

  held = tank.weight(ceiling.element)
  if not more.is_zero() { plus_keeps_order(held, held, less, more) }
}

proof fn may_feed_less(ceiling: Ceiling, tank: Tank, mix: Mix, less: Exact, more: Exact) {
  require less.at_most(more), may_feed(ceiling, tank, mix, more)
  claim may_feed(ceiling, tank, mix, less)

  usual = mix.usual(ceiling.element, mix.parts.size)
  times_keeps_order(less, more, usual)
  less_is_allowed(ceiling, tank, usual.times(less), usual.times(more))
}

proof fn rounding_down_supplies_less(
  mix: Mix,
  marks: [Nat],
  liters: Exact,
  element: Element,
  count: Int,
) {
  require is_usual_mix(mix, marks, liters), 0 <= count <= marks.size
  claim supplied(mix, marks, element, count).at_most(mix.usual(element, count).times(liters))

  if count > 0 {
    rounding_down_supplies_less(mix, marks, liters, element, count - 1)
    part = mix.parts[count - 1]
    one_more_part(
      supplied(mix, marks, element, count - 1),
      mix.usual(element, count - 1),
      part.per_mark.of(element).exact(),
      Exact.whole(marks[count - 1].value()),
      part.marks_per_liter.exact(),
      liters,
    )
  }
}

proof fn one_more_part(
  given: Exact,
  usual: Exact,
  per_mark: Exact,
  marks: Exact,
  rate: Exact,
  liters: Exact,
) {
  require given.at_most(usual.times(liters)), marks.at_most(rate.times(liters))
  claim given.plus(per_mark.times(marks)).at_most(usual.plus(per_mark.times(rate)).times(liters))

  due = per_mark.times(rate).times(liters)
  times_keeps_order(marks, rate.times(liters), per_mark)
  plus_keeps_order(given, usual.times(liters), per_mark.times(marks), due)
  order_chains(
    given.plus(per_mark.times(marks)),
    usual.times(liters).plus(due),
    usual.plus(per_mark.times(rate)).times(liters),
  )
}

proof fn rounded_dose_is_allowed(
  ceiling: Ceiling,
  tank: Tank,
  mix: Mix,
  marks: [Nat],
  liters: Exact,
) {
  require is_usual_mix(mix, marks, liters), may_feed(ceiling, tank, mix, liters)
  claim ceiling.allows(tank, supplied(mix, marks, ceiling.element, mix.parts.size))

  rounding_down_supplies_less(mix, marks, liters, ceiling.element, mix.parts.size)
  less_is_allowed(
    ceiling,
    tank,
    supplied(mix, marks, ceiling.element, mix.parts.size),
    mix.usual(ceiling.element, mix.parts.size).times(liters),
  )
}

proof fn one_more_is_poured(
  mix: Mix,
  marks: [Nat],
  at: Int,
  tank: Tank,
  before: Tank,
  nutrients: Nutrients,
  after: Tank,
) {
  require 0 <= at < marks.size, marks.size == mix.parts.size

  spec count = Exact.whole(marks[at].value())
  spec liters = mix.syringe.liters_per_mark.exact().times(count)

  require is_poured(mix, marks, at, tank, before)
  require after.liters.exact().equals(before.liters.exact().plus(liters))
  require every element: Element {
    nutrients.of(element).exact().equals(mix.parts[at].per_mark.of(element).exact().times(count))
      and after.weight(element).equals(before.weight(element).plus(nutrients.of(element).exact()))
  }

  claim is_poured(mix, marks, at + 1, tank, after)

  gain_grows(
    tank.liters.exact(),
    drawn(mix, marks, at),
    before.liters.exact(),
    liters,
    liters,
    after.liters.exact(),
  )
  prove every element: Element {
    after.weight(element).equals(tank.weight(element).plus(supplied(mix, marks, element, at + 1)))
  } by {
    gain_grows(
      tank.weight(element),
      supplied(mix, marks, element, at),
      before.weight(element),
      nutrients.of(element).exact(),
      mix.parts[at].per_mark.of(element).exact().times(count),
      after.weight(element),
    )
  }
}

// A dose's own volume only adds room under a ceiling.
proof fn allowed_dose_respects_ceiling(
  ceiling: Ceiling,
  tank: Tank,
  after: Tank,
  added: Exact,
  liters: Exact,
) {
  require ceiling.allows(tank, added)
  require after.weight(ceiling.element).equals(tank.weight(ceiling.element).plus(added))
  require after.liters.exact().equals(tank.liters.exact().plus(liters))
  claim ceiling.is_respected(tank, after)

  if not added.is_zero() {
    prove tank.liters.exact().at_most(after.liters.exact())
    times_keeps_order(tank.liters.exact(), after.liters.exact(), ceiling.ppm.exact())
    weight = after.weight(ceiling.element)
    order_chains(weight, tank.weight(ceiling.element).plus(added), ceiling.capacity(tank))
    order_chains(weight, ceiling.capacity(tank), ceiling.capacity(after))
  }
}

proof fn ceiling_still_holds(ceiling: Ceiling, tank: Tank, after: Tank, liters: Exact) {
  require ceiling.holds_in(tank), ceiling.is_respected(tank, after)
  require after.liters.exact().equals(tank.liters.exact().plus(liters))
  claim ceiling.holds_in(after)

  weight = after.weight(ceiling.element)
  if weight.equals(tank.weight(ceiling.element)) {
    prove tank.liters.exact().at_most(after.liters.exact())
    times_keeps_order(tank.liters.exact(), after.liters.exact(), ceiling.ppm.exact())
    order_chains(weight, tank.weight(ceiling.element), ceiling.capacity(tank))
  }
}
