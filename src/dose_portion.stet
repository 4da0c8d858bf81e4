// How much of the water that's wanted the ceilings let a dose feed.
part of dose

pub type Portion =
  | none_due  // The main part would come to 0 marks even with no ceilings.
  | stopped(over: Ceiling)  // A nutrient of the mix is over this ceiling already.
  | cut(liters: Ratio, limit: Ceiling)  // The next larger dose would break this ceiling.
  | whole(liters: Ratio)

// Returns the liters of water that the dose feeds.
pub fn Portion.liters(self) -> Ratio {
  match self {
    :none_due | :stopped(_) => Ratio(0)
    :cut(liters, _) | :whole(liters) => liters
  }
}

// Returns the ceiling that cuts or stops the dose.
pub fn Portion.limit(self) -> Ceiling? {
  match self {
    :stopped(ceiling) | :cut(_, ceiling) => ceiling
    :none_due | :whole(_) => none
  }
}

// What can be told from the whole dose, without a search for how much of it would fit.
type Verdict = none_due | stopped(over: Ceiling) | too_large | fits

fn judge(mix: Mix, tank: Tank, ceilings: [Ceiling], wanted: Ratio) -> Verdict {
  whole = marks_for(mix, wanted)
  if not has_main_part(mix, whole) { return :none_due }
  if first_stop(mix, tank, ceilings) is some(over) { return :stopped(over) }
  if first_broken(mix, whole, tank, ceilings) is none { :fits } else { :too_large }
}

// True if a ceiling cuts or stops the dose for `wanted` liters. A plan asks this for each of the
// tank's marks, so it mustn't search.
pub fn is_limited(mix: Mix, tank: Tank, ceilings: [Ceiling], wanted: Ratio) -> Bool {
  judge(mix, tank, ceilings, wanted) is :stopped(_) | :too_large
}

fn largest_portion(mix: Mix, tank: Tank, ceilings: [Ceiling], wanted: Ratio) -> Portion {
  claim fits(mix, marks_for(mix, result.liters()), tank, ceilings)
  claim result.liters().exact().at_most(wanted.exact())
  claim result.is_explained(mix, marks_for(mix, result.liters()), tank, ceilings, wanted)
  claim (result.limit() is not none) == is_limited(mix, tank, ceilings, wanted)

  proof empty_dose_fits(mix, marks_for(mix, Ratio(0)), tank, ceilings)
  match judge(mix, tank, ceilings, wanted) {
    :none_due => :none_due
    :stopped(over) => :stopped(over)
    :fits => :whole(wanted)
    :too_large => {
      (liters, limit) = cut_to_fit(mix, tank, ceilings, wanted)
      spec whole = marks_for(mix, wanted)
      proof cut_dose_is_smaller(mix, marks_for(mix, liters), whole, wanted.exact(), tank, ceilings)
      :cut(liters, limit)
    }
  }
}

// Returns the water for the largest dose that fits, and the ceiling that the next one would break.
// The marks for `wanted` liters mustn't fit. There can be any number of marks, so this halves the
// gap between water that fits and water that doesn't.
fn cut_to_fit(mix: Mix, tank: Tank, ceilings: [Ceiling], wanted: Ratio) -> (Ratio, Ceiling) {
  claim fits(mix, marks_for(mix, result.0), tank, ceilings)
  claim is_cut_by(result.1, mix, marks_for(mix, result.0), tank, ceilings)
  claim is_least_water(mix, marks_for(mix, result.0), result.0.exact())

  var liters = Ratio(0), too_much = wanted
  proof empty_dose_fits(mix, marks_for(mix, liters), tank, ceilings)
  loop {
    // The marks for `liters` fit, and no less water gets them.
    invariant fits(mix, marks_for(mix, liters), tank, ceilings)
      and is_at_a_mark(mix, liters.exact())

    marks = marks_for(mix, liters)
    next = water_for_more(mix, marks)
    larger = marks_for(mix, next)
    if first_broken(mix, larger, tank, ceilings) is some(limit) {
      proof water_is_least(mix, marks, liters.exact())
      proof dose_is_next(mix, marks, larger, next.exact())
      return (liters, limit)
    }

    middle = water_for_same(mix, next.plus(too_much).over(Ratio(2)))
    if first_broken(mix, marks_for(mix, middle), tank, ceilings) is none {
      liters = middle
    } else {
      too_much = middle
    }
  }
}

fn marks_for(mix: Mix, liters: Ratio) -> List<Nat> {
  claim is_usual_mix(mix, result, liters.exact())

  mix.parts.map(part => part.marks_per_liter.times(liters).floor())
}

// Returns the least water that gets the same whole marks of each part as `liters` does.
fn water_for_same(mix: Mix, liters: Ratio) -> Ratio {
  claim is_at_a_mark(mix, result.exact())

  var least = Ratio(0)
  for part in mix.parts { least = least.max(part.round_down(liters)) }
  least
}

// Returns the least water for which some part gets one more than these marks.
fn water_for_more(mix: Mix, marks: [Nat]) -> Ratio {
  require marks.size == mix.parts.size
  claim every liters: Exact {
    result.exact().at_most(liters) == any at in 0..marks.size { gets_more(mix, marks, at, liters) }
  }

  var least: Ratio? = none
  for at, part in mix.parts {
    invariant every other: Exact {
      (least is some(known) and known.exact().at_most(other))
        == any done in 0..at { gets_more(mix, marks, done, other) }
    }

    liters = Ratio.whole(marks[at].add(Nat.from_u64(1))).over(part.marks_per_liter)
    prove every other: Exact {
      liters.exact().at_most(other) == gets_more(mix, marks, at, other)
    }

    if not (least is some(known) and known.at_most(liters)) { least = liters }
  }

  least else panic("a mix has at least one part")
}

// Returns the first ceiling that a nutrient of the mix is over already.
fn first_stop(mix: Mix, tank: Tank, ceilings: [Ceiling]) -> Ceiling? {
  claim (result is not none) == is_stopped(mix, tank, ceilings)
  claim if result is some(over) { stops_first(over, mix, tank, ceilings) }

  usual = mix.per_liter()
  for at, ceiling in ceilings {
    invariant not is_stopped(mix, tank, ceilings[..at])

    per_liter = usual.of(ceiling.element)
    prove per_liter.exact().is_zero() == mix.usual(ceiling.element, mix.parts.size).is_zero()
    if not per_liter.is_zero() and ceiling.is_exceeded_in(tank) { return ceiling }
  }

  none
}

// Returns the first ceiling that the marks would break. The room is measured at the tank's present
// level, without counting on the dose's own volume to dilute it. So a ceiling also holds between
// one part and the next, in any order.
fn first_broken(mix: Mix, marks: [Nat], tank: Tank, ceilings: [Ceiling]) -> Ceiling? {
  require marks.size == mix.parts.size
  claim (result is none) == fits(mix, marks, tank, ceilings)
  claim if result is some(limit) { breaks_first(mix, marks, tank, ceilings, limit) }

  for at, ceiling in ceilings {
    invariant fits(mix, marks, tank, ceilings[..at])

    added = milligrams_in(mix, marks, ceiling.element)
    proof same_is_allowed(
      ceiling,
      tank,
      added.exact(),
      supplied(mix, marks, ceiling.element, marks.size),
    )
    if not ceiling.has_room_for(added, tank) { return ceiling }
  }

  none
}

fn milligrams_in(mix: Mix, marks: [Nat], element: Element) -> Ratio {
  require marks.size == mix.parts.size
  claim result.exact().equals(supplied(mix, marks, element, marks.size))

  var sum = Ratio(0)
  for at, part in mix.parts {
    // The sum covers the parts that are done.
    invariant sum.exact().equals(supplied(mix, marks, element, at))

    spec before = sum.exact()
    term = part.per_mark.of(element).times(Ratio.whole(marks[at]))
    sum = sum.plus(term)
    proof sum_grows(
      before,
      term.exact(),
      sum.exact(),
      supplied(mix, marks, element, at),
      term.exact(),
    )
  }

  sum
}
