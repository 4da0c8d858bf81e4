// Fractions as they're defined on paper. Claims use these to say what the code has to compute.

pub spec data Exact { top: Int, bottom: Int } where top >= 0 and bottom > 0

pub spec fn Exact.whole(n: Int) -> Exact { Exact { top: max(n, 0), bottom: 1 } }

pub spec fn Exact.is_zero(self) -> Bool { @top == 0 }

pub spec fn Exact.is_whole(self) -> Bool { @top % @bottom == 0 }

pub spec fn Exact.equals(self, other: Exact) -> Bool { @top * other.bottom == other.top * @bottom }

pub spec fn Exact.at_most(self, other: Exact) -> Bool { @top * other.bottom <= other.top * @bottom }

pub spec fn Exact.plus(self, other: Exact) -> Exact {
  Exact { top: @top * other.bottom + other.top * @bottom, bottom: @bottom * other.bottom }
}

pub spec fn Exact.times(self, other: Exact) -> Exact {
  Exact { top: @top * other.top, bottom: @bottom * other.bottom }
}

pub spec fn Exact.over(self, divisor: Exact) -> Exact {
  require not divisor.is_zero()

  Exact { top: @top * divisor.bottom, bottom: @bottom * divisor.top }
}

pub proof fn order_chains(a: Exact, b: Exact, c: Exact) {
  require a.at_most(b), b.at_most(c)
  claim a.at_most(c)
}

pub proof fn equality_chains(a: Exact, b: Exact, c: Exact) {
  require a.equals(b), b.equals(c)
  claim a.equals(c)
}

pub proof fn same_order(low: Exact, a: Exact, b: Exact) {
  require a.equals(b)
  claim low.at_most(a) == low.at_most(b)
}

pub proof fn equals_compare_alike(a: Exact, b: Exact, true_a: Exact, true_b: Exact) {
  require a.equals(true_a), b.equals(true_b)
  claim a.at_most(b) == true_a.at_most(true_b) and b.at_most(a) == true_b.at_most(true_a)
}

pub proof fn times_keeps_order(a: Exact, b: Exact, factor: Exact) {
  claim if a.at_most(b) { a.times(factor).at_most(b.times(factor)) }
  claim if a.equals(b) { a.times(factor).equals(b.times(factor)) }
}

// Two numbers that are cut to the same share stay in proportion.
pub proof fn same_share(a: Exact, b: Exact, share: Exact, new_a: Exact, new_b: Exact) {
  require new_a.equals(a.times(share)), share.times(b).equals(new_b)
  claim new_a.times(b).equals(a.times(new_b))
}

pub proof fn plus_keeps_order(a: Exact, b: Exact, c: Exact, d: Exact) {
  require a.at_most(b), c.at_most(d)
  claim a.plus(c).at_most(b.plus(d))
}

pub proof fn zero_adds_nothing(a: Exact, b: Exact, zero: Exact) {
  require a.equals(b), zero.is_zero()
  claim a.equals(b.plus(zero))
}

// A total that's right stays right when a term is added, in whatever form each is written.
pub proof fn sum_grows(sum: Exact, term: Exact, new_sum: Exact, true_sum: Exact, true_term: Exact) {
  require sum.equals(true_sum), term.equals(true_term), new_sum.equals(sum.plus(term))
  claim new_sum.equals(true_sum.plus(true_term))
}

// The same, for what has been gained since a start.
pub proof fn gain_grows(
  start: Exact,
  gain: Exact,
  sum: Exact,
  term: Exact,
  true_term: Exact,
  new_sum: Exact,
) {
  require sum.equals(start.plus(gain)), term.equals(true_term), new_sum.equals(sum.plus(term))
  claim new_sum.equals(start.plus(gain.plus(true_term)))

  sum_grows(sum, term, new_sum, start.plus(gain), true_term)
}

pub proof fn difference_is_unique(whole: Exact, part: Exact, rest: Exact) {
  require part.plus(rest).equals(whole)
  claim part.at_most(whole)
  claim every other: Exact {
    if other.plus(part).equals(whole) { other.equals(rest) }
  } by {
    plus_cancels(other, rest, part)
  }
}

proof fn plus_cancels(a: Exact, b: Exact, term: Exact) {
  claim if a.plus(term).equals(term.plus(b)) { a.equals(b) }
  claim if a.plus(term).at_most(term.plus(b)) { a.at_most(b) }
}

// What fits in a whole beside a part, in whatever form that's written, is what fits in the rest.
pub proof fn fits_in_rest(whole: Exact, part: Exact, true_part: Exact, rest: Exact, other: Exact) {
  require part.equals(true_part), not part.at_most(whole) or rest.plus(part).equals(whole)
  claim true_part.plus(other).at_most(whole) == (part.at_most(whole) and other.at_most(rest))

  prove true_part.plus(other).equals(part.plus(other))
  prove true_part.plus(other).at_most(whole) == part.plus(other).at_most(whole)

  if part.plus(other).at_most(whole) {
    order_chains(part.plus(other), whole, rest.plus(part))
    plus_cancels(other, rest, part)
  } else if part.at_most(whole) and other.at_most(rest) {
    plus_keeps_order(other, rest, part, part)
    order_chains(part.plus(other), rest.plus(part), whole)
  }
}

// Of the numbers up to a limit that come to a whole number at this rate, the floor's is the
// largest.
pub proof fn floor_is_largest(rate: Exact, limit: Exact, floor: Int) {
  require not rate.is_zero(), floor >= 0, not Exact.whole(floor + 1).at_most(rate.times(limit))
  claim every other: Exact {
    if rate.times(other).is_whole() and other.at_most(limit) {
      other.at_most(Exact.whole(floor).over(rate))
    }
  } by {
    times_keeps_order(other, limit, rate)
    prove not Exact.whole(floor + 1).at_most(rate.times(other))
    prove rate.times(other).at_most(Exact.whole(floor))
  }
}

// Of the numbers that have the same floor at this rate, one that comes to a whole number is least.
pub proof fn whole_is_least(rate: Exact, least: Exact, other: Exact, floor: Int) {
  claim if floor >= 0
      and not rate.is_zero()
      and rate.times(least).is_whole()
      and not Exact.whole(floor + 1).at_most(rate.times(least))
      and Exact.whole(floor).at_most(rate.times(other)) {
    least.at_most(other)
  } by {
    order_chains(rate.times(least), Exact.whole(floor), rate.times(other))
  }
}
