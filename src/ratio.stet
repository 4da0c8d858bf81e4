// Exact fractions of any size, so that no rounding can build up over a long log.
import big { Nat }
import ./exact { Exact, equality_chains }
import ./numeral

// A number that's 0 or more. It isn't kept in lowest terms, which would make a long log slow, so
// compare two with `equals` and never with `==`.
pub type Ratio { top: Nat, bottom: Nat } where not bottom.is_zero()

pub spec fn Ratio.exact(self) -> Exact { Exact { top: @top.value(), bottom: @bottom.value() } }

pub fn Ratio.new(top: u64, bottom: u64 = 1) -> Ratio {
  require bottom > 0
  claim result.exact() == Exact { top, bottom }

  Ratio { top: Nat.from_u64(top), bottom: Nat.from_u64(bottom) }
}

pub fn Ratio.whole(take n: Nat) -> Ratio {
  claim result.exact() == Exact.whole((old n).value())

  Ratio { top: n, bottom: Nat.from_u64(1) }
}

pub fn Ratio.is_zero(self) -> Bool {
  claim result == @exact().is_zero()

  @top.is_zero()
}

pub fn Ratio.at_most(self, other: Ratio) -> Bool {
  claim result == @exact().at_most(other.exact())

  @top.mul(other.bottom).compare(other.top.mul(@bottom)) <= 0
}

pub fn Ratio.equals(self, other: Ratio) -> Bool { @at_most(other) and other.at_most(self) }

pub fn Ratio.max(self, other: Ratio) -> Ratio {
  claim result == self or (result == other and not other.is_zero())
  claim every low: Exact {
    if low.at_most(@exact()) or low.at_most(other.exact()) { low.at_most(result.exact()) }
  }

  if other.at_most(self) { self } else { other }
}

pub fn Ratio.plus(self, other: Ratio) -> Ratio {
  claim result.exact().equals(@exact().plus(other.exact()))

  (mine, theirs) = cancel(@bottom, other.bottom)
  Ratio { top: @top.mul(theirs).add(other.top.mul(mine)), bottom: @bottom.mul(theirs) }
}

// Returns none if `other` is the larger.
pub fn Ratio.minus(self, other: Ratio) -> Ratio? {
  claim (result is not none) == other.exact().at_most(@exact())
  claim if result is some(rest) { rest.exact().plus(other.exact()).equals(@exact()) }

  (mine, theirs) = cancel(@bottom, other.bottom)
  Ratio { top: try @top.mul(theirs).checked_sub(other.top.mul(mine)), bottom: @bottom.mul(theirs) }
}

pub fn Ratio.times(self, other: Ratio) -> Ratio {
  claim result.exact() == @exact().times(other.exact())

  Ratio { top: @top.mul(other.top), bottom: @bottom.mul(other.bottom) }
}

pub fn Ratio.over(self, divisor: Ratio) -> Ratio {
  require not divisor.is_zero()
  claim result.exact() == @exact().over(divisor.exact())
  claim result.exact().times(divisor.exact()).equals(@exact())

  Ratio { top: @top.mul(divisor.bottom), bottom: @bottom.mul(divisor.top) }
}

pub fn Ratio.in_lowest_terms(self) -> Ratio {
  claim result.exact().equals(@exact())

  (top, bottom) = cancel(@top, @bottom)
  Ratio { top, bottom }
}

pub fn Ratio.floor(self) -> Nat {
  claim Exact.whole(result.value()).at_most(@exact())
  claim not Exact.whole(result.value() + 1).at_most(@exact())

  (@top.div_rem(@bottom) else panic("a ratio's bottom isn't 0")).quotient
}

// Divides both numbers by their greatest common divisor.
fn cancel(a: Nat, b: Nat) -> (Nat, Nat) {
  require not b.is_zero()
  claim result.1.value() > 0
  claim a.value() * result.1.value() == b.value() * result.0.value()

  common = a.gcd(b)
  (divide_exactly(a, common), divide_exactly(b, common))
}

// The library's gcd isn't proved, so this checks that it does divide.
fn divide_exactly(n: Nat, divisor: Nat) -> Nat {
  claim result.value() * divisor.value() == n.value()

  division = n.div_rem(divisor) else panic("a common divisor isn't 0")
  if not division.remainder.is_zero() { panic("a common divisor leaves no remainder") }
  division.quotient
}

// Reads a decimal such as 2, 0.25 or .5, or a fraction such as 1/4.
pub fn Ratio.read(text: Str) -> Ratio? {
  claim if result is some(number) { numeral.value(text) == number.exact() }
  claim if result is none {
    numeral.value(text) is none or text.size > big.max_decimal_digits
  }

  if text.cut('/') is (above, some(below)) {
    bottom = try Nat.parse_decimal(below)
    if bottom.is_zero() { return none }
    return Ratio { top: try Nat.parse_decimal(above), bottom }
  }

  (units, after_point) = text.cut('.')
  places = after_point else ""
  Ratio { top: try Nat.parse_decimal(units + places), bottom: power_of_ten(places.size) }
}

// Rounds to this many decimal places, with a half going up.
pub fn Ratio.to_fixed(self, places: Size) -> Text {
  claim numeral.value(result) is some(written) and numeral.rounds_to(@exact(), written, places)

  scaled = @times(Ratio.whole(power_of_ten(places))).plus(Ratio(1, 2))
  digits = scaled.floor()
  proof numeral.half_goes_up(@exact(), scaled.exact(), digits.value(), places)
  numeral.with_point(digits, places)
}

// Writes the number with no rounding: as a decimal if it has one, and otherwise as a fraction.
pub fn Ratio.in_full(self) -> Text {
  claim numeral.spells(result, @exact())

  lowest = @in_lowest_terms()
  var places: Size = lowest.bottom.bit_length()  // A decimal that ends needs no more than this.
  scaled = @times(Ratio.whole(power_of_ten(places)))
  if not scaled.is_whole() { return numeral.fraction(lowest.top, lowest.bottom) }

  // Drop the trailing zeros.
  var digits = scaled.floor()
  while places > 0 {
    invariant numeral.shifted(digits.value(), places).equals(@exact())

    tenth = digits.div_rem(Nat.from_u64(10)) else panic("10 isn't 0")
    if not tenth.remainder.is_zero() { break }
    digits = tenth.quotient
    places -= 1
  }

  numeral.with_point(digits, places)
}

pub fn Ratio.is_whole(self) -> Bool { @at_most(Ratio.whole(@floor())) }

fn power_of_ten(exponent: Size) -> Nat {
  claim result.value() == numeral.ten_to(exponent)

  Nat.from_u64(10).pow(exponent)
}
