// What a written number means. Claims use this for the numbers that are read and printed.
import big { Nat }
import ./exact { Exact, order_chains }

spec fn is_digits(text: [u8]) -> Bool {
  text.size > 0 and every c in text { '0' <= c <= '9' }
}

// The value of a fraction such as 1/4 or a decimal such as 0.25, or none for any other text.
pub spec fn value(text: [u8]) -> Exact? {
  if text.cut('/') is (above, some(below)) {
    bottom = value_of_digits(below, 10)
    if not (is_digits(above) and is_digits(below) and bottom > 0) { return none }
    return Exact { top: value_of_digits(above, 10), bottom }
  }

  (units, after_point) = text.cut('.')
  places = after_point else []
  if not is_digits(units + places) { return none }
  shifted(value_of_digits(units + places, 10), places.size)
}

pub spec fn spells(text: [u8], number: Exact) -> Bool {
  value(text) is some(written) and written.equals(number)
}

// True if `written` is within half of the last place, and is the larger in a tie.
pub spec fn rounds_to(number: Exact, written: Exact, places: Int) -> Bool {
  half = Exact { top: 1, bottom: 2 * ten_to(places) }
  written.at_most(number.plus(half)) and not written.plus(half).at_most(number)
}

// A whole number with its point moved this many places to the left.
pub spec fn shifted(whole: Int, places: Int) -> Exact {
  Exact { top: max(whole, 0), bottom: ten_to(places) }
}

pub spec fn ten_to(exponent: Int) -> Int {
  claim result > 0
  claim if exponent >= 0 { result == big.power(10, exponent) }

  if exponent <= 0 { 1 } else { 10 * ten_to(exponent - 1) }
}

pub fn fraction(top: Nat, bottom: Nat) -> Text {
  require not bottom.is_zero()
  claim value(result) == Exact { top: top.value(), bottom: bottom.value() }

  "{top.decimal()}/{bottom.decimal()}"
}

// Writes the number with a point before its last `places` digits.
pub fn with_point(whole: Nat, places: Size) -> Text {
  claim value(result) == shifted(whole.value(), places)

  digits = whole.decimal().pad_start(places + 1, '0')
  proof leading_zeros_add_nothing(
    places + 1 - decimal(whole.value()).char_count(),
    decimal(whole.value()),
  )
  prove is_digits(digits), value_of_digits(digits, 10) == whole.value()
  point = digits.size - places
  if places == 0 { digits } else { "{digits[..point]}.{digits[point..]}" }
}

pub proof fn half_goes_up(number: Exact, scaled: Exact, digits: Int, places: Int) {
  spec raised = number.times(Exact.whole(ten_to(places))).plus(Exact { top: 1, bottom: 2 })

  require scaled.equals(raised), digits >= 0
  require Exact.whole(digits).at_most(scaled), not Exact.whole(digits + 1).at_most(scaled)

  claim rounds_to(number, shifted(digits, places), places)

  order_chains(Exact.whole(digits), scaled, raised)
  if Exact.whole(digits + 1).at_most(raised) {
    order_chains(Exact.whole(digits + 1), raised, scaled)
  }
}

proof fn leading_zeros_add_nothing(count: Int, digits: [u8]) {
  decreases (digits.size, max(count, 0))
  claim value_of_digits(repeated_byte('0', count) + digits, 10) == value_of_digits(digits, 10)

  if digits.size > 0 {
    leading_zeros_add_nothing(count, digits[..digits.size - 1])
  } else if count > 0 {
    leading_zeros_add_nothing(count - 1, digits)
  }
}
