// Reads the words, numbers and units of one line, from left to right.
import ./ratio { Ratio }
import ./refusal { Refusal }
import ./units { Amount }

const letters = ascii_set_where(c => c.is_letter())

// A comma is taken as part of a number so that 1,5 is refused whole, and not read as 1.
const numerals = ascii_set("0123456789./,")

pub type Phrase { pub readonly rest: Str }

pub fn Phrase.new(text: Str) -> Phrase { Phrase { rest: text.trim() } }

fn Phrase.advance(edit self, bytes: Int) { @rest = @rest[bytes..].trim_start() }

// Returns the refusal to give when `wanted` isn't what comes next.
pub fn Phrase.expected(self, wanted: Str) -> Refusal {
  found = if @rest.is_empty() { "the end of the line" } else { "\"{@rest}\"" }
  Refusal("expected {wanted}, but found {found}")
}

// Skips this keyword or sign, in either case, if it comes next.
pub fn Phrase.accept(edit self, keyword: Str) -> Bool {
  size = max(@rest.skip(0, letters), keyword.size)
  next = @rest.slice(0, size) else return false
  if not next.equals_no_case_ascii(keyword) { return false }
  @advance(size)
  true
}

pub fn Phrase.demand(edit self, keyword: Str) {
  if not @accept(keyword) { fail @expected("\"{keyword}\"") }
}

pub fn Phrase.end(self) {
  if not @rest.is_empty() { fail @expected("the end of the line") }
}

// Reads up to the next space.
pub fn Phrase.word(edit self, wanted: Str) -> Text {
  word: Text = @rest.words().first() else fail @expected(wanted)
  @advance(word.size)
  word
}

// Reads the rest of the line.
pub fn Phrase.name(edit self) -> Text {
  if @rest.is_empty() { fail @expected("a product's name") }
  name = @rest.words().list().join(" ")
  @advance(@rest.size)
  name
}

pub fn Phrase.is_at_number(self) -> Bool { @rest.skip(0, numerals) > 0 }

pub fn Phrase.number(edit self) -> Ratio {
  size = @rest.skip(0, numerals)
  number = Ratio.read(@rest[..size]) else fail @expected("a number such as 2, 0.5 or 1/4")
  @advance(size)
  number
}

fn Phrase.unit(edit self) -> Amount {
  kind = if @accept("fl") { "fl " } else if @accept("wt") { "wt " } else { "" }
  size = @rest.skip(0, letters)
  name = kind + @rest[..size].lower_ascii()
  if name == "oz" {
    fail Refusal("oz can be a volume or a weight, so write fl oz or wt oz")
  }

  unit = units.named(name) else fail @expected("a unit such as mL, L, tsp, gal or g")
  @advance(size)
  unit
}

// Reads a weight or a volume, such as "12 g" or "1/2 tsp".
pub fn Phrase.amount(edit self) -> Amount {
  count = @number()
  @unit().times(count)
}

// Reads a volume, and returns it in liters.
pub fn Phrase.volume(edit self) -> Ratio { in_liters(@amount()) }

// Reads a phrase such as "10 mL marked every 0.2 mL", and returns both volumes in liters.
pub fn Phrase.marked_volume(edit self) -> (Ratio, Ratio) {
  whole = @volume()
  @demand("marked")
  @demand("every")
  (whole, @volume())
}

// Reads a rate, such as "2 tsp/gal" or "12 g per 5 gal", and returns the amount for one liter.
pub fn Phrase.rate(edit self) -> Amount {
  amount = @amount()
  if not (@accept("/") or @accept("per")) { fail @expected("\"/\" or \"per\", as in 2 tsp/gal") }
  liters = in_liters(if @is_at_number() { @amount() } else { @unit() })
  if liters.is_zero() { fail Refusal("a rate can't be for a volume of 0") }
  Amount { measure: amount.measure, size: amount.size.over(liters).in_lowest_terms() }
}

fn in_liters(amount: Amount) -> Ratio {
  if amount.measure is :weight { fail Refusal("expected a volume, but found a weight") }
  amount.size
}
