// The grower's oxide-to-element factors. None is built in.
import ./nutrients { Element }
import ./phrase { Phrase }
import ./ratio { Ratio }
import ./refusal { Refusal }

// Something that a label lists, and the share of its weight that's the element.
pub data Substance { element: Element, share: Ratio }

pub type Factors { by_formula: Map<Text, Substance> }

pub fn Factors.new() -> Factors { Factors { by_formula: Map() } }

// Reads a factor, such as "P2O5 is 0.4364 P".
pub fn Factors.define(edit self, edit phrase: Phrase) {
  formula = phrase.word("a formula such as P2O5")
  if Element.with_symbol(formula) is not none { fail Refusal("{formula} is an element already") }
  if @by_formula.has(formula.lower_ascii()) { fail Refusal("{formula} has a factor already") }

  phrase.demand("is")
  share = phrase.number()
  if share.is_zero() or not share.at_most(Ratio(1)) {
    fail Refusal("a factor is the element's share of the weight, so it's above 0 and at most 1")
  }

  symbol = phrase.word("an element's symbol")
  element = Element.with_symbol(symbol) else {
    symbols = Element.all.map(known => known.symbol).join(" ")
    fail Refusal("{symbol} isn't one of the elements that are tracked: {symbols}")
  }

  if element_of_oxide(formula) is some(own) and own != element {
    fail Refusal("{formula} is an oxide of {own.symbol}, not of {element.symbol}")
  }

  @by_formula[formula.lower_ascii()] = Substance { element, share }
}

// Returns none unless the formula has just one element and oxygen. Labels often print the O as a
// zero, as in K20.
fn element_of_oxide(formula: Str) -> Element? {
  lowered = formula.lower_ascii()
  Element.all.first_where(element => {
    rest = lowered.strip_prefix(element.symbol.lower_ascii()) else return false
    (rest.has('o') or rest.has('0')) and rest.chars.all(c => c is 'o' | '0'..='9' | '₀'..='₉')
  })
}

// Reads an element's symbol, or a formula that has a factor.
pub fn Factors.substance(self, edit phrase: Phrase) -> Substance {
  name = phrase.word("a nutrient such as N")
  if Element.with_symbol(name) is some(element) { return Substance { element, share: Ratio(1) } }
  @by_formula.get(name.lower_ascii()) else fail Refusal(
    "{name} isn't a nutrient's symbol, such as N or Ca, and has no factor above this line, "
      + "such as \"oxide P2O5 is 0.4364 P\""
  )
}
