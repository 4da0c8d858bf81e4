import ./exact { Exact }
import ./factors { Factors }
import ./nutrients { Element }
import ./phrase { Phrase }
import ./ratio { Ratio }
import ./tank { Tank }

// The highest concentration of an element that a suggested dose may lead to.
pub data Ceiling { element: Element, ppm: Ratio }

// True if `added` milligrams of the element are none at all, or leave the tank's concentration at
// or under the ceiling even if they come with no water.
pub spec fn Ceiling.allows(self, tank: Tank, added: Exact) -> Bool {
  added.is_zero() or tank.weight(@element).plus(added).at_most(@capacity(tank))
}

// True if the tank ends up at or under the ceiling, or else has gained none of the element.
pub spec fn Ceiling.is_respected(self, before: Tank, after: Tank) -> Bool {
  after.weight(@element).at_most(@capacity(after))
    or after.weight(@element).equals(before.weight(@element))
}

pub spec fn Ceiling.holds_in(self, tank: Tank) -> Bool {
  tank.weight(@element).at_most(@capacity(tank))
}

// The milligrams at which the tank's concentration is just the ceiling.
pub spec fn Ceiling.capacity(self, tank: Tank) -> Exact { @ppm.exact().times(tank.liters.exact()) }

// Reads a ceiling such as "N 200 ppm". One on an oxide becomes a ceiling on its element.
pub fn Ceiling.read(edit phrase: Phrase, factors: Factors) -> Ceiling {
  substance = factors.substance(edit phrase)
  ppm = phrase.number()
  if not (phrase.accept("ppm") or phrase.accept("mg/L")) { fail phrase.expected("ppm or mg/L") }
  Ceiling { element: substance.element, ppm: ppm.times(substance.share) }
}

// True if the tank is over the ceiling already, which a report marks as OVER.
pub fn Ceiling.is_exceeded_in(self, tank: Tank) -> Bool {
  claim result == not @holds_in(tank)

  not tank.nutrients.of(@element).at_most(@ppm.times(tank.liters))
}

// A tank that's over the ceiling has room only for none of its element.
pub fn Ceiling.has_room_for(self, milligrams: Ratio, tank: Tank) -> Bool {
  claim result == @allows(tank, milligrams.exact())

  milligrams.is_zero()
    or tank.nutrients.of(@element).plus(milligrams).at_most(@ppm.times(tank.liters))
}
