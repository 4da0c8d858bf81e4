import ./factors { Factors }
import ./nutrients { Element }
import ./phrase { Phrase }
import ./ratio { Ratio }
import ./tank { Tank }

// The highest concentration of an element that a suggested dose may lead to.
pub data Ceiling { element: Element, ppm: Ratio }

// Reads a ceiling such as "N 200 ppm". One on an oxide becomes a ceiling on its element.
pub fn Ceiling.read(edit phrase: Phrase, factors: Factors) -> Ceiling {
  substance = factors.substance(edit phrase)
  ppm = phrase.number()
  if not (phrase.accept("ppm") or phrase.accept("mg/L")) { fail phrase.expected("ppm or mg/L") }
  Ceiling { element: substance.element, ppm: ppm.times(substance.share) }
}

// Returns the milligrams that still fit under the ceiling, or none if the tank is over it.
pub fn Ceiling.room_in(self, tank: Tank) -> Ratio? {
  @ppm.times(tank.liters).minus(tank.nutrients.of(@element))
}
