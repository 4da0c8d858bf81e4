// The grower's usual mix, translated from its labels' units into syringe marks.
part mix_unfed

import ./exact { Exact, equals_compare_alike, fits_in_rest, floor_is_largest, sum_grows }
import ./nutrients { Element, Nutrients }
import ./outline { Entry }
import ./phrase { Phrase }
import ./product { Product }
import ./ratio { Ratio }
import ./refusal { Refusal }
import ./shelf { Shelf }
import ./syringe { Syringe }
import ./tank { Tank }
import ./units { Amount }

// One product of the mix. Its rate is for each liter of plain water.
pub data Part {
  name: Text,
  marks_per_liter: Ratio,
  per_mark: Nutrients,
  mark_weight: Ratio?,  // in milligrams, or none if the product has no density
}

pub data Mix { syringe: Syringe, parts: List<Part> }

pub fn Mix.read(entry: Entry, shelf: Shelf, syringe: Syringe) -> Mix {
  claim if succeeds {
    result.syringe == syringe and result.parts.size == entry.details.size
  }

  claim if succeeds {
    result.parts == Part.of.calls.filter_map(call => call.result)
  }

  entry.heading.parse((edit phrase) => phrase.demand("mix"))
  var parts = List<Part>()
  for line in entry.details {
    part = line.parse((edit phrase) => Part.read(edit phrase, shelf, syringe))
    if parts.any(other => other.name == part.name) {
      fail line.mistake("{part.name} is in the mix already")
    }

    parts.push(part)
  }

  mix = Mix { syringe, parts }
  if mix.per_liter().is_empty() { fail entry.heading.mistake("this mix supplies no nutrients") }
  mix
}

// Reads a part, such as "2 tsp/gal Grow".
fn Part.read(edit phrase: Phrase, shelf: Shelf, syringe: Syringe) -> Part {
  rate = phrase.rate()
  product = shelf.find(phrase.name())
  if product.form is :powder {
    fail Refusal("a syringe can't measure a powder, so make a concentrate of {product.name}")
  }

  if rate.size.is_zero() { fail Refusal("a rate in the mix can't be 0") }
  Part.of(product, rate, syringe)
}

fn Part.of(product: Product, rate: Amount, syringe: Syringe) -> Part {
  spec mark = units.liters(syringe.liters_per_mark)

  // A ceiling is judged by what a mark holds, so that has to be what the label says.
  claim if succeeds {
    result.name == product.name and every element: Element {
      result.per_mark.of(element).exact().equals(product.content(mark, element))
    }
  }

  claim if succeeds {
    result.marks_per_liter.exact().times(mark.size.exact()).equals(product.size_of(rate, :volume))
  }

  // A mark has a weight just when its product has a density, and by that density.
  claim if succeeds {
    if product.density is some(density) {
      result.mark_weight is some(weight)
        and weight.exact() == syringe.liters_per_mark.exact().times(density.exact())
    } else {
      result.mark_weight is none
    }
  }

  claim fails
    == (product.lacks_density_for(mark) or (rate.measure is :weight and product.density is none))

  one_mark = units.liters(syringe.liters_per_mark)
  Part {
    name: product.name,
    marks_per_liter: product.convert(rate, :volume).over(syringe.liters_per_mark),
    per_mark: product.nutrients_in(one_mark),
    mark_weight: if product.density is none { none } else { product.convert(one_mark, :weight) },
  }
}

// True if a whole number of marks is just right for this much water.
pub spec fn Part.can_feed(self, liters: Exact) -> Bool {
  @marks_per_liter.exact().times(liters).is_whole()
}

// Returns the most of this water that a whole number of marks feeds.
pub fn Part.round_down(self, liters: Ratio) -> Ratio {
  require not @marks_per_liter.is_zero()
  claim @can_feed(result.exact()) and result.exact().at_most(liters.exact())
  claim every other: Exact {
    if @can_feed(other) and other.at_most(liters.exact()) { other.at_most(result.exact()) }
  }

  marks = @marks_per_liter.times(liters).floor()
  proof floor_is_largest(@marks_per_liter.exact(), liters.exact(), marks.value())
  Ratio.whole(marks).over(@marks_per_liter)
}

// The milligrams of an element that the part supplies to a liter of water.
spec fn Part.usual(self, element: Element) -> Exact {
  @per_mark.of(element).exact().times(@marks_per_liter.exact())
}

// The milligrams of an element that the first `count` parts supply to a liter of water.
pub spec fn Mix.usual(self, element: Element, count: Int) -> Exact {
  if not 0 < count <= @parts.size { return Exact.whole(0) }
  @usual(element, count - 1).plus(@parts[count - 1].usual(element))
}

// Returns what the mix supplies to one liter of plain water.
pub fn Mix.per_liter(self) -> Nutrients {
  claim every element: Element {
    result.of(element).exact().equals(@usual(element, @parts.size))
  }

  var sum = Nutrients.empty()
  for at, part in @parts {
    // The sum covers the parts that are done.
    invariant every element: Element { sum.of(element).exact().equals(@usual(element, at)) }

    spec before = sum
    term = part.per_mark.times(part.marks_per_liter)
    sum = sum.plus(term)
    prove every element: Element { sum.of(element).exact().equals(@usual(element, at + 1)) } by {
      sum_grows(
        before.of(element).exact(),
        term.of(element).exact(),
        sum.of(element).exact(),
        @usual(element, at),
        part.usual(element),
      )
    }
  }

  sum
}

// The milligrams of all nutrients that the part supplies to a liter of water.
spec fn Part.usual_total(self) -> Exact {
  @per_mark.sum(Element.all, Element.all.size).times(@marks_per_liter.exact())
}

fn Part.total_per_liter(self) -> Ratio {
  claim result.exact().equals(@usual_total())

  @per_mark.total(Element.all).times(@marks_per_liter)
}

// True if no part supplies more nutrients than this one, and none before it supplies as much.
pub spec fn Mix.is_main_part(self, position: Int) -> Bool {
  0 <= position < @parts.size and every at, part in @parts {
    most = @parts[position].usual_total()
    part.usual_total().at_most(most) and (at >= position or not most.at_most(part.usual_total()))
  }
}

// Returns the position of the part that supplies the most nutrients, or the first of a tie.
pub fn Mix.main_part(self) -> Int {
  claim @is_main_part(result)

  totals = @parts.map(part => part.total_per_liter())
  main = first_heaviest(totals)
  prove every at, part in @parts {
    most = @parts[main].usual_total()
    part.usual_total().at_most(most) and (at >= main or not most.at_most(part.usual_total()))
  } by {
    equals_compare_alike(
      totals[at].exact(),
      totals[main].exact(),
      part.usual_total(),
      @parts[main].usual_total(),
    )
  }

  main
}

fn first_heaviest(weights: [Ratio]) -> Int {
  weights.find_where(weight => weights.all(other => other.at_most(weight)))
    else panic("a mix has at least one part")
}
