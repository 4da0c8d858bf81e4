// Makes a homemade concentrate from the lines of its recipe.
import ./exact { Exact, equality_chains, sum_grows }
import ./label { read_density }
import ./nutrients { Element }
import ./outline { Entry }
import ./phrase { Phrase }
import ./product { Product }
import ./ratio { Ratio }
import ./refusal { Refusal }
import ./serving { Serving }
import ./shelf { Shelf }
import ./tank { Tank }

// The milligrams of an element in all of these servings.
spec fn total_content(servings: [Serving], element: Element) -> Exact {
  last = servings.last() else return Exact.whole(0)
  total_content(servings[..servings.size - 1], element).plus(last.content(element))
}

// True if `liters` of the concentrate hold all that's in the ingredients, and nothing else.
spec fn is_made_of(concentrate: Product, liters: Exact, ingredients: [Serving]) -> Bool {
  concentrate.per_milligram.is_empty() and every element: Element {
    in_batch = concentrate.per_liter.of(element).exact().times(liters)
    in_batch.equals(total_content(ingredients, element))
  }
}

spec fn servings_read() -> [Serving] { Shelf.serving.calls.filter_map(call => call.result) }

spec fn lines_read() -> Int {
  Shelf.serving.calls.size + read_density.calls.size + Phrase.volume.calls.size
}

type Jug { contents: Tank = Tank(), ingredients: ProofOnly<List<Serving>> = proof_only([]) }
  claim every element: Element {
    @contents.weight(element).equals(total_content(@ingredients, element))
  }

fn Jug.add(edit self, ingredient: Serving) {
  claim if succeeds { @ingredients == old @ingredients + [ingredient] }

  ingredient.pour_into(edit @contents)
  @ingredients = proof_only(@ingredients + [ingredient])
  prove every element: Element {
    @contents.weight(element).equals(total_content(@ingredients, element))
  } by {
    sum_grows(
      (old @contents).weight(element),
      ingredient.content(element),
      @contents.weight(element),
      total_content(old @ingredients, element),
      ingredient.content(element),
    )
  }
}

// A recipe gives the finished volume, since what's dissolved changes it in ways that no label says.
pub fn concentrate(take name: Text, entry: Entry, shelf: Shelf) -> Product {
  // The whole batch holds just what its ingredients did.
  claim if succeeds {
    any Phrase.volume returned liters { is_made_of(result, liters.exact(), servings_read()) }
  }

  // It has no density unless its own recipe gives one.
  claim if succeeds and read_density never called { result.density is none }

  claim if succeeds { result.is_within_limits() }

  // No line is passed over.
  claim if succeeds { lines_read() == entry.details.size }

  var product = Product(name, :liquid), jug = Jug {}
  var finished: Ratio? = none
  for line in entry.details {
    invariant jug.ingredients == servings_read()
    invariant if finished is some(liters) {
      any Phrase.volume returned written { written == liters }
    }

    line.parse((edit phrase) => {
      if phrase.accept("makes") {
        if finished is not none { fail Refusal("this recipe says what it makes already") }
        finished = phrase.volume()
      } else if phrase.accept("density") {
        read_density(edit product, edit phrase)
      } else {
        jug.add(shelf.serving(edit phrase))
      }
    })
  }

  liters = finished
    else fail entry.heading.mistake("this recipe needs its finished volume, such as \"makes 1 L\"")

  if liters.is_zero() or not jug.contents.liters.at_most(liters) {
    fail entry.heading.mistake("this recipe's ingredients don't fit in the volume that it makes")
  }

  product.per_liter = jug.contents.nutrients.over(liters)
  prove every element: Element {
    in_batch = product.per_liter.of(element).exact().times(liters.exact())
    in_batch.equals(total_content(jug.ingredients, element))
  } by {
    equality_chains(
      product.per_liter.of(element).exact().times(liters.exact()),
      jug.contents.weight(element),
      total_content(jug.ingredients, element),
    )
  }

  product.check_nutrients() catch refusal { fail entry.heading.mistake(refusal.reason) }
  product
}
