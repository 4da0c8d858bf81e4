// The grower's products, both bought and homemade.
import unicode
import ./factors { Factors }
import ./label { read_density, read_label }
import ./nutrients { Nutrients }
import ./outline { Entry }
import ./phrase { Phrase }
import ./product { Form, Product }
import ./ratio { Ratio }
import ./refusal { Refusal }
import ./tank { Tank }

pub type Shelf { by_name: Map<Text, Product> }

pub fn Shelf.new() -> Shelf { Shelf { by_name: Map() } }

pub fn Shelf.find(self, name: Str) -> read Product {
  @by_name.get(unicode.name_key(name))
    else fail Refusal("there's no bottle, powder or concentrate named \"{name}\" above this line")
}

// Reads an amount of a product, such as "12 g Masterblend", and pours it into `vessel`.
pub fn Shelf.pour(self, edit phrase: Phrase, edit vessel: Tank) {
  amount = phrase.amount()
  product = @find(phrase.name())
  vessel.pour(product.nutrients_in(amount), product.known_volume(amount))
}

pub fn Shelf.add_labeled(edit self, entry: Entry, form: Form, factors: Factors) {
  var product = Product(@new_name(entry), form)
  read_label(edit product, entry.details, factors)
  @add(product)
}

// A recipe gives the finished volume, since what's dissolved changes it in ways that no label says.
pub fn Shelf.add_concentrate(edit self, entry: Entry) {
  var product = Product(@new_name(entry), :liquid), jug = Tank()
  var finished: Ratio? = none
  for line in entry.details {
    line.parse((edit phrase) => {
      if phrase.accept("makes") {
        if finished is not none { fail Refusal("this recipe says what it makes already") }
        finished = phrase.volume()
      } else if phrase.accept("density") {
        read_density(edit product, edit phrase)
      } else {
        @pour(edit phrase, edit jug)
      }
    })
  }

  liters = finished
    else fail entry.heading.mistake("this recipe needs its finished volume, such as \"makes 1 L\"")

  if liters.is_zero() or not jug.liters.at_most(liters) {
    fail entry.heading.mistake("this recipe's ingredients don't fit in the volume that it makes")
  }

  product.per_liter = jug.nutrients.times(Ratio(1).over(liters).in_lowest_terms())
  @add(product)
}

fn Shelf.add(edit self, take product: Product) {
  key = unicode.name_key(product.name)
  @by_name[key] = product
}

// Returns the name in a heading such as "bottle Cal-Mag".
fn Shelf.new_name(self, entry: Entry) -> Text {
  entry.heading.parse((edit phrase) => {
    _ = phrase.word("a kind of product")
    name = phrase.name()
    if @by_name.has(unicode.name_key(name)) {
      fail Refusal("there's a product named \"{name}\" already")
    }

    name
  })
}
