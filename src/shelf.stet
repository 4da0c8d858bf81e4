// The grower's products, both bought and homemade.
import printf
import unicode
import ./factors { Factors }
import ./label { read_density, read_label }
import ./outline { Entry }
import ./phrase { Phrase }
import ./product { Form, Product }
import ./recipe
import ./refusal { Refusal }
import ./serving { Serving }

pub type Shelf { by_name: Map<Text, Product> }

pub fn Shelf.new() -> Shelf { Shelf { by_name: Map() } }

// A name has the same key as its printed form, since she copies that into her log.
fn key_of(name: Str) -> Text { unicode.name_key(printf.replace_control_chars(name)) }

pub fn Shelf.find(self, name: Str) -> read Product {
  @by_name.get(key_of(name))
    else fail Refusal("there's no bottle, powder or concentrate named \"{name}\" above this line")
}

// Reads an amount of a product, such as "12 g Masterblend".
pub fn Shelf.serving(self, edit phrase: Phrase) -> Serving {
  amount = phrase.amount()
  Serving { product: @find(phrase.name()), amount }
}

pub fn Shelf.add_labeled(edit self, entry: Entry, form: Form, factors: Factors) {
  // A product has no density unless its own label gives one.
  claim before Shelf.add(_, added) {
    if read_density never called { added.density is none }
  }

  var product = Product(@new_name(entry), form)
  read_label(edit product, entry.details, factors)
  @add(product)
}

pub fn Shelf.add_concentrate(edit self, entry: Entry) {
  @add(recipe.concentrate(@new_name(entry), entry, self))
}

fn Shelf.add(edit self, take product: Product) {
  proved require product.is_within_limits()

  key = key_of(product.name)
  @by_name[key] = product
}

// Returns the name in a heading such as "bottle Cal-Mag".
fn Shelf.new_name(self, entry: Entry) -> Text {
  entry.heading.parse((edit phrase) => {
    _ = phrase.word("a kind of product")
    name = phrase.name()
    if @by_name.has(key_of(name)) { fail Refusal("there's a product named \"{name}\" already") }

    name
  })
}
