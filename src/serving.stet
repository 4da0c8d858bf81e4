// An amount of a product, as it goes into the tank or into a concentrate.
import ./exact { Exact, sum_grows }
import ./nutrients { Element }
import ./product { Product }
import ./tank { Tank }
import ./units { Amount }

pub data Serving { product: read Product, amount: Amount }

pub spec fn Serving.content(self, element: Element) -> Exact { @product.content(@amount, element) }

// True if `after` is `before` plus all of the serving, and nothing else.
pub spec fn Serving.is_added(self, before: Tank, after: Tank) -> Bool {
  after.liters.exact().equals(before.liters.exact().plus(@product.rise(@amount)))
    and every element: Element {
      after.weight(element).equals(before.weight(element).plus(@content(element)))
    }
}

pub fn Serving.pour_into(self, edit vessel: Tank) {
  claim fails == @product.lacks_density_for(@amount)
  claim if succeeds { @is_added(old vessel, vessel) } else { vessel == old vessel }

  nutrients = @product.nutrients_in(@amount)
  vessel.pour(nutrients, @product.known_volume(@amount))
  prove every element: Element {
    vessel.weight(element).equals((old vessel).weight(element).plus(@content(element)))
  } by {
    held = (old vessel).weight(element)
    sum_grows(held, nutrients.of(element).exact(), vessel.weight(element), held, @content(element))
  }
}
