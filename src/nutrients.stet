import ./exact { Exact, same_share, sum_grows }
import ./ratio { Ratio }

// The elements that fertilizer labels list. The set is closed, so that a misspelled name or an
// oxide can't become a nutrient of its own and slip past a ceiling.
pub table Element | symbol: Str {
  nitrogen        | "N"
  phosphorus      | "P"
  potassium       | "K"
  calcium         | "Ca"
  magnesium       | "Mg"
  sulfur          | "S"
  iron            | "Fe"
  manganese       | "Mn"
  zinc            | "Zn"
  boron           | "B"
  copper          | "Cu"
  molybdenum      | "Mo"
  chlorine        | "Cl"
  nickel          | "Ni"
  silicon         | "Si"
  sodium          | "Na"
  cobalt          | "Co"
  selenium        | "Se"
  iodine          | "I"
  vanadium        | "V"
  aluminum        | "Al"
}

pub fn Element.with_symbol(symbol: Str) -> Element? {
  Element.all.first_where(element => element.symbol.equals_no_case_ascii(symbol))
}

// Milligrams of each element.
pub type Nutrients { weights: List<Ratio> } where weights.size == Element.all.size

pub fn Nutrients.of(self, element: Element) -> read Ratio { @weights[Int(element)] }

pub fn Nutrients.empty() -> Nutrients {
  claim every element: Element { result.of(element).exact().is_zero() }

  Nutrients { weights: List.filled(Element.all.size, Ratio(0)) }
}

pub fn Nutrients.set(edit self, element: Element, take weight: Ratio) {
  @weights[Int(element)] = weight
}

pub fn Nutrients.has(self, element: Element) -> Bool { not @of(element).is_zero() }

pub fn Nutrients.is_empty(self) -> Bool {
  claim result == every element: Element { @of(element).exact().is_zero() }

  Element.all.all(element => not @has(element))
}

pub fn Nutrients.plus(self, other: Nutrients) -> Nutrients {
  claim every element: Element {
    result.of(element).exact().equals(@of(element).exact().plus(other.of(element).exact()))
  }

  Nutrients { weights: List.filled_by(@weights.size, at => @weights[at].plus(other.weights[at])) }
}

pub fn Nutrients.times(self, factor: Ratio) -> Nutrients {
  claim every element: Element {
    result.of(element).exact().equals(@of(element).exact().times(factor.exact()))
  }

  // A zero is left alone, or its bottom would grow with every drain.
  Nutrients {
    weights: @weights.map(weight => if weight.is_zero() { Ratio(0) } else { weight.times(factor) }),
  }
}

pub fn Nutrients.over(self, divisor: Ratio) -> Nutrients {
  require not divisor.is_zero()
  claim every element: Element {
    result.of(element).exact().times(divisor.exact()).equals(@of(element).exact())
  }

  inverse = Ratio(1).over(divisor).in_lowest_terms()
  divided = @times(inverse)
  prove every element: Element {
    divided.of(element).exact().times(divisor.exact()).equals(@of(element).exact())
  } by {
    same_share(
      @of(element).exact(),
      divisor.exact(),
      inverse.exact(),
      divided.of(element).exact(),
      Exact.whole(1),
    )
  }

  divided
}

// The milligrams of the first `count` of these elements.
pub spec fn Nutrients.sum(self, elements: [Element], count: Int) -> Exact {
  if not 0 < count <= elements.size { return Exact.whole(0) }
  @sum(elements, count - 1).plus(@weights[Int(elements[count - 1])].exact())
}

pub fn Nutrients.total(self, elements: [Element]) -> Ratio {
  claim result.exact().equals(@sum(elements, elements.size))

  var sum = Ratio(0)
  for at, element in elements {
    // The sum covers the elements that are done.
    invariant sum.exact().equals(@sum(elements, at))

    spec before = sum.exact()
    term = @of(element)
    sum = sum.plus(term)
    proof sum_grows(before, term.exact(), sum.exact(), @sum(elements, at), term.exact())
  }

  sum
}
