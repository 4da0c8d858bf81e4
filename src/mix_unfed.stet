// How much of the tank's water needs feeding.
part of mix

// The liters that a liter of water comes to, once the first `count` parts are in it.
spec fn Mix.solution(self, count: Int) -> Exact {
  if not 0 < count <= @parts.size { return Exact.whole(1) }
  @solution(count - 1)
    .plus(@parts[count - 1].marks_per_liter.exact().times(@syringe.liters_per_mark.exact()))
}

// True if no part supplies more of the element than this one, and none before it supplies as much.
spec fn Mix.is_main_source(self, source: Int, element: Element) -> Bool {
  0 <= source < @parts.size and every at, part in @parts {
    most = @parts[source].usual(element)
    part.usual(element).at_most(most) and (at >= source or not most.at_most(part.usual(element)))
  }
}

// True if the tank lacks at least as much of the element as the mix gives to `liters` of water.
spec fn Mix.is_short(self, tank: Tank, element: Element, liters: Exact) -> Bool {
  usual = @usual(element, @parts.size)
  if usual.is_zero() { return false }
  fed = tank.weight(element).over(usual).times(@solution(@parts.size))
  fed.plus(liters).at_most(tank.liters.exact())
}

// True if the tank is short by `liters` or more, and whole marks of its main source feed just that
// water.
spec fn Mix.calls_for(self, tank: Tank, element: Element, liters: Exact) -> Bool {
  @is_short(tank, element, liters)
    and any at, part in @parts { @is_main_source(at, element) and part.can_feed(liters) }
}

// Returns the water to feed: the most that's called for by the total of the mix's nutrients, or by
// N, P or K alone. They count whichever product they came from, so a new batch or brand doesn't get
// the same water fed twice.
pub fn Mix.unfed_liters(self, tank: Tank) -> Ratio {
  // It's all that N, P or K calls for, however much the tank has of anything else.
  claim every element: Element, liters: Exact {
    if element is :nitrogen | :phosphorus | :potassium and @calls_for(tank, element, liters) {
      liters.at_most(result.exact())
    }
  }

  // It's all that the total calls for too, and no more than one of them does.
  claim @unfed_by_total(tank).exact().at_most(result.exact())
  claim result == @unfed_by_total(tank) or any element: Element {
    element is :nitrogen | :phosphorus | :potassium and @calls_for(tank, element, result.exact())
  }

  @unfed_by_total(tank)
    .max(@unfed_by(:nitrogen, tank))
    .max(@unfed_by(:phosphorus, tank))
    .max(@unfed_by(:potassium, tank))
}

fn Mix.unfed_by_total(self, tank: Tank) -> Ratio {
  usual = @per_liter()
  elements = Element.all.filter(element => usual.has(element))
  fed = @fed_liters(tank.nutrients.total(elements), usual.total(elements))

  // A tank that's stronger than usual has no plain water.
  tank.liters.minus(fed) else Ratio(0)
}

// This counts only whole marks of the element's main source. What's left over can't be dosed, so it
// would be called for on every run, and the other parts would be given again each time.
fn Mix.unfed_by(self, element: Element, tank: Tank) -> Ratio {
  claim result.is_zero() or @calls_for(tank, element, result.exact())
  claim every liters: Exact {
    if @calls_for(tank, element, liters) { liters.at_most(result.exact()) }
  }

  short = @short_liters(element, tank) else return Ratio(0)
  @parts[@main_source(element)].round_down(short)
}

// Returns the plain water by one element alone, or none if the mix lacks it or the tank has extra.
fn Mix.short_liters(self, element: Element, tank: Tank) -> Ratio? {
  claim every liters: Exact {
    @is_short(tank, element, liters) == (result is some(short) and liters.at_most(short.exact()))
  }

  usual = @per_liter()
  if not usual.has(element) { return none }
  fed = @fed_liters(tank.nutrients.of(element), usual.of(element))
  short = tank.liters.minus(fed)
  prove every liters: Exact {
    @is_short(tank, element, liters) == (short is some(rest) and liters.at_most(rest.exact()))
  } by {
    spec true_fed =
      tank.weight(element).over(@usual(element, @parts.size)).times(@solution(@parts.size))
    fits_in_rest(tank.liters.exact(), fed.exact(), true_fed, (short else Ratio(0)).exact(), liters)
  }

  short
}

// Returns the position of the part that supplies the most of the element, or the first of a tie.
fn Mix.main_source(self, element: Element) -> Int {
  claim @is_main_source(result, element)

  first_heaviest(@parts.map(part => part.per_mark.of(element).times(part.marks_per_liter)))
}

// Returns the liters at the usual strength that hold `milligrams`, of which the mix gives `usual`
// to a liter of water. The rest of the tank counts as plain water.
fn Mix.fed_liters(self, milligrams: Ratio, usual: Ratio) -> Ratio {
  require not usual.is_zero()
  claim result.exact().equals(milligrams.exact().over(usual.exact()).times(@solution(@parts.size)))

  milligrams.over(usual).times(@solution_per_liter())
}

// Returns the volume of a liter of water once the mix is in it.
fn Mix.solution_per_liter(self) -> Ratio {
  claim result.exact().equals(@solution(@parts.size))

  var liters = Ratio(1)
  for at, part in @parts {
    // The volume covers the parts that are done.
    invariant liters.exact().equals(@solution(at))

    spec before = liters.exact()
    added = part.marks_per_liter.times(@syringe.liters_per_mark)
    liters = liters.plus(added)
    proof sum_grows(before, added.exact(), liters.exact(), @solution(at), added.exact())
  }

  liters
}
