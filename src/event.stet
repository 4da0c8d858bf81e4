// One line of the log, and what it does to the tank.
import ./exact { Exact, difference_is_unique, equals_compare_alike }
import ./gauge { Gauge }
import ./nutrients { Element }
import ./phrase { Phrase }
import ./ratio { Ratio }
import ./refusal { Refusal }
import ./serving { Serving }
import ./shelf { Shelf }
import ./tank { Tank }

// Water that left the tank. Volumes here and in an Event are in liters.
pub type Loss = of(Ratio) | down_to(Ratio) | everything

pub type Event = water(Ratio) | water_to(Ratio) | evaporate(Loss) | drain(Loss) | dose(Serving)

// True if the event takes the tank from `before` to `after`.
pub spec fn Event.leads(self, before: Tank, after: Tank) -> Bool {
  (was, now) = (before.liters.exact(), after.liters.exact())
  is_only_water = after.nutrients == before.nutrients
  match self {
    :water(liters) => is_only_water and now.equals(was.plus(liters.exact()))
    :water_to(level) => is_only_water and now.equals(level.exact()) and keeps_half(was, now)
    :evaporate(loss) => is_only_water and loss.lowers(was, now)
    :drain(loss) => is_in_proportion(before, after) and loss.lowers(was, now)
    :dose(serving) => serving.is_added(before, after)
  }
}

spec fn keeps_half(was: Exact, now: Exact) -> Bool { was.over(Exact.whole(2)).at_most(now) }

spec fn Loss.lowers(self, was: Exact, now: Exact) -> Bool {
  match self {
    :of(liters) => now.plus(liters.exact()).equals(was)
    :down_to(level) => now.equals(level.exact())
    :everything => now.is_zero()
  }
}

// True if the same share is left of each nutrient as of the water. Nothing leaves a dry tank.
spec fn is_in_proportion(before: Tank, after: Tank) -> Bool {
  (was, now) = (before.liters.exact(), after.liters.exact())
  if was.is_zero() { return after.nutrients == before.nutrients }
  every element: Element {
    after.weight(element).times(was).equals(before.weight(element).times(now))
  }
}

pub spec fn Event.can_happen(self, tank: Tank) -> Bool {
  match self {
    :water(_) => true
    :water_to(level) => keeps_half(tank.liters.exact(), level.exact())
    :evaporate(loss) | :drain(loss) => loss.fits(tank)
    :dose(serving) => not serving.product.lacks_density_for(serving.amount)
  }
}

spec fn Loss.fits(self, tank: Tank) -> Bool {
  match self {
    :of(liters) | :down_to(liters) => liters.exact().at_most(tank.liters.exact())
    :everything => true
  }
}

// True if it's a line of water, and the tank after it is above twice its fill level.
pub spec fn Event.overfills(self, after: Tank, gauge: Gauge) -> Bool {
  twice = Exact.whole(2 * gauge.fill_mark).times(gauge.liters_per_mark.exact())
  self is :water(_) | :water_to(_) and not after.liters.exact().at_most(twice)
}

// Refuses water that would overfill the tank, which is likelier to be a slip.
pub fn Event.check_level(self, tank: Tank, gauge: Gauge) {
  claim every after: Tank {
    if @leads(tank, after) { fails == @overfills(after, gauge) }
  }

  level = match self {
    :water(liters) => tank.liters.plus(liters)
    :water_to(liters) => liters
    :evaporate(_) | :drain(_) | :dose(_) => return
  }

  full = gauge.fill_level()
  limit = full.times(Ratio(2))
  prove every after: Tank {
    if @leads(tank, after) {
      @overfills(after, gauge) == not level.exact().at_most(limit.exact())
    }
  } by {
    twice = Exact.whole(2 * gauge.fill_mark).times(gauge.liters_per_mark.exact())
    equals_compare_alike(level.exact(), limit.exact(), after.liters.exact(), twice)
  }

  if not level.at_most(limit) {
    fail Refusal(
      "this leaves {level.in_full()} L in the tank, which is more than twice its "
        + "fill level of {full.in_full()} L"
    )
  }
}

pub fn Event.apply(self, edit tank: Tank) {
  claim succeeds == @can_happen(old tank)
  claim if succeeds { @leads(old tank, tank) } else { tank == old tank }

  match self {
    :water(liters) => tank.add_water(liters)
    :water_to(level) => tank.top_up_to(level)
    :evaporate(loss) => tank.evaporate(loss.liters_from(tank))
    :drain(loss) => tank.drain(loss.liters_from(tank))
    :dose(serving) => serving.pour_into(edit tank)
  }
}

fn Loss.liters_from(self, tank: Tank) -> Ratio {
  spec was = tank.liters.exact()
  claim if succeeds { result.exact().at_most(was) == @fits(tank) } else { not @fits(tank) }
  claim if succeeds {
    every now: Exact {
      if now.plus(result.exact()).equals(was) { @lowers(was, now) }
    }
  }

  match self {
    :of(liters) => liters
    :down_to(level) => {
      lost = tank.level_less(level)
      proof difference_is_unique(tank.liters.exact(), lost.exact(), level.exact())
      lost
    }
    :everything => tank.liters
  }
}

pub fn Event.read(edit phrase: Phrase, shelf: Shelf) -> Event {
  if phrase.accept("water") {
    if phrase.accept("to") { :water_to(phrase.volume()) } else { :water(phrase.volume()) }
  } else if phrase.accept("evaporate") {
    :evaporate(Loss.read(edit phrase))
  } else if phrase.accept("drain") {
    :drain(Loss.read(edit phrase))
  } else if phrase.accept("dose") {
    :dose(shelf.serving(edit phrase))
  } else {
    fail phrase.expected("water, evaporate, drain, dose, or an undated entry such as bottle")
  }
}

// Reads "10 L", "to 30 L" or "all".
fn Loss.read(edit phrase: Phrase) -> Loss {
  if phrase.accept("all") { return :everything }
  if phrase.accept("to") { :down_to(phrase.volume()) } else { :of(phrase.volume()) }
}
