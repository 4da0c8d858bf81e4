// Chooses the water change that drains the least.
import ./ceiling { Ceiling }
import ./dose
import ./event { Event }
import ./exact { same_order }
import ./gauge { Gauge }
import ./notebook { Notebook }
import ./nutrients { Nutrients }
import ./ratio { Ratio }
import ./tank { Tank }

// A step that isn't to be done is none.
pub data Plan {
  drain_to: Ratio?,  // the level to drain down to, in liters
  water_to: Ratio?,  // the level to fill up to
  refilled: Tank,    // after those two, and before the dose
}

// True if the log accepts the plan's drain and water for this tank, and they lead to `refilled`.
spec fn Plan.can_be_logged(self, tank: Tank) -> Bool {
  any drained: Tank {
    is_drained(@drain_to, tank, drained) and is_filled(@water_to, drained, @refilled)
  }
}

spec fn is_drained(drain_to: Ratio?, before: Tank, after: Tank) -> Bool {
  level = drain_to else return after == before
  step = Event.drain(:down_to(level))
  step.can_happen(before) and step.leads(before, after)
}

spec fn is_filled(water_to: Ratio?, before: Tank, after: Tank) -> Bool {
  level = water_to else return after == before
  step = Event.water_to(level)
  step.can_happen(before) and step.leads(before, after)
}

spec fn is_fresh(tank: Tank, gauge: Gauge) -> Bool {
  tank.liters == gauge.fill_level() and tank.nutrients == Nutrients.empty()
}

spec fn is_below(low: Ratio, high: Ratio) -> Bool { not high.exact().at_most(low.exact()) }

// Returns the first choice that works, if any does. The dose is for `water` liters if that's given.
pub fn choose(notebook: Notebook, gauge: Gauge, water: Ratio?) -> Plan? {
  // The plan works, and its drain ends at a mark below both the present level and the fill level.
  claim if result is some(chosen) {
    chosen == Plan(notebook.tank, gauge, chosen.drain_to)
      and works(notebook, chosen.refilled, water)
      and if chosen.drain_to is some(level) {
        is_below(level, notebook.tank.liters)
          and any mark in 0..gauge.fill_mark { level == gauge.level(mark) }
      }
  }

  // She never drains more than she needs to, and gets a plan if any choice works.
  claim if works(notebook, Plan(notebook.tank, gauge, none).refilled, water) {
    result is some(chosen) and chosen.drain_to is none
  }

  claim every mark in 0..gauge.fill_mark {
    level = gauge.level(mark)
    if is_below(level, notebook.tank.liters)
        and works(notebook, Plan(notebook.tank, gauge, level).refilled, water) {
      result is some(chosen)
        and if chosen.drain_to is some(left) {
          any stop in mark..gauge.fill_mark { left == gauge.level(stop) }
        }
    }
  }

  tank = notebook.tank
  undrained = Plan(tank, gauge, none)
  if works(notebook, undrained.refilled, water) { return undrained }

  // Rounding can make a mark work where a lower one fails, so a binary search could miss it.
  for mark in reverse 0..gauge.fill_mark {
    // Each mark that's been tried has failed.
    invariant every tried in mark..gauge.fill_mark {
      if is_below(gauge.level(tried), tank.liters) {
        not works(notebook, Plan(tank, gauge, gauge.level(tried)).refilled, water)
      }
    }

    level = gauge.level(mark)
    if tank.liters.at_most(level) { continue }
    drained = Plan(tank, gauge, level)
    if works(notebook, drained.refilled, water) { return drained }
  }

  none
}

// The steps are tried as events of the log, since that's what she'll write them as.
fn Plan.new(tank: Tank, gauge: Gauge, drain_to: Ratio?) -> Plan {
  claim result.drain_to == drain_to and result.can_be_logged(tank)
  claim if is_below(drain_to else tank.liters, gauge.fill_level()) {
    result.water_to == gauge.fill_level()
  } else {
    result.water_to is none
  }

  // Draining the whole tank leaves nothing behind, unless it had dried out.
  claim if tank == Tank()
      or (drain_to is some(level) and level.is_zero() and not tank.liters.is_zero()) {
    is_fresh(result.refilled, gauge)
  }

  var refilled = tank
  if drain_to is some(level) { carry_out(:drain(:down_to(level)), edit refilled) }
  full = gauge.fill_level()
  proof same_order(full.exact(), refilled.liters.exact(), (drain_to else tank.liters).exact())
  if full.at_most(refilled.liters) { return Plan { drain_to, water_to: none, refilled } }
  carry_out(:water_to(full), edit refilled)
  Plan { drain_to, water_to: full, refilled }
}

fn carry_out(step: Event, edit tank: Tank) {
  step.apply(edit tank) catch _ { panic("a plan only drains down and fills up") }
}

// True if an ordinary run on this tank would mark nothing OVER, and name no ceiling.
fn works(notebook: Notebook, tank: Tank, water: Ratio?) -> Bool {
  spec is_clear = every ceiling in notebook.ceilings { ceiling.holds_in(tank) }
  claim if notebook.mix is none or not is_clear { result == is_clear }
  claim if notebook.mix is some(mix)
      and dose.next_for(mix, tank, notebook.ceilings, water) returns next {
    result == (is_clear and next.portion.limit() is none)
  }

  if notebook.ceilings.any(ceiling => ceiling.is_exceeded_in(tank)) { return false }
  mix = notebook.mix else return true
  not dose.is_limited(mix, tank, notebook.ceilings, water else mix.unfed_liters(tank))
}

// Returns the ceiling that would cut or stop the dose for this tank.
fn limit_in(notebook: Notebook, tank: Tank, water: Ratio?) -> Ceiling? {
  dose.next_for(try notebook.mix, tank, notebook.ceilings, water).portion.limit()
}

// Returns the ceiling that would cut or stop the dose even in plain water at the fill level.
pub fn limit_in_fresh_water(notebook: Notebook, gauge: Gauge, water: Ratio?) -> Ceiling? {
  claim any fresh: Tank {
    is_fresh(fresh, gauge) and result == limit_in(notebook, fresh, water)
  }

  limit_in(notebook, Plan(Tank(), gauge, none).refilled, water)
}

// Unless the tank has dried out, draining it all works whenever the dose fits in fresh water.
pub proof fn no_plan_has_a_reason(notebook: Notebook, gauge: Gauge, water: Ratio?) {
  claim if choose(notebook, gauge, water) returns none
      and Plan(notebook.tank, gauge, gauge.level(0)) returns emptied
      and works(notebook, emptied.refilled, water) returns _
      and limit_in_fresh_water(notebook, gauge, water) returns limit {
    notebook.tank.liters.is_zero() or limit is not none
  }
}
