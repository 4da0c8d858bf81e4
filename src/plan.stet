// Chooses the water change that drains the least.
import ./ceiling { Ceiling }
import ./dose
import ./event { Event }
import ./gauge { Gauge }
import ./notebook { Notebook }
import ./ratio { Ratio }
import ./tank { Tank }

// A step that isn't to be done is none.
pub data Plan {
  drain_to: Ratio?,  // the level to drain down to, in liters
  water_to: Ratio?,  // the level to fill up to
  refilled: Tank,    // after those two, and before the dose
}

// Returns the first choice that works, if any does. The dose is for `water` liters if that's given.
pub fn choose(notebook: Notebook, gauge: Gauge, water: Ratio?) -> Plan? {
  tank = notebook.tank
  undrained = Plan(tank, gauge, none)
  if works(notebook, undrained.refilled, water) { return undrained }

  // Rounding can make a mark work where a lower one fails, so a binary search could miss it.
  for mark in reverse 0..gauge.fill_mark {
    level = gauge.level(mark)
    if tank.liters.at_most(level) { continue }
    drained = Plan(tank, gauge, level)
    if works(notebook, drained.refilled, water) { return drained }
  }

  none
}

// The steps are tried as events of the log, since that's what she'll write them as.
fn Plan.new(tank: Tank, gauge: Gauge, drain_to: Ratio?) -> Plan {
  var refilled = tank
  if drain_to is some(level) { carry_out(:drain(:down_to(level)), edit refilled) }
  full = gauge.fill_level()
  if full.at_most(refilled.liters) { return Plan { drain_to, water_to: none, refilled } }
  carry_out(:water_to(full), edit refilled)
  Plan { drain_to, water_to: full, refilled }
}

fn carry_out(step: Event, edit tank: Tank) {
  step.apply(edit tank) catch _ { panic("a plan only drains down and fills up") }
}

// True if an ordinary run on this tank would mark nothing OVER, and name no ceiling.
fn works(notebook: Notebook, tank: Tank, water: Ratio?) -> Bool {
  notebook.ceilings.all(ceiling => ceiling.room_in(tank) is not none)
    and limit_in(notebook, tank, water) is none
}

// Returns the ceiling that would cut or stop the dose for this tank.
fn limit_in(notebook: Notebook, tank: Tank, water: Ratio?) -> Ceiling? {
  dose.next_for(try notebook.mix, tank, notebook.ceilings, water).portion.limit
}

// Returns the ceiling that would cut or stop the dose even in plain water at the fill level.
pub fn limit_in_fresh_water(notebook: Notebook, gauge: Gauge, water: Ratio?) -> Ceiling? {
  limit_in(notebook, Plan(Tank(), gauge, none).refilled, water)
}
