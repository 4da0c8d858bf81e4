// The report for --change.
part of report

// Returns the concentrations and a water change, whose dose is for `water` liters if that's given.
pub fn change(notebook: Notebook, gauge: Gauge, water: Ratio?, weigh: Bool = false) -> Text {
  // The plan that's reported is the one that was chosen, with the ordinary dose for its tank.
  claim if plan.choose(notebook, gauge, water) is some(chosen) {
    preparation = Preparation.for_plan(chosen, notebook.tank)
    if notebook.mix is some(mix) {
      next = dose.next_for(mix, chosen.refilled, notebook.ceilings, water)
      result == with_dose(notebook, preparation, mix, next, weigh)
    } else {
      result == without_dose(notebook, preparation, no_mix)
    }
  } else {
    result == without_plan(notebook, plan.limit_in_fresh_water(notebook, gauge, water))
  }

  // Nothing is over its ceiling in the tank behind "After change".
  claim before concentrations(_, after, _) {
    if after is some(tank) {
      every ceiling in notebook.ceilings { ceiling.holds_in(tank) }
    }
  }

  chosen = plan.choose(notebook, gauge, water)
    else return without_plan(notebook, plan.limit_in_fresh_water(notebook, gauge, water))

  preparation = Preparation.for_plan(chosen, notebook.tank)
  mix = notebook.mix else return without_dose(notebook, preparation, no_mix)
  next = dose.next_for(mix, chosen.refilled, notebook.ceilings, water)
  with_dose(notebook, preparation, mix, next, weigh)
}

fn without_plan(notebook: Notebook, limit_in_fresh_water: Ceiling?) -> Text {
  reason: Text = if limit_in_fresh_water is some(ceiling) {
    "the {ceiling.element.symbol} ceiling would cut the dose even in fresh water"
  } else {
    "add water first"
  }

  "{concentrations(notebook, none, :change)}\nNo plan: {reason}.\n"
}

fn Preparation.for_plan(chosen: Plan, tank: Tank) -> Preparation {
  // She logs the drain and then the water, each at its exact level.
  claim any drain: Text, refill: Text {
    result.log_lines == drain + refill
      and logs_drain(drain, chosen.drain_to)
      and logs_refill(refill, chosen.water_to)
  }

  // "After change" is what those lines lead to, if there are any.
  claim result.wording is :change
    and if result.log_lines.is_empty() {
      result.tank_after is none
    } else {
      result.tank_after == chosen.refilled
    }

  has_steps = chosen.drain_to is not none or chosen.water_to is not none
  Preparation {
    wording: :change,
    sentences: drain_sentence(chosen, tank) + refill_sentence(chosen, tank),
    log_lines: drain_log_line(chosen.drain_to) + refill_log_line(chosen.water_to),
    tank_after: if has_steps { chosen.refilled } else { none },
  }
}

fn drain_sentence(chosen: Plan, tank: Tank) -> Text {
  level = chosen.drain_to else return "No drain is needed.\n"
  if level.is_zero() { return "Drain the whole tank.\n" }
  drained = tank.liters.minus(level) else panic("a plan only drains down")
  "Drain {liters_text(drained)}, down to the {liters_text(level)} mark.\n"
}

fn refill_sentence(chosen: Plan, tank: Tank) -> Text {
  full = chosen.water_to else return ""
  added = full.minus(chosen.drain_to else tank.liters) else panic("a plan only fills up")
  "Add {liters_text(added)} of water, up to the {liters_text(full)} mark.\n"
}

spec fn logs_drain(line: [u8], drain_to: Ratio?) -> Bool {
  match drain_to {
    none => line == ""
    some(level) if level.is_zero() => line == "drain all\n"
    some(level) => any number: Text {
      line == "drain to " + number + " L\n" and numeral.spells(number, level.exact())
    }
  }
}

fn drain_log_line(drain_to: Ratio?) -> Text {
  claim logs_drain(result, drain_to)

  level = drain_to else return ""
  if level.is_zero() { "drain all\n" } else { "drain to {level.in_full()} L\n" }
}

spec fn logs_refill(line: [u8], water_to: Ratio?) -> Bool {
  level = water_to else return line == ""
  any number: Text {
    line == "water to " + number + " L\n" and numeral.spells(number, level.exact())
  }
}

fn refill_log_line(water_to: Ratio?) -> Text {
  claim logs_refill(result, water_to)

  level = water_to else return ""
  "water to {level.in_full()} L\n"
}
