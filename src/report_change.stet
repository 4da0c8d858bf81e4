// The report for --change.
part of report

const change_title = "After change"
const change_log_heading = "Once it's done, add this to the log:\n"

// Returns the concentrations and a water change, whose dose is for `water` liters if that's given.
pub fn change(notebook: Notebook, gauge: Gauge, water: Ratio?, weigh: Bool = false) -> Text {
  // The plan that's reported is the one that was chosen, with the ordinary dose for its tank.
  claim if plan.choose(notebook, gauge, water) is some(chosen) {
    if notebook.mix is some(mix) {
      next = dose.next_for(mix, chosen.refilled, notebook.ceilings, water)
      if next.marks.get(mix.main_part()) is some(marks) and marks.value() > 0 {
        result == plan_with_dose(notebook, chosen, mix, next, weigh)
      } else {
        result == plan_without_dose(notebook, chosen, why_none(mix, next))
      }
    } else {
      result == plan_without_dose(notebook, chosen, no_mix)
    }
  } else {
    result == without_plan(notebook, plan.limit_in_fresh_water(notebook, gauge, water))
  }

  // Nothing is over its ceiling in the tank behind "After change".
  claim before concentrations(_, after, _) {
    if after is some(tank) {
      every ceiling in notebook.ceilings { ceiling.holds_in(tank) }
    }
  }

  chosen = plan.choose(notebook, gauge, water)
    else return without_plan(notebook, plan.limit_in_fresh_water(notebook, gauge, water))

  mix = notebook.mix else return plan_without_dose(notebook, chosen, no_mix)
  next = dose.next_for(mix, chosen.refilled, notebook.ceilings, water)
  if next.is_worth_giving(mix) {
    plan_with_dose(notebook, chosen, mix, next, weigh)
  } else {
    plan_without_dose(notebook, chosen, why_none(mix, next))
  }
}

fn without_plan(notebook: Notebook, limit_in_fresh_water: Ceiling?) -> Text {
  reason: Text = if limit_in_fresh_water is some(ceiling) {
    "the {ceiling.element.symbol} ceiling would cut the dose even in fresh water"
  } else {
    "add water first"
  }

  "{concentrations(notebook, none)}\nNo plan: {reason}.\n"
}

fn plan_without_dose(notebook: Notebook, chosen: Plan, reason: Str) -> Text {
  spec words = "\n" + water_steps(notebook.tank, chosen) + "No dose: " + reason + ".\n"
  claim if chosen.drain_to is none and chosen.water_to is none {
    result == concentrations(notebook, none) + words
  } else {
    result
      == concentrations(notebook, chosen.refilled, change_title)
        + words
        + "\n"
        + change_log_heading
        + water_lines(chosen)
  }

  steps = "{water_steps(notebook.tank, chosen)}No dose: {reason}.\n"
  if chosen.drain_to is none and chosen.water_to is none {
    return "{concentrations(notebook, none)}\n{steps}"
  }

  [
    concentrations(notebook, chosen.refilled, change_title),
    steps,
    change_log_heading + water_lines(chosen),
  ].join("\n")
}

fn plan_with_dose(notebook: Notebook, chosen: Plan, mix: Mix, next: Dose, weigh: Bool) -> Text {
  require next.marks.size == mix.parts.size

  // The "After change" column, the steps and the lines to log are all of the same plan and dose.
  claim result
    == concentrations(notebook, next.tank_after, change_title)
      + "\n"
      + water_steps(notebook.tank, chosen)
      + summary(next)
      + "\n"
      + measures(mix, next, weigh)
      + "\n"
      + change_log_heading
      + water_lines(chosen)
      + log_lines(mix, next)

  [
    concentrations(notebook, next.tank_after, change_title),
    water_steps(notebook.tank, chosen) + summary(next),
    measures(mix, next, weigh),
    change_log_heading + water_lines(chosen) + log_lines(mix, next),
  ].join("\n")
}

fn water_steps(tank: Tank, chosen: Plan) -> Text {
  drain = drain_step(tank, chosen.drain_to)
  full = chosen.water_to else return drain
  added = full.minus(chosen.drain_to else tank.liters) else panic("a plan only fills up")
  "{drain}Add {liters_text(added)} of water, up to the {liters_text(full)} mark.\n"
}

fn drain_step(tank: Tank, drain_to: Ratio?) -> Text {
  level = drain_to else return "No drain is needed.\n"
  if level.is_zero() { return "Drain the whole tank.\n" }
  drained = tank.liters.minus(level) else panic("a plan only drains down")
  "Drain {liters_text(drained)}, down to the {liters_text(level)} mark.\n"
}

fn water_lines(chosen: Plan) -> Text {
  claim result == drain_line(chosen.drain_to) + water_line(chosen.water_to)

  drain_line(chosen.drain_to) + water_line(chosen.water_to)
}

fn drain_line(drain_to: Ratio?) -> Text {
  claim match drain_to {
    none => result == ""
    some(level) if level.is_zero() => result == "drain all\n"
    some(level) => any number: Text {
      result == "drain to {number} L\n" and numeral.spells(number, level.exact())
    }
  }

  level = drain_to else return ""
  if level.is_zero() { "drain all\n" } else { "drain to {level.in_full()} L\n" }
}

fn water_line(water_to: Ratio?) -> Text {
  claim match water_to {
    none => result == ""
    some(level) => any number: Text {
      result == "water to {number} L\n" and numeral.spells(number, level.exact())
    }
  }

  level = water_to else return ""
  "water to {level.in_full()} L\n"
}
