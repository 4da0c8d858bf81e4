// Chooses the next dose.
import big { Nat }
import ./ceiling { Ceiling }
import ./mix { Mix }
import ./nutrients { Nutrients }
import ./ratio { Ratio }
import ./tank { Tank }

// How many liters of water a dose feeds, and the ceiling that kept it from feeding more, if any.
pub data Portion { liters: Ratio, limit: Ceiling? }

pub data Dose {
  portion: Portion,
  marks: List<Nat>,  // one for each part of the mix
  tank_after: Tank,
}

// Returns the usual mix for `wanted` liters of water, or for as many as the ceilings allow.
pub fn suggest(mix: Mix, tank: Tank, ceilings: [Ceiling], wanted: Ratio) -> Dose {
  portion = largest_portion(mix.per_liter(), tank, ceilings, wanted)

  // Rounding to the nearest mark could cross a ceiling.
  marks = mix.parts.map(part => part.marks_per_liter.times(portion.liters).floor())
  tank_after = poured(mix, marks, tank)
  Dose { portion, marks, tank_after }
}

// The room is measured at the tank's present level, without counting on the dose's own volume to
// dilute it. So the ceilings also hold between one part and the next, in any order.
fn largest_portion(
  per_liter: Nutrients,
  tank: Tank,
  ceilings: [Ceiling],
  wanted: Ratio,
) -> Portion {
  var portion = Portion { liters: wanted, limit: none }
  for ceiling in ceilings {
    if not per_liter.has(ceiling.element) { continue }
    room = ceiling.room_in(tank) else Ratio(0)
    liters = room.over(per_liter.of(ceiling.element))
    if not portion.liters.at_most(liters) { portion = Portion { liters, limit: ceiling } }
  }

  portion
}

fn poured(mix: Mix, marks: [Nat], take tank: Tank) -> Tank {
  for at, part in mix.parts {
    count = Ratio.whole(marks[at])
    tank.pour(part.per_mark.times(count), mix.syringe.liters_per_mark.times(count))
  }

  tank
}
