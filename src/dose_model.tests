// Compares the dose that's printed with what trying each amount of water finds. All of the numbers
// are small and whole, so that ties, full ceilings and parts with 0 marks are common.
import ./helpers { status_for }
import ./notebook { Notebook }
import ./ratio { Ratio }

const symbols = ["N", "Fe", "K"]

type LitersPerMark = Int where 1 <= it <= 9
type Content = Int where 0 <= it <= 4
type Milligrams = Int where 0 <= it <= 40
type Room = Int where -1 <= it <= 40
type Water = Int where 1 <= it <= 60

data Bottle { liters_per_mark: LitersPerMark, mg_per_mark: [Content; 3] }

// The tank has 1 L, so a milligram is 1 ppm. A nutrient with a room of -1 is over its ceiling.
data Grower { bottles: [Bottle; 3], ceilings: [Milligrams; 3], rooms: [Room; 3] }

fn Grower.room(self, nutrient: Int) -> Int { min(@rooms[nutrient], @ceilings[nutrient]) }

fn Grower.notebook(self) -> Text {
  var text = "syringe 100 mL marked every 1 mL\nwater 1 L\n", mix = "mix\n"
  for nutrient, symbol in symbols {
    text.add("ceiling {symbol} {@ceilings[nutrient]} ppm\npowder {symbol}\n {symbol} 100%\n")
    text.add("dose {@ceilings[nutrient] - @room(nutrient)} mg {symbol}\n")
  }

  for at, bottle in @bottles {
    text.add("bottle B{at}\n")
    for nutrient, symbol in symbols { text.add(" {symbol} {bottle.mg_per_mark[nutrient]} g/L\n") }
    mix.add(" 1 mL per {bottle.liters_per_mark} L B{at}\n")
  }

  text + mix
}

fn Grower.marks(self, liters: Int) -> List<Int> {
  @bottles.map(bottle => liters / bottle.liters_per_mark)
}

fn Grower.first_broken(self, liters: Int) -> Int? {
  [0, 1, 2].find_where(nutrient => {
    added = @bottles.sum(bottle => liters / bottle.liters_per_mark * bottle.mg_per_mark[nutrient])
    added > 0 and added > @room(nutrient)
  })
}

// Each of 1 to 9 divides 2,520.
fn Grower.main_part(self) -> Int {
  weights = @bottles.map(bottle => 2520 / bottle.liters_per_mark * bottle.mg_per_mark.sum())
  weights.find_where(weight => weight == weights.max()) else panic("there are three bottles")
}

// Returns the liters to feed, and the nutrient whose ceiling is named.
fn Grower.portion(self, wanted: Int) -> (Int, Int?) {
  if @marks(wanted)[@main_part()] == 0 { return (0, none) }
  over = [0, 1, 2].find_where(nutrient => {
    @room(nutrient) < 0 and @bottles.any(bottle => bottle.mg_per_mark[nutrient] > 0)
  })

  if over is not none { return (0, over) }
  if @first_broken(wanted) is none { return (wanted, none) }

  var liters = wanted
  while @first_broken(liters) is not none { liters -= 1 }
  broken = @first_broken(liters + 1)
  while liters > 0 and @marks(liters - 1) == @marks(liters) { liters -= 1 }
  (liters, broken)
}

fn Grower.check(self, wanted: Water) {
  if @bottles.all(bottle => bottle.mg_per_mark.sum() == 0) {
    expect Notebook.read(@notebook()) fails mistake
      and mistake.reason == "this mix supplies no nutrients"
    return
  }

  printed = status_for(@notebook(), Ratio(u64(wanted)))
  (liters, named) = @portion(wanted)
  marks = @marks(liters)
  if marks[@main_part()] == 0 {
    reason = named.map(nutrient => "the {symbols[nutrient]} ceiling leaves too little room")
      else "B{@main_part()} comes to less than one mark"
    expect printed.ends_with("\nNo dose: {reason}.\n")
    return
  }

  cut = named.map(nutrient => "The {symbols[nutrient]} ceiling cuts it down from {wanted} L.\n")
  expect printed.contains("\nNext dose: the usual mix for {liters} L of water.\n{cut else ""}\n")
  var logged = ""
  for at, count in marks {
    if count > 0 { logged.add("dose {count} mL B{at}\n") }
  }

  expect printed.ends_with("add this to the log:\n{logged}")
}

test "a dose is the largest whose whole marks fit" (grower: Grower, wanted: Water) {
  grower.check(wanted)
}

test "a fine part beside two coarse ones gets the largest dose that fits, in any room" {
  bottles = [
    Bottle { liters_per_mark: 7, mg_per_mark: [0, 3, 0] },
    Bottle { liters_per_mark: 3, mg_per_mark: [4, 0, 1] },
    Bottle { liters_per_mark: 2, mg_per_mark: [0, 0, 1] },
  ]
  rooms: [Room; 3] = [each(-1, 3, 8, 27, 40), each(-1, 0, 3, 8), each(-1, 0, 4, 16, 40)]
  Grower { bottles, ceilings: [40, 40, 40], rooms }.check(each(2, 6, 30))
}
