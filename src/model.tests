// Compares what's printed with a plain model in floating point, which shares no code with the
// program. The model's grower can follow the program's advice, by pasting its lines into her log.
import ./helpers { change_for, lines_to_log, status_for }
import ./notebook { Notebook }
import ./ratio { Ratio }

const supplies = """
  tank 30 L marked every 2 L
  syringe 5 mL marked every 0.25 mL
  oxide K2O is 0.83 K
  powder Salt
    N 13%
    K2O 46%
  bottle Grow
    density 1.2 g/mL
    N 3%
    K 20 ppm at 1 tsp/gal
  bottle Rain
  concentrate Stock
    2 wt oz Salt
    makes 1 qt
  mix
    1.37 tsp/gal Grow
    3.1 mL/L Stock

  """

// In these, nutrients are in the order N, K, and products in the order Grow, Stock.
const salt_mg_per_ml = 2.0 * 28349.523125 / 946.352946

const mg_per_ml = [
  [1200.0 * 0.03, 20.0 * 0.768],
  [salt_mg_per_ml * 0.13, salt_mg_per_ml * 0.46 * 0.83],
]

const ml_per_liter = [1.37 / 0.768, 3.1]

// This covers only the model's own floating-point error.
const slack = 1e-6

type Liters = Int where 0 <= it <= 60

type Step =
  | water(Liters)
  | water_to(Liters)
  | evaporate(Liters)
  | drain(Liters)
  | drain_all
  | salt(grams: u8)
  | follow_advice(Liters?)
  | follow_plan(Liters?)

const marks_per_liter = 4000

// The level is a count of syringe marks. A float would lose its digits when the tank nearly dries.
type Model { ceilings: [F64; 2], text: Text, level: Int = 0, mg: [F64; 2] = [0.0, 0.0] }

fn Model.liters(self) -> F64 { F64(@level) / F64(marks_per_liter) }

fn Model.printed(self, water: Liters?, weigh: Bool = false) -> Text {
  status_for(@text, water.map(liters => Ratio(u64(liters))), weigh)
}

fn Model.apply(edit self, step: Step) {
  match step {
    :water(liters) => {
      line = "water {liters} L\n"
      @level += liters * marks_per_liter
      if @level > 2 * fill_liters * marks_per_liter {
        expect Notebook.read(@text + line) fails mistake and mistake.line == @text.lines().size + 1
        @text.add("dose {liters} L Rain\n")
      } else {
        @text.add(line)
      }
    }
    :water_to(liters) => {
      line = "water to {liters} L\n"
      if 2 * liters * marks_per_liter < @level {
        expect Notebook.read(@text + line) fails mistake and mistake.line == @text.lines().size + 1
        @text.add("evaporate to {liters} L\n")
      }

      @text.add(line)
      @level = liters * marks_per_liter
    }
    :evaporate(liters) => if liters * marks_per_liter < @level {
      @text.add("evaporate {liters} L\n")
      @level -= liters * marks_per_liter
    }
    :drain(liters) => if liters * marks_per_liter < @level {
      @text.add("drain {liters} L\n")
      @drain_to(@level - liters * marks_per_liter)
    }
    :drain_all => {
      @text.add("drain all\n")
      if @level > 0 { @mg = [0.0, 0.0] }  // Nutrients only leave with water.
      @level = 0
    }
    :salt(grams) => {
      @text.add("dose {grams} g Salt\n")
      @mg[0] += F64(grams) * 130.0
      @mg[1] += F64(grams) * 460.0 * 0.83
    }
    :follow_advice(water) => @follow_advice(water)
    :follow_plan(water) => @follow_plan(water)
  }
}

fn Model.drain_to(edit self, left: Int) {
  for nutrient in 0..2 { @mg[nutrient] *= F64(left) / F64(@level) }
  @level = left
}

fn Model.liters_to_feed(self, water: Liters?) -> F64 {
  usual = [0, 1].map(n => ml_per_liter[0] * mg_per_ml[0][n] + ml_per_liter[1] * mg_per_ml[1][n])
  swell = 1.0 + (ml_per_liter[0] + ml_per_liter[1]) / 1000.0
  var unfed = @liters() - swell * (@mg[0] + @mg[1]) / (usual[0] + usual[1])
  for n in 0..2 {
    fed_by_a_mark = 0.25 / ml_per_liter[n]  // Most of the N is from Grow, and of the K from Stock.
    short = @liters() - swell * @mg[n] / usual[n]
    unfed = max(unfed, (short / fed_by_a_mark).floor() * fed_by_a_mark)
  }

  max(water.map(given => F64(given)) else unfed, 0.0)
}

// Adds the marks one at a time, in the order that they fall due, for as long as they fit. Each
// limit is moved by `margin`.
fn Model.marks_to_give(self, water: Liters?, margin: F64) -> [F64; 2] {
  wanted = @liters_to_feed(water)
  rooms = [0, 1].map(n => @ceilings[n] * @liters() - @mg[n] + margin)
  var marks = [0.0, 0.0]
  loop {
    falls_due = [0, 1].map(product => (marks[product] + 1.0) * 0.25 / ml_per_liter[product])
    next = if falls_due[0] < falls_due[1] { 0 } else { 1 }
    var more = marks
    more[next] += 1.0
    if more[next] > ml_per_liter[next] * wanted / 0.25 + margin
        or [0, 1].any(
          n => more[0] * mg_per_ml[0][n] * 0.25 + more[1] * mg_per_ml[1][n] * 0.25 > rooms[n]
        ) {
      return marks
    }

    marks = more
  }
}

fn Model.follow_advice(edit self, water: Liters?) {
  printed = @printed(water)
  compare_weighed(printed, @printed(water, weigh: true))
  (fewest, most) = (@marks_to_give(water, -slack), @marks_to_give(water, slack))
  for product, name in ["Grow", "Stock"] {
    marks = figure(printed, name)
    expect marks == marks.floor() and fewest[product] <= marks <= most[product]
    if marks == 0.0 { continue }

    @level += marks.to_int() else panic("marks are a whole number")
    for nutrient in 0..2 {
      @mg[nutrient] += marks * 0.25 * mg_per_ml[product][nutrient]
      expect @mg[nutrient] / @liters() <= @ceilings[nutrient]
    }
  }

  @text.add(lines_to_log(printed))
  if printed.contains("After dose") { @compare_concentrations(printed, 2) }
}

// A choice's lines for the log, and the liters that its drain leaves, if it has one.
data Choice { lines: Text, drain_to: Int? }

const fill_liters = 30

fn Model.choices(self) -> List<Choice> {
  refill = "water to {fill_liters} L\n"
  is_low = @level < fill_liters * marks_per_liter
  var choices: List<Choice> = [Choice { lines: if is_low { refill } else { "" }, drain_to: none }]
  for mark in reverse 0..fill_liters / 2 {
    liters = 2 * mark
    if liters * marks_per_liter >= @level { continue }
    drain: Text = if liters == 0 { "drain all\n" } else { "drain to {liters} L\n" }
    choices.push(Choice { lines: drain + refill, drain_to: liters })
  }

  choices
}

// Returns what an ordinary run would print if these lines were added to the log.
fn Model.printed_with(self, lines: Str, water: Liters?) -> Text {
  Model { ..self, text: @text + lines }.printed(water)
}

fn named_ceiling(printed: Str) -> Str? {
  if printed.contains(" N ceiling ") {
    "N"
  } else if printed.contains(" K ceiling ") {
    "K"
  } else {
    none
  }
}

// This finds the plan as she did by hand, by trying each choice in the log until one works.
fn Model.follow_plan(edit self, water: Liters?) {
  to_feed = water.map(liters => Ratio(u64(liters)))
  printed = change_for(@text, to_feed)
  compare_weighed(printed, change_for(@text, to_feed, weigh: true))
  @compare_concentrations(printed, 1)
  expect printed.count("OVER") == @printed(water).count("OVER")

  for choice in @choices() {
    trial = @printed_with(choice.lines, water)
    if not trial.contains("OVER") and named_ceiling(trial) is none {
      @follow_choice(choice, printed, water)
      return
    }
  }

  fresh = @printed_with("dose 1 L Rain\ndrain all\nwater {fill_liters} L\n", water)
  if named_ceiling(fresh) is some(symbol) {
    expect printed.ends_with(
      "No plan: the {symbol} ceiling would cut the dose even in fresh water.\n"
    )
  } else {
    expect @level == 0 and printed.ends_with("No plan: add water first.\n")
  }
}

fn Model.follow_choice(edit self, choice: Choice, plan: Str, water: Liters?) {
  logged_before = @text.size
  @text.add(choice.lines)
  if choice.drain_to is some(liters) { @drain_to(liters * marks_per_liter) }
  @level = max(@level, fill_liters * marks_per_liter)
  @follow_advice(water)

  expect @text[logged_before..] == lines_to_log(plan)
  expect plan.contains("After change") == (@text.size > logged_before)
  if @text.size > logged_before { @compare_concentrations(plan, 2) }
  expect not @printed(water).contains("OVER")
}

fn Model.compare_concentrations(self, printed: Str, column: Size) {
  if @level == 0 { return }
  for nutrient, symbol in ["N", "K"] {
    expect (figure(printed, symbol, column) - @mg[nutrient] / @liters()).abs() <= 0.005 + slack
  }
}

// Each part's row gains a weight after its marks, and every other line is the same.
fn compare_weighed(printed: Str, weighed: Str) {
  (plain_lines, weighed_lines) = (printed.lines(), weighed.lines())
  expect weighed_lines.size == plain_lines.size
  for at, line in plain_lines {
    if line.words().list() is [name, marks, noun, ..] and (name == "Grow" or name == "Stock") {
      count = marks.to_int() else panic("marks are a whole number")
      row = "{name} {marks} {noun} {weight_of(name, count)}{line.cut_text(noun).1 else ""}"
      expect weighed_lines[at].words().list() == row.words().list()
    } else {
      expect weighed_lines[at] == line
    }
  }
}

// A mark of Grow weighs 0.3 g, and Stock has no density.
fn weight_of(name: Str, marks: Int) -> Text {
  if name == "Stock" and marks > 0 { "no density" } else { "{3 * marks / 10}.{3 * marks % 10} g" }
}

// Returns a number from the row with this title. A row is left out when it would be all zeros.
fn figure(printed: Str, title: Str, column: Size = 1) -> F64 {
  rows = printed.lines()
  row = rows.first_where(line => line.starts_with("{title} ")) else return 0.0
  cell = row.words().list()[column]
  if cell == "<0.01" { 0.0 } else { cell.to_float() else panic("the cell holds a number") }
}

fn compare_with_model(nitrogen: u8, potassium: u8, steps: [Step]) {
  var model = Model {
    ceilings: [F64(nitrogen), F64(potassium)],
    text: "{supplies}ceiling N {nitrogen} ppm\nceiling K {potassium} ppm\n",
  }

  model.apply(:water(30))
  for step in steps {
    model.apply(step)
    model.compare_concentrations(model.printed(none), 1)
  }

  model.follow_advice(none)
}

test "concentrations and doses match the model" (nitrogen: u8, potassium: u8, steps: List<Step>) {
  compare_with_model(nitrogen, potassium, steps)
}

test "a tank that has dried down to one mark matches the model" {
  compare_with_model(1, 1, [:water_to(8), :follow_advice(none), :evaporate(8), :salt(8)])
}

test "a supplement that's rich in K, under high ceilings, matches the model" {
  compare_with_model(255, 255, [:salt(each(u8(1), 4, 9, 15)), :follow_advice(none), :water(7)])
}

test "plans match the model, from a tank that's dry, low, full or overfull" {
  level = each(0, 1, 16, 30, 45)
  water: Liters? = each(none, 12)
  steps: List<Step> = [:water_to(level), :salt(each(u8(0), 7, 20, 255)), :follow_plan(water)]
  compare_with_model(each(u8(80), 100), 120, steps)
}

test "a tank at or above twice its fill level, with no plan, matches the model" {
  compare_with_model(0, 0, [:water(each(30, 31)), :follow_plan(none)])
}
