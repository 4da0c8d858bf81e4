// Compares what's printed with a plain model in floating point, which shares no code with the
// program. The model's grower can follow the program's advice, by pasting its lines into her log.
import ./notebook { Notebook }
import ./ratio { Ratio }
import ./report

const supplies = """
  syringe 5 mL marked every 0.25 mL
  oxide K2O is 0.83 K
  powder Salt
    N 13%
    K2O 46%
  bottle Grow
    density 1.2 g/mL
    N 3%
    K 20 ppm at 1 tsp/gal
  concentrate Stock
    2 wt oz Salt
    makes 1 qt
  mix
    1.37 tsp/gal Grow
    3.1 mL/L Stock

  """

// In these, nutrients are in the order N, K, and products in the order Grow, Stock.
const salt_mg_per_ml = 2.0 * 28349.523125 / 946.352946

const mg_per_ml = [
  [1200.0 * 0.03, 20.0 * 0.768],
  [salt_mg_per_ml * 0.13, salt_mg_per_ml * 0.46 * 0.83],
]

const ml_per_liter = [1.37 / 0.768, 3.1]

// This covers only the model's own floating-point error.
const slack = 1e-6

type Liters = Int where 0 <= it <= 60

type Step =
  | water(Liters)
  | water_to(Liters)
  | evaporate(Liters)
  | drain(Liters)
  | drain_all
  | salt(grams: u8)
  | follow_advice(Liters?)

const marks_per_liter = 4000

// The level is a count of syringe marks. A float would lose its digits when the tank nearly dries.
type Model { ceilings: [F64; 2], text: Text, level: Int = 0, mg: [F64; 2] = [0.0, 0.0] }

fn Model.liters(self) -> F64 { F64(@level) / F64(marks_per_liter) }

fn Model.printed(self, water: Liters?) -> Text {
  report.status(Notebook.read(@text), water.map(liters => Ratio(u64(liters))))
}

fn Model.apply(edit self, step: Step) {
  match step {
    :water(liters) => {
      @text.add("water {liters} L\n")
      @level += liters * marks_per_liter
    }
    :water_to(liters) => {
      line = "water to {liters} L\n"
      if 2 * liters * marks_per_liter < @level {
        expect Notebook.read(@text + line) fails mistake and mistake.line == @text.lines().size + 1
        @text.add("evaporate to {liters} L\n")
      }

      @text.add(line)
      @level = liters * marks_per_liter
    }
    :evaporate(liters) => if liters * marks_per_liter < @level {
      @text.add("evaporate {liters} L\n")
      @level -= liters * marks_per_liter
    }
    :drain(liters) => if liters * marks_per_liter < @level {
      @text.add("drain {liters} L\n")
      left = @level - liters * marks_per_liter
      for nutrient in 0..2 { @mg[nutrient] *= F64(left) / F64(@level) }
      @level = left
    }
    :drain_all => {
      @text.add("drain all\n")
      if @level > 0 { @mg = [0.0, 0.0] }  // Nutrients only leave with water.
      @level = 0
    }
    :salt(grams) => {
      @text.add("dose {grams} g Salt\n")
      @mg[0] += F64(grams) * 130.0
      @mg[1] += F64(grams) * 460.0 * 0.83
    }
    :follow_advice(water) => @follow_advice(water)
  }
}

fn Model.liters_to_feed(self, water: Liters?) -> F64 {
  usual = [0, 1].map(n => ml_per_liter[0] * mg_per_ml[0][n] + ml_per_liter[1] * mg_per_ml[1][n])
  swell = 1.0 + (ml_per_liter[0] + ml_per_liter[1]) / 1000.0
  var unfed = @liters() - swell * (@mg[0] + @mg[1]) / (usual[0] + usual[1])
  for n in 0..2 {
    fed_by_a_mark = 0.25 / ml_per_liter[n]  // Most of the N is from Grow, and of the K from Stock.
    short = @liters() - swell * @mg[n] / usual[n]
    unfed = max(unfed, (short / fed_by_a_mark).floor() * fed_by_a_mark)
  }

  var liters = water.map(given => F64(given)) else unfed
  for n in 0..2 {
    liters = min(liters, (@ceilings[n] * @liters() - @mg[n]) / usual[n])
  }

  max(liters, 0.0)
}

fn Model.follow_advice(edit self, water: Liters?) {
  printed = @printed(water)
  liters = @liters_to_feed(water)
  for product, name in ["Grow", "Stock"] {
    marks = figure(printed, name)
    due = ml_per_liter[product] * liters / 0.25
    expect marks == marks.floor() and due - 1.0 - slack < marks <= due + slack
    if marks == 0.0 { continue }

    @level += marks.to_int() else panic("marks are a whole number")
    for nutrient in 0..2 {
      @mg[nutrient] += marks * 0.25 * mg_per_ml[product][nutrient]
      expect @mg[nutrient] / @liters() <= @ceilings[nutrient]
    }
  }

  @text.add(printed.cut_text("add this to the log:\n").1 else "")
  if printed.contains("After dose") { @compare_concentrations(printed, 2) }
}

fn Model.compare_concentrations(self, printed: Str, column: Size) {
  if @level == 0 { return }
  for nutrient, symbol in ["N", "K"] {
    expect (figure(printed, symbol, column) - @mg[nutrient] / @liters()).abs() <= 0.005 + slack
  }
}

// Returns a number from the row with this title. A row is left out when it would be all zeros.
fn figure(printed: Str, title: Str, column: Size = 1) -> F64 {
  rows = printed.lines()
  row = rows.first_where(line => line.starts_with("{title} ")) else return 0.0
  cell = row.words().list()[column]
  if cell == "<0.01" { 0.0 } else { cell.to_float() else panic("the cell holds a number") }
}

fn compare_with_model(nitrogen: u8, potassium: u8, steps: [Step]) {
  var model = Model {
    ceilings: [F64(nitrogen), F64(potassium)],
    text: "{supplies}ceiling N {nitrogen} ppm\nceiling K {potassium} ppm\n",
  }

  model.apply(:water(30))
  for step in steps {
    model.apply(step)
    model.compare_concentrations(model.printed(none), 1)
  }

  model.follow_advice(none)
}

test "concentrations and doses match the model" (nitrogen: u8, potassium: u8, steps: List<Step>) {
  compare_with_model(nitrogen, potassium, steps)
}

test "a tank that has dried down to one mark matches the model" {
  compare_with_model(1, 1, [:water_to(8), :follow_advice(none), :evaporate(8), :salt(8)])
}

test "a supplement that's rich in K, under high ceilings, matches the model" {
  compare_with_model(255, 255, [:salt(each(u8(1), 4, 9, 15)), :follow_advice(none), :water(7)])
}
