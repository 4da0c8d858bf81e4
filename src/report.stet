// Puts the results into words. Concentrations and weights are rounded only here.
part report_change

import big { Nat }
import printf
import unicode
import ./ceiling { Ceiling }
import ./dose { Dose }
import ./exact { Exact }
import ./gauge { Gauge }
import ./mix { Mix, Part }
import ./notebook { Notebook }
import ./numeral
import ./nutrients { Element }
import ./plan { Plan }
import ./ratio { Ratio }
import ./syringe { Syringe }
import ./tank { Tank }

const no_mix = "the notebook has no mix"

// The words that differ between an ordinary report and the one for --change.
table Wording | after_title: Str | log_heading: Str {
  dose        | "After dose"     | "Once it's in the tank, add this to the log:\n"
  change      | "After change"   | "Once it's done, add this to the log:\n"
}

// What a report has her do before the dose. This is all that sets a water change's layout apart.
data Preparation {
  wording: Wording,
  sentences: Text = "",
  log_lines: Text = "",
  tank_after: Tank? = none,  // none if there's nothing to do
}

const no_preparation = Preparation { wording: :dose }

// Returns the concentrations and the next dose, which is for `water` liters if that's given.
pub fn status(notebook: Notebook, water: Ratio?, weigh: Bool = false) -> Text {
  // The dose that's reported is the same with or without `weigh`. It keeps to all of the notebook's
  // ceilings, and is cut by nothing else.
  claim if notebook.mix is some(mix) and not notebook.tank.liters.is_zero() {
    next = dose.next_for(mix, notebook.tank, notebook.ceilings, water)
    next.wanted == (water else mix.unfed_liters(notebook.tank))
      and next.is_safe(mix, notebook.tank, notebook.ceilings)
      and next.is_justified(mix, notebook.tank, notebook.ceilings, next.wanted)
      and result == with_dose(notebook, no_preparation, mix, next, weigh)
  } else {
    with_dose never called
      and any reason: Text { result == without_dose(notebook, no_preparation, reason) }
  }

  tank = notebook.tank
  mix = notebook.mix else return without_dose(notebook, no_preparation, no_mix)
  if tank.liters.is_zero() {
    return without_dose(notebook, no_preparation, "add water first")
  }

  next = dose.next_for(mix, tank, notebook.ceilings, water)
  with_dose(notebook, no_preparation, mix, next, weigh)
}

fn without_dose(notebook: Notebook, preparation: Preparation, reason: Str) -> Text {
  // There are lines to log just if the table has a column for the tank that they lead to.
  claim result
    == concentrations(notebook, preparation.tank_after, preparation.wording)
      + "\n"
      + preparation.sentences
      + "No dose: "
      + reason
      + ".\n"
      + if preparation.tank_after is none {
        ""
      } else {
        "\n" + preparation.wording.log_heading + preparation.log_lines
      }

  figures = concentrations(notebook, preparation.tank_after, preparation.wording)
  advice = "{figures}\n{preparation.sentences}No dose: {reason}.\n"
  if preparation.tank_after is none { return advice }
  "{advice}\n{preparation.wording.log_heading}{preparation.log_lines}"
}

fn with_dose(
  notebook: Notebook,
  preparation: Preparation,
  mix: Mix,
  next: Dose,
  weigh: Bool,
) -> Text {
  require next.marks.size == mix.parts.size

  // The "After" column, the marks and the lines to log are all of the same dose.
  claim if next.marks.get(mix.main_part()) is some(marks) and marks.value() > 0 {
    result
      == concentrations(notebook, next.tank_after, preparation.wording)
        + "\n"
        + preparation.sentences
        + summary(next)
        + "\n"
        + measures(mix, next, weigh)
        + "\n"
        + preparation.wording.log_heading
        + preparation.log_lines
        + dose_log_lines(mix, next)
  } else {
    result == without_dose(notebook, preparation, why_none(mix, next))
  }

  if not next.is_worth_giving(mix) {
    return without_dose(notebook, preparation, why_none(mix, next))
  }

  [
    concentrations(notebook, next.tank_after, preparation.wording),
    preparation.sentences + summary(next),
    measures(mix, next, weigh),
    preparation.wording.log_heading + preparation.log_lines + dose_log_lines(mix, next),
  ].join("\n")
}

fn concentrations(notebook: Notebook, after: Tank?, wording: Wording) -> Text {
  spec listed = Element.all.filter_map(element => nutrient_row(element, notebook, after))

  // Each nutrient that has a row is in the table, and nothing else is.
  claim listed.is_empty() or any unicode.format_table(rows, _) returned laid_out {
    result.ends_with(laid_out) and rows.size > 0 and rows[1..] == listed
  }

  heading = "The tank holds {liters_text(notebook.tank.liters)}.\n"
  body = Element.all.filter_map(element => nutrient_row(element, notebook, after))
  if body.is_empty() { return heading }

  var titles: List<Text> = ["Nutrient", "Now"]
  if after is not none { titles.push(wording.after_title) }
  var rows: List<List<Text>> = [titles + ["Ceiling", "(ppm)"]]
  rows.append(body)
  "{heading}\n{unicode.format_table(rows, [:left, :right, :right, :right, :right])}"
}

// True if the cell has the number to two places, or marks it as a trace.
spec fn shows_number(cell: [u8], number: Exact) -> Bool {
  if cell == "<0.01" {
    return not number.is_zero() and not numeral.shifted(1, 2).at_most(number)
  }

  numeral.value(cell) is some(written) and numeral.rounds_to(number, written, 2)
}

spec fn shows_ppm(cell: [u8], ppm: Ratio?) -> Bool {
  if ppm is some(known) { shows_number(cell, known.exact()) } else { cell == "-" }
}

fn nutrient_row(element: Element, notebook: Notebook, after: Tank?) -> List<Text>? {
  spec now = notebook.tank
  spec own = notebook.ceilings.first_where(each => each.element == element)
  spec ceiling_column = if after is none { 2 } else { 3 }

  // A nutrient is only left out if it has no ceiling, and there's none of it before or after.
  claim (result is none)
    == (own is none
      and now.weight(element).is_zero()
      and (after else now).weight(element).is_zero())

  claim if result is some(row) {
    row.size > ceiling_column
      and row[0] == element.symbol
      and shows_ppm(row[1], now.ppm(element))
      and shows_ppm(row[ceiling_column], own?.ppm)
      and if after is some(tank) { shows_ppm(row[2], tank.ppm(element)) }
  }

  claim if result is some(row) {
    if own is some(limit) and not now.weight(element).at_most(limit.capacity(now)) {
      row.size == ceiling_column + 2 and row[ceiling_column + 1] == "OVER"
    } else {
      row.size == ceiling_column + 1
    }
  }

  ceiling = notebook.ceilings.first_where(each => each.element == element)
  is_dosed = after is some(tank) and tank.nutrients.has(element)
  if ceiling is none and not notebook.tank.nutrients.has(element) and not is_dosed { return none }

  var row: List<Text> = [element.symbol, ppm_text(notebook.tank.ppm(element))]
  if after is some(tank) { row.push(ppm_text(tank.ppm(element))) }
  row.push(ppm_text(ceiling?.ppm))
  if ceiling is some(limit) and limit.is_exceeded_in(notebook.tank) { row.push("OVER") }
  row
}

fn why_none(mix: Mix, next: Dose) -> Text {
  if next.portion.limit() is some(ceiling) {
    "the {ceiling.element.symbol} ceiling leaves too little room"
  } else if next.wanted.is_zero() {
    "the tank is at or above the usual strength"
  } else {
    "{mix.parts[mix.main_part()].name} comes to less than one mark"
  }
}

fn summary(next: Dose) -> Text {
  line = "Next dose: the usual mix for {liters_text(next.portion.liters())} of water.\n"
  :cut(_, ceiling) = next.portion else return line
  "{line}The {ceiling.element.symbol} ceiling cuts it down from {liters_text(next.wanted)}.\n"
}

spec fn shows_marks(row: [Text], name: Str, marks: Nat) -> Bool {
  row.size >= 2 and row[0] == name and row[1] == with_noun(marks.value(), "mark")
}

// True if the cell has what the marks weigh, rounded down to a tenth of a gram, which is 100 mg.
// So it's never more than the marks that the ceilings allowed, and only 0 marks weigh nothing.
spec fn shows_weight(cell: [u8], marks: Nat, part: Part) -> Bool {
  if marks.value() == 0 { return cell == "0.0 g" }
  mark_weight = part.mark_weight else return cell == "no density"
  milligrams = Exact.whole(marks.value()).times(mark_weight.exact())
  if not Exact.whole(100).at_most(milligrams) { return cell == "<0.1 g" }

  cell.strip_suffix(" g") is some(number)
    and numeral.value(number) is some(grams)
    and grams.bottom == 10
    and Exact.whole(100 * grams.top).at_most(milligrams)
    and not Exact.whole(100 * (grams.top + 1)).at_most(milligrams)
}

// From one full syringe up, she draws by these words and not by the total.
spec fn shows_syringes(row: [Text], marks: Nat, syringe: Syringe, weigh: Bool) -> Bool {
  column = if weigh { 3 } else { 2 }
  marks.value() < syringe.marks_when_full.value()
    or (row.size > column and row[column] == "(" + in_syringes(marks, syringe) + ")")
}

spec fn in_syringes(marks: Nat, syringe: Syringe) -> [u8] {
  full = with_noun(marks.value() / syringe.marks_when_full.value(), "full syringe")
  rest = marks.value() % syringe.marks_when_full.value()
  if rest == 0 { full } else { full + " and " + with_noun(rest, "mark") }
}

spec fn with_noun(count: Int, noun: [u8]) -> [u8] {
  decimal(count) + " " + noun + if count == 1 { "" } else { "s" }
}

fn measures(mix: Mix, next: Dose, weigh: Bool) -> Text {
  require next.marks.size == mix.parts.size

  // Each part has a row, with its name, its own marks and the same marks in full syringes. If she
  // asked for weights, the weight of those marks is beside them.
  claim any unicode.format_table(rows, _) returned laid_out {
    result == laid_out and rows.size == mix.parts.size and every at, row in rows {
      shows_marks(row, mix.parts[at].name, next.marks[at])
        and shows_syringes(row, next.marks[at], mix.syringe, weigh)
        and if weigh {
          row.size >= 3 and shows_weight(row[2], next.marks[at], mix.parts[at])
        }
    }
  }

  var rows = List<List<Text>>()
  for at, part in mix.parts {
    invariant rows.size == at
    invariant every done in 0..at {
      shows_marks(rows[done], mix.parts[done].name, next.marks[done])
        and shows_syringes(rows[done], next.marks[done], mix.syringe, weigh)
        and if weigh {
          rows[done].size >= 3 and shows_weight(rows[done][2], next.marks[done], mix.parts[done])
        }
    }

    marks = next.marks[at]
    var row: List<Text> = [part.name, counted(marks, "mark")]
    if weigh { row.push(weight_text(marks, part)) }
    if how_to_draw(marks, mix.syringe) is some(advice) { row.push("({advice})") }
    if part.per_mark.is_empty() { row.push("(lists no nutrients, so none are counted)") }
    rows.push(row)
  }

  unicode.format_table(rows, [:left, :right, if weigh { :right } else { :left }])
}

// Rounding up could have her pour more than the marks, and cross a ceiling.
fn weight_text(marks: Nat, part: Part) -> Text {
  claim shows_weight(result, marks, part)

  if marks.is_zero() { return "0.0 g" }
  mark_weight = part.mark_weight else return "no density"
  tenths = Ratio.whole(marks).times(mark_weight).over(Ratio(100)).floor()
  if tenths.is_zero() { "<0.1 g" } else { "{numeral.with_point(tenths, 1)} g" }
}

fn how_to_draw(marks: Nat, syringe: Syringe) -> Text? {
  claim if marks.value() >= syringe.marks_when_full.value() {
    result is some(words) and words == in_syringes(marks, syringe)
  }

  if marks.is_zero() { return "too little for this syringe" }
  fills = marks.div_rem(syringe.marks_when_full) else panic("a syringe has at least one mark")
  if fills.quotient.is_zero() { return none }
  full = counted(fills.quotient, "full syringe")
  if fills.remainder.is_zero() { full } else { "{full} and {counted(fills.remainder, "mark")}" }
}

fn dose_log_lines(mix: Mix, next: Dose) -> Text {
  require next.marks.size == mix.parts.size
  claim result == range_list(0, mix.parts.size)
    .flat_map(at => dose_log_line(mix.parts[at].name, next.marks[at], mix.syringe).bytes)

  var text = ""
  for at, part in mix.parts {
    text.add(dose_log_line(part.name, next.marks[at], mix.syringe))
  }

  text
}

// This is in mL and not marks, so that a new syringe can't change what the log says.
fn dose_log_line(name: Str, marks: Nat, syringe: Syringe) -> Text {
  // What she logs is exactly what she poured.
  spec poured = Exact.whole(marks.value()).times(syringe.liters_per_mark.exact())
  claim if marks.value() == 0 {
    result == ""
  } else {
    any number: Text {
      result == "dose {number} mL {printf.replace_control_chars(name)}\n"
        and numeral.spells(number, poured.times(Exact.whole(1000)))
    }
  }

  if marks.is_zero() { return "" }
  milliliters = Ratio.whole(marks).times(syringe.liters_per_mark).times(Ratio(1000))
  "dose {milliliters.in_full()} mL {printf.replace_control_chars(name)}\n"
}

fn counted(count: Nat, noun: Str) -> Text {
  if count.to_u64() == 1 { "1 {noun}" } else { "{count.decimal()} {noun}s" }
}

fn ppm_text(ppm: Ratio?) -> Text { ppm.map(known => rounded(known)) else "-" }

fn liters_text(liters: Ratio) -> Text { "{rounded(liters).without_trailing_zeros()} L" }

// A trace is never shown as nothing.
fn rounded(number: Ratio) -> Text {
  claim shows_number(result, number.exact())

  text = number.to_fixed(2)
  if text == "0.00" and not number.is_zero() { "<0.01" } else { text }
}
