// Puts the results into words. Numbers are rounded only here.
import unicode
import ./notebook { Notebook }
import ./nutrients { Element }
import ./ratio { Ratio }

pub fn concentrations(notebook: Notebook) -> Text {
  tank = notebook.tank
  var rows: List<List<Text>> = [["Nutrient", "Now", "Ceiling", "(ppm)"]]
  for element in Element.all {
    ceiling = notebook.ceilings.first_where(each => each.element == element)
    if ceiling is none and not tank.nutrients.has(element) { continue }
    var row: List<Text> = [element.symbol, ppm_text(tank.ppm(element))]
    row.push(ppm_text(ceiling?.ppm))
    if ceiling is some(limit) and limit.room_in(tank) is none { row.push("OVER") }
    rows.push(row)
  }

  heading = "The tank holds {liters_text(tank.liters)}.\n"
  if rows.size == 1 { return heading }
  "{heading}\n{unicode.format_table(rows, [:left, :right, :right])}"
}

fn ppm_text(ppm: Ratio?) -> Text { ppm.map(known => rounded(known)) else "-" }

fn liters_text(liters: Ratio) -> Text { "{rounded(liters).without_trailing_zeros()} L" }

// A trace is never shown as nothing.
fn rounded(number: Ratio) -> Text {
  text = number.to_fixed(2)
  if text == "0.00" and not number.is_zero() { "<0.01" } else { text }
}
