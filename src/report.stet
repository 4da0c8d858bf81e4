// Puts the results into words. Numbers are rounded only here.
import unicode
import ./notebook { Notebook }
import ./nutrients { Element }
import ./ratio { Ratio }

pub fn concentrations(notebook: Notebook) -> Text {
  tank = notebook.tank
  heading = "The tank holds {liters_text(tank.liters)}.\n"
  elements = Element.all.filter(element => tank.nutrients.has(element))
  if elements.is_empty() { return heading }

  var rows: List<List<Text>> = [["Nutrient", "ppm"]]
  for element in elements { rows.push([element.symbol, ppm_text(tank.ppm(element))]) }
  "{heading}\n{unicode.format_table(rows, [:left, :right])}"
}

fn ppm_text(ppm: Ratio?) -> Text { ppm.map(known => rounded(known)) else "-" }

fn liters_text(liters: Ratio) -> Text { "{rounded(liters).without_trailing_zeros()} L" }

// A trace is never shown as nothing.
fn rounded(number: Ratio) -> Text {
  text = number.to_fixed(2)
  if text == "0.00" and not number.is_zero() { "<0.01" } else { text }
}
