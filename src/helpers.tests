// The notebooks and helpers that the tests of several subjects share. main.tests has those that run
// the command.
import ./notebook { Notebook }
import ./ratio { Ratio }
import ./report

pub type MarksPerLiter = Int where 1 <= it <= 9

pub const sample: Str = embed "../example.txt"
pub const sample_tank = "tank 40 L marked every 1 L\n"

// These are logs for the sample notebook.
pub const batch = "water 40 L\ndose 200 mL Part A\ndose 200 mL Part B\ndose 26 mL Cal-Mag\n"
pub const refilled_batch = "{batch}drain 10 L\nwater to 40 L"

// A mix whose Iron is hard to measure, and whose Kelp lists no nutrients. It has no log.
pub const three_bottles = """
  syringe 10 mL marked every 1 mL
  ceiling N 150 ppm
  bottle Grow
    N 50 g/L
  bottle Iron
    Fe 20 g/L
  bottle Kelp
  mix
    2 mL/L Grow
    0.1 mL/L Iron
    1 mL/L Kelp

  """

// Returns the sample notebook with another log, which starts on line 46.
pub fn sample_with_log(log: Str) -> Text { sample.cut_text("\n2027-").0 + log }

// The same, with no tank entry, comments or blank lines above the log.
pub fn bare_sample(log: Str) -> Text {
  entries = sample_with_log("").replace(sample_tank, "")
  lines = entries.lines().map(line => line.cut('#').0.trim_end())
  "{lines.filter(line => not line.is_empty()).join("\n")}\n{log}"
}

pub fn with_density(text: Str, concentrate: Str, density: Str) -> Text {
  heading = "concentrate {concentrate}\n"
  text.replace(heading, "{heading}  density {density}\n")
}

// Returns the text with `added` above the line at this position.
pub fn with_line(text: Str, added: Str, at: Int) -> Text {
  lines = text.lines()
  "{lines[..at].map(line => "{line}\n").join("")}{added}\n{lines[at..].join("\n")}"
}

pub fn status_for(text: Str, water: Ratio? = none, weigh: Bool = false) -> Text {
  report.status(Notebook.read(text), water, weigh)
}

pub fn change_for(text: Str, water: Ratio? = none, weigh: Bool = false) -> Text {
  notebook = Notebook.read(text)
  report.change(notebook, notebook.gauge else panic("the notebook has a tank"), water, weigh)
}

// Returns the lines that a report says to add to the log, which are empty if there are none.
pub fn lines_to_log(printed: Str) -> Text { printed.cut_text("add this to the log:\n").1 else "" }

// These four lines leave 40 L with 100 ppm of nitrogen.
const fed = "powder Salt\n N 10%\nwater 40 L\n2027-01-02 dose 40 g Salt\n"

// Returns the level and the nitrogen once these lines, which start on line 5, follow those.
pub fn tank_after(log: Str) -> Text {
  tank = Notebook.read(fed + log).tank
  "{tank.liters.in_full()} L, {tank.nutrients.of(:nitrogen).in_full()} mg"
}
