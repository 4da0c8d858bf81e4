// The notebook's first tank entry. It's read ahead of the other entries, since it limits the water
// in the log above it too. But a mistake in it has to wait for its turn among the others.
import ./gauge { Gauge }
import ./outline { Entry, Line, Mistake }
import ./phrase { Phrase }

pub type TankEntry = missing | good(line_number: Int, gauge: Gauge) | faulty(Mistake)

pub fn TankEntry.read_first(entries: [Entry]) -> TankEntry {
  entry = entries.first_where(entry => starts_with_tank(entry.heading)) else return :missing
  gauge = entry.heading.parse((edit phrase) => {
    phrase.demand("tank")
    Gauge.read(edit phrase)
  }) catch mistake {
    return :faulty(mistake)
  }

  :good(entry.heading.number, gauge)
}

fn starts_with_tank(line: Line) -> Bool {
  var phrase = Phrase(line.text)
  phrase.accept("tank")
}

pub fn TankEntry.gauge(self) -> Gauge? {
  if self is :good(_, gauge) { gauge } else { none }
}

// True if this line is the entry, and so has been read already.
pub fn TankEntry.is_at(self, line: Line) -> Bool {
  match self {
    :missing => false
    :good(number, _) => number == line.number
    :faulty(mistake) => mistake.line == line.number
  }
}
