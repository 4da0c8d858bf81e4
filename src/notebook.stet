// Reads the grower's notebook from top to bottom, and replays its log.
import time
import ./ceiling { Ceiling }
import ./event { Event }
import ./factors { Factors }
import ./gauge { Gauge }
import ./mix { Mix }
import ./outline { Entry }
import ./phrase { Phrase }
import ./refusal { Refusal }
import ./shelf { Shelf }
import ./syringe { Syringe }
import ./tank { Tank }
import ./tank_entry { TankEntry }

pub type Notebook {
  factors: Factors = Factors(),
  shelf: Shelf = Shelf(),
  pub readonly tank: Tank,
  pub readonly gauge: Gauge?,  // known from the start, since it limits the log above its entry too
  pub readonly ceilings: List<Ceiling> = [],
  syringe: Syringe? = none,
  pub readonly mix: Mix? = none,
  last_date: time.Date? = none,
  events: ProofOnly<List<Event>> = proof_only([]),
  tanks: ProofOnly<List<Tank>>,  // at the start, and after each event
}
  // The tank started empty, and only the log has changed it, with each line keeping its rule.
  claim @tanks.size == @events.size + 1
    and @tanks[0].is_empty()
    and @tanks[@events.size] == @tank
    and every at, event in @events { event.leads(@tanks[at], @tanks[at + 1]) }

  // No line of water overfilled the tank, whether it stands above or below the tank entry.
  claim if @gauge is some(gauge) {
    every at, event in @events { not event.overfills(@tanks[at + 1], gauge) }
  }

spec fn events_read() -> [Event] { Event.read.calls.filter_map(call => call.result) }

spec fn ceilings_read() -> [Ceiling] { Ceiling.read.calls.filter_map(call => call.result) }

pub fn Notebook.read(text: Str) -> Notebook {
  // Each entry is read once, in order, and no event or ceiling is dropped.
  claim before Notebook.read_entry(_, entry, _) {
    any outline.entries(_) returned entries { entries.get(Notebook.read_entry.calls.size) == entry }
  }

  claim if succeeds { Notebook.read_entry.calls.size == outline.entries(text).size }
  claim if succeeds {
    result.events == events_read() and result.ceilings == ceilings_read()
  }

  tank = Tank()
  entries = outline.entries(text)
  first_tank = TankEntry.read_first(entries)
  var notebook = Notebook { tanks: proof_only([tank]), tank, gauge: first_tank.gauge() }
  for at, entry in entries {
    invariant Notebook.read_entry.calls.size == at
    invariant notebook.events == events_read() and notebook.ceilings == ceilings_read()

    notebook.read_entry(entry, first_tank)
  }

  notebook
}

fn Notebook.read_entry(edit self, entry: Entry, first_tank: TankEntry) {
  claim if succeeds { @events == old @events + events_read() }
  claim if succeeds { @ceilings == old @ceilings + ceilings_read() }

  match entry.heading.text.cut(' ').0.lower_ascii() {
    "bottle" => @shelf.add_labeled(entry, :liquid, @factors)
    "powder" => @shelf.add_labeled(entry, :powder, @factors)
    "concentrate" => @shelf.add_concentrate(entry)
    "mix" => @read_mix(entry)
    else => {
      if not first_tank.is_at(entry.heading) {
        entry.heading.parse((edit phrase) => @read_single_line(edit phrase))
      } else if first_tank is :faulty(mistake) {
        fail mistake
      }

      if entry.details.first() is some(line) {
        line.refuse_indent("isn't part of a label, a recipe or a mix")
      }
    }
  }
}

fn Notebook.read_mix(edit self, entry: Entry) {
  if @mix is not none { fail entry.heading.mistake("there's a mix already") }
  syringe = @syringe else fail entry.heading.mistake(
    "the mix needs a line above it such as \"syringe 10 mL marked every 0.2 mL\""
  )

  @mix = Mix.read(entry, @shelf, syringe)
}

fn Notebook.read_single_line(edit self, edit phrase: Phrase) {
  if phrase.accept("oxide") {
    @factors.define(edit phrase)
  } else if phrase.accept("syringe") {
    if @syringe is not none { fail Refusal("there's a syringe already") }
    @syringe = Syringe.read(edit phrase)
  } else if phrase.accept("tank") {
    fail Refusal("there's a tank already")  // The first tank entry never gets here.
  } else if phrase.accept("ceiling") {
    @add_ceiling(Ceiling.read(edit phrase, @factors))
  } else {
    @read_date(edit phrase)
    @read_event(edit phrase)
  }
}

fn Notebook.add_ceiling(edit self, take ceiling: Ceiling) {
  if @ceilings.any(other => other.element == ceiling.element) {
    fail Refusal("{ceiling.element.symbol} has a ceiling already")
  }

  @ceilings.push(ceiling)
}

// A date is optional. It's only used to catch a line that was put in the wrong place.
fn Notebook.read_date(edit self, edit phrase: Phrase) {
  if not phrase.is_at_number() { return }
  written = phrase.word("a date")
  date = time.Date.read(written) else fail Refusal("{written} isn't a date such as 2027-01-31")
  if @last_date is some(last) and date < last {
    fail Refusal("the log has to be in order, but {date} is below {last}")
  }

  @last_date = date
}

fn Notebook.read_event(edit self, edit phrase: Phrase) {
  event = Event.read(edit phrase, @shelf)
  if @gauge is some(gauge) { event.check_level(@tank, gauge) }
  event.apply(edit @tank)
  @events = proof_only(@events + [event])
  @tanks = proof_only(@tanks + [@tank])
}
