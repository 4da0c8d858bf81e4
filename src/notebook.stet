// Reads the grower's notebook from top to bottom, and replays its log.
import time
import ./ceiling { Ceiling }
import ./factors { Factors }
import ./mix { Mix }
import ./outline { Entry, Line }
import ./phrase { Phrase }
import ./ratio { Ratio }
import ./refusal { Refusal }
import ./shelf { Shelf }
import ./syringe { Syringe }
import ./tank { Tank }

pub type Notebook {
  factors: Factors = Factors(),
  shelf: Shelf = Shelf(),
  pub readonly tank: Tank = Tank(),
  pub readonly ceilings: List<Ceiling> = [],
  syringe: Syringe? = none,
  pub readonly mix: Mix? = none,
  last_date: time.Date? = none,
}

pub fn Notebook.read(text: Str) -> Notebook {
  var notebook = Notebook {}
  for entry in outline.entries(text) { notebook.read_entry(entry) }
  notebook
}

fn Notebook.read_entry(edit self, entry: Entry) {
  match entry.heading.text.cut(' ').0.lower_ascii() {
    "bottle" => @shelf.add_labeled(entry, :liquid, @factors)
    "powder" => @shelf.add_labeled(entry, :powder, @factors)
    "concentrate" => @shelf.add_concentrate(entry)
    "mix" => @read_mix(entry)
    else => {
      entry.heading.parse((edit phrase) => @read_single_line(edit phrase))
      if entry.details.first() is some(line) {
        fail line.mistake("this line is indented, but isn't part of a label, a recipe or a mix")
      }
    }
  }
}

fn Notebook.read_mix(edit self, entry: Entry) {
  if @mix is not none { fail entry.heading.mistake("there's a mix already") }
  syringe = @syringe else fail entry.heading.mistake(
    "the mix needs a line above it such as \"syringe 10 mL marked every 0.2 mL\""
  )

  @mix = Mix.read(entry, @shelf, syringe)
}

fn Notebook.read_single_line(edit self, edit phrase: Phrase) {
  if phrase.accept("oxide") {
    @factors.define(edit phrase)
  } else if phrase.accept("syringe") {
    if @syringe is not none { fail Refusal("there's a syringe already") }
    @syringe = Syringe.read(edit phrase)
  } else if phrase.accept("ceiling") {
    @add_ceiling(Ceiling.read(edit phrase, @factors))
  } else {
    @read_date(edit phrase)
    @read_event(edit phrase)
  }
}

fn Notebook.add_ceiling(edit self, take ceiling: Ceiling) {
  if @ceilings.any(other => other.element == ceiling.element) {
    fail Refusal("{ceiling.element.symbol} has a ceiling already")
  }

  @ceilings.push(ceiling)
}

// A date is optional. It's only used to catch a line that was put in the wrong place.
fn Notebook.read_date(edit self, edit phrase: Phrase) {
  if not phrase.is_at_number() { return }
  written = phrase.word("a date")
  date = time.Date.read(written) else fail Refusal("{written} isn't a date such as 2027-01-31")
  if @last_date is some(last) and date < last {
    fail Refusal("the log has to be in order, but {date} is below {last}")
  }

  @last_date = date
}

fn Notebook.read_event(edit self, edit phrase: Phrase) {
  if phrase.accept("water") {
    if phrase.accept("to") {
      @tank.top_up_to(phrase.volume())
    } else {
      @tank.add_water(phrase.volume())
    }
  } else if phrase.accept("evaporate") {
    @tank.evaporate(liters_lost(@tank, edit phrase))
  } else if phrase.accept("drain") {
    @tank.drain(liters_lost(@tank, edit phrase))
  } else if phrase.accept("dose") {
    @shelf.serving(edit phrase).pour_into(edit @tank)
  } else {
    fail phrase.expected("water, evaporate, drain, dose, or an undated entry such as bottle")
  }
}

// Reads "10 L", "to 30 L" or "all".
fn liters_lost(tank: Tank, edit phrase: Phrase) -> Ratio {
  if phrase.accept("all") { return tank.liters }
  if phrase.accept("to") { tank.level_less(phrase.volume()) } else { phrase.volume() }
}
