// Splits a notebook into entries, each a line and the indented lines below it.
import ./phrase { Phrase }
import ./refusal { Refusal }

const comment_opening = ascii_set_where(c => c == '#' or c.is_space())

pub data Line {
  number: Int,
  text: Text,
  lost_heading: Int? = none,  // the number of a commented-out heading that it's indented under
}

pub data Entry { heading: Line, details: List<Line> = [] }

// A refusal, and the line that it's about.
pub data Mistake { line: Int, reason: Text }

pub fn Line.mistake(self, take reason: Text) -> Mistake { Mistake { line: @number, reason } }

// Passes the line to `reader`, which has to use all of it.
pub fn Line.parse<T>(self, reader: fn(edit Phrase) -> T fails Refusal) -> T {
  // A line whose heading is commented out would otherwise count as part of the entry above.
  if @lost_heading is some(comment) {
    fail @mistake(
      "this line is indented, but line {comment} looks like a heading that's commented out. "
        + "Comment this line out too, or indent that comment"
    )
  }

  var phrase = Phrase(@text)
  value = reader(edit phrase) catch refusal { fail @mistake(refusal.reason) }
  phrase.end() catch refusal { fail @mistake(refusal.reason) }
  value
}

// Refuses an indented line that no entry takes. It's parsed like any other line, so that a
// commented-out heading is the reason given if there is one.
pub fn Line.refuse_indent(self, reason: Str) {
  @parse((edit _phrase) => { fail Refusal("this line is indented, but {reason}") })
}

pub fn entries(notebook: Str) -> List<Entry> {
  var found = List<Entry>()
  var lost_heading: Int? = none
  for index, written in with_line_feeds(notebook.trim_prefix("\u{feff}")).lines() {
    (number, text) = (index + 1, without_comment(written))
    if is_commented_heading(written) { lost_heading = number }
    if text.is_empty() { continue }
    if not written[0].is_space() {
      lost_heading = none
      found.push(Entry { heading: Line { number, text } })
      continue
    }

    line = Line { number, text, lost_heading }
    if found.is_empty() {
      line.refuse_indent("there's nothing above it")
    } else {
      found[found.size - 1].details.push(line)
    }
  }

  found
}

fn is_commented_heading(line: Str) -> Bool {
  if not line.starts_with("#") { return false }
  word = line[line.skip(0, comment_opening)..].words().first() else return false
  word.lower_ascii() is "bottle" | "powder" | "concentrate" | "mix"
}

// An editor may show any of these as a line break. A comment that ran on past one would hide the
// lines that she sees below it.
fn with_line_feeds(take text: Text) -> Text {
  for line_break in ["\r\n", "\r", "\u{b}", "\u{c}", "\u{85}", "\u{2028}", "\u{2029}"] {
    text = text.replace(line_break, "\n")
  }

  text
}

// A comment starts at a # that begins the line or stands alone, so "Stock #2" is a name.
fn without_comment(line: Str) -> Text {
  if line.trim_start().starts_with("#") { return "" }
  words = line.words().list()
  words[..words.find("#") else words.size].join(" ")
}
