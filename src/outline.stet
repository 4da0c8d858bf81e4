// Splits a notebook into entries, each a line and the indented lines below it.
import ./phrase { Phrase }
import ./refusal { Refusal }

pub data Line { number: Int, text: Text }
pub data Entry { heading: Line, details: List<Line> = [] }

// A refusal, and the line that it's about.
pub data Mistake { line: Int, reason: Text }

pub fn Line.mistake(self, take reason: Text) -> Mistake { Mistake { line: @number, reason } }

// Passes the line to `reader`, which has to use all of it.
pub fn Line.parse<T>(self, reader: fn(edit Phrase) -> T fails Refusal) -> T {
  var phrase = Phrase(@text)
  value = reader(edit phrase) catch refusal { fail @mistake(refusal.reason) }
  phrase.end() catch refusal { fail @mistake(refusal.reason) }
  value
}

pub fn entries(notebook: Str) -> List<Entry> {
  var found = List<Entry>()
  for index, written in with_line_feeds(notebook.trim_prefix("\u{feff}")).lines() {
    line = Line { number: index + 1, text: without_comment(written) }
    if line.text.is_empty() { continue }
    if not written[0].is_space() {
      found.push(Entry { heading: line })
    } else if found.is_empty() {
      fail line.mistake("this line is indented, but there's nothing above it")
    } else {
      found[found.size - 1].details.push(line)
    }
  }

  found
}

// An editor may show any of these as a line break. A comment that ran on past one would hide the
// lines that she sees below it.
fn with_line_feeds(take text: Text) -> Text {
  for line_break in ["\r\n", "\r", "\u{b}", "\u{c}", "\u{85}", "\u{2028}", "\u{2029}"] {
    text = text.replace(line_break, "\n")
  }

  text
}

// A comment starts at a # that begins the line or stands alone, so "Stock #2" is a name.
fn without_comment(line: Str) -> Text {
  if line.trim_start().starts_with("#") { return "" }
  words = line.words().list()
  words[..words.find("#") else words.size].join(" ")
}
