test "indented lines belong to the line above, and comments are dropped" {
  expect entries("\u{feff}#top\r\nbottle  Stock #2 # new\r\n\r\n\tN 2%\n  # P 1%\nwater 1 L") == [
    Entry {
      heading: Line { number: 2, text: "bottle Stock #2" },
      details: [Line { number: 4, text: "N 2%" }],
    },
    Entry { heading: Line { number: 6, text: "water 1 L" } },
  ]
}

expect entries("\n  N 2%") fails Mistake { line: 2, .. }

test "words that are left over are a mistake" {
  expect Line { number: 7, text: "5 L or so" }.parse(
    (edit phrase) => phrase.volume()
  ) fails Mistake { line: 7, reason: "expected the end of the line, but found \"or so\"" }
}

test "a comment ends at any kind of line break" {
  end = each("\n", "\r\n", "\r", "\u{b}", "\u{c}", "\u{85}", "\u{2028}", "\u{2029}")
  expect entries("# log{end}water 9 L # cold{end}drain 5 L{end}").map(entry => entry.heading)
    == [Line { number: 2, text: "water 9 L" }, Line { number: 3, text: "drain 5 L" }]
}
