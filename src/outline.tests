import server/scenarios { CommandResult, run_command }
import ./helpers { bare_sample, sample, status_for, tank_after, with_line }
import ./main { with_tool }
import ./notebook { Notebook }

test "indented lines belong to the line above, and comments are dropped" {
  expect entries("\u{feff}#top\r\nbottle  Stock #2 # new\r\n\r\n\tN 2%\n  # P 1%\nwater 1 L") == [
    Entry {
      heading: Line { number: 2, text: "bottle Stock #2" },
      details: [Line { number: 4, text: "N 2%" }],
    },
    Entry { heading: Line { number: 6, text: "water 1 L" } },
  ]
}

expect entries("\n  N 2%") fails Mistake { line: 2, .. }

test "words that are left over are a mistake" {
  expect Line { number: 7, text: "5 L or so" }.parse(
    (edit phrase) => phrase.volume()
  ) fails Mistake { line: 7, reason: "expected the end of the line, but found \"or so\"" }
}

test "a comment ends at any kind of line break" {
  end = each("\n", "\r\n", "\r", "\u{b}", "\u{c}", "\u{85}", "\u{2028}", "\u{2029}")
  expect entries("# log{end}water 9 L # cold{end}drain 5 L{end}").map(entry => entry.heading)
    == [Line { number: 2, text: "water 9 L" }, Line { number: 3, text: "drain 5 L" }]
}

test "a label's line is refused if its heading is commented out" with scenarios {
  with_tool(() => {
    input =
      bare_sample("water 40 L\n").replace("Mg 1.2%\n", "Mg 1.2%\n\n# bottle Iron\n  Fe 5%\n\n")
    expect run_command("-", input: input) == CommandResult {
      exit_code: 1,
      stderr: "lettuce: line 25: this line is indented, but line 24 looks like a heading that's "
        + "commented out. Comment this line out too, or indent that comment\n",
    }
  })
}

test "no indented line joins an entry across a commented-out heading, wherever that is" {
  at = each(0..=sample.lines().size)
  comment = each("# bottle Iron", "#POWDER X", "## #\tConcentrate  C", "#Mix", "# mix # old")
  between = each("", "\n# a note\n  # N 1%\n")
  text = with_line(sample, "{comment}\n{between}  density 1.6 g/mL", at)
  expect Notebook.read(text) fails mistake
    and mistake.line == at + 2 + between.count("\n")
    and mistake.reason.ends_with("Comment this line out too, or indent that comment")
}

test "a line under a commented-out heading is named in its turn, ahead of what its entry lacks" {
  expect tank_after("concentrate A\n 1 g Salt\n# mix well\n makes 1 L") fails Mistake {
    line: 8,
    ..,
  }

  expect tank_after("bottle A\n# bottle B\n N 1%\nflush") fails Mistake { line: 7, .. }
  expect tank_after("flush\nbottle A\n# bottle B\n N 1%") fails Mistake { line: 5, .. }
  expect tank_after("bottle A\n N 1\n# bottle B\n N 1%") fails Mistake { line: 6, .. }
}

test "any other comment changes nothing, and nor does an entry that's all commented out" {
  lines = sample.lines()
  at = each(0..lines.size)
  comment = each("", "#", "  # bottle X", "\t#mix", "# bottled in May", "# my mix", "# water 1 L")
  entry = if lines[at].starts_with(" ") { "" } else { "\n# bottle Iron\n#   Fe 5%\n  # N 1%" }
  expect status_for(with_line(sample, comment + entry, at)) == status_for(sample)
}
