import server/scenarios { CommandResult, run_command }
import ./helpers { sample, tank_after, with_line }
import ./main { with_tool }
import ./outline { Mistake }
import ./report

test "a wrong line is refused by its number" {
  wrong = each(
    "drain 41 L",
    "drain to 41 L",
    "evaporate to 41 L",
    "water 1 kg",
    "water -1 L",
    "flush",
    "dose 1 tsp Salt",
    "dose 1 g Pepper",
    "dose 1 g",
    "2027-01-01 water 1 L",
    "2027-02-30 water 1 L",
    "  water 1 L",
    "bottle",
  )
  expect tank_after(wrong) fails Mistake { line: 5, .. }
}

test "a date can't go backward, even past an undated line" with scenarios {
  with_tool(() => {
    input = "2027-01-05 water 40 L\nevaporate 2 L\n2027-01-04 water to 40 L\n"
    expect run_command("-", input: input) == CommandResult {
      exit_code: 1,
      stderr: "lettuce: line 3: the log has to be in order, but 2027-01-04 is below 2027-01-05\n",
    }
  })
}

test "a ceiling that couldn't be applied is refused" {
  wrong = each("Nitrogen 200 ppm", "P2O5 100 ppm", "K 200", "K 2%", "n 150 ppm")
  expect tank_after("ceiling N 200 ppm\nceiling {wrong}") fails Mistake { line: 6, .. }
}

test "a line that makes no sense is pointed out, wherever it is" {
  lines = sample.lines()
  at = each(0..lines.size)
  indent = if lines[at].starts_with(" ") { " " } else { each("", " ") }
  changed = with_line(sample, "{indent}splash 5 L", at)
  expect Notebook.read(changed) fails mistake and mistake.line == at + 1
}

fn check_damaged(position: u16, new_byte: u8?) {
  var damaged = copy sample.bytes
  at = Int(position) % damaged.size
  if new_byte is some(byte) { damaged[at] = byte } else { _ = damaged.remove(at) }
  text = damaged.utf8_lossy()
  notebook = Notebook.read(text) catch mistake {
    line_breaks = text.replace("\r\n", "\n").bytes.count(byte => "\n\r\u{b}\u{c}".has(byte))
    expect 1 <= mistake.line <= max(line_breaks, text.lines().size)
    return
  }

  expect report.status(notebook, none).starts_with("The tank holds ")
}

test "a damaged notebook gets a report or a refusal" (position: u16, new_byte: u8?) {
  check_damaged(position, new_byte)
}

test "a stray line break in the last line makes one more line" {
  check_damaged(u16(sample.size - 25), each(u8(11), 12, 13))
}

const at_the_limits = """
  tank 40 L marked every 1 L
  syringe 10 mL marked every 1 mL
  powder Chalk
    density 2.7 g/mL
    Ca 40%
  bottle Heavy
  # copied from the back label
    N 30 g/L

    # bottle weighed at home
    density 2.5 g/mL
  # bottle Iron
  #   Fe 5%
  bottle Light
    K 40 g/L
    density 0.5 g/mL
  mix
    5 mL/L Heavy
  # 1 mL/L Iron
    2 mL/L Light
  water to 80 L
  dose 100 mL Heavy

  """

test "a notebook that's just within each limit is accepted" with scenarios {
  with_tool(() => {
    expect run_command("- --weigh", input: at_the_limits) == CommandResult {
      stdout: """
        The tank holds 80.1 L.

        Nutrient    Now  After dose  Ceiling  (ppm)
        N         37.45      185.97        -
        K          0.00       79.35        -

        Next dose: the usual mix for 80 L of water.

        Heavy  400 marks  1000.0 g  (40 full syringes)
        Light  160 marks    80.0 g  (16 full syringes)

        Once it's in the tank, add this to the log:
        dose 400 mL Heavy
        dose 160 mL Light

        """,
    }
  })
}
