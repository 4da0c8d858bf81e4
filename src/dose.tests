import server/scenarios { CommandResult, run_command }
import ./helpers { MarksPerLiter, batch, change_for, status_for, three_bottles }
import ./main { run_with_log, with_tool }
import ./notebook { Notebook }

// A mark of A has 10 mg of N, and a mark of B has 5 mg of N and 20 mg of K.
const setup = """
  syringe 10 mL marked every 1 mL
  bottle A
    N 10 g/L
  bottle B
    N 5 g/L
    K 20 g/L
  powder Salt
    Na 40%
  mix
    4 mL/L A
    2 mL/L B
  water 10 L

  """

// Returns the marks of A and B for 10 L of water, and the ceiling that cut them.
fn dose_with(lines: Str) -> Text {
  notebook = Notebook.read(setup + lines)
  mix = notebook.mix else panic("the setup has a mix")
  dose = suggest(mix, notebook.tank, notebook.ceilings, Ratio(10))
  "{dose.marks[0]} {dose.marks[1]} {dose.portion.limit()?.element.symbol else "-"}"
}

test "a dose may reach a ceiling exactly, but not pass it by a hair" {
  expect dose_with("") == "40 20 -"
  expect dose_with("ceiling N 50 ppm") == "40 20 -"
  expect dose_with("ceiling N 49.99999999999999999999999 ppm") == "39 19 N"
}

test "the tightest ceiling cuts every part alike" {
  // A has no K, so it gets its 11th mark, which falls due before B's 6th.
  expect dose_with("ceiling N 25 ppm\nceiling K 10 ppm") == "11 5 K"
  expect dose_with("ceiling K 10 ppm\nceiling N 25 ppm") == "11 5 K"
  expect dose_with("ceiling N 25 ppm\nceiling K 20 ppm") == "20 10 N"
}

test "what's in the tank takes up room" {
  expect dose_with("ceiling K 40 ppm\ndose 15 mL B\nwater to 10 L") == "11 5 K"
}

test "there's no dose when there's no room" {
  expect dose_with("ceiling N 0 ppm") == "0 0 N"
  expect dose_with("ceiling K 40 ppm\ndose 20 mL B\nevaporate 5 L") == "0 0 K"
  expect dose_with("ceiling N 40 ppm\ndrain all") == "0 0 N"
}

test "a nutrient that the mix lacks doesn't stop it" {
  expect dose_with("ceiling Na 50 ppm\ndose 10 g Salt") == "40 20 -"
}

test "a nutrient at its ceiling only stops the marks that have it" {
  expect dose_with(each("ceiling K 0 ppm", "ceiling K 40 ppm\ndrain all")) == "1 0 K"
}

test "of two ceilings that the next larger dose would break, the first is named" {
  expect dose_with("ceiling N 14 ppm\nceiling K 10 ppm") == "11 5 N"
  expect dose_with("ceiling K 10 ppm\nceiling N 14 ppm") == "11 5 K"
}

test "any ceiling cuts the dose that's printed, however many others there are" {
  tightest = each(Element.all)
  var label = "bottle All\n", ceilings = ""
  for element in Element.all {
    label.add(" {element.symbol} 10 g/L\n")
    ceilings.add("ceiling {element.symbol} {if element == tightest { 7 } else { 15 }} ppm\n")
  }

  rest = "syringe 10 mL marked every 1 mL\n{label}mix\n 2 mL/L All\nwater 10 L\n"
  printed = status_for(each(ceilings + rest, rest + ceilings))
  expect printed.contains("The {tightest.symbol} ceiling cuts it down from 10 L.\n\nAll  7 marks\n")
  expect printed.ends_with("log:\ndose 7 mL All\n")
}

test "a ceiling that takes no mark off the dose isn't said to cut it" {
  // Iron is due 1.04 marks, and this ceiling has room for 1.014.
  expect status_for(three_bottles + "ceiling Fe 1.95 ppm\nwater 10.4 L")
    .contains("Next dose: the usual mix for 10.4 L of water.\n\nGrow  20 marks")
}

test "a ceiling on a plentiful nutrient cuts the dose for a short one" with scenarios {
  with_tool(() => {
    log = "{batch}drain 10 L\nwater to 40 L\ndose 10 g Calcium nitrate"
    expect run_with_log(log) == CommandResult {
      stdout: """
        The tank holds 40 L.

        Nutrient     Now  After dose  Ceiling  (ppm)
        N         156.02      179.58   180.00
        P          29.56       35.51        -
        K         134.95      162.12   220.00
        Ca        151.18      172.00        -
        Mg         28.88       34.70        -
        S          29.13       34.99        -
        Fe          1.81        2.17     4.00

        Next dose: the usual mix for 6.14 L of water.
        The N ceiling cuts it down from 9.56 L.

        Part A   153 marks  (3 full syringes and 3 marks)
        Part B   153 marks  (3 full syringes and 3 marks)
        Cal-Mag   20 marks

        Once it's in the tank, add this to the log:
        dose 30.6 mL Part A
        dose 30.6 mL Part B
        dose 4 mL Cal-Mag

        """,
    }
  })
}

// A mark of Iron feeds 20 L, and the Fe ceiling has no room for one.
const near_iron_ceiling = """
  tank 40 L marked every 1 L
  syringe 10 mL marked every 1 mL
  ceiling Fe 3.5 ppm
  bottle Grow
    N 30 g/L
  bottle Iron
    Fe 60 g/L
  mix
    5 mL/L Grow
    0.05 mL/L Iron
  water 40 L
  dose 200 mL Grow
  dose 2 mL Iron
  drain 15 L
  water to 40 L
  dose 1 mL Iron

  """

test "a ceiling doesn't cut a dose that has none of its nutrient" with scenarios {
  with_tool(() => {
    expect run_command("- --change", input: near_iron_ceiling) == CommandResult {
      stdout: """
        The tank holds 40 L.

        Nutrient    Now  After change  Ceiling  (ppm)
        N         94.03        148.51        -
        Fe         3.38          3.37     3.50

        No drain is needed.
        Next dose: the usual mix for 14.6 L of water.

        Grow  73 marks  (7 full syringes and 3 marks)
        Iron   0 marks  (too little for this syringe)

        Once it's done, add this to the log:
        dose 73 mL Grow

        """,
    }
  })
}

test "a dose is cut to just short of the mark that breaks a ceiling" with scenarios {
  with_tool(() => {
    expect run_command("- --for 30L", input: near_iron_ceiling) == CommandResult {
      stdout: """
        The tank holds 40 L.

        Nutrient    Now  After dose  Ceiling  (ppm)
        N         94.03      167.86        -
        Fe         3.38        3.37     3.50

        Next dose: the usual mix for 19.8 L of water.
        The Fe ceiling cuts it down from 30 L.

        Grow  99 marks  (9 full syringes and 9 marks)
        Iron   0 marks  (too little for this syringe)

        Once it's in the tank, add this to the log:
        dose 99 mL Grow

        """,
    }
  })
}

test "the main part is the one that supplies the most, wherever it is in the mix" {
  reordered = three_bottles.replace("  2 mL/L Grow\n", "").replace("1 mL/L Kelp", "10 mL/L Kelp")
  text = "{reordered}  2 mL/L Grow\nwater 10 L"
  expect status_for(text, Ratio(4, 10)).ends_with("No dose: Grow comes to less than one mark.\n")
  expect status_for(text, Ratio(5, 10)).ends_with("log:\ndose 5 mL Kelp\ndose 1 mL Grow\n")
}

test "what rounding leaves over isn't made up with the minor parts alone" {
  // At this rate there's always a mark of Kelp due, and adding it never makes the tank stronger.
  log = "water 10.4 L\ndose 20 mL Grow\ndose 1 mL Iron\ndose 104 mL Kelp"
  text = three_bottles.replace("1 mL/L Kelp", "10 mL/L Kelp") + log
  expect status_for(text).ends_with("No dose: Grow comes to less than one mark.\n")
}

// Returns the reason that a report gives for having no dose, or none if it has one.
fn reason_in(printed: Str) -> Text? { (try printed.cut_text("No dose: ").1).cut('\n').0 }

type Strength = Int where 0 <= it <= 4

test "if there's no dose without ceilings, they change no reason and only OVER calls for a drain" (
  rates: [MarksPerLiter; 2],
  strength: Strength,
  ceilings: [u8; 2],
) {
  // A mark of Grow feeds a liter or more, and several marks of Boost can be due before it is.
  liters = each(1..=9)
  text = "tank {liters} L marked every 1 L\nsyringe 10 mL marked every 1 mL\n"
    + "bottle Grow\n N 900 g/L\nbottle Boost\n Ca 9 g/L\n"
    + "mix\n 1/{rates[0]} mL/L Grow\n {rates[1]} mL/L Boost\n"
    + "water {liters} L\ndose {strength} mL Grow\n"
  reason = reason_in(status_for(text)) else return

  limited = "{text}ceiling N {4 * Int(ceilings[0])} ppm\nceiling Ca {ceilings[1]} ppm"
  printed = status_for(limited)
  expect reason_in(printed) == reason
  expect change_for(limited).contains("No drain is needed.") == not printed.contains("OVER")
}
