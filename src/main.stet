// The command, which is the only code that reads or prints anything.
import cli
import io
import system
import ./notebook { Notebook }
import ./phrase { Phrase }
import ./ratio { Ratio }
import ./refusal { Refusal }
import ./report

// Prints the nutrients in a hydroponic tank, and the next dose of the usual mix.
data Options {
  notebook: cli.FileOrDash,  // your labels, recipes and log, or - for standard input
  water: Text?,  // dose this much water, such as 5L, however strong the tank is. Ceilings apply
  change: Bool,  // plan the least drain, the water and the dose that keep to your ceilings
  weigh: Bool,  // also show what each part's marks weigh, in grams. A part needs a density for this
}

Options is cli.Cli { notebook as "NOTEBOOK", water as "--for VOLUME" }

fn Options.liters_to_feed(self) -> Ratio? {
  var phrase = Phrase(try @water)
  liters = phrase.volume()
  phrase.end()
  if liters.is_zero() { fail Refusal("the volume can't be 0") }
  liters
}

// Returns none if she asked for a water change, and the notebook has no tank entry.
fn Options.report_on(self, notebook: Notebook, water: Ratio?) -> Text? {
  if @change {
    report.change(notebook, try notebook.gauge, water, @weigh)
  } else {
    report.status(notebook, water, @weigh)
  }
}

fn main() -> u8 {
  // All that's printed, apart from the help, is the report on a whole notebook with no mistake.
  claim before io.write_stdout(printed) {
    any Notebook.read returned notebook {
      any Options.liters_to_feed(given) returned water {
        if given.change {
          notebook.gauge is some(gauge)
            and printed == report.change(notebook, gauge, water, given.weigh)
        } else {
          printed == report.status(notebook, water, given.weigh)
        }
      }
    }
  }

  claim before Notebook.read(text) {
    any io.Reader.read_all returned contents { text == contents }
  }

  claim never uses Stdout except [io.write_stdout, cli.read, cli.report]

  options = cli.read<Options>("lettuce") catch e { return cli.report(e) }
  water = options.liters_to_feed() catch refusal {
    return io.report(2, "lettuce: --for: {system.unquoted_line(refusal.reason)}")
  }

  contents = io.reader_or_stdin(options.notebook.path()).read_all() catch e {
    return io.report(2, "lettuce: {e}")
  }

  text = contents.utf8() else return io.report(2, "lettuce: the notebook isn't UTF-8 text")
  notebook = Notebook.read(text) catch mistake {
    return io.report(1, "lettuce: line {mistake.line}: {system.unquoted_line(mistake.reason)}")
  }

  printed = options.report_on(notebook, water) else return io.report(
    2,
    "lettuce: --change needs an entry in the notebook such as \"tank 40 L marked every 1 L\"",
  )

  io.write_stdout(printed) catch e {
    return io.report(3, "lettuce: the output is incomplete: {e}")
  }

  0
}
