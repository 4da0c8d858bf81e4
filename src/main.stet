// The command, which is the only code that reads or prints anything.
import cli
import io
import system
import ./notebook { Notebook }
import ./phrase { Phrase }
import ./ratio { Ratio }
import ./refusal { Refusal }
import ./report

// Prints the nutrients in a hydroponic tank, and the next dose of the usual mix.
data Options {
  notebook: cli.FileOrDash,  // your labels, recipes and log, or - for standard input
  water: Text?,  // dose this much water, such as 5L, however strong the tank is. Ceilings apply
}

Options is cli.Cli { notebook as "NOTEBOOK", water as "--for VOLUME" }

fn Options.liters_to_feed(self) -> Ratio? {
  var phrase = Phrase(try @water)
  liters = phrase.volume()
  phrase.end()
  if liters.is_zero() { fail Refusal("the volume can't be 0") }
  liters
}

fn main() -> u8 {
  // All that's printed, apart from the help, is the report on a whole notebook with no mistake.
  claim before io.write_stdout(printed) {
    any Notebook.read returned notebook {
      any Options.liters_to_feed returned water { printed == report.status(notebook, water) }
    }
  }

  claim before Notebook.read(text) {
    any io.Reader.read_all returned contents { text == contents }
  }

  claim never uses Stdout except [io.write_stdout, cli.read, cli.report]

  options = cli.read<Options>("lettuce") catch e { return cli.report(e) }
  water = options.liters_to_feed() catch refusal {
    return io.report(2, "lettuce: --for: {system.unquoted_line(refusal.reason)}")
  }

  contents = io.reader_or_stdin(options.notebook.path()).read_all() catch e {
    return io.report(2, "lettuce: {e}")
  }

  text = contents.utf8() else return io.report(2, "lettuce: the notebook isn't UTF-8 text")
  notebook = Notebook.read(text) catch mistake {
    return io.report(1, "lettuce: line {mistake.line}: {system.unquoted_line(mistake.reason)}")
  }

  io.write_stdout(report.status(notebook, water)) catch e {
    return io.report(3, "lettuce: the output is incomplete: {e}")
  }

  0
}
