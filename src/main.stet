// The command, which is the only code that reads or prints anything.
import cli
import io
import system
import ./notebook { Notebook }
import ./report

// Prints the nutrients in a hydroponic tank.
data Options {
  notebook: cli.FileOrDash,  // your labels, recipes and log, or - for standard input
}

Options is cli.Cli { notebook as "NOTEBOOK" }

fn main() -> u8 {
  options = cli.read<Options>("lettuce") catch e { return cli.report(e) }
  contents = io.reader_or_stdin(options.notebook.path()).read_all() catch e {
    return io.report(2, "lettuce: {e}")
  }

  text = contents.utf8() else return io.report(2, "lettuce: the notebook isn't UTF-8 text")
  notebook = Notebook.read(text) catch mistake {
    return io.report(1, "lettuce: line {mistake.line}: {system.unquoted_line(mistake.reason)}")
  }

  io.write_stdout(report.concentrations(notebook)) catch e {
    return io.report(3, "lettuce: the output is incomplete: {e}")
  }

  0
}
