// helium [FILE]
//
// Reads a department's figures as JSON, from the file or standard input, and prints their plan.
import cli
import helium { Department, Positive }
import io
import system
import ../report

// Plans a department's liquid helium fills.
data Options {
  file: cli.File?,                                   // the department's figures, as JSON
  max_trials: Positive = helium.default_max_trials,  // sets of magnets to try in a shortage
}

Options is cli.Cli { file as "FILE", max_trials as "--max-trials" }

fn run(options: Options) -> Text {
  input = io.reader_or_stdin(options.file?.path()).read_all()
  report.render(helium.plan(Department.from_json(input), options.max_trials))
}

fn main() -> u8 {
  options = cli.read<Options>("helium") catch e { return cli.report(e) }
  text = run(options) catch e { return io.report(2, "helium: {system.unquoted_line("{e}")}") }
  io.with_stdout(add => add(text)) catch e {
    return io.report(3, "helium: the output is incomplete: {e}")
  }

  0
}
