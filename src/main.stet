// The signoff command. Only this file reads files, looks at the clock or prints.
import cli
import io
import printf
import system
import ./cases { Cases }
import ./figures { FigureMap }
import ./ledger { Ledger }
import ./problem { Problem }
import ./report
import ./review

// Compares a calculator's results with the approved ones, and sorts the differences into groups.
data Options {
  figures: cli.File?,  // the map of which figures feed which (default figures.csv)
  ledger: cli.File?,   // where decisions are kept (default approvals.jsonl)
  command: Command,
}

type Command =
  | check(run: cli.File)  // list what's unexplained, and exit with 1 if there's anything

Options is cli.Cli { command as "COMMAND" }

table Outcome | exit_code: u8 {
  done        | 0
  run_failed  | 1
  refused     | 2
}

fn Options.figures_path(self) -> Path { @figures?.path() else "figures.csv" }
fn Options.ledger_path(self) -> Path { @ledger?.path() else "approvals.jsonl" }

fn in_file(path: Path, problem: Problem) -> Problem {
  Problem { message: "{path}: {problem.message}" }
}

fn load_map(path: Path) -> FigureMap {
  text = io.read_text(path)
  figures.parse(text) catch e { fail in_file(path, e) }
}

fn load_run(path: Path, map: FigureMap) -> Cases {
  text = io.read_text(path)
  cases.parse_run(text, map) catch e { fail in_file(path, e) }
}

// There's no ledger until the first decision. Without one every case is new, so no run passes.
fn load_ledger(path: Path) -> Ledger {
  saved = io.read(path) catch io.Error { reason: :missing, .. } { return Ledger() }
  ledger.parse(saved) catch e { fail in_file(path, e) }
}

// The lines hold text from files, which mustn't be able to forge a line or control the terminal.
fn print(lines: [Text]) {
  for line in lines { Console.print(printf.replace_control_chars(line)) }
}

fn check(options: Options, run_path: Path) -> Outcome {
  map = load_map(options.figures_path())
  run = load_run(run_path, map)
  found = review.of_run(run, map, load_ledger(options.ledger_path()))
  print(report.review_lines(found, run, map))
  if found.passes { :done } else { :run_failed }
}

fn perform(options: Options) -> Outcome {
  match options.command {
    :check(run) => check(options, run.path())
  }
}

fn main() -> u8 {
  options = cli.read<Options>("signoff", reject_repeats: true) catch e { return cli.report(e) }
  outcome = perform(options) catch e {
    message: Text = match e {
      Problem(problem) => problem.message
      io.Error(error) => "{error.unquoted()}"
    }

    return io.report(Outcome.refused.exit_code, "signoff: {system.unquoted_line(message)}")
  }

  outcome.exit_code
}
