// The signoff command. Only this file reads files, looks at the clock or prints.
import cli
import io
import printf
import system
import time
import zone
import ./blocks
import ./cases { Cases }
import ./expectations { Expectation }
import ./figures { FigureMap }
import ./findings
import ./ledger { Action, Decision, Ledger, Words }
import ./problem { Problem }
import ./report
import ./review { chooses }
import ./selection { Condition }

// Compares a calculator's results with the approved ones, and sorts the differences into groups.
data Options {
  figures: cli.File?,  // the map of which figures feed which (default figures.csv)
  ledger: cli.File?,   // where decisions are kept (default approvals.jsonl)
  by: Words?,          // who is deciding (default $USER)
  command: Command,
}

type Command =
  | check(run: cli.File, Check)  // list what's unexplained, and exit with 1 if anything is
  // list every case and amount in a group, or in ORIGIN:ID
  | show(run: cli.File, group: Text, Show)
  | accept(run: cli.File, group: Text, Accept)  // approve a group, or sign for ORIGIN:ID
  | expect_change(figure: Text, Expect)         // say that a figure should change by a date
  | withdraw(number: Int, Withdraw)             // stop expecting a change
  | tolerate(figure: Text, Tolerate)            // record the tolerance that the map gives a figure
  | history(case: Text?)                        // list the decisions, or those about one case

data Check {
  by_origin: Bool,         // list a block for each origin, in place of the "begins at" groups
  conditions: List<Text>,  // review only the cases with such an input, as in plan=gold or 'age>=65'
}

data Show {
  conditions: List<Text>,  // as they were given to check
}

data Accept {
  reason: Words,           // why the new amounts are right
  fulfils: List<Int>,      // the number of an expected change that this approves
  conditions: List<Text>,  // as they were given to check
}

data Expect {
  due: time.Date,  // the last day for it to be accepted, as in 2027-07-01
  reason: Words,   // what should change, and why
}

data Withdraw {
  reason: Words,  // why it's no longer expected
}

data Tolerate {
  reason: Words,  // why that tolerance is right
}

Options is cli.Cli { by as "--by NAME", command as "COMMAND" }
Command is cli.Cli { expect_change as "expect" }
Check is cli.Cli { conditions as "--where CONDITION" }
Show is cli.Cli { conditions as "--where CONDITION" }
Accept is cli.Cli { conditions as "--where CONDITION" }
Expect is cli.Cli { due as "--due DATE" }
Withdraw is cli.Cli
Tolerate is cli.Cli

table Outcome | exit_code: u8 {
  done        | 0
  run_failed  | 1
  refused     | 2
}

claim never uses files except [files.read, record]

fn Options.figures_path(self) -> Path {
  claim if @figures is some(named) { result == named.path() }

  @figures?.path() else "figures.csv"
}

fn Options.ledger_path(self) -> Path {
  claim if @ledger is some(named) { result == named.path() }

  @ledger?.path() else "approvals.jsonl"
}

fn in_file(path: Path, problem: Problem) -> Problem {
  Problem { message: "{path}: {problem.message}" }
}

fn load_map(path: Path) -> FigureMap {
  claim if succeeds {
    any io.read_text(from) returned text { from == path and identical(result, figures.parse(text)) }
  }

  text = io.read_text(path)
  figures.parse(text) catch e { fail in_file(path, e) }
}

fn load_run(path: Path, map: FigureMap) -> Cases {
  claim if succeeds {
    any io.read_text(from) returned text {
      from == path and identical(result, cases.parse_run(text, map))
    }
  }

  text = io.read_text(path)
  cases.parse_run(text, map) catch e { fail in_file(path, e) }
}

// They were loaded from the files that the command line names, and haven't been altered since.
spec fn are_loaded(run: Cases, map: FigureMap, options: Options, run_path: Path) -> Bool {
  (any load_map(path) returned loaded { path == options.figures_path() and identical(loaded, map) })
    and any load_run(path, columns) returned loaded {
      path == run_path and identical(columns, map) and identical(loaded, run)
    }
}

// There's no ledger until the first decision. Without one every case is new, so no run passes.
fn load_ledger(path: Path) -> Ledger {
  claim before io.read(from) { from == path }
  claim if succeeds {
    (any io.read returned saved { identical(result, ledger.parse(saved)) })
      or (io.read failed io.Error { reason: :missing, .. } and identical(result, Ledger()))
  }

  saved = io.read(path) catch io.Error { reason: :missing, .. } { return Ledger() }
  ledger.parse(saved) catch e { fail in_file(path, e) }
}

fn Options.reviewer(self) -> Words {
  if @by is some(name) { return name }
  if Env.get("USER") is some(user) and Words.of("{user}") is some(name) { return name }
  fail Problem { message: "say who is deciding, with --by NAME" }
}

// This is the local date, since UTC is a day behind for much of an Australian morning.
fn today() -> time.Date {
  local = zone.local(system.time_zone()) catch e { fail Problem { message: "{e}" } }
  local.to_local(Clock.now()).date
}

// Every decision is saved through here. Reviewers take turns, so `decide` sees all earlier ones.
fn record(options: Options, reason: Words, decide: pure fn(Ledger) -> Action fails Problem) {
  // It writes only the ledger, and doesn't confirm a decision until that's saved.
  claim never uses files except [files.read, io.update]
  claim before io.update(path) { path == options.ledger_path() }
  claim before print { io.update returned _ }
  claim if succeeds { io.update returned _ }

  // The decision has the reviewer's reason, and has passed the ledger's checks.
  claim before ledger.appended(_, decision) {
    decision.reason == reason
      and any Ledger.apply(_, applied) returned _ { identical(applied, decision) }
  }

  // It fulfils no expected change through a case that's new, or whose inputs changed.
  claim before ledger.appended(saved, decision) {
    last ledger.parse(saved) returned state
      and decision.action.fulfils_only_what_was_made(state.expectations.open)
  }

  (path, on, by) = (options.ledger_path(), today(), options.reviewer())
  var confirmation = ""
  io.update(path, contents => {
    // What was saved before is kept as it was.
    claim if succeeds and contents is some(before) { result.starts_with(before) }
    claim if succeeds { last ledger.appended returned bytes and result == bytes }

    saved = contents else []
    var state = ledger.parse(saved) catch e { fail in_file(path, e) }
    decision = Decision { on, by, reason, action: decide(state) }
    state.apply(decision)
    confirmation = report.headline(decision.action)
    ledger.appended(saved, decision)
  })

  print([confirmation])
}

// The lines hold text from files, which mustn't be able to forge a line or control the terminal.
fn print(lines: [Text]) {
  claim Console.print.calls.map(call => call.args.t)
    == lines.map(line => printf.replace_control_chars(line))

  for line in lines { Console.print(printf.replace_control_chars(line)) }
}

// All that `check` and `show` review.
data Loaded {
  run: Cases,
  map: FigureMap,
  state: Ledger,
  date: time.Date,
  conditions: List<Condition>,
}

// It has the files that the command line names, today's date, and just the conditions that were
// given.
spec fn Loaded.is_for(self, options: Options, run_path: Path, condition_texts: [Text]) -> Bool {
  are_loaded(@run, @map, options, run_path)
    and (any load_ledger(path) returned state {
      path == options.ledger_path() and identical(state, @state)
    })
    and (any today returned date { date == @date })
    and selection.for_run(condition_texts, @run) returns conditions
    and identical(conditions, @conditions)
}

fn load_for_review(options: Options, run_path: Path, condition_texts: [Text]) -> Loaded {
  map = load_map(options.figures_path())
  (run, state) = (load_run(run_path, map), load_ledger(options.ledger_path()))
  map.check_within(state.tolerances)
  (date, conditions) = (today(), selection.for_run(condition_texts, run))
  Loaded { run, map, state, date, conditions }
}

fn check(options: Options, run_path: Path, request: Check) -> Outcome {
  claim if succeeds {
    last findings.of_run returned found and (result.exit_code == 0) == found.whole_run.passes
  }

  // Those findings are of just what was loaded for this command.
  claim before findings.of_run(run, map, state, date, conditions) {
    Loaded { run, map, state, date, conditions }.is_for(options, run_path, request.conditions)
  }

  // They're the ones that are reported, too.
  claim before report.review_lines(reported, _, _, state, by_origin) {
    last findings.of_run(_, _, reviewed) returned found
      and identical(reported, found)
      and identical(state, reviewed)
      and by_origin == request.by_origin
  }

  claim if succeeds {
    last report.review_lines returned lines and last print(printed) returned _ and printed == lines
  }

  Loaded { run, map, state, date, conditions } =
    load_for_review(options, run_path, request.conditions)
  found = findings.of_run(run, map, state, date, conditions)
  print(report.review_lines(found, run, map, state, request.by_origin))
  if found.whole_run.passes { :done } else { :run_failed }
}

fn show(options: Options, run_path: Path, name: Str, request: Show) {
  claim before review.of_run(run, map, state, date, conditions) {
    Loaded { run, map, state, date, conditions }.is_for(options, run_path, request.conditions)
  }

  // It prints all of the group or the block that's named.
  claim before report.group_lines(group) {
    last review.of_run returned found and identical(group, found.group(name))
  }

  claim before report.block_lines(block) {
    last review.of_run(_, _, state) returned found
      and identical(block, blocks.named(name, found.groups, state.signatures))
  }

  claim if succeeds {
    last print(printed) returned _
      and if blocks.is_name(name) {
        last report.block_lines returned lines and printed == lines
      } else {
        last report.group_lines returned lines and printed == lines
      }
  }

  Loaded { run, map, state, date, conditions } =
    load_for_review(options, run_path, request.conditions)
  found = review.of_run(run, map, state, date, conditions)
  if blocks.is_name(name) {
    print(report.block_lines(blocks.named(name, found.groups, state.signatures)))
  } else {
    print(report.group_lines(found.group(name)))
  }
}

// `name` is a group's id, or ORIGIN:ID.
fn accept(options: Options, run_path: Path, name: Str, request: Accept) {
  claim before review.of_run(run, map, state, _, conditions) {
    are_loaded(run, map, options, run_path)
      and last ledger.parse returned parsed
      and identical(parsed, state)
      and identical(conditions, selection.for_run(request.conditions, run))
  }

  // What's saved is just the group or the block that's named, in a review against the ledger as it
  // stands, with the map's tolerances for the figures that have none on record.
  claim before ledger.appended(saved, decision) {
    last ledger.parse(saved) returned _
      and last review.of_run(_, map, state) returned found
      and found.is_accepted_by(decision.action, name, state.signatures)
      and decision.action.records(request.fulfils, map.tolerances_not_in(state.tolerances))
  }

  // It approves or signs nothing for a case that wasn't chosen.
  claim before ledger.appended(_, decision) {
    last review.of_run(run, _, _, _, conditions) returned _ and every id: Text {
      if decision.action.covers(id) { chooses(conditions, run, id) }
    }
  }

  map = load_map(options.figures_path())
  (run, date) = (load_run(run_path, map), today())
  conditions = selection.for_run(request.conditions, run)
  record(options, request.reason, state => {
    map.check_within(state.tolerances)
    found = review.of_run(run, map, state, date, conditions)
    found.acceptance(
      name,
      state.signatures,
      request.fulfils,
      map.tolerances_not_in(state.tolerances),
    )
  })
}

fn expect_change(options: Options, figure: Str, request: Expect) {
  load_map(options.figures_path()).check_has(figure)
  record(options, request.reason, state => {
    :expected(Expectation { number: state.expectations.next_number, figure, due: request.due })
  })
}

fn tolerate(options: Options, figure: Str, request: Tolerate) {
  claim before ledger.appended(_, decision) {
    last load_map returned map
      and map.figures.has(figure)
      and decision.action is :tolerated(named, tolerance)
      and named == figure
      and tolerance == map.tolerance(figure)
  }

  map = load_map(options.figures_path())
  map.check_has(figure)
  record(options, request.reason, _ => :tolerated(figure, map.tolerance(figure)))
}

// Returns what `describe` says of each decision, and where they leave things.
fn read_history(path: Path, describe: fn(Decision) -> List<Text>) -> (List<Text>, Ledger) {
  saved = io.read(path)
  var lines = List<Text>()
  state = ledger.replay(saved, decision => lines += describe(decision)) catch e {
    fail in_file(path, e)
  }

  (lines, state)
}

fn history(path: Path) {
  (lines, state) = read_history(path, report.decision_lines)
  print(lines + report.open_expectation_lines(state.expectations.open))
}

fn case_history(path: Path, id: Str) {
  (lines, _) = read_history(path, decision => report.case_history_lines(decision, id))
  if lines.is_empty() {
    fail Problem { message: "case {id} has never been approved" }
  }

  print(lines)
}

fn perform(options: Options) -> Outcome {
  claim if succeeds and options.command is :check(run, request) {
    any check(given, path, requested) returned outcome {
      identical(given, options)
        and path == run.path()
        and requested == request
        and outcome == result
    }
  }

  // Every command uses the map and the ledger that its options name.
  claim before load_map(path) { path == options.figures_path() }
  claim before io.read(path) { path == options.ledger_path() }
  claim before io.update(path) { path == options.ledger_path() }
  claim never uses files except [load_map, load_run, io.read, io.update, today]

  // Only `tolerate` saves a decision to set a tolerance.
  claim before ledger.appended(_, decision) {
    if decision.action is :tolerated(figure, _) {
      options.command is :tolerate(named, _) and named == figure
    }
  }

  match options.command {
    :check(run, request) => return check(options, run.path(), request)
    :show(run, name, request) => show(options, run.path(), name, request)
    :accept(run, name, request) => accept(options, run.path(), name, request)
    :expect_change(figure, request) => expect_change(options, figure, request)
    :withdraw(number, request) => record(options, request.reason, _ => :withdrew(number))
    :tolerate(figure, request) => tolerate(options, figure, request)
    :history(none) => history(options.ledger_path())
    :history(some(id)) => case_history(options.ledger_path(), id)
  }

  :done
}

fn main() -> u8 {
  // The command that was given is carried out, and neither a failed run nor a refusal exits with 0.
  claim cli.read<Options> called
  claim after cli.read<Options> returned given {
    (any perform(performed) returned _ { identical(performed, given) }) or perform failed _
  }

  claim every perform returned outcome { (result == 0) == (outcome == :done) }
  claim if perform failed _ { result == 2 }

  options = cli.read<Options>("signoff", reject_repeats: true) catch e { return cli.report(e) }
  outcome = perform(options) catch e {
    message: Text = match e {
      Problem(problem) => problem.message
      io.Error(error) => "{error.unquoted()}"
    }

    return io.report(Outcome.refused.exit_code, "signoff: {system.unquoted_line(message)}")
  }

  outcome.exit_code
}
