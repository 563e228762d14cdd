// Runs the real main on a simulated machine. The tests that use these helpers are in scenes/, with
// a file for each subject.
import server/scenarios { CommandResult, read_file, run_command, write_file }
import ./samples { map_text, run_header }

pub const first_run = "A,60,100,15,5,80\nB,70,2000,300,5,1695\nC,80,100,15,,85\n"

pub fn with_tool(scene: fn()) {
  scenarios.run(
    main,
    autostart: false,
    settings: ["USER=ann"],
    files: [("figures.csv", map_text)],
    () => {
      write_run(first_run)
      scene()
    },
  )
}

pub fn write_run(rows: Str) { write_file("run.csv", run_header + rows) }

pub fn saved_ledger() -> Text {
  read_file("approvals.jsonl") else panic("a decision was saved")
}

pub fn write_ledger(lines: Str) { write_file("approvals.jsonl", lines) }

pub fn succeed(command: Str) -> Text {
  result = run_command(command)
  expect result.exit_code == 0 and result.stderr == ""
  result.stdout
}

pub fn failed(report: Str) -> CommandResult { CommandResult { exit_code: 1, stdout: "{report}\n" } }

pub fn refused(message: Str) -> CommandResult {
  CommandResult { exit_code: 2, stderr: "signoff: {message}\n" }
}

// The refusal of a stale or unknown id. `kind` is "group" or "origin".
pub fn not_found(kind: Str, name: Str) -> CommandResult {
  refused("this run has no {kind} {name}. It may have changed or been accepted, so check again")
}

// The commands that review a run. `name` is that of a group or a block.
pub fn review_commands(run: Str, name: Str) -> List<Text> {
  ["show {run} {name}", "accept {run} {name} --reason x", "check {run}", "check {run} --by-origin"]
}

// Each of these succeeds in turn, if accepting `name` approves the run and it has a case A.
pub fn every_command(run: Str, name: Str) -> List<Text> {
  decisions: List<Text> = [
    "expect tax --due 1960-07-01 --reason x",
    "withdraw 1 --reason x",
    "tolerate tax --reason x",
  ]
  decisions + review_commands(run, name) + ["history", "history A"]
}

pub fn group_ids(run: Str = "run.csv") -> List<Text> {
  report = run_command("check {run}").stdout
  report.lines().filter_map(line => copy (try line.strip_prefix("Group ")).cut(':').0)
}

pub fn block_names(run: Str = "run.csv") -> List<Text> {
  report = run_command("check {run} --by-origin").stdout
  report.lines().filter_map(line => copy (try line.strip_prefix("Origin ")).cut(' ').0)
}

// Accepts an origin, and returns how many of its parts were approved and left waiting.
pub fn sign(run: Str, name: Str) -> Text {
  confirmation = succeed("accept {run} {name} --reason x")
  confirmation.trim().cut_text("), ").1 else panic("the counts come last")
}

// Returns the lines that `decide` adds to the ledger, and takes them out again.
pub fn on_a_branch(decide: fn()) -> Text {
  base = saved_ledger()
  decide()
  added: Text = saved_ledger()[base.size..]
  write_ledger(base)
  added
}
