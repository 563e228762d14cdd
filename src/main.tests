// These tests run the real main on a simulated machine.
import server/scenarios {
  CommandResult, check_all_or_nothing, check_concurrent, read_file, run_command, write_file,
}
import ./samples { map_text, run_header }
import ./scenes/fixtures {
  approve_whole, fee_block, fee_of_b, mixed_b, mixed_before, mixed_header, older_ledger, second_run,
  status_header, status_rows, tax_block, tax_of_b, whole_rise, with_doubled_tax,
  with_first_run_approved, with_guarantee_rise, with_mixed_changes, with_written_ledger, young_rise,
}

pub const first_run = "A,60,100,15,5,80\nB,70,2000,300,5,1695\nC,80,100,15,,85\n"

pub fn with_tool(scene: fn()) {
  scenarios.run(
    main,
    autostart: false,
    settings: ["USER=ann"],
    files: [("figures.csv", map_text)],
    () => {
      write_run(first_run)
      scene()
    },
  )
}

pub fn write_run(rows: Str) { write_file("run.csv", run_header + rows) }

pub fn saved_ledger() -> Text {
  read_file("approvals.jsonl") else panic("a decision was saved")
}

pub fn write_ledger(lines: Str) { write_file("approvals.jsonl", lines) }

pub fn succeed(command: Str) -> Text {
  result = run_command(command)
  expect result.exit_code == 0 and result.stderr == ""
  result.stdout
}

pub fn failed(report: Str) -> CommandResult { CommandResult { exit_code: 1, stdout: "{report}\n" } }

pub fn refused(message: Str) -> CommandResult {
  CommandResult { exit_code: 2, stderr: "signoff: {message}\n" }
}

// The refusal of a stale or unknown id. `kind` is "group" or "origin".
pub fn not_found(kind: Str, name: Str) -> CommandResult {
  refused("this run has no {kind} {name}. It may have changed or been accepted, so check again")
}

// The commands that review a run. `name` is that of a group or a block.
pub fn review_commands(run: Str, name: Str) -> List<Text> {
  ["show {run} {name}", "accept {run} {name} --reason x", "check {run}", "check {run} --by-origin"]
}

// Each of these succeeds in turn, if accepting `name` approves the run and it has a case A.
pub fn every_command(run: Str, name: Str) -> List<Text> {
  decisions: List<Text> = [
    "expect tax --due 1960-07-01 --reason x",
    "withdraw 1 --reason x",
    "tolerate tax --reason x",
  ]
  decisions + review_commands(run, name) + ["history", "history A"]
}

pub fn group_ids(run: Str = "run.csv") -> List<Text> {
  report = run_command("check {run}").stdout
  report.lines().filter_map(line => copy (try line.strip_prefix("Group ")).cut(':').0)
}

pub fn block_names(run: Str = "run.csv") -> List<Text> {
  report = run_command("check {run} --by-origin").stdout
  report.lines().filter_map(line => copy (try line.strip_prefix("Origin ")).cut(' ').0)
}

// Accepts an origin, and returns how many of its parts were approved and left waiting.
pub fn sign(run: Str, name: Str) -> Text {
  confirmation = succeed("accept {run} {name} --reason x")
  confirmation.trim().cut_text("), ").1 else panic("the counts come last")
}

// Returns the lines that `decide` adds to the ledger, and takes them out again.
pub fn on_a_branch(decide: fn()) -> Text {
  base = saved_ledger()
  decide()
  added: Text = saved_ledger()[base.size..]
  write_ledger(base)
  added
}

test "a file that can't be used is named" with scenarios {
  with_tool(() => {
    write_file("bad", "case\n")
    expect run_command("check absent") == refused("absent: no such file or folder")
    expect run_command("check bad") == refused("bad: it has no column for the figure pay")
    expect run_command("check run.csv --figures bad") == refused("bad: it lists no figures")
    expect run_command("check run.csv --ledger bad").stderr.starts_with("signoff: bad: line 1: ")
  })
}

test "a file that isn't a ledger is never written to" with scenarios {
  with_tool(() => {
    expect run_command("accept run.csv {group_ids()[0]} --reason x --ledger run.csv").exit_code == 2
    expect read_file("run.csv") == run_header + first_run
  })
}

test "two reviewers at once act as if they took turns" with scenarios {
  with_first_run_approved(() => {
    write_run(second_run)
    write_file("rival.csv", run_header + second_run.replace(",16,", ",17,"))
    (ids, rival_ids) = (group_ids(), group_ids("rival.csv"))
    for other in ["run.csv {ids[0]}", "run.csv {ids[1]}", "rival.csv {rival_ids[0]}"] {
      check_concurrent("accept run.csv {ids[0]} --reason x", "accept {other} --reason y --by bo")
    }
  })
}

test "a tolerance that's narrowed during an accept comes before it or after it" with scenarios {
  with_first_run_approved(() => {
    write_run(second_run)
    write_file("strict.csv", map_text.replace("0.02", ""))
    check_concurrent(
      "accept run.csv {group_ids()[0]} --reason x",
      "tolerate tax --figures strict.csv --reason y --by bo",
    )
  })
}

test "whatever fails, a group is accepted whole or not at all" with scenarios {
  with_first_run_approved(() => {
    write_run(second_run)
    check_all_or_nothing("accept run.csv {group_ids()[0]} --reason x", reads: ["check run.csv"])
  })
}

test "a check goes by the map and the ledger that are named" with scenarios {
  with_first_run_approved(() => {
    write_run(first_run.replace("1695", "1695.02"))
    write_file("strict.csv", map_text.replace("0.02", ""))
    _ = succeed("check run.csv")
    expect run_command("check run.csv --figures strict.csv").stdout
      .contains("begins at net (1 case)")
    expect run_command("check run.csv --ledger other").stdout.contains("new cases (3 cases)")
  })
}

test "no command goes past a damaged line of the ledger" with scenarios {
  with_first_run_approved(() => {
    write_run(second_run)
    group = group_ids()[0]
    damaged = saved_ledger() + "<<<<<<< HEAD\n"
    write_ledger(damaged)
    for command in every_command("run.csv", group) {
      result = run_command(command)
      expect result.exit_code == 2 and result.stdout == ""
      expect result.stderr.starts_with("signoff: approvals.jsonl: line 2: ")
    }

    expect saved_ledger() == damaged
  })
}

test "every command refuses an approval whose amount was edited" with scenarios {
  with_doubled_tax(() => {
    (group, new_case) = ("e07bcd4415f10cfe81aa44838f566202", group_ids("grown.csv")[2])
    tax_of_a = `"60"},"moves":{"tax":{"now":`
    edited = older_ledger(group).replace("{tax_of_a}15.00", "{tax_of_a}30.00")
    write_ledger(edited)
    for command in every_command("grown.csv", new_case) + ["check after.csv"] {
      expect run_command(command) == refused(
        "approvals.jsonl: line 1: the approval's cases, inputs or amounts aren't those of group {group}"
      )
    }

    expect saved_ledger() == edited
  })
}

test "history reads the ledger that's named, even an early one" with scenarios {
  with_tool(() => {
    write_file("old.jsonl", older_ledger("602754906178844c"))
    decision = """
      2026-07-01 Accepted group 602754906178844c: new cases (2 cases)
        Ann: Matches the workbook
      """
    expect succeed("history --ledger old.jsonl") == "{decision}\n"
    expect succeed("history A --ledger old.jsonl") == """
      {decision}
        Inputs: age 60
        tax  blank  ->  15.00
        fee  blank  ->   5.00

      """
  })
}

test "expect goes by the map that's named" with scenarios {
  with_tool(() => {
    write_file("next.csv", "figure,fed_by,tolerance\ntax,,0.02\nfee,,\nlevy,,\n")
    expect succeed("expect levy --figures next.csv --due 2099-07-01 --by Ann --reason 'A new levy'")
      == "Expected change 1, to levy, due 2099-07-01\n"
  })
}

test "no command uses the default map or ledger when others are named" with scenarios {
  with_tool(() => {
    group = group_ids()[0]
    write_file("map.csv", map_text)
    write_file("figures.csv", "damaged")
    write_ledger("damaged")
    for command in every_command("run.csv", group) {
      _ = succeed("{command} --figures map.csv --ledger decisions.jsonl")
    }

    expect saved_ledger() == "damaged"
  })
}

test "a merge that leaves a part fully signed lists it under its first origin" with scenarios {
  with_mixed_changes(() => {
    fee = on_a_branch(() => { _ = sign("after.csv", fee_block) })
    tax = on_a_branch(() => { _ = sign("after.csv", tax_block) })
    base = saved_ledger()
    for merged in [fee + tax, tax + fee] {
      write_ledger(base + merged)
      expect run_command("check after.csv").stdout
        .contains("  Signed for fee in 1 case\n  Signed for tax in 1 case\n")
      expect block_names("after.csv") == [fee_of_b]
      expect succeed("history").contains("{tax_block} (3 cases), 2 approved, 1 waiting")
      expect run_command("accept after.csv {tax_of_b} --reason x").exit_code == 2
      expect sign("after.csv", fee_of_b) == "1 approved, 0 waiting"
      _ = succeed("check after.csv")
    }
  })
}

test "a merge in which an origin approves the same part twice is refused" with scenarios {
  with_mixed_changes(() => {
    fee = on_a_branch(() => { _ = sign("after.csv", fee_block) })
    write_ledger(saved_ledger() + fee + fee)
    expect run_command("check after.csv") == refused(
      "approvals.jsonl: line 3: the approval of case C doesn't follow from the earlier ones"
    )
  })
}

test "a signature that a merge puts after its part's approval never counts" with scenarios {
  with_mixed_changes(() => {
    write_file("b.csv", mixed_header + mixed_b)
    fee = on_a_branch(() => { _ = sign("b.csv", fee_of_b) })
    approve_whole(mixed_b)
    write_ledger(saved_ledger() + fee)
    _ = succeed("check b.csv")
    approve_whole(mixed_before)
    expect block_names("b.csv") == [fee_of_b, tax_of_b]
  })
}

test "a part's approval is refused without the signature that it relied on" with scenarios {
  with_mixed_changes(() => {
    write_file("b.csv", mixed_header + mixed_b)
    both = on_a_branch(() => {
      for name in [fee_of_b, tax_of_b] { _ = sign("b.csv", name) }
    })

    there_and_back = on_a_branch(() => {
      approve_whole(mixed_b)
      approve_whole(mixed_before)
    })

    [fee, tax] = both.lines() else panic("there are two decisions")
    base = saved_ledger()
    for (earlier, line) in [(copy base, 2), ("{base}{fee}\n{there_and_back}", 5)] {
      write_ledger(earlier + tax)
      expect run_command("check b.csv") == refused(
        "approvals.jsonl: line {line}: the approval of case B needs an earlier signature for fee"
      )
    }
  })
}

test "every command refuses a signature whose case, input or amount was edited" with scenarios {
  with_mixed_changes(() => {
    fee = on_a_branch(() => { _ = sign("after.csv", fee_block) })
    base = saved_ledger()
    for (from, to) in [
      (`"B":`, `"D":`),
      ("accumulation", "pension"),
      ("80.00", "80.01"),
      ("76.00", "76.01"),
      ("94.00", "94.01"),
      (fee_block[4..], fee_block[4..20]),
    ] {
      write_ledger(base + fee.replace(from, to))
      for command in every_command("after.csv", tax_block) {
        expect run_command(command) == refused(
          "approvals.jsonl: line 2: the signature's cases, inputs or amounts aren't those of origin "
            + fee_block.replace(from, to)
        )
      }
    }
  })
}

test "two reviewers who sign at once act as if they took turns" with scenarios {
  with_mixed_changes(() => {
    for other in [tax_block, fee_block, fee_of_b[4..]] {
      check_concurrent(
        "accept after.csv {fee_block} --reason x",
        "accept after.csv {other} --reason y --by bo",
      )
    }
  })
}

test "whatever fails, an origin is signed in all of its parts or in none" with scenarios {
  with_mixed_changes(() => {
    check_all_or_nothing("accept after.csv {fee_block} --reason x", reads: ["check after.csv"])
  })
}

test "two reviewers who narrow one block at once act as if they took turns" with scenarios {
  with_guarantee_rise(() => {
    for other in ["employer:81ea5694d99167bc542331e89571543d --where 'age>=65'", whole_rise] {
      check_concurrent(
        "accept after.csv {young_rise} --where 'age<=64' --reason x",
        "accept after.csv {other} --reason y --by bo",
      )
    }
  })
}

// The rest of a ledger's line that signs A's part for one origin, and leaves it waiting for
// another.
fn signed_action(origin: Str, other: Str) -> Text {
  inputs = `{"age":"60","status":"single"}`
  `"action":{"signed":{"fulfils":[],"tolerances":{},"block":{"origin":"`
    + origin
    + `","id":"26261e59a668744a79042089a2f773da","parts":{"A":{"origins":["fee","tax"],`
    + (`"waiting_for":["` + other + `"],`)
    + (`"change":{"approved_inputs":` + inputs + `,"inputs":` + inputs)
    + `,"moves":{"tax":{"was":15.00,"now":18.00},"fee":{"was":5.00,"now":6.00},`
    + `"net":{"was":80.00,"now":76.00}}}}}}}}}`
}

test "a part that a merge left fully signed can fulfil a change, and keeps its history"
    with scenarios {
  merged = [
    `{"on":"2026-07-03","by":"Bo","reason":"18% of gross",` + signed_action("tax", "fee"),
    `{"on":"2026-07-04","by":"Cy","reason":"A dollar more",` + signed_action("fee", "tax"),
  ]
  with_written_ledger(merged, () => {
    rows = status_rows.replace("60,single,15,5,80", "60,single,18,6,76")
    write_file("run.csv", status_header + rows)
    id = "26261e59a668744a79042089a2f773da"
    expect run_command("check run.csv --by-origin") == failed("""
      Origin fee:{id} (1 case)
        Cases: A
        Inputs: age is 60; status is single (true of no other case)
        fee  1 case  moved +1.00
        net  1 case  shared, moved -4.00
        Meets tax in 1 case
        If this is "Tax rises to 18%", accept it with --fulfils 1

      FAILED: 3 cases checked, 1 unexplained origin.
      """)

    expect succeed("history A") == """
      2026-07-01 Accepted group 795c47b67800fcc65d4afeb0a47bf501: new cases (3 cases)
        Ann: Matches the workbook
        Inputs: age 60; status single
        tax  blank  ->  15.00
        fee  blank  ->   5.00
        net  blank  ->  80.00
      2026-07-03 Accepted origin tax:{id} (1 case), 0 approved, 1 waiting
        Bo: 18% of gross
        Inputs: age 60; status single
        tax  15.00  ->  18.00  +3.00
        fee   5.00  ->   6.00  +1.00
        net  80.00  ->  76.00  -4.00
        Waiting for fee
      2026-07-04 Accepted origin fee:{id} (1 case), 0 approved, 1 waiting
        Cy: A dollar more
        Inputs: age 60; status single
        tax  15.00  ->  18.00  +3.00
        fee   5.00  ->   6.00  +1.00
        net  80.00  ->  76.00  -4.00
        Waiting for tax

      """
  })
}

test "a map with a cycle is refused" with scenarios {
  with_tool(() => {
    write_file("figures.csv", "figure,fed_by,tolerance\ntax,net,\nnet,tax,\n")
    expect run_command("check run.csv")
      == refused("figures.csv: a figure feeds itself, through tax, net")
  })
}
