// What a plain `check` reports: groups, missing cases and warnings.
import server/scenarios { read_file, run_command, write_file }
import ../main { failed, group_ids, succeed, with_tool, write_run }
import ./fixtures {
  many_ids, saved_afterthoughts, status_header, with_doubled_tax, with_first_run_approved,
  with_written_ledger, write_grid,
}

test "before any approval, every case is new" with scenarios {
  with_tool(() => {
    expect run_command("check run.csv") == failed("""
      Group 8a89f603d7ab6018b60a7ac5df44ef09: new cases (3 cases)
        Cases: A, B, C
        Inputs: any (this is every case)
        pay  3 cases  new, 100.00 to 2,000.00
        tax  3 cases  new, 15.00 to 300.00
        fee  2 cases  new, 5.00
        net  3 cases  new, 80.00 to 1,695.00

      FAILED: 3 cases checked, 1 unexplained group.
      """)
  })
}

test "a figure has a row for its moves, its new amounts and its blanks" with scenarios {
  with_written_ledger(saved_afterthoughts, () => {
    rows = "A,60,single,15.024,5.005,80\nB,70,married,15,0,85\nC,80,single,15,,80\n"
    write_file("run.csv", status_header + rows)
    expect run_command("check run.csv") == failed("""
      Group a4242615ae584a162b620ebf1324f9ef: begins at fee (3 cases)
        Cases: A, B, C
        Inputs: any (this is every case)
        fee  1 case  moved +0.01
        fee  1 case  new, 0.00
        fee  1 case  now blank

      FAILED: 3 cases checked, 1 unexplained group.
      """)
  })
}

test "a summary and a history take in the last of many" with scenarios {
  with_tool(() => {
    write_grid(many_ids(), ["1"])
    run = read_file("run.csv") else panic("it was written")
    write_file("run.csv", run.replace("M149,1.25", "M149,900"))
    expect run_command("check run.csv").stdout.contains("  f1  150 cases  new, 1.25 to 900.00\n")

    for number in 1..=20 { _ = succeed("expect f1 --due 1960-07-01 --reason r{number}") }
    reasons = succeed("history").lines().filter_map(line => copy line.strip_prefix("  ann: "))
    expect reasons == List.filled_by(20, at => "r{at + 1}")
  })
}

test "a missing case still fails when every group has been accepted" with scenarios {
  with_first_run_approved(() => {
    write_run("B,70,2000,320,5,1675")
    _ = succeed("accept run.csv {group_ids()[0]} --reason x")
    expect run_command("check run.csv") == failed("""
      Missing from this run (2 cases)
        A
        C

      FAILED: 1 case checked, 2 missing cases.
      """)
  })
}

test "every missing case is named, however many there are" with scenarios {
  with_tool(() => {
    write_grid(many_ids(), ["1"])
    expect run_command("check run.csv").stdout
      .contains("Cases: M000, M001, M002, M003, M004, M005, M006, M007 and 142 more\n")
    _ = succeed("accept run.csv {group_ids()[0]} --reason x")
    write_grid(many_ids()[..1], ["1"])
    expect run_command("check run.csv") == failed("""
      Missing from this run (149 cases)
        {many_ids()[1..].join("\n  ")}

      FAILED: 1 case checked, 149 missing cases.
      """)
  })
}

test "a reviewer is warned when one change may hide another" with scenarios {
  with_first_run_approved(() => {
    write_run("A,60,100,16,5,88\nB,70,2000,320,5,1675\nC,80,100,15,,94")
    [tax, net] = group_ids() else panic("there are two groups")
    expect run_command("check run.csv") == failed("""
      Group {tax}: begins at tax (2 cases)
        Cases: A, B
        Inputs: age is at most 70 (true of no other case)
        tax  2 cases  moved +1.00 to +20.00
        net  2 cases  moved -20.00 to +8.00
        Careful: these amounts may include another group's change to net

      Group {net}: begins at net (1 case)
        Cases: C
        Inputs: age is 80 (true of no other case)
        net  1 case  moved +9.00

      FAILED: 3 cases checked, 2 unexplained groups.
      """)
  })
}

test "new cases and changed inputs are warned of a change that's still open" with scenarios {
  with_doubled_tax(() => {
    expect run_command("check grown.csv") == failed("""
      Group e8f3d9eb0b772d4eb8a0e2651707f46c: begins at tax (1 case)
        Cases: A
        Inputs: age is 60 (true of no other case)
        tax  1 case  moved +15.00

      Group 11b41a101d1a8831a5b50291baec327e: inputs changed (age), then begins at tax (1 case)
        Cases: B
        Inputs: age is 62 (true of no other case)
        tax  1 case  moved +15.00
        Careful: these amounts may include another group's change to tax

      Group 0ad851c05e868c51a7f5a38d078a72b0: new cases (1 case)
        Cases: C
        Inputs: age is 63 (true of no other case)
        tax  1 case  new, 30.00
        fee  1 case  new, 5.00
        Careful: these amounts may include another group's change to tax

      FAILED: 3 cases checked, 3 unexplained groups.
      """)

    for id in group_ids("grown.csv")[1..] { _ = succeed("accept grown.csv {id} --reason x") }
  })
}

test "a case's id or a reason can't forge a line of the report" with scenarios {
  with_tool(() => {
    write_run("\"A\nPASSED\u{1b}[8m\",1,1,1,1,1")
    expect run_command("check run.csv").stdout.lines().has(`  Cases: "A\nPASSED\u001b[8m"`)
    _ = succeed("expect tax --due 1960-07-01 --reason 'A\nPASSED\u{1b}[8m'")
    expect run_command("check run.csv").stdout.contains("ann: A\u{fffd}PASSED\u{fffd}[8m\n")
  })
}

test "check quotes an id or a column's name that could be taken for another" with scenarios {
  with_tool(() => {
    write_run("A\u{a0},60,1,,,\nB,60,1,,,")
    _ = succeed("accept run.csv {group_ids()[0]} --reason x")
    write_file("run.csv", "case,age\u{a0},pay,tax,fee,net\nB,60,1,,,\n\"C, D\",70,1,,,")
    report = run_command("check run.csv").stdout
    expect report.lines().has(`  "A\u00a0"`)
    expect report.lines().has(`  Cases: "C, D"`)
    expect report.contains(`inputs changed (age, "age\u00a0")`)
    expect report.contains(`Inputs: "age\u00a0" is 70`)
  })
}

test "a mistyped check doesn't pass" with scenarios {
  with_first_run_approved(() => {
    for command in ["check", "chek run.csv", "check run.csv more.csv", "check run.csv --leger x"] {
      result = run_command(command)
      expect result.exit_code == 2 and result.stdout == ""
    }
  })
}
