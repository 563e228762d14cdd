// Expected changes: when they are overdue, and what can fulfil them.
import time
import server/scenarios { run_command, write_file }
import ../main {
  block_names, failed, group_ids, on_a_branch, refused, saved_ledger, sign, succeed, with_tool,
  write_ledger, write_run,
}
import ./fixtures {
  fee_block, fee_of_b, mixed_b, mixed_header, saved_afterthoughts, second_run, status_header,
  status_rows, tax_block, tax_of_b, with_first_run_approved, with_mixed_changes,
  with_written_ledger,
}

test "an overdue change fails every run until it's withdrawn" with scenarios {
  with_first_run_approved(() => {
    expect succeed("expect tax --due 9999-12-31 --reason Later")
      == "Expected change 1, to tax, due 9999-12-31\n"
    expect succeed("check run.csv") == "PASSED: 3 cases checked, nothing to explain.\n"
    _ = succeed("expect fee --due 1960-07-01 --reason 'New fee'")
    expect run_command("check run.csv") == failed("""
      Overdue: expected change 2, to fee, due 1960-07-01
        ann: New fee

      FAILED: 3 cases checked, 1 overdue change.
      """)

    expect succeed("withdraw 2 --reason Postponed") == "Withdrew expected change 2\n"
    _ = succeed("check run.csv")
    expect run_command("withdraw 2 --reason x") == refused("there's no open expected change 2")
    expect run_command("expect fees --due 2030-01-01 --reason x")
      == refused("the map has no figure named fees")
  })
}

test "a due date ends at local midnight" with scenarios {
  with_first_run_approved(() => {
    // These zones are 12 hours behind UTC and 12 hours ahead, so they're always a day apart.
    _ = succeed("expect fee --due {time.date(Clock.now() - 12h)} --reason x")
    expect run_command("TZ=WEST+12 check run.csv").exit_code == 0
    expect run_command("TZ=EAST-12 check run.csv").exit_code == 1
  })
}

test "an expected change needs review, and only a change to its figure fulfils it" with scenarios {
  with_first_run_approved(() => {
    _ = succeed("expect fee --due 1960-07-01 --reason 'New fee'")
    write_run(second_run + "D,1,1,1,1,1")
    [tax, fee, new_case] = group_ids() else panic("there are three groups")
    expect run_command("check run.csv").stdout
        .count(`If this is "New fee", accept it with --fulfils 1`)
      == 1
    for other in [tax, new_case] {
      expect run_command("accept run.csv {other} --reason x --fulfils 1")
        == refused("expected change 1 is to fee, which this group doesn't change")
      _ = succeed("accept run.csv {other} --reason x")
    }

    expect succeed("accept run.csv {fee} --reason x --fulfils 1")
      == "Accepted group {fee}: begins at fee (1 case), fulfilling expected change 1\n"
    _ = succeed("check run.csv")
  })
}

test "another change to the same figure leaves an expected one open" with scenarios {
  with_first_run_approved(() => {
    _ = succeed("expect fee --due 1960-07-01 --reason 'New fee'")
    write_run(second_run)
    for id in group_ids() { _ = succeed("accept run.csv {id} --reason x") }
    expect run_command("check run.csv").stdout
      .ends_with("FAILED: 3 cases checked, 1 overdue change.\n")
  })
}

test "a change that only a new case shows can be withdrawn but not fulfilled" with scenarios {
  with_written_ledger(saved_afterthoughts, () => {
    write_file("run.csv", status_header + status_rows + "D,50,single,18,5,77\n")
    expect run_command("accept run.csv f5d1864d9c02d179e7e85d85423a6b0a --fulfils 1 --reason x")
      == refused("expected change 1 is to tax, which this group doesn't change")
    expect succeed("withdraw 1 --reason 'The rise was dropped'") == "Withdrew expected change 1\n"
  })
}

test "only the parts that an origin approves can fulfil an expected change" with scenarios {
  with_mixed_changes(() => {
    _ = succeed("expect tax --due 1960-07-01 --reason Rise")
    write_file("run.csv", mixed_header + mixed_b)
    report = run_command("check run.csv --by-origin").stdout
    expect not report.contains("--fulfils")
    expect report.ends_with("FAILED: 5 cases checked, 2 unexplained origins, 1 overdue change.\n")
    for request in ["run.csv {tax_of_b}", "run.csv {fee_of_b}", "after.csv {fee_block}"] {
      expect run_command("accept {request} --fulfils 1 --reason x")
        == refused("expected change 1 is to tax, and this decision would approve no change to it")
    }

    // The fee's table has no tax, but its decision is now the one that approves the tax.
    _ = sign("run.csv", tax_of_b)
    expect run_command("check run.csv --by-origin").stdout.contains("accept it with --fulfils 1")
    expect succeed("accept run.csv {fee_of_b} --fulfils 1 --reason x")
      == "Accepted origin {fee_of_b} (1 case), 1 approved, 0 waiting, fulfilling expected change 1\n"
    _ = succeed("check run.csv")
  })
}

test "the origin that approves an expected change fulfils it" with scenarios {
  with_mixed_changes(() => {
    _ = succeed("expect tax --due 2099-07-01 --reason 'Tax rises to 18%'")
    hint = `  If this is "Tax rises to 18%", accept it with --fulfils 1`
    report = run_command("check after.csv --by-origin").stdout
    expect report.count(hint) == 1 and report.contains("  Meets fee in 1 case\n{hint}\n")

    _ = sign("after.csv", fee_block)
    expect run_command("accept other.csv {block_names("other.csv")[1]} --fulfils 1 --reason x")
      == refused("expected change 1 is to tax, and this decision would approve no change to it")
    expect succeed("accept after.csv {tax_block} --fulfils 1 --by Cy --reason '18% of gross'")
      == "Accepted origin {tax_block} (3 cases), 3 approved, 0 waiting, fulfilling expected change 1\n"
  })
}

const salary_edit = "4ac25123776e9d114524ab97a1fb5e92"

// A rise is overdue. In edited.csv, A's salary has doubled, and the calculator is as it was.
fn with_edited_salary(scene: fn()) {
  with_tool(() => {
    write_file("figures.csv", "figure,fed_by,tolerance\nemployer,,\n")
    write_file("before.csv", "case,salary,employer\nA,1000,115\nB,3000,345\n")
    write_file("edited.csv", "case,salary,employer\nA,2000,230\nB,3000,345\n")
    _ = succeed("accept before.csv 3acafba51cb6320449ccc8c99062040a --reason Workbook")
    _ = succeed("expect employer --due 1960-07-01 --reason 'Guarantee rises to 12%'")
    scene()
  })
}

test "an edited salary doesn't fulfil an expected change" with scenarios {
  with_edited_salary(() => {
    saved = saved_ledger()
    expect run_command("accept edited.csv {salary_edit} --fulfils 1 --reason 'A earns more'")
      == refused(
        "expected change 1 is to employer, and only a case with unchanged inputs can fulfil it"
      )
    expect saved_ledger() == saved
    expect run_command("check edited.csv") == failed("""
      Group {salary_edit}: inputs changed (salary), then begins at employer (1 case)
        Cases: A
        Inputs: salary is 2000 (true of no other case)
        employer  1 case  moved +115.00

      Overdue: expected change 1, to employer, due 1960-07-01
        ann: Guarantee rises to 12%

      FAILED: 2 cases checked, 1 unexplained group, 1 overdue change.
      """)
  })
}

test "a --fulfils through changed inputs is refused last, by its lowest number" with scenarios {
  with_first_run_approved(() => {
    for figure in ["tax", "net", "fee"] {
      _ = succeed("expect {figure} --due 2099-07-01 --reason x")
    }

    write_run("A,61,100,16,5,79")
    for (numbers, message) in [
      ("2 1", "expected change 1 is to tax, and only a case with unchanged inputs can fulfil it"),
      ("1 3", "expected change 3 is to fee, which this group doesn't change"),
      ("3 4", "expected change 3 is to fee, which this group doesn't change"),
      ("1 4 3", "there's no open expected change 4"),
      ("2 2", "there's no open expected change 2"),
    ] {
      options = numbers.replace(" ", " --fulfils ")
      expect run_command("accept run.csv {group_ids()[0]} --fulfils {options} --reason x")
        == refused(message)
    }
  })
}

test "--fulfils is offered and allowed just where the calculator changed a figure" with scenarios {
  (id, age, tax, fee) =
    (each("A", "D"), each("60", "61", ""), each("15", "15.01", "16", ""), each(5, 6))
  with_first_run_approved(() => {
    _ = succeed("expect tax --due 1960-07-01 --reason Rise")
    write_run("{id},{age},100,{tax},{fee},80")
    is_recalculated = id == "A" and age == "60" and tax is "16" | ""
    for options in ["", "--by-origin"] {
      expect run_command("check run.csv {options}").stdout.count("--fulfils 1")
        == Int(is_recalculated)
    }

    var fulfilled = 0
    for name in group_ids() + block_names() {
      added = on_a_branch(() => {
        result = run_command("accept run.csv {name} --fulfils 1 --reason x")
        expect result.exit_code == 0 or result.stderr.starts_with("signoff: expected change 1 ")
      })

      fulfilled += added.count("\n")
    }

    expect fulfilled == if is_recalculated { 2 } else { 0 }  // Its group can, and so can its block.
  })
}

test "an older ledger in which an edited salary fulfilled a change still opens" with scenarios {
  with_edited_salary(() => {
    line = `{"on":"2026-07-01","by":"Bo","reason":"A earns more","action":{"accepted":{"group":"`
      + salary_edit
      + `","title":"inputs changed (salary), then begins at employer","fulfils":[1],`
      + `"tolerances":{},"changes":{"A":{"approved_inputs":{"salary":"1000"},`
      + `"approved_amounts":{"employer":115.00},"inputs":{"salary":"2000"},`
      + `"moves":{"employer":{"was":115.00,"now":230.00}}}}}}}`
    write_ledger("{saved_ledger()}{line}\n")
    expect succeed("check edited.csv") == "PASSED: 2 cases checked, nothing to explain.\n"
    _ = succeed("expect employer --due 9999-12-31 --reason x")
    expect succeed("history").count("Still open") == 1
  })
}
