// Reviewing only some of the cases, with --where.
import server/scenarios { run_command, write_file }
import ../main {
  block_names, failed, group_ids, not_found, refused, saved_ledger, sign, succeed, with_tool,
}
import ./fixtures { before_rise, rise_header, whole_rise, with_guarantee_rise, young_rise }

test "a narrowed check gives both counts, even if they're equal" with scenarios {
  with_guarantee_rise(() => {
    expect succeed("check before.csv --where salary=")
      == "PASSED: 2 of 5 cases checked, nothing to explain.\n"
    expect succeed("check before.csv --where 'age>=0' --by-origin")
      == "PASSED: 5 of 5 cases checked, nothing to explain.\n"
  })
}

test "a narrowed check fails while another case is unexplained" with scenarios {
  with_tool(() => {
    write_file("figures.csv", "figure,fed_by,tolerance\ntax,,0.01\nfee,,\n")
    young = "case,age,tax,fee\nA,40,15,5\nB,64,15,5\n"
    write_file("before.csv", young + "C,65,15,5\nD,70,15,5\n")
    write_file("one.csv", young + "C,65,999,6\nD,70,15.01,5\n")
    write_file("three.csv", young + "C,,999,5\nD,70,15,6\nE,80,15,5\n")
    _ = succeed("accept before.csv 5a2c6d3c5464720932f14e8fd7733c96 --reason Workbook")

    for options in ["--where 'age<=64'", "--by-origin --where 'age<=64'"] {
      expect run_command("check one.csv {options}")
        == failed("FAILED: 2 of 4 cases checked, 1 other case unexplained.")
      expect run_command("check three.csv {options}")
        == failed("FAILED: 2 of 5 cases checked, 3 other cases unexplained.")
    }
  })
}

test "a narrowed group is described and warned by the whole run" with scenarios {
  with_guarantee_rise(() => {
    expect run_command("check after.csv --where 'salary <= 1500' --where 'age<=64.5'") == failed("""
      Group f2cb3869909a6e1a5552671a0c9f4bce: begins at employer (1 case)
        Cases: A
        Inputs: account is accumulation; age is 40; salary is 1000 (true of no other case)
        employer  1 case  moved +5.00
        tax       1 case  moved +0.75
        balance   1 case  moved +4.25
        Careful: these amounts may include another group's change to tax

      FAILED: 1 of 5 cases checked, 1 unexplained group.
      """)
  })
}

test "narrowed blocks have the ids and the order of the chosen cases" with scenarios {
  with_guarantee_rise(() => {
    expect run_command("check after.csv --by-origin --where 'age>=65'") == failed("""
      Origin employer:81ea5694d99167bc542331e89571543d (1 case)
        Cases: C
        Inputs: account is accumulation; age is 65; salary is 1000 (true of no other case)
        employer  1 case  moved +5.00
        tax       1 case  moved +18.75
        balance   1 case  moved -13.75
        Careful: these amounts may include another group's change to tax

      Origin fee:0cf0969410f30092464962e06dc66ec3 (1 case)
        Cases: D
        Inputs: account is pension; age is 100; salary is blank (true of no other case)
        fee      1 case  moved +1.00
        balance  1 case  moved -1.00

      Origin tax:a6b2146b2f53a7863dd432bcb44c7b90 (1 case)
        Cases: E
        Inputs: account is inactive; age is 66; salary is blank (true of no other case)
        tax      1 case  moved +2.00
        balance  1 case  moved -2.00

      FAILED: 3 of 5 cases checked, 3 unexplained origins.
      """)
  })
}

test "a case is chosen by its inputs in the run, and not by the approved ones" with scenarios {
  with_guarantee_rise(() => {
    write_file("run.csv", rise_header + before_rise.replace(",64,", ",65,") + "\nF,,70,,,0,5,1")
    expect run_command("check run.csv --where 'age<=64'")
      == failed("FAILED: 1 of 6 cases checked, 2 other cases unexplained.")
    report = run_command("check run.csv --where 'age>=65'").stdout
    expect report.contains("inputs changed (age) (1 case)\n  Cases: B\n")
    expect report.contains("new cases (1 case)\n  Cases: F\n")
    expect report.ends_with("FAILED: 5 of 6 cases checked, 2 unexplained groups.\n")
  })
}

test "no condition hides a missing case or an overdue change" with scenarios {
  with_guarantee_rise(() => {
    _ = succeed("expect employer --due 1960-07-01 --reason Rise")
    expect run_command("check before.csv --where account=pension") == failed("""
      Overdue: expected change 1, to employer, due 1960-07-01
        ann: Rise

      FAILED: 1 of 5 cases checked, 1 overdue change.
      """)

    _ = succeed("withdraw 1 --reason x")
    write_file("run.csv", rise_header + before_rise.lines()[1..].join("\n"))
    for options in ["'age<=64'", "'age<=64' --by-origin", "account=pension"] {
      expect run_command("check run.csv --where {options}") == failed("""
        Missing from this run (1 case)
          A

        FAILED: 1 of 4 cases checked, 1 missing case.
        """)
    }
  })
}

test "a condition that can't be used is refused, and quoted" with scenarios {
  with_guarantee_rise(() => {
    saved = saved_ledger()
    for command in [
      "check after.csv",
      "check before.csv --by-origin",
      "show after.csv {young_rise}",
      "accept after.csv {young_rise} --reason x",
      "accept after.csv {group_ids("after.csv")[0]} --reason x",
    ] {
      for (condition, message) in [
        ("age>65", `the condition "age>65" isn't INPUT=TEXT, INPUT>=NUMBER or INPUT<=NUMBER`),
        ("age <= old", `the condition "age <= old" has a bound that isn't a number`),
        (
          "tax>=1",
          `the condition "tax>=1" names an input that no case in this run has a value for`,
        ),
        ("age>=65", `no case in this run meets "age<=64" and "age>=65"`),
      ] {
        expect run_command("{command} --where 'age<=64' --where '{condition}'") == refused(message)
      }
    }

    expect saved_ledger() == saved
  })
}

test "show lists a narrowed block" with scenarios {
  with_guarantee_rise(() => {
    expect succeed("show after.csv {young_rise} --where 'age<=64'") == """
      Origin {young_rise} (2 cases)

      Case A
        Inputs: account accumulation; age 40; salary 1000
        employer  115.00  ->  120.00  +5.00
        tax        17.25  ->   18.00  +0.75
        balance    92.75  ->   97.00  +4.25

      Case B
        Inputs: account accumulation; age 64; salary 2000
        employer  230.00  ->  240.00  +10.00
        tax        34.50  ->   36.00   +1.50
        fee         5.00  ->    6.00   +1.00
        balance   190.50  ->  198.00   +7.50

      """
  })
}

test "an id isn't found under conditions that give it other cases" with scenarios {
  with_guarantee_rise(() => {
    (saved, whole_group) = (saved_ledger(), group_ids("after.csv")[0])
    expect block_names("after.csv").has(whole_rise)
    for (kind, name, options) in [
      ("origin", whole_rise, "--where 'age<=64'"),
      ("origin", young_rise, ""),
      ("origin", young_rise, "--where 'age<=65'"),
      ("group", whole_group[..], "--where 'age<=64'"),
    ] {
      refusal = not_found(kind, name)
      expect run_command("show after.csv {name} {options}") == refusal
      expect run_command("accept after.csv {name} {options} --reason x") == refusal
    }

    expect saved_ledger() == saved
  })
}

test "accepting a narrowed block leaves the rest of it open" with scenarios {
  with_guarantee_rise(() => {
    expect succeed(
      "accept after.csv {young_rise} --where 'age<=64' --by Bo --reason '12% of salary'"
    ) == "Accepted origin {young_rise} (2 cases), 1 approved, 1 waiting\n"
    expect run_command("check after.csv --by-origin") == failed("""
      Origin fee:f0eef4f58ddedac0b02f623b327fce3b (2 cases)
        Cases: B, D
        Inputs: no pattern was found
        fee      2 cases  moved +1.00
        balance   1 case  moved -1.00
        balance   1 case  shared, moved +7.50
        Meets employer in 1 case

      Origin employer:81ea5694d99167bc542331e89571543d (1 case)
        Cases: C
        Inputs: account is accumulation; age is 65; salary is 1000 (true of no other case)
        employer  1 case  moved +5.00
        tax       1 case  moved +18.75
        balance   1 case  moved -13.75
        Careful: these amounts may include another group's change to tax

      Origin tax:a6b2146b2f53a7863dd432bcb44c7b90 (1 case)
        Cases: E
        Inputs: account is inactive; age is 66; salary is blank (true of no other case)
        tax      1 case  moved +2.00
        balance  1 case  moved -2.00

      FAILED: 5 cases checked, 3 unexplained origins.
      """)

    // B's signature counts without the conditions that it was given under.
    expect sign("after.csv", "fee:f0eef4f58ddedac0b02f623b327fce3b") == "2 approved, 0 waiting"
    expect run_command("check after.csv --where 'age<=64'")
      == failed("FAILED: 2 of 5 cases checked, 2 other cases unexplained.")
  })
}

test "a narrowed group is shown, accepted and recorded like any other" with scenarios {
  with_guarantee_rise(() => {
    _ = succeed("expect employer --due 1960-07-01 --reason Rise")
    (id, options) = ("f2cb3869909a6e1a5552671a0c9f4bce", "--where 'age<=64' --where salary=1000")
    title = "{id}: begins at employer (1 case)"
    expect succeed("show after.csv {id} {options}").starts_with("Group {title}\n\nCase A\n")
    confirmation = succeed("accept after.csv {id} {options} --fulfils 1 --reason x")
    expect confirmation == "Accepted group {title}, fulfilling expected change 1\n"
    expect succeed("history A").contains(confirmation)
    expect run_command("check after.csv {options}")
      == failed("FAILED: 1 of 5 cases checked, 4 other cases unexplained.")

    report = run_command("check after.csv").stdout
    expect report.contains("begins at employer (1 case)\n  Cases: C\n")
    expect report.ends_with("FAILED: 5 cases checked, 4 unexplained groups.\n")
  })
}
