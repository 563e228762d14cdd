// The tolerances on record, and the differences that they let pass.
import random
import time
import server/scenarios { run_command, write_file }
import ../main {
  block_names, failed, group_ids, refused, review_commands, saved_ledger, sign, succeed, with_tool,
  write_ledger,
}
import ../samples { map_text }
import ./fixtures { older_ledger, with_doubled_tax }

test "a wider tolerance is refused until a reviewer approves it" with scenarios {
  with_doubled_tax(() => {
    (saved, new_case) = (saved_ledger(), group_ids("grown.csv")[2])
    for command in review_commands("grown.csv", new_case) + ["check after.csv"] {
      expect run_command("{command} --figures wide.csv") == refused(
        "the map gives tax a tolerance of 20.00, which is wider than the 0.02 on record. "
          + "To approve it, run signoff tolerate tax --reason TEXT with this map and ledger"
      )
    }

    expect saved_ledger() == saved
    expect succeed("tolerate tax --figures wide.csv --by Bo --reason 'Tax is only an estimate'")
      == "Set the tolerance of tax to 20.00\n"
    expect succeed("check after.csv --figures wide.csv")
      == "PASSED: 2 cases checked, nothing to explain.\n"
    expect succeed("history").ends_with(
      "{time.date(Clock.now())} Set the tolerance of tax to 20.00\n  Bo: Tax is only an estimate\n"
    )

    // That approved no amount, so the narrower map still finds the bug.
    expect group_ids("after.csv") == ["e8f3d9eb0b772d4eb8a0e2651707f46c"]
  })
}

test "tolerate records the map's tolerance, and history lists it" with scenarios {
  with_tool(() => {
    expect run_command("tolerate levy --reason x") == refused("the map has no figure named levy")
    expect run_command("tolerate tax").stderr.contains("--reason is needed")
    expect succeed("tolerate fee --reason Exact") == "Set the tolerance of fee to 0.00\n"
    write_file("figures.csv", map_text.replace("0.02", "1000"))
    expect succeed("tolerate tax --reason Rough") == "Set the tolerance of tax to 1,000.00\n"

    date = time.date(Clock.now())
    expect succeed("history") == """
      {date} Set the tolerance of fee to 0.00
        ann: Exact
      {date} Set the tolerance of tax to 1,000.00
        ann: Rough

      """
  })
}

test "accepting an origin records tolerances, and is refused by a wider one" with scenarios {
  with_doubled_tax(() => {
    write_ledger(older_ledger("e07bcd4415f10cfe81aa44838f566202"))
    _ = sign("after.csv", block_names("after.csv")[0])
    write_file("run.csv", "case,age,tax,fee\nA,60,30,6\n")
    name = block_names()[0]
    for command in review_commands("run.csv", name) {
      expect run_command("{command} --figures wide.csv").stderr.contains("wider than the 0.02")
    }
  })
}

// The tolerances are in cents. The map also has pay, so that it's never empty.
fn write_map(tolerances: Map<Text, Int>) {
  rows = tolerances.map((figure, cents) => "{figure},,0.0{cents}\n")
  write_file("figures.csv", "figure,fed_by,tolerance\npay,,\n" + rows.join(""))
}

test "however the map is edited, runs go by the decided tolerances" (seed: u32) with scenarios {
  with_tool(() => {
    var rng = random.new(seed), mapped = Map<Text, Int>(), recorded = Map<Text, Int>(), added = ""
    write_ledger(older_ledger("e07bcd4415f10cfe81aa44838f566202"))
    for step in 0..8 {
      for name in ["tax", "fee"] {
        if rng.below(6) == 0 { _ = mapped.swap_remove(name) } else { mapped[name] = rng.below(3) }
      }

      write_map(mapped)
      figure = ["tax", "fee"][rng.below(2)]
      is_too_wide = mapped.any((name, cents) => recorded.get(name) is some(most) and cents > most)

      (tax, fee) = (rng.below(3), rng.below(3))
      write_file("run.csv", "case,age,pay,tax,fee\nA,60,,15.0{tax},5.0{fee}\nB,61,,15,5{added}")
      passes = mapped.size == 2 and tax <= mapped["tax"] and fee <= mapped["fee"]
      expect run_command("check run.csv").exit_code
        == if is_too_wide { 2 } else if passes { 0 } else { 1 }

      match rng.below(3) {
        0 => {
          write_file("new.csv", "case,pay,tax,fee\nN{step},,,")
          saved = saved_ledger()
          group = group_ids("new.csv --ledger absent")[0]
          accepted = run_command("accept new.csv {group} --reason x")
          expect accepted.exit_code == if is_too_wide { 2 } else { 0 }
          if is_too_wide {
            expect saved_ledger() == saved
            continue
          }

          added += "\nN{step},,,,"
          for name, cents in mapped { _ = recorded.get_or_insert(name, cents) }
        }
        1 => {
          tolerated = run_command("tolerate {figure} --reason x")
          expect tolerated.exit_code == if mapped.has(figure) { 0 } else { 2 }
          if mapped.get(figure) is some(cents) { recorded[figure] = cents }
        }
        else => _ = succeed("expect pay --due 9999-12-31 --reason x")
      }
    }
  })
}

test "a tolerated cent doesn't let one origin approve another's change" with scenarios {
  with_tool(() => {
    write_file(
      "figures.csv",
      "figure,fed_by,tolerance\nemployer,,\ntax,employer,0.01\nrebate,tax,\ntotal,employer rebate,\n",
    )

    header = "case,age,employer,tax,rebate,total\n"
    write_file("before.csv", header + "A,40,100,15,10,110\nB,50,100,15,10,110\n")
    write_file("rerun.csv", header + "A,40,120,15.01,910,1030\nB,50,120,18,12,132\n")
    _ = succeed("accept before.csv 82b917c470ff01cecf15a97c1ccd89d9 --reason Workbook")

    employer = "employer:0d1e45798d605744882c29ad6ba62a52"
    expect run_command("check rerun.csv --by-origin") == failed("""
      Origin {employer} (2 cases)
        Cases: A, B
        Inputs: any (this is every case)
        employer  2 cases  moved +20.00
        tax        1 case  moved +3.00
        rebate     1 case  moved +2.00
        total      1 case  moved +22.00
        total      1 case  shared, moved +920.00
        Meets rebate in 1 case
        Careful: these amounts may include another group's change to rebate

      Origin rebate:8d5f75f66e6d6f3483e9a9e55286919c (1 case)
        Cases: A
        Inputs: age is 40 (true of no other case)
        rebate  1 case  moved +900.00
        total   1 case  shared, moved +920.00
        Meets employer in 1 case

      FAILED: 2 cases checked, 2 unexplained origins.
      """)

    expect succeed("accept rerun.csv {employer} --by Bo --reason '12% of salary'")
      == "Accepted origin {employer} (2 cases), 1 approved, 1 waiting\n"
    expect run_command("check rerun.csv") == failed("""
      Group 8d5f75f66e6d6f3483e9a9e55286919c: begins at employer and rebate (1 case)
        Cases: A
        Inputs: age is 40 (true of no other case)
        employer  1 case  moved +20.00
        rebate    1 case  moved +900.00
        total     1 case  moved +920.00
        Signed for employer in 1 case

      FAILED: 2 cases checked, 1 unexplained group.
      """)
  })
}
