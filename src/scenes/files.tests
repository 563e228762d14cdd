// Which files a command uses, and how it refuses one that's damaged or has been edited.
import server/scenarios { read_file, run_command, write_file }
import ../main {
  every_command, first_run, group_ids, on_a_branch, refused, saved_ledger, sign, succeed, with_tool,
  write_ledger, write_run,
}
import ../samples { map_text, run_header }
import ./fixtures {
  fee_block, older_ledger, second_run, tax_block, with_doubled_tax, with_first_run_approved,
  with_mixed_changes,
}

test "a check goes by the map and the ledger that are named" with scenarios {
  with_first_run_approved(() => {
    write_run(first_run.replace("1695", "1695.02"))
    write_file("strict.csv", map_text.replace("0.02", ""))
    _ = succeed("check run.csv")
    expect run_command("check run.csv --figures strict.csv").stdout
      .contains("begins at net (1 case)")
    expect run_command("check run.csv --ledger other").stdout.contains("new cases (3 cases)")
  })
}

test "expect goes by the map that's named" with scenarios {
  with_tool(() => {
    write_file("next.csv", "figure,fed_by,tolerance\ntax,,0.02\nfee,,\nlevy,,\n")
    expect succeed("expect levy --figures next.csv --due 2099-07-01 --by Ann --reason 'A new levy'")
      == "Expected change 1, to levy, due 2099-07-01\n"
  })
}

test "history reads the ledger that's named, even an early one" with scenarios {
  with_tool(() => {
    write_file("old.jsonl", older_ledger("602754906178844c"))
    decision = """
      2026-07-01 Accepted group 602754906178844c: new cases (2 cases)
        Ann: Matches the workbook
      """
    expect succeed("history --ledger old.jsonl") == "{decision}\n"
    expect succeed("history A --ledger old.jsonl") == """
      {decision}
        Inputs: age 60
        tax  blank  ->  15.00
        fee  blank  ->   5.00

      """
  })
}

test "no command uses the default map or ledger when others are named" with scenarios {
  with_tool(() => {
    group = group_ids()[0]
    write_file("map.csv", map_text)
    write_file("figures.csv", "damaged")
    write_ledger("damaged")
    for command in every_command("run.csv", group) {
      _ = succeed("{command} --figures map.csv --ledger decisions.jsonl")
    }

    expect saved_ledger() == "damaged"
  })
}

test "a file that can't be used is named" with scenarios {
  with_tool(() => {
    write_file("bad", "case\n")
    expect run_command("check absent") == refused("absent: no such file or folder")
    expect run_command("check bad") == refused("bad: it has no column for the figure pay")
    expect run_command("check run.csv --figures bad") == refused("bad: it lists no figures")
    expect run_command("check run.csv --ledger bad").stderr.starts_with("signoff: bad: line 1: ")
  })
}

test "a map with a cycle is refused" with scenarios {
  with_tool(() => {
    write_file("figures.csv", "figure,fed_by,tolerance\ntax,net,\nnet,tax,\n")
    expect run_command("check run.csv")
      == refused("figures.csv: a figure feeds itself, through tax, net")
  })
}

test "a file that isn't a ledger is never written to" with scenarios {
  with_tool(() => {
    expect run_command("accept run.csv {group_ids()[0]} --reason x --ledger run.csv").exit_code == 2
    expect read_file("run.csv") == run_header + first_run
  })
}

test "no command goes past a damaged line of the ledger" with scenarios {
  with_first_run_approved(() => {
    write_run(second_run)
    group = group_ids()[0]
    damaged = saved_ledger() + "<<<<<<< HEAD\n"
    write_ledger(damaged)
    for command in every_command("run.csv", group) {
      result = run_command(command)
      expect result.exit_code == 2 and result.stdout == ""
      expect result.stderr.starts_with("signoff: approvals.jsonl: line 2: ")
    }

    expect saved_ledger() == damaged
  })
}

test "every command refuses an approval whose amount was edited" with scenarios {
  with_doubled_tax(() => {
    (group, new_case) = ("e07bcd4415f10cfe81aa44838f566202", group_ids("grown.csv")[2])
    tax_of_a = `"60"},"moves":{"tax":{"now":`
    edited = older_ledger(group).replace("{tax_of_a}15.00", "{tax_of_a}30.00")
    write_ledger(edited)
    for command in every_command("grown.csv", new_case) + ["check after.csv"] {
      expect run_command(command) == refused(
        "approvals.jsonl: line 1: the approval's cases, inputs or amounts aren't those of group {group}"
      )
    }

    expect saved_ledger() == edited
  })
}

test "every command refuses a signature whose case, input or amount was edited" with scenarios {
  with_mixed_changes(() => {
    fee = on_a_branch(() => { _ = sign("after.csv", fee_block) })
    base = saved_ledger()
    for (from, to) in [
      (`"B":`, `"D":`),
      ("accumulation", "pension"),
      ("80.00", "80.01"),
      ("76.00", "76.01"),
      ("94.00", "94.01"),
      (fee_block[4..], fee_block[4..20]),
    ] {
      write_ledger(base + fee.replace(from, to))
      for command in every_command("after.csv", tax_block) {
        expect run_command(command) == refused(
          "approvals.jsonl: line 2: the signature's cases, inputs or amounts aren't those of origin "
            + fee_block.replace(from, to)
        )
      }
    }
  })
}
