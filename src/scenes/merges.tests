// Ledgers in which version control has merged two branches' signatures.
import server/scenarios { run_command, write_file }
import ../main {
  block_names, failed, on_a_branch, refused, saved_ledger, sign, succeed, write_ledger,
}
import ./fixtures {
  approve_whole, fee_block, fee_of_b, mixed_b, mixed_before, mixed_header, status_header,
  status_rows, tax_block, tax_of_b, with_mixed_changes, with_written_ledger,
}

test "a merge that leaves a part fully signed lists it under its first origin" with scenarios {
  with_mixed_changes(() => {
    fee = on_a_branch(() => { _ = sign("after.csv", fee_block) })
    tax = on_a_branch(() => { _ = sign("after.csv", tax_block) })
    base = saved_ledger()
    for merged in [fee + tax, tax + fee] {
      write_ledger(base + merged)
      expect run_command("check after.csv").stdout
        .contains("  Signed for fee in 1 case\n  Signed for tax in 1 case\n")
      expect block_names("after.csv") == [fee_of_b]
      expect succeed("history").contains("{tax_block} (3 cases), 2 approved, 1 waiting")
      expect run_command("accept after.csv {tax_of_b} --reason x").exit_code == 2
      expect sign("after.csv", fee_of_b) == "1 approved, 0 waiting"
      _ = succeed("check after.csv")
    }
  })
}

// The rest of a ledger's line that signs A's part for one origin, and leaves it waiting for
// another.
fn signed_action(origin: Str, other: Str) -> Text {
  inputs = `{"age":"60","status":"single"}`
  `"action":{"signed":{"fulfils":[],"tolerances":{},"block":{"origin":"`
    + origin
    + `","id":"26261e59a668744a79042089a2f773da","parts":{"A":{"origins":["fee","tax"],`
    + (`"waiting_for":["` + other + `"],`)
    + (`"change":{"approved_inputs":` + inputs + `,"inputs":` + inputs)
    + `,"moves":{"tax":{"was":15.00,"now":18.00},"fee":{"was":5.00,"now":6.00},`
    + `"net":{"was":80.00,"now":76.00}}}}}}}}}`
}

test "a part that a merge left fully signed can fulfil a change, and keeps its history"
    with scenarios {
  merged = [
    `{"on":"2026-07-03","by":"Bo","reason":"18% of gross",` + signed_action("tax", "fee"),
    `{"on":"2026-07-04","by":"Cy","reason":"A dollar more",` + signed_action("fee", "tax"),
  ]
  with_written_ledger(merged, () => {
    rows = status_rows.replace("60,single,15,5,80", "60,single,18,6,76")
    write_file("run.csv", status_header + rows)
    id = "26261e59a668744a79042089a2f773da"
    expect run_command("check run.csv --by-origin") == failed("""
      Origin fee:{id} (1 case)
        Cases: A
        Inputs: age is 60; status is single (true of no other case)
        fee  1 case  moved +1.00
        net  1 case  shared, moved -4.00
        Meets tax in 1 case
        If this is "Tax rises to 18%", accept it with --fulfils 1

      FAILED: 3 cases checked, 1 unexplained origin.
      """)

    expect succeed("history A") == """
      2026-07-01 Accepted group 795c47b67800fcc65d4afeb0a47bf501: new cases (3 cases)
        Ann: Matches the workbook
        Inputs: age 60; status single
        tax  blank  ->  15.00
        fee  blank  ->   5.00
        net  blank  ->  80.00
      2026-07-03 Accepted origin tax:{id} (1 case), 0 approved, 1 waiting
        Bo: 18% of gross
        Inputs: age 60; status single
        tax  15.00  ->  18.00  +3.00
        fee   5.00  ->   6.00  +1.00
        net  80.00  ->  76.00  -4.00
        Waiting for fee
      2026-07-04 Accepted origin fee:{id} (1 case), 0 approved, 1 waiting
        Cy: A dollar more
        Inputs: age 60; status single
        tax  15.00  ->  18.00  +3.00
        fee   5.00  ->   6.00  +1.00
        net  80.00  ->  76.00  -4.00
        Waiting for tax

      """
  })
}

test "a merge in which an origin approves the same part twice is refused" with scenarios {
  with_mixed_changes(() => {
    fee = on_a_branch(() => { _ = sign("after.csv", fee_block) })
    write_ledger(saved_ledger() + fee + fee)
    expect run_command("check after.csv") == refused(
      "approvals.jsonl: line 3: the approval of case C doesn't follow from the earlier ones"
    )
  })
}

test "a signature that a merge puts after its part's approval never counts" with scenarios {
  with_mixed_changes(() => {
    write_file("b.csv", mixed_header + mixed_b)
    fee = on_a_branch(() => { _ = sign("b.csv", fee_of_b) })
    approve_whole(mixed_b)
    write_ledger(saved_ledger() + fee)
    _ = succeed("check b.csv")
    approve_whole(mixed_before)
    expect block_names("b.csv") == [fee_of_b, tax_of_b]
  })
}

test "a part's approval is refused without the signature that it relied on" with scenarios {
  with_mixed_changes(() => {
    write_file("b.csv", mixed_header + mixed_b)
    both = on_a_branch(() => {
      for name in [fee_of_b, tax_of_b] { _ = sign("b.csv", name) }
    })

    there_and_back = on_a_branch(() => {
      approve_whole(mixed_b)
      approve_whole(mixed_before)
    })

    [fee, tax] = both.lines() else panic("there are two decisions")
    base = saved_ledger()
    for (earlier, line) in [(copy base, 2), ("{base}{fee}\n{there_and_back}", 5)] {
      write_ledger(earlier + tax)
      expect run_command("check b.csv") == refused(
        "approvals.jsonl: line {line}: the approval of case B needs an earlier signature for fee"
      )
    }
  })
}
