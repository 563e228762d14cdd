// Listing, showing and signing the block of each origin.
import server/scenarios { run_command, write_file }
import ../main { block_names, failed, group_ids, not_found, sign, succeed, with_tool }
import ./fixtures {
  approve_whole, fee_block, fee_of_b, mixed_b, mixed_before, mixed_header, tax_block, tax_of_b,
  with_mixed_changes,
}

test "a check by origin has a block for each origin" with scenarios {
  with_mixed_changes(() => {
    expect succeed("check run.csv --by-origin") == "PASSED: 5 cases checked, nothing to explain.\n"
    expect run_command("check after.csv --by-origin") == failed("""
      Origin {tax_block} (3 cases)
        Cases: A, B, E
        Inputs: account is accumulation (true of no other case)
        tax      3 cases  moved +3.00 to +6.00
        net      3 cases  moved -6.00 to -3.00
        balance  2 cases  moved -6.00 to -3.00
        balance   1 case  shared, moved -4.00
        Meets fee in 1 case

      Origin {fee_block} (2 cases)
        Cases: B, C
        Inputs: insured is yes (true of no other case)
        fee      2 cases  moved +1.00
        balance   1 case  moved -1.00
        balance   1 case  shared, moved -4.00
        Meets tax in 1 case

      FAILED: 5 cases checked, 2 unexplained origins.
      """)
  })
}

test "a block gives its shared blanks, then the origins that it meets, then a warning"
    with scenarios {
  with_mixed_changes(() => {
    rows = mixed_before.replace("yes,15,85,5,80", "yes,18,82,6,").replace(",165", ",166")
    write_file("run.csv", mixed_header + rows)
    expect run_command("check run.csv --by-origin").stdout.lines()[8..13] == [
      "  fee      1 case  moved +1.00",
      "  balance  1 case  shared, now blank",
      "  Meets tax in 1 case",
      "  Careful: these amounts may include another group's change to balance",
      "",
    ]
  })
}

test "blocks come after the missing cases and before the other groups" with scenarios {
  with_mixed_changes(() => {
    _ = succeed("expect tax --due 2099-07-01 --reason 'Tax rises to 18%'")
    _ = sign("after.csv", fee_block)
    expect run_command("check other.csv --by-origin") == failed("""
      Missing from this run (1 case)
        D

      Origin tax:0997485e9cb2b1943d9a39f07a985060 (3 cases)
        Cases: A, B, E
        Inputs: account is accumulation (true of no other case)
        tax      3 cases  moved +3.00 to +6.00
        net      3 cases  moved -6.00 to -3.00
        balance  2 cases  moved -6.00 to -3.00
        balance   1 case  shared, moved -3.99
        Meets fee in 1 case
        If this is "Tax rises to 18%", accept it with --fulfils 1

      Origin fee:fd7491e87109665e43351f40a4fd873a (1 case)
        Cases: B
        Inputs: account is accumulation; insured is yes (true of no other case)
        fee      1 case  moved +1.00
        balance  1 case  shared, moved -3.99
        Meets tax in 1 case

      Group 83763333f332c1ddeec00c3e1d7038e4: new cases (1 case)
        Cases: F
        Inputs: account is pension; insured is no (true of no other case)
        tax      1 case  new, 0.00
        net      1 case  new, 50.00
        fee      1 case  new, 5.00
        balance  1 case  new, 45.00
        Careful: these amounts may include another group's change to tax or fee

      FAILED: 5 cases checked, 1 missing case, 2 unexplained origins, 1 unexplained group.
      """)
  })
}

test "show lists each of an origin's parts in full" with scenarios {
  with_mixed_changes(() => {
    expect succeed("show after.csv {fee_block}") == """
      Origin {fee_block} (2 cases)

      Case B
        Inputs: account accumulation; insured yes
        tax      15.00  ->  18.00  +3.00
        net      85.00  ->  82.00  -3.00
        fee       5.00  ->   6.00  +1.00
        balance  80.00  ->  76.00  -4.00

      Case C
        Inputs: account pension; insured yes
        fee       5.00  ->   6.00  +1.00
        balance  95.00  ->  94.00  -1.00

      """
  })
}

test "a stale id, or a figure that has no block, is refused" with scenarios {
  with_mixed_changes(() => {
    id = block_names("other.csv")[1].replace("fee:", "")
    id_of_nothing = "e3b0c44298fc1c149afbf4c8996fb924"
    for name in [fee_block, "tax:{id}", "balance:{id}", ":{id}", "fee:", "net:{id_of_nothing}"] {
      refusal = not_found("origin", name)
      expect run_command("show other.csv {name}") == refusal
      expect run_command("accept other.csv {name} --reason x") == refusal
    }
  })
}

test "an origin's name may have a colon" with scenarios {
  with_tool(() => {
    write_file("figures.csv", "figure,fed_by,tolerance\nfee:admin,,\n")
    write_file("run.csv", "case,fee:admin\nA,5")
    _ = succeed("accept run.csv {group_ids()[0]} --reason x")
    write_file("run.csv", "case,fee:admin\nA,6")
    name = "fee:admin:{group_ids()[0]}"
    expect succeed("show run.csv {name}").starts_with("Origin {name} (1 case)\n")
    expect sign("run.csv", name) == "1 approved, 0 waiting"
  })
}

test "a part is approved once each of its origins has been signed" with scenarios {
  with_mixed_changes(() => {
    expect succeed("accept after.csv {fee_block} --by Bo --reason 'The insured pay a dollar more'")
      == "Accepted origin {fee_block} (2 cases), 1 approved, 1 waiting\n"
    expect block_names("after.csv") == [tax_block]

    // B's balance is a cent higher in this run, so it needs both signatures afresh.
    other_fee = "fee:fd7491e87109665e43351f40a4fd873a"
    expect block_names("other.csv") == ["tax:0997485e9cb2b1943d9a39f07a985060", other_fee]
    expect sign("other.csv", other_fee) == "0 approved, 1 waiting"

    expect sign("after.csv", tax_block) == "3 approved, 0 waiting"
    expect succeed("check after.csv --by-origin")
      == "PASSED: 5 cases checked, nothing to explain.\n"
  })
}

test "a plain check says what's signed, and its groups can still be accepted" with scenarios {
  with_mixed_changes(() => {
    _ = succeed("expect tax --due 2099-07-01 --reason 'Tax rises to 18%'")
    _ = sign("after.csv", fee_block)
    expect run_command("check after.csv") == failed("""
      Group 1b437cab9b3e083ef2f6f287f4e5980f: begins at tax (2 cases)
        Cases: A, E
        Inputs: account is accumulation; insured is no (true of no other case)
        tax      2 cases  moved +3.00 to +6.00
        net      2 cases  moved -6.00 to -3.00
        balance  2 cases  moved -6.00 to -3.00
        If this is "Tax rises to 18%", accept it with --fulfils 1

      Group 02014655c2a7ab4f676af5e63946f0f1: begins at fee and tax (1 case)
        Cases: B
        Inputs: account is accumulation; insured is yes (true of no other case)
        tax      1 case  moved +3.00
        net      1 case  moved -3.00
        fee      1 case  moved +1.00
        balance  1 case  moved -4.00
        Signed for fee in 1 case
        If this is "Tax rises to 18%", accept it with --fulfils 1

      FAILED: 5 cases checked, 2 unexplained groups.
      """)

    for id in group_ids("after.csv") { _ = succeed("accept after.csv {id} --reason x") }
    _ = succeed("check after.csv --by-origin")
  })
}

test "a signature stays ended when its case goes back to how it was" with scenarios {
  detour = each("yes,18,82,6,76", "yes,15,85,5,81", "maybe,15,85,5,80")
  with_mixed_changes(() => {
    write_file("b.csv", mixed_header + mixed_b)
    _ = sign("b.csv", fee_of_b)
    approve_whole(mixed_before.replace("yes,15,85,5,80", detour))
    approve_whole(mixed_before)
    expect sign("b.csv", tax_of_b) == "0 approved, 1 waiting"
    expect block_names("b.csv") == [fee_of_b]
  })
}

test "a part needs the signatures of the origins that the latest map gives it" with scenarios {
  with_mixed_changes(() => {
    write_file("run.csv", mixed_header + mixed_b)
    _ = sign("run.csv", tax_of_b)

    write_file("figures.csv", "figure,fed_by,tolerance\ntax,fee,\nnet,tax,\nfee,,\nbalance,net,\n")
    expect block_names() == [fee_of_b]
    expect not run_command("check run.csv").stdout.contains("Signed")

    write_file("figures.csv", "figure,fed_by,tolerance\ntax,,\nnet,tax,\nfee,tax,\nbalance,net,\n")
    expect block_names() == [tax_of_b]
    expect sign("run.csv", tax_of_b) == "1 approved, 0 waiting"
    _ = succeed("check run.csv")
  })
}
