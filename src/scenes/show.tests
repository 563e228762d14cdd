// What `show` lists for a group.
import server/scenarios { read_file, run_command, write_file }
import ../main { first_run, group_ids, succeed, with_tool, write_run }
import ./fixtures {
  many, many_ids, saved_afterthoughts, status_header, status_rows, with_first_run_approved,
  with_written_ledger, write_grid,
}

test "show lists all that a group would approve" with scenarios {
  with_first_run_approved(() => {
    write_run("A,60,100,,5,95\nB,70,2000,320,5,1675\nC,81,100,15.01,,85")
    [tax, age] = group_ids() else panic("there are two groups")
    expect succeed("show run.csv {tax}") == """
      Group {tax}: begins at tax (2 cases)

      Case A
        Inputs: age 60
        tax  15.00  ->  blank
        net  80.00  ->  95.00  +15.00

      Case B
        Inputs: age 70
        tax    300.00  ->    320.00  +20.00
        net  1,695.00  ->  1,675.00  -20.00

      """
    expect succeed("show run.csv {age}") == """
      Group {age}: inputs changed (age) (1 case)

      Case C
        Inputs: age 81
        Previously: age 80
        pay  100.00  kept
        tax   15.00  kept
        net   85.00  kept

      """
    expect run_command("show run.csv {tax[..15]}").exit_code == 2
  })
}

test "show gives inputs that were added or removed, and a case that has none" with scenarios {
  with_first_run_approved(() => {
    write_file("run.csv", "case,plan,pay,tax,fee,net\nA,gold,100,15,5,80\nC,,100,15,,85")
    [removed, replaced] = group_ids() else panic("there are two groups")
    expect succeed("show run.csv {removed}").ends_with("""
      Case C
        No inputs
        Previously: age 80
        pay  100.00  kept
        tax   15.00  kept
        net   85.00  kept

      """)
    expect succeed("show run.csv {replaced}").ends_with("""
      Case A
        Inputs: plan gold
        Previously: age 60; plan blank
        pay  100.00  kept
        tax   15.00  kept
        fee    5.00  kept
        net   80.00  kept

      """)
  })
}

test "show gives a tolerated amount as kept when a case's inputs change" with scenarios {
  with_written_ledger(saved_afterthoughts, () => {
    rows = status_rows.replace("60,single,15,5,80", "60,single or widowed,15.01,6,79")
    write_file("run.csv", status_header + rows)
    group = "63626cc55e609cc875912f8e84f44b7c"
    expect succeed("show run.csv {group}") == """
      Group {group}: inputs changed (status), then begins at fee (1 case)

      Case A
        Inputs: age 60; status "single or widowed"
        Previously: status single
        fee   5.00  ->     6.00  +1.00
        net  80.00  ->    79.00  -1.00
        tax  15.00  kept

      """
  })
}

test "show and history quote an input that could be taken for another" with scenarios {
  (age, shown) = each(
    ("blank", `"blank"`),
    ("60; plan gold", `"60; plan gold"`),
    ("60\u{a0}", `"60\u00a0"`),
    ("6\u{200b}0", `"6\u200b0"`),
  )
  with_first_run_approved(() => {
    write_run("A,{age},100,15,5,80")
    expect succeed("show run.csv {group_ids()[0]}").contains("  Inputs: age {shown}\n")
    _ = succeed("accept run.csv {group_ids()[0]} --reason x")
    expect succeed("history A").contains("  Inputs: age {shown}\n")
    write_run(first_run)
    expect succeed("show run.csv {group_ids()[0]}").contains("  Previously: age {shown}\n")
  })
}

test "show lists a long or a wide group to its end" with scenarios {
  (ids, columns) = each((many_ids(), 2), (many_ids().filter(id => id < "M002"), many))
  with_tool(() => {
    numbers = List.filled_by(columns, number => number.zero_pad(3))
    write_grid(ids, numbers)
    group = group_ids()[0]
    var listing = "Group {group}: new cases ({ids.size} cases)\n"
    for id in ids {
      listing += "\nCase {id}\n  Inputs: {numbers.map(n => "i{n} {id}").join("; ")}\n"
      for n in numbers { listing += "  f{n}  blank  ->  1.25\n" }
    }

    expect succeed("show run.csv {group}") == listing
  })
}

test "show gives the old value of each of many inputs and amounts" with scenarios {
  with_tool(() => {
    numbers = List.filled_by(many, number => number.zero_pad(3))
    write_grid(["A"], numbers)
    _ = succeed("accept run.csv {group_ids()[0]} --reason x")
    run = read_file("run.csv") else panic("it was written")
    write_file("run.csv", run.replace(",A,1.25", ",B,1.26"))
    previously = numbers.map(n => "i{n} A").join("; ")
    moves = numbers.map(n => "  f{n}  1.25  ->  1.26  +0.01\n").join("")
    expect succeed("show run.csv {group_ids()[0]}").ends_with("  Previously: {previously}\n{moves}")
  })
}
