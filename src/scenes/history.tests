// What `history` lists, for a ledger and for one case.
import time
import server/scenarios { run_command, write_file }
import ../main { group_ids, refused, sign, succeed, with_tool, write_run }
import ./fixtures { saved_afterthoughts, second_run, with_first_run_approved, with_written_ledger }

test "history says who decided what, when and why" with scenarios {
  with_first_run_approved(() => {
    write_run(second_run)
    (fee, date) = (group_ids()[1], time.date(Clock.now()))
    _ = succeed("expect tax --due 9999-12-31 --reason Later")
    _ = succeed("accept run.csv {fee} --reason 'New fee' --by Bo")
    first = "{date} Accepted group 8a89f603d7ab6018b60a7ac5df44ef09: new cases (3 cases)\n  ann: Checked by hand"
    second = "{date} Accepted group {fee}: begins at fee (1 case)\n  Bo: New fee"
    expect succeed("history") == """
      {first}
      {date} Expected change 1, to tax, due 9999-12-31
        ann: Later
      {second}
      Still open: expected change 1, to tax, due 9999-12-31

      """
    expect succeed("history C") == """
      {first}
        Inputs: age 80
        pay  blank  ->  100.00
        tax  blank  ->   15.00
        net  blank  ->   85.00
      {second}
        Inputs: age 80
        fee  blank  ->   2.00
        net  85.00  ->  83.00  -2.00

      """
    expect not succeed("history A").contains("New fee")
    expect run_command("history Z") == refused("case Z has never been approved")
  })
}

test "history lists each kind of saved decision" with scenarios {
  with_written_ledger(saved_afterthoughts, () => {
    expect succeed("history") == """
      2026-07-01 Accepted group 795c47b67800fcc65d4afeb0a47bf501: new cases (3 cases)
        Ann: Matches the workbook
      2026-07-02 Expected change 1, to tax, due 2099-07-01
        Ann: Tax rises to 18%
      2026-07-03 Expected change 2, to fee, due 2099-01-01
        Bo: A new fee
      2026-07-04 Withdrew expected change 2
        Bo: Postponed
      2026-07-05 Set the tolerance of net to 0.00
        Cy: Net is exact
      Still open: expected change 1, to tax, due 2099-07-01

      """
  })
}

test "history gives each origin's decision, and what it left a part waiting for" with scenarios {
  with_tool(() => {
    write_file("figures.csv", "figure,fed_by,tolerance\ntax,,\npay,,\nfee,,\nnet,tax pay fee,\n")
    _ = succeed("accept run.csv {group_ids()[0]} --reason x")
    write_run("A,60,110,16,6,88")
    (id, date) = (group_ids()[0], time.date(Clock.now()))
    var all_decisions = succeed("history"), about_a = succeed("history A")
    for (origin, counts, ending) in [
      ("fee", "0 approved, 1 waiting", "  Waiting for pay and tax\n"),
      ("tax", "0 approved, 1 waiting", "  Waiting for pay\n"),
      ("pay", "1 approved, 0 waiting", ""),
    ] {
      expect sign("run.csv", "{origin}:{id}") == counts
      decision = "{date} Accepted origin {origin}:{id} (1 case), {counts}\n  ann: x"
      all_decisions += "{decision}\n"
      about_a += """
        {decision}
          Inputs: age 60
          tax   15.00  ->   16.00   +1.00
          pay  100.00  ->  110.00  +10.00
          fee    5.00  ->    6.00   +1.00
          net   80.00  ->   88.00   +8.00
        {ending}
        """
    }

    expect succeed("history") == all_decisions
    expect succeed("history A") == about_a
    expect not succeed("history B").contains("origin")
  })
}
