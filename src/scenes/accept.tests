// Accepting a group, which has to be just as it was reviewed.
import server/scenarios { read_file, run_command, write_file }
import ../main {
  failed, group_ids, not_found, refused, saved_ledger, succeed, with_tool, write_run,
}
import ./fixtures { second_run, with_first_run_approved }

test "groups are accepted separately, and later checks show only what's left" with scenarios {
  with_first_run_approved(() => {
    write_run(second_run)
    [tax, fee] = group_ids() else panic("there are two groups")
    expect succeed("accept run.csv {tax} --reason 'New rate'")
      == "Accepted group {tax}: begins at tax (2 cases)\n"
    expect run_command("check run.csv") == failed("""
      Group {fee}: begins at fee (1 case)
        Cases: C
        Inputs: age is 80 (true of no other case)
        fee  1 case  new, 2.00
        net  1 case  moved -2.00

      FAILED: 3 cases checked, 1 unexplained group.
      """)

    _ = succeed("accept run.csv {fee} --reason 'New fee'")
    expect succeed("check run.csv") == "PASSED: 3 cases checked, nothing to explain.\n"
  })
}

test "a decision needs a reason and a reviewer" with scenarios {
  with_tool(() => {
    command = "accept run.csv {group_ids()[0]}"
    expect run_command(command).stderr.contains("--reason is needed")
    expect run_command("{command} --reason ' '").stderr.contains("can't be blank")
    expect run_command("USER= {command} --reason x")
      == refused("say who is deciding, with --by NAME")
    expect read_file("approvals.jsonl") is none
  })
}

test "a group that has changed by a cent since it was reviewed can't be accepted" with scenarios {
  with_first_run_approved(() => {
    saved = saved_ledger()
    write_run(second_run)
    tax = group_ids()[0]
    write_run(second_run.replace("1675", "1675.01"))
    expect run_command("accept run.csv {tax} --reason x") == not_found("group", tax)
    expect saved_ledger() == saved
  })
}

test "a run that was made to share the start of another's id isn't taken for it" with scenarios {
  with_tool(() => {
    write_file("figures.csv", "figure,fed_by,tolerance\nnet,,\n")
    write_file("run.csv", "case,ref,net\nA,bbghoafkkhjdakpd,400\n")
    write_file("forged.csv", "case,ref,net\nA,blgmlicimkhmadid,500\n")
    reviewed = group_ids()[0]
    expect group_ids("forged.csv")[0][..16] == reviewed[..16]
    expect run_command("accept forged.csv {reviewed} --reason x") == not_found("group", reviewed)
  })
}

test "new inputs can't be accepted with other amounts than they were reviewed with" with scenarios {
  with_first_run_approved(() => {
    write_run("A,61,100,15,5,80")
    reviewed = group_ids()[0]
    write_run("A,60,100,90,5,5")
    _ = succeed("accept run.csv {group_ids()[0]} --reason 'More tax until 61'")
    write_run("A,61,100,90,5,5")
    expect run_command("accept run.csv {reviewed} --reason x") == not_found("group", reviewed)
  })
}
