// Decisions that are made at the same time, or that a crash or a failing disk interrupts.
import server/scenarios { check_all_or_nothing, check_concurrent, write_file }
import ../main { group_ids, write_run }
import ../samples { map_text, run_header }
import ./fixtures {
  fee_block, fee_of_b, second_run, tax_block, whole_rise, with_first_run_approved,
  with_guarantee_rise, with_mixed_changes, young_rise,
}

test "two reviewers at once act as if they took turns" with scenarios {
  with_first_run_approved(() => {
    write_run(second_run)
    write_file("rival.csv", run_header + second_run.replace(",16,", ",17,"))
    (ids, rival_ids) = (group_ids(), group_ids("rival.csv"))
    for other in ["run.csv {ids[0]}", "run.csv {ids[1]}", "rival.csv {rival_ids[0]}"] {
      check_concurrent("accept run.csv {ids[0]} --reason x", "accept {other} --reason y --by bo")
    }
  })
}

test "two reviewers who sign at once act as if they took turns" with scenarios {
  with_mixed_changes(() => {
    for other in [tax_block, fee_block, fee_of_b[4..]] {
      check_concurrent(
        "accept after.csv {fee_block} --reason x",
        "accept after.csv {other} --reason y --by bo",
      )
    }
  })
}

test "two reviewers who narrow one block at once act as if they took turns" with scenarios {
  with_guarantee_rise(() => {
    for other in ["employer:81ea5694d99167bc542331e89571543d --where 'age>=65'", whole_rise] {
      check_concurrent(
        "accept after.csv {young_rise} --where 'age<=64' --reason x",
        "accept after.csv {other} --reason y --by bo",
      )
    }
  })
}

test "a tolerance that's narrowed during an accept comes before it or after it" with scenarios {
  with_first_run_approved(() => {
    write_run(second_run)
    write_file("strict.csv", map_text.replace("0.02", ""))
    check_concurrent(
      "accept run.csv {group_ids()[0]} --reason x",
      "tolerate tax --figures strict.csv --reason y --by bo",
    )
  })
}

test "whatever fails, a group is accepted whole or not at all" with scenarios {
  with_first_run_approved(() => {
    write_run(second_run)
    check_all_or_nothing("accept run.csv {group_ids()[0]} --reason x", reads: ["check run.csv"])
  })
}

test "whatever fails, an origin is signed in all of its parts or in none" with scenarios {
  with_mixed_changes(() => {
    check_all_or_nothing("accept after.csv {fee_block} --reason x", reads: ["check after.csv"])
  })
}
