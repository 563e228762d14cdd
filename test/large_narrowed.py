#!/usr/bin/env python3
# Checks that a rise in 20,000 cases can be accepted only up to age 64.
from helpers import (
    CASES, accept, cases_shown, chain, failed_check, names_in, signoff, start_ledger, write_run,
)

FIGURES = chain(1, 30)
MEMBERS = [(18 + case % 100, f"p{case % 7}") for case in range(CASES)]
YOUNG, OLD, IN_P0 = ["--where", "age<=64"], ["--where", "age>=65"], ["--where", "plan=p0"]


def calculate(young_rise, old_rise):
    def row(case):
        age, plan = MEMBERS[case]
        rise = young_rise if age <= 64 else old_rise
        return [age, plan, *(f"{case * at / 100 + rise:.2f}" for at in range(1, 31))]

    write_run(["age", "plan"], FIGURES, map(row, range(CASES)))


calculate(0, 0)
start_ledger(FIGURES)

calculate(1, 2)
[old_group] = names_in(failed_check(*OLD))

# The group's cases are accepted for one plan, and the block's for the others.
[group] = names_in(failed_check(*YOUNG, *IN_P0))
accept(group, *YOUNG, *IN_P0)
[block] = names_in(failed_check(*YOUNG, "--by-origin"))
others = [f"M{case}" for case, (age, plan) in enumerate(MEMBERS) if age <= 64 and plan != "p0"]
assert cases_shown(signoff(0, "show", "run.csv", block, *YOUNG)) == sorted(others)
accept(block, *YOUNG)

young_count = CASES * 47 // 100
assert failed_check(*YOUNG).output == (
    f"FAILED: {young_count:,} of {CASES:,} cases checked, "
    f"{CASES - young_count:,} other cases unexplained.\n"
)

# Just the older members are left, and their approved amounts are as they were.
assert names_in(failed_check()) == [old_group]
calculate(1, 0)
signoff(0, "check", "run.csv")
signoff(0, "check", "run.csv", *YOUNG)
