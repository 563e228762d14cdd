#!/usr/bin/env python3
# Checks that a reviewer is shown, and approves, just what differs in 20,000 cases of 30 figures.
import os

from helpers import CASES, accept, chain, failed_check, names_in, signoff, write_map, write_run

INPUTS, FIGURES = ["age", "plan", "salary"], chain(1, 30)


def calculate(rise):
    """Adds dollars to f5 and all after it from age 67, and to f20 and all after it in plan p0."""
    rows = []
    for case in range(CASES):
        age, plan = 18 + case % 80, case % 7
        rises = ((at >= 5 and age >= 67) + (at >= 20 and plan == 0) for at in range(1, 31))
        amounts = [f"{case * at / 100 + rise * count:.2f}" for at, count in enumerate(rises, 1)]
        rows.append([age, f"p{plan}", case * 7919 % 300_000, *amounts])

    write_run(INPUTS, FIGURES, rows)
    return rows


def amounts_in(rows):
    for case, row in enumerate(rows):
        for figure, amount in zip(FIGURES, row[len(INPUTS) :]):
            yield f"M{case}", figure, amount


def amounts_shown(group):
    for line in signoff(0, "show", "run.csv", group).output.replace(",", "").splitlines():
        words = line.split()
        if line.startswith("Case "):
            case = words[1]
        elif words[2:3] == ["->"]:
            yield case, words[0], words[3]


def review_and_accept(approved, rows):
    """Returns the report. Each amount that's approved has to be shown once, and no other."""
    report, shown = failed_check(), []
    for group in names_in(report):
        shown += amounts_shown(group)
        accept(group)

    signoff(0, "check", "run.csv")
    assert sorted(shown) == sorted(set(amounts_in(rows)) - set(amounts_in(approved)))
    return report.output


def inputs_of(title, report):
    return report.split(title)[1].splitlines()[2]


write_map(FIGURES)
before = calculate(rise=0)

# A cent that changes after the review is refused, wherever its case comes in the group.
[group] = names_in(failed_check())
in_order = sorted(range(CASES), key=str)
for case in [in_order[0], in_order[CASES // 2], in_order[-1]]:
    edited = before.copy()
    edited[case] = [*before[case][:-1], f"{float(before[case][-1]) + 0.01:.2f}"]
    write_run(INPUTS, FIGURES, edited)
    refusal = signoff(2, "accept", "run.csv", group, "--reason", "Reviewed", "--by", "Ann")
    assert f"this run has no group {group}" in refusal.errors
    assert not os.path.exists("approvals.jsonl")

write_run(INPUTS, FIGURES, before)
review_and_accept([], before)

after = calculate(rise=1)
report = review_and_accept(before, after)
assert "2 unexplained groups" in report
assert inputs_of("begins at f5 ", report) == "  Inputs: age is at least 67 (true of no other case)"
assert "age is at most 66; plan is p0 (true of no other case)" in inputs_of("begins at f20 ", report)
assert "may include another group's change to f20" in report
assert signoff(0, "history", "M49").output.count("Accepted") == 2

# With all but one of the cases gone, the report names each of the others.
write_run(INPUTS, FIGURES, after[:1])
missing = [line[2:] for line in failed_check().output.splitlines() if line.startswith("  ")]
assert sorted(missing) == sorted(f"M{case}" for case in range(1, CASES))
