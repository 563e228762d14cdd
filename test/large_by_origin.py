#!/usr/bin/env python3
# Checks that 20,000 cases can be signed off one origin at a time.
from helpers import (
    CASES, accept, cases_shown, chain, failed_check, names_in, signoff, start_ledger, write_run,
)

# f1 to f4 all feed f5, and from there each figure feeds the next.
ORIGINS = ["f1", "f2", "f3", "f4"]
FIGURES = {origin: [] for origin in ORIGINS} | chain(5, 30) | {"f5": ORIGINS}


def calculate(rise):
    """A case's four lowest bits say which of f1 to f4 rise, so every mix of them occurs."""

    def row(case):
        own = [rise * (case >> bit & 1) for bit in range(4)]
        rises = enumerate(own + [sum(own)] * 26, 1)
        return [18 + case % 80, *(f"{case * at / 100 + added:.2f}" for at, added in rises)]

    write_run(["age"], FIGURES, map(row, range(CASES)))


calculate(rise=0)
start_ledger(FIGURES)

calculate(rise=1)
assert "15 unexplained groups" in failed_check().output
names = names_in(failed_check("--by-origin"))

# Each origin has half of the cases, and approves those that have no later one.
for at, name in enumerate(names):
    assert names_in(failed_check("--by-origin")) == names[at:]
    assert len(cases_shown(signoff(0, "show", "run.csv", name))) == CASES // 2
    approved = CASES // 16 * 2**at
    assert f"), {approved:,} approved, {CASES // 2 - approved:,} waiting" in accept(name).output

signoff(0, "check", "run.csv", "--by-origin")
decisions = signoff(0, "history", "M15").output
assert decisions.count("Accepted origin") == 4
assert "  Waiting for f2 and f3 and f4" in decisions.splitlines()
