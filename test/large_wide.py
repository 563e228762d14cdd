#!/usr/bin/env python3
# Measures the memory that it takes to review runs in which every figure moves.
from helpers import accept, failed_check, names_in, signoff, start_ledger, write_run


def move_every_amount(case_count, input_count, feeders):
    def calculate(amount):
        inputs = range(input_count)
        rows = (
            [case * (2 * at + 1) % 97 for at in inputs] + [amount] * len(feeders)
            for case in range(case_count)
        )
        write_run([f"input{at}" for at in inputs], feeders, rows)

    calculate(100)
    start_ledger(feeders)
    calculate(101)


def unrelated(figure_count):
    return {f"f{at}": [] for at in range(figure_count)}


for case_count, input_count, figure_count in [(20_000, 20, 30), (2_000, 40, 200)]:
    move_every_amount(case_count, input_count, unrelated(figure_count))
    checked = failed_check()
    assert len(names_in(checked)) == figure_count
    assert checked.megabytes < 2000


def peak_of_each_command(input_count, feeders):
    move_every_amount(300, input_count, feeders)
    outcomes = []
    for conditions in [[], ["--where", "input0>=10"]]:
        for view in [[], ["--by-origin"]]:
            checked = failed_check(*view, *conditions)
            name = names_in(checked)[-1]
            outcomes += [checked, signoff(0, "show", "run.csv", name, *conditions)]
            if conditions:
                outcomes.append(accept(name, *conditions))

    return [outcome.megabytes for outcome in outcomes]


# However a case is divided, no command's memory goes with its inputs times its parts.
pairs = unrelated(100) | {f"sum{at}": [f"f{2 * at}", f"f{2 * at + 1}"] for at in range(50)}
for feeders in [unrelated(150), pairs]:
    for few, many in zip(peak_of_each_command(1, feeders), peak_of_each_command(30, feeders)):
        assert many <= 2 * few
