#!/usr/bin/env python3
# Measures the time that a check by origin takes when each month's contribution is an origin.
from helpers import accept, failed_check, names_in, start_ledger, write_run


def raise_contributions(case_count, month_count, is_paid):
    feeders = {}
    for month in range(month_count):
        last = [f"balance{month - 1}"] if month else []
        feeders[f"contribution{month}"] = []
        feeders[f"tax{month}"] = [f"contribution{month}"]
        feeders[f"earnings{month}"] = last
        feeders[f"balance{month}"] = [f"contribution{month}", f"tax{month}", f"earnings{month}", *last]

    def project(case, rate):
        salary, balance = 3000 + case * 7919 % 9000, 0
        yield salary
        for month in range(month_count):
            contribution = salary * rate * is_paid(case, month)
            tax, earnings = contribution * 0.15, balance * 0.005
            balance += contribution - tax + earnings
            yield from (f"{amount:.2f}" for amount in (contribution, tax, earnings, balance))

    write_run(["salary"], feeders, (project(case, 0.115) for case in range(case_count)))
    start_ledger(feeders)
    write_run(["salary"], feeders, (project(case, 0.12) for case in range(case_count)))


def check_by_origin(times_slower):
    """Returns the blocks' names. The limit is relative, so that it suits any machine."""
    plain, by_origin = failed_check(), failed_check("--by-origin")
    assert by_origin.seconds <= times_slower * plain.seconds, f"over {times_slower} times as slow"
    return names_in(by_origin)


raise_contributions(3000, 120, lambda case, month: True)
assert len(check_by_origin(times_slower=5)) == 120

# However the parts are shared among the blocks, and whatever has been signed, a part isn't worked
# through again for each of its origins. Cases here pay throughout, retire, or miss a month.
for is_paid in [
    lambda case, month: True,
    lambda case, month: month <= case % 60,
    lambda case, month: month != case % 60,
]:
    raise_contributions(600, 60, is_paid)
    first, *others = check_by_origin(times_slower=6)
    accept(first)
    assert check_by_origin(times_slower=6) == others
