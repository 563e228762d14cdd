# Helps the scripts that measure what the built program, $PROGRAM, costs.
import os
import re
import subprocess
from collections import namedtuple

# `seconds` is CPU time, so that other scripts can run alongside.
Outcome = namedtuple("Outcome", "output seconds megabytes")


def signoff(exit_code, *args):
    child = subprocess.Popen([os.environ["PROGRAM"], *args], stdout=subprocess.PIPE, text=True)
    output = child.stdout.read()
    _, status, usage = os.wait4(child.pid, 0)
    outcome = Outcome(output, usage.ru_utime + usage.ru_stime, usage.ru_maxrss // 1024)
    print(*args, f"took {outcome.seconds:.1f} s and {outcome.megabytes} MB", flush=True)
    assert os.waitstatus_to_exitcode(status) == exit_code
    return outcome


def names_in(outcome):
    """The groups and blocks that a check listed, as `show` and `accept` take them."""
    return re.findall(r"^(?:Group|Origin) (\S*\w):? ", outcome.output, re.MULTILINE)


def write_run(inputs, figures, rows):
    with open("run.csv", "w") as run:
        print("case", *inputs, *figures, sep=",", file=run)
        for number, row in enumerate(rows):
            print(f"M{number}", *row, sep=",", file=run)


def start_ledger(feeders):
    """Writes a map that gives each figure those feeders, and approves run.csv in a new ledger."""
    with open("figures.csv", "w") as figures:
        print("figure,fed_by,tolerance", file=figures)
        for figure, fed_by in feeders.items():
            print(f"{figure},{' '.join(fed_by)},", file=figures)

    open("approvals.jsonl", "w").close()
    [group] = names_in(signoff(1, "check", "run.csv"))
    signoff(0, "accept", "run.csv", group, "--reason", "New", "--by", "Ann")
