# Helps the scripts to run the built program, $PROGRAM. Each script starts in an empty folder.
import os
import re
import subprocess
import tempfile
from collections import namedtuple

# The size of the runs that a whole review is tried on.
CASES = int(os.environ.get("CASES", 20_000))

# `seconds` is CPU time, so that other scripts can run alongside.
Outcome = namedtuple("Outcome", "output errors seconds megabytes")


def signoff(exit_code, *args):
    """Runs the program, checks its exit code and measures what it cost."""
    with tempfile.TemporaryFile("w+", dir=".") as stderr:
        command = [os.environ["PROGRAM"], *args]
        child = subprocess.Popen(command, stdout=subprocess.PIPE, stderr=stderr, text=True)
        output = child.stdout.read()
        _, status, usage = os.wait4(child.pid, 0)
        stderr.seek(0)
        errors = stderr.read()

    outcome = Outcome(output, errors, usage.ru_utime + usage.ru_stime, usage.ru_maxrss // 1024)
    print(*args, f"took {outcome.seconds:.1f} s and {outcome.megabytes} MB", flush=True)
    actual = os.waitstatus_to_exitcode(status)
    assert actual == exit_code, f"expected exit code {exit_code}, but got {actual}: {errors}"
    return outcome


def failed_check(*options):
    return signoff(1, "check", "run.csv", *options)


def accept(name, *options):
    return signoff(0, "accept", "run.csv", name, *options, "--reason", "Reviewed", "--by", "Ann")


def names_in(outcome):
    """The groups and blocks that a check listed, as `show` and `accept` take them."""
    return re.findall(r"^(?:Group|Origin) (\S*\w):? ", outcome.output, re.MULTILINE)


def cases_shown(outcome):
    """The ids of the cases that `show` listed, in order."""
    return re.findall(r"^Case (.*)", outcome.output, re.MULTILINE)


def chain(first, last):
    """A map of numbered figures, in which each feeds the next."""
    return {f"f{at}": [f"f{at - 1}"] if at > first else [] for at in range(first, last + 1)}


def write_map(feeders):
    """`feeders` has a list for each figure, of those that feed it."""
    with open("figures.csv", "w") as figures:
        print("figure,fed_by,tolerance", file=figures)
        for figure, fed_by in feeders.items():
            print(f"{figure},{' '.join(fed_by)},", file=figures)


def write_run(inputs, figures, rows):
    """The cases are named M0, M1 and so on."""
    with open("run.csv", "w") as run:
        print("case", *inputs, *figures, sep=",", file=run)
        for number, row in enumerate(rows):
            print(f"M{number}", *row, sep=",", file=run)


def start_ledger(feeders):
    """Writes the map, and approves run.csv in a new ledger."""
    write_map(feeders)
    open("approvals.jsonl", "w").close()
    [group] = names_in(failed_check())
    accept(group)
