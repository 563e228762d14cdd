#!/usr/bin/env python3
# Checks the built program's exit codes, and that it reads and writes real files.
import os

from helpers import accept, failed_check, names_in, signoff, write_map, write_run

write_map({"tax": []})
write_run([], ["tax"], [[15], [30]])
report = failed_check()
assert "new cases (2 cases)" in report.output

[group] = names_in(report)
accept(group)
signoff(0, "check", "run.csv")

os.mkdir("elsewhere")
accept(group, "--ledger", "elsewhere/ledger")
signoff(0, "check", "run.csv", "--ledger", "elsewhere/ledger")

assert "no such file or folder" in signoff(2, "check", "missing.csv").errors
assert "usage" in signoff(0, "--help").output
assert "usage" in signoff(0, "check", "--help").output
