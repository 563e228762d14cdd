#!/usr/bin/env python3
# Runs README.md's examples in order, in a copy of example/, and checks that they print what it shows.
import re
import shlex
import shutil
import subprocess
from pathlib import Path

from helpers import signoff

project = Path(__file__).resolve().parent.parent
shutil.copytree(project / "example", ".", dirs_exist_ok=True)

# An example is an indented line that begins with $, and the indented or blank lines after it.
readme = (project / "README.md").read_text()
examples = re.findall(r"^    \$ (.*)\n((?:    (?!\$ ).*\n|\n)*)", readme, re.MULTILINE)
assert examples

for command, indented in examples:
    shown = re.sub(r"^    ", "", indented, flags=re.MULTILINE).rstrip("\n") + "\n"
    program, *args = shlex.split(command)
    if program == "signoff":
        printed = signoff(1 if "FAILED: " in shown else 0, *args).output
    else:
        printed = subprocess.check_output([program, *args], text=True)

    assert printed == shown, f"{command} printed:\n{printed}"
