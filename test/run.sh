#!/bin/sh
# Tests the output and exit codes of the built program, $PROGRAM. It runs in an empty folder.
set -eu

# Runs a command, saves what it prints in the files out and err, and checks its exit code.
expect_exit() {
  expected_code=$1
  shift
  code=0
  "$@" > out 2> err || code=$?
  if [ "$code" != "$expected_code" ]; then
    echo "$*: expected exit code $expected_code, but got $code: $(cat err)"
    exit 1
  fi
}

expect_text() {
  grep -qF -- "$2" "$1" || { echo "expected '$2' in $1, but got: $(cat "$1")"; exit 1; }
}

printf 'figure,fed_by,tolerance\ntax,,\n' > figures.csv
printf 'case,tax\nA,15\nB,30\n' > run.csv
expect_exit 1 "$PROGRAM" check run.csv
expect_text out 'new cases (2 cases)'

group=$(sed -n 's/^Group \([0-9a-f]*\):.*/\1/p' out)
expect_exit 0 "$PROGRAM" accept run.csv "$group" --reason 'Checked by hand' --by Ann
expect_exit 0 "$PROGRAM" check run.csv

mkdir elsewhere
expect_exit 0 "$PROGRAM" accept run.csv "$group" --reason Again --by Bo --ledger elsewhere/ledger
expect_exit 0 "$PROGRAM" check run.csv --ledger elsewhere/ledger

expect_exit 2 "$PROGRAM" check missing.csv
expect_text err 'no such file or folder'

expect_exit 0 "$PROGRAM" --help
expect_text out usage
