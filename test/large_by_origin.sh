#!/bin/sh
# Takes the built program, $PROGRAM, through signing off 20,000 cases, one origin at a time.
set -eu
export LC_ALL=C
cases=${CASES:-20000}

# f1 to f4 all feed f5, and from there each figure feeds the next.
awk 'BEGIN {
  print "figure,fed_by,tolerance\nf1,,\nf2,,\nf3,,\nf4,,\nf5,f1 f2 f3 f4,"
  for (f = 6; f <= 30; f++) print "f" f ",f" f - 1 ","
}' > figures.csv

# A case's four lowest bits say which of f1 to f4 rise by $1 dollars, so every mix of them occurs.
calculate() {
  awk -v cases="$cases" -v rise="$1" 'BEGIN {
    printf "case,age"
    for (f = 1; f <= 30; f++) printf ",f%d", f
    for (n = 1; n <= cases; n++) {
      printf "\nM%d,%d", n, 18 + n % 80
      total = 0
      for (f = 1; f <= 30; f++) {
        own = f <= 4 ? rise * (int(n / 2 ^ (f - 1)) % 2) : 0
        total += own
        printf ",%.2f", n * f / 100 + (f <= 4 ? own : total)
      }
    }
  }' > run.csv
}

expect_failed_check() {
  code=0
  "$PROGRAM" check run.csv "$@" > report || code=$?
  [ "$code" = 1 ]
}

block_names() { sed -n 's/^Origin \([^ ]*\) .*/\1/p' report; }

calculate 0
expect_failed_check
"$PROGRAM" accept run.csv "$(sed -n 's/^Group \([0-9a-f]*\):.*/\1/p' report)" --reason New --by Ann

calculate 1
expect_failed_check
grep -F '15 unexplained groups' report
expect_failed_check --by-origin
block_names > left

# Each origin has half of the cases, and approves those that have no later one.
approved=$((cases / 16))
for name in $(cat left); do
  expect_failed_check --by-origin
  block_names | cmp - left
  block_names | sed 1d > left

  [ "$("$PROGRAM" show run.csv "$name" | grep -c '^Case ')" = $((cases / 2)) ]
  "$PROGRAM" accept run.csv "$name" --reason Reviewed --by Ann > confirmation
  tr -d , < confirmation | grep -F ") $approved approved $((cases / 2 - approved)) waiting"
  approved=$((approved * 2))
done

"$PROGRAM" check run.csv --by-origin
"$PROGRAM" history M15 > decisions
[ "$(grep -c 'Accepted origin' decisions)" = 4 ]
grep -Fx '  Waiting for f2 and f3 and f4' decisions
