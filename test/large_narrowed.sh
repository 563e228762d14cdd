#!/bin/sh
# Takes the built program, $PROGRAM, through accepting a rise in 20,000 cases, but only up to age 64.
set -eu
export LC_ALL=C
cases=${CASES:-20000}

# Each figure feeds the next.
awk 'BEGIN {
  print "figure,fed_by,tolerance\nf1,,"
  for (f = 2; f <= 30; f++) print "f" f ",f" f - 1 ","
}' > figures.csv

# Adds $1 dollars to every figure up to age 64, and $2 from age 65.
calculate() {
  awk -v cases="$cases" -v young="$1" -v old="$2" 'BEGIN {
    printf "case,age,plan"
    for (f = 1; f <= 30; f++) printf ",f%d", f
    for (n = 1; n <= cases; n++) {
      age = 18 + n % 100
      printf "\nM%d,%d,p%d", n, age, n % 7
      for (f = 1; f <= 30; f++) printf ",%.2f", n * f / 100 + (age <= 64 ? young : old)
    }
  }' > run.csv
}

# Prints the name of the one group or block that a failed check lists.
open_name() {
  code=0
  "$PROGRAM" check run.csv "$@" > report || code=$?
  [ "$code" = 1 ] || exit 1
  sed -n 's/^Group \([0-9a-f]*\):.*/\1/p; s/^Origin \([^ ]*\) .*/\1/p' report
}

calculate 0 0
"$PROGRAM" accept run.csv "$(open_name)" --reason New --by Ann

calculate 1 2
old_group=$(open_name --where 'age>=65')

# The group's cases are accepted for one plan, and the block's for the others.
group=$(open_name --where 'age<=64' --where plan=p0)
"$PROGRAM" accept run.csv "$group" --where 'age<=64' --where plan=p0 --reason Rise --by Ann
block=$(open_name --where 'age<=64' --by-origin)
"$PROGRAM" show run.csv "$block" --where 'age<=64' | sed -n 's/^Case //p' > shown
awk -F, 'NR > 1 && $2 <= 64 && $3 != "p0" { print $1 }' run.csv | sort | cmp - shown
"$PROGRAM" accept run.csv "$block" --where 'age<=64' --reason Rise --by Ann
open_name --where 'age<=64'
young=$((cases * 47 / 100))
[ "$(tr -d , < report)" = "FAILED: $young of $cases cases checked $((cases - young)) other cases unexplained." ]

# Just the older members are left, and their approved amounts are as they were.
[ "$(open_name)" = "$old_group" ]
calculate 1 0
"$PROGRAM" check run.csv
"$PROGRAM" check run.csv --where 'age<=64'
