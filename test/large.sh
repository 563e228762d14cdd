#!/bin/sh
# Takes the built program, $PROGRAM, through a review of 20,000 cases with 30 figures each.
set -eu
export LC_ALL=C
cases=${CASES:-20000}

# Each figure feeds the next.
awk 'BEGIN {
  print "figure,fed_by,tolerance\nf1,,"
  for (f = 2; f <= 30; f++) print "f" f ",f" f - 1 ","
}' > figures.csv

# Adds $1 dollars to f5 and all that follows from age 67, and to f20 and all that follows in plan p0.
calculate() {
  awk -v cases="$cases" -v rise="$1" 'BEGIN {
    printf "case,age,plan,salary"
    for (f = 1; f <= 30; f++) printf ",f%d", f
    for (n = 1; n <= cases; n++) {
      age = 18 + n % 80
      printf "\nM%d,%d,p%d,%d", n, age, n % 7, n * 7919 % 300000
      for (f = 1; f <= 30; f++)
        printf ",%.2f", n * f / 100 + rise * ((f >= 5 && age >= 67) + (f >= 20 && n % 7 == 0))
    }
  }' > run.csv
}

# Prints a sorted line for each amount in a run: the case, the figure and the amount.
amounts_in_run() {
  awk -F, 'NR > 1 { for (f = 1; f <= 30; f++) print $1, "f" f, $(f + 4) }' run.csv | sort
}

# The same for the new amounts that `show` listed.
amounts_shown() {
  tr -d , < shown | awk '$1 == "Case" { id = $2 } $3 == "->" { print id, $1, $4 }' | sort
}

review_and_accept() {
  code=0
  "$PROGRAM" check run.csv > report || code=$?
  [ "$code" = 1 ]
  : > shown
  for group in $(sed -n 's/^Group \([0-9a-f]*\):.*/\1/p' report); do
    "$PROGRAM" show run.csv "$group" >> shown
    "$PROGRAM" accept run.csv "$group" --reason Reviewed --by Ann
  done
  "$PROGRAM" check run.csv

  # The reviewer was shown each amount that has now been approved, once, and no other.
  amounts_in_run > amounts
  comm -13 approved amounts > differences
  amounts_shown | cmp - differences
  mv amounts approved
}

: > approved
calculate 0

# A cent that changes after the review is refused, wherever its case comes in the group.
group=$("$PROGRAM" check run.csv | sed -n 's/^Group \([0-9a-f]*\):.*/\1/p')
sed 1d run.csv | sort -t, -k1,1 > sorted
for id in $(sed -n "1p; $((cases / 2))p; \$p" sorted | cut -d, -f1); do
  awk -F, -v OFS=, -v id="$id" '$1 == id { $NF = sprintf("%.2f", $NF + 0.01) } 1' run.csv > edited.csv
  code=0
  "$PROGRAM" accept edited.csv "$group" --reason Reviewed --by Ann 2> refusal || code=$?
  [ "$code" = 2 ]
  grep -F "this run has no group $group" refusal
  [ ! -e approvals.jsonl ]
done

review_and_accept

calculate 1
review_and_accept
grep -F '2 unexplained groups' report
grep -A2 'begins at f5 ' report | grep -F 'Inputs: age is at least 67 (true of no other case)'
grep -A2 'begins at f20 ' report | grep -F 'age is at most 66; plan is p0 (true of no other case)'
grep -F "may include another group's change to f20" report

"$PROGRAM" history M49 > decisions
[ "$(grep -c Accepted decisions)" = 2 ]

# With all but one of the cases gone, the report names each of the others.
sed 2q run.csv > first_case.csv
code=0
"$PROGRAM" check first_case.csv > report || code=$?
[ "$code" = 1 ]
sed 1,2d run.csv | cut -d, -f1 | sort > missing
sed -n 's/^  //p' report | sort | cmp - missing
