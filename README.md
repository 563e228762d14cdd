# signoff

A pension fund reruns thousands of made-up member cases whenever its calculator changes, and someone has to explain every amount that moved. `signoff` compares each run with the results that reviewers have approved. It sorts the differences into groups by the figure where they begin, so that an intended change can be accepted while a bug beside it keeps failing.

## Review a run

Build the program, and work in a copy of the example folder. The examples on this page follow one another.

    stet build -o tmp/signoff
    cp -r example tmp/demo && PATH="$PWD/tmp:$PATH" && cd tmp/demo

The *map* lists the figures that the calculator works out. For each, it gives the figures that feed it and a *tolerance*, which is how many dollars it may move without a review. A blank tolerance is zero.

    $ cat figures.csv
    figure,fed_by,tolerance
    employer_contribution,,
    contributions_tax,employer_contribution,
    minimum_drawdown,,
    admin_fee,,
    earnings,employer_contribution contributions_tax minimum_drawdown,0.02
    closing_balance,employer_contribution contributions_tax minimum_drawdown admin_fee earnings,0.02

A *run* is the calculator's output, with a row for each case. It has a column named `case` for the ids, and a column for each figure, in dollars. Every other column is an *input*.

    $ head -n 3 before.csv
    case,account,age,salary,opening_balance,employer_contribution,contributions_tax,minimum_drawdown,admin_fee,earnings,closing_balance
    M01,accumulation,24,58000,4200,6670.00,1000.50,,56.20,457.26,10270.56
    M02,accumulation,31,91000,64000,10465.00,1569.75,,116.00,4449.10,77228.35

Nothing has been approved yet, so the first check puts every case in one group. Accept the group by its id. Each decision adds a line to the *ledger*, approvals.jsonl, which belongs in version control along with the map.

    $ signoff check before.csv
    Group 85212ea849a76926fcc32fa3d6f834c2: new cases (12 cases)
      Cases: M01, M02, M03, M04, M05, M06, M07, M08 and 4 more
      Inputs: any (this is every case)
      employer_contribution  12 cases  new, 0.00 to 15,180.00
      contributions_tax      12 cases  new, 0.00 to 2,277.00
      minimum_drawdown        5 cases  new, 4,850.00 to 32,750.00
      admin_fee              12 cases  new, 56.20 to 402.00
      earnings               12 cases  new, 331.50 to 41,510.62
      closing_balance        12 cases  new, 5,374.40 to 663,358.62

    FAILED: 12 cases checked, 1 unexplained group.

    $ signoff accept before.csv 85212ea849a76926fcc32fa3d6f834c2 --by Ann --reason "Matches the actuary's workbook"
    Accepted group 85212ea849a76926fcc32fa3d6f834c2: new cases (12 cases)

The employer's contribution is meant to rise, so record that as an *expected change*. This approves nothing, but once its date has passed, every run fails until the change is fulfilled or withdrawn. Then check the new calculator's run.

    $ signoff expect employer_contribution --due 2025-07-01 --by Ann --reason "Guarantee rises to 12%"
    Expected change 1, to employer_contribution, due 2025-07-01

    $ signoff check after.csv
    Group 1f3a5ab7933ac8830f20e1cca1adf60f: begins at employer_contribution (5 cases)
      Cases: M01, M02, M03, M04, M05
      Inputs: account is accumulation (true of no other case)
      employer_contribution  5 cases  moved +225.00 to +660.00
      contributions_tax      5 cases  moved +33.75 to +99.00
      earnings               5 cases  moved +6.22 to +18.23
      closing_balance        5 cases  moved +197.47 to +579.23
      If this is "Guarantee rises to 12%", accept it with --fulfils 1

    Group 934606dd974083b4300581a520e8de87: begins at minimum_drawdown (3 cases)
      Cases: M09, M10, M11
      Inputs: account is pension; age is at least 65; age is at most 74; salary is blank (true of no other case)
      minimum_drawdown  3 cases  moved -6,550.00 to -970.00
      earnings          3 cases  moved +31.52 to +212.88
      closing_balance   3 cases  moved +1,001.52 to +6,762.88

    Overdue: expected change 1, to employer_contribution, due 2025-07-01
      Ann: Guarantee rises to 12%

    FAILED: 12 cases checked, 2 unexplained groups, 1 overdue change.

An *origin* is a figure where a difference begins: it has moved beyond its tolerance, and none of the figures that feed it has. Here the origins are `employer_contribution` and `minimum_drawdown`, and the other amounts moved as a result. A difference within its tolerance isn't shown or approved, and passes nothing on.

The first group is the intended rise, so accept it. The second is a bug in the calculator, and it's all that later checks show.

    $ signoff accept after.csv 1f3a5ab7933ac8830f20e1cca1adf60f --fulfils 1 --by Bo --reason "12% of salary"
    Accepted group 1f3a5ab7933ac8830f20e1cca1adf60f: begins at employer_contribution (5 cases), fulfilling expected change 1

A group's id is made from its cases, inputs and amounts. If any of those change after the review, `accept` refuses the old id. New cases make a group of their own, and so do cases whose inputs changed.

## Review only some of the cases

`--where` narrows `check`, `show` and `accept` to the cases whose inputs meet every condition that you give. Give all three commands the same conditions, since the ids are made from just the chosen cases. The rest of the group stays open, and the ledger doesn't record the conditions.

    $ signoff check after.csv --where account=pension --where 'age>=72'
    Group 2cbca2b262f0b260db6cc234fb73ebf8: begins at minimum_drawdown (1 case)
      Cases: M11
      Inputs: account is pension; age is 74; salary is blank; opening_balance is 97000 (true of no other case)
      minimum_drawdown  1 case  moved -970.00
      earnings          1 case  moved +31.52
      closing_balance   1 case  moved +1,001.52

    FAILED: 2 of 12 cases checked, 1 unexplained group.

    $ signoff show after.csv 2cbca2b262f0b260db6cc234fb73ebf8 --where account=pension --where 'age>=72'
    Group 2cbca2b262f0b260db6cc234fb73ebf8: begins at minimum_drawdown (1 case)

    Case M11
      Inputs: account pension; age 74; opening_balance 97000
      minimum_drawdown   4,850.00  ->   3,880.00    -970.00
      earnings           6,147.38  ->   6,178.90     +31.52
      closing_balance   98,148.38  ->  99,149.90  +1,001.52

- `account=pension` compares text, and `salary=` asks for a blank.
- `age>=72` and `age<=64` compare numbers, and need quotes in a shell. An input that's blank or isn't a number meets neither.
- The input's name ends at the first `=`, `>=` or `<=`. Spaces around the name and the value don't count.
- A condition is refused if it has none of these forms, has a bound that isn't a number, or names an input that no case has a value for. So are conditions that choose no case.

The verdict is still on the whole run, and so are the "Inputs" and "Careful" lines. Missing cases and overdue changes are always listed. If there's nothing to list, the last line says how many other cases are unexplained.

## Sign off one origin at a time

In later.csv the bug has been fixed, but the tax and the fee have both changed. In M04 their effects meet in the closing balance, so a plain check puts that case in a group that "begins at admin_fee and contributions_tax", and whoever accepts it vouches for both. `--by-origin` lists a *block* for each origin in place of the "begins at" groups, so that each can have its own decision.

    $ signoff check later.csv --by-origin
    Origin contributions_tax:eb41742d46adbe56893deeae19c7b584 (5 cases)
      Cases: M01, M02, M03, M04, M05
      Inputs: account is accumulation (true of no other case)
      contributions_tax  5 cases  moved +54.00 to +158.40
      earnings           5 cases  moved -5.15 to -1.76
      closing_balance    4 cases  moved -163.55 to -55.76
      closing_balance     1 case  shared, moved -104.16
      Meets admin_fee in 1 case

    Origin admin_fee:c245651dbac3a1c7f431b85ace2481c7 (4 cases)
      Cases: M04, M08, M09, M10
      Inputs: opening_balance is at least 305000 (true of no other case)
      admin_fee        4 cases  moved +10.00
      closing_balance  3 cases  moved -10.00
      closing_balance   1 case  shared, moved -104.16
      Meets contributions_tax in 1 case

    FAILED: 12 cases checked, 2 unexplained origins.

A block's table has only the amounts that its origin reaches, and says "shared" where another origin reaches them too. A *part* is one case's inputs and amounts in one "begins at" group. Accepting a block signs each of its parts for that origin, and a part is approved once all of its origins have been signed. So M04 waits for the second decision here, and fails the run until then.

    $ signoff accept later.csv admin_fee:c245651dbac3a1c7f431b85ace2481c7 --by Cy --reason "Large accounts pay more"
    Accepted origin admin_fee:c245651dbac3a1c7f431b85ace2481c7 (4 cases), 3 approved, 1 waiting

    $ signoff accept later.csv contributions_tax:eb41742d46adbe56893deeae19c7b584 --by Bo --reason "Tax is now 16%"
    Accepted origin contributions_tax:eb41742d46adbe56893deeae19c7b584 (5 cases), 5 approved, 0 waiting

    $ signoff check later.csv
    PASSED: 12 cases checked, nothing to explain.

One reviewer may sign for several origins, and a group with a waiting part can still be accepted whole. A signature counts only in a run that gives exactly the same part. It ends for good once any of the part's figures, or other inputs, are approved for that case. If a merge or a new map leaves an open part with every origin signed, it's listed under the first of them by name, and accepting that approves it.

## Commands

| Command | What it does |
|-|-|
| `check RUN [--by-origin]` | Lists missing cases, unexplained groups or blocks, and overdue changes |
| `show RUN NAME` | Lists every case, input and amount in a group or a block |
| `accept RUN NAME --reason TEXT [--fulfils N]` | Approves a group or signs a block, and can fulfil an expected change |
| `expect FIGURE --due DATE --reason TEXT` | Records that a figure should change by a date |
| `withdraw N --reason TEXT` | Stops expecting a change |
| `tolerate FIGURE --reason TEXT` | Records the map's tolerance for a figure, and approves no amount |
| `history [CASE]` | Lists the decisions and the open expected changes, or one case's approvals |

`NAME` is a group's id, or a block's `ORIGIN:ID`. `--figures PATH` and `--ledger PATH` name another map or ledger. A decision is recorded under `--by`, or else `$USER`. The exit code is 1 if `check` finds anything, 2 if a file or a request is refused, and otherwise 0, as it is for `--help`.

Reviews go by the map's tolerances. `accept` records them, even a zero, for the figures that have none on record. From then on, a map with a wider one is refused until a reviewer approves it with `tolerate`. A narrower one applies at once and leaves the record alone, as does dropping the figure from the map.

`--fulfils` needs a case with unchanged inputs. If only new cases or changed inputs show the change, or you forgot the option, accept them and then `withdraw` the change.

## Limits that could hurt you

**A change can hide.**

- A second change to a figure can't be told from the effect of a feeder that moved. The report says "Careful" only while that figure is the origin of another open group. The warning goes once that group is accepted, and it never comes if no case has the second change alone.
- A block's id doesn't cover the map. If the map is edited between `check` and `accept` so that one origin feeds another, the same id approves the second origin's change, which nobody signed.
- No report shows the tolerances that `accept` records. If the map has a wide one by mistake, large moves pass from then on, so read the map before you first accept a figure.
- One case is enough to fulfil an expected change, even under `--where`. Nothing then checks that the other cases ever get it.
- A new input column changes the inputs of every case that has a value in it. Such a case is accepted whole, even with `--by-origin`, so add the column in a run that changes nothing else.
- A figure that's left out of the map is taken for an input, and `check` doesn't sum up its amounts.

**Some slips aren't caught.**

- Accepting a new case is for good, even a mistyped one, such as `7` for `007`. No command retires a case, so every later run that lacks it fails.
- A mistyped `--ledger` starts a new ledger with no warning, as does working in another folder. The real ledger never gets that decision.
- If its output can't be written, a command may exit with 101 or 141 even though its decision was saved, so look at `history`.

**The ledger relies on version control.**

- If two branches each run `expect`, both changes get the same number. Every command refuses the merged ledger until a line is edited by hand. That also happens if both branches fulfil the same change, or change the same approved amount.
- If two branches each run `tolerate` on one figure, the later line wins with no warning.
- An edit to a decision's cases, inputs or amounts is refused, unless its id is made afresh or has 16 digits, as in the earliest ledgers. Other edits aren't checked, such as to a reason, a tolerance or a part's origins. Nor is a removed line, unless a later one depends on it.
- Every command reads the whole ledger, and a part is saved once for each of its origins. Signing 40 origins that met in each of 3,000 cases grew one ledger from 15 MB to 1 GB, and took 3 GB of memory.

## What's proved and what's only tested

These rules are proved for runs and ledgers of any size:

- **The verdict.** A check that isn't refused exits with 0 exactly when no approved case is missing, every case has its approved inputs, every amount is within its tolerance, and no expected change is overdue.
- **Tolerances.** No review goes by a tolerance that's wider than the recorded one, and only `tolerate` changes a recorded one.
- **Groups.** In the chosen cases, each amount that's beyond its tolerance is in exactly one group, and no smaller difference is in any.
- **The report.** It names every missing case and overdue change, and has a heading for every group, or for the blocks that hold all of its parts.
- **Ids.** An id is made from every case, input and amount in its group or block. We assume that two different ones never share its 128 bits of SHA-256.
- **Accepting.** Accepting a group approves the run's amounts for just that group. Accepting an origin approves a part only if its other origins have signed that very part. Neither touches a case that wasn't chosen.
- **Expected changes.** One stays open until a decision withdraws or fulfils it. A new decision fulfils it only by approving a change to its figure in a case with unchanged inputs.
- **The ledger.** A decision is added after all the earlier ones, and isn't confirmed until it's saved. Reading applies every line once, in order, or refuses the file.

The proofs rely on these jobs, which are only tested:

- Reading the command line, the CSV files and the `--where` conditions, rounding to cents, and finding today's date.
- Passing your arguments on to any command other than `check`.
- Finding origins, which decides which group a difference is in and whose signatures it needs.

The report's tables, counts, descriptions, warnings and hints are only tested too. So are the details that `show` and `history` print, and that accepting one group or origin leaves the others' ids alone. Tests also cover reviewers who decide at once, crashes during a save, and time and memory on large runs. Each time that the ledger is read, it's checked that every approval follows from the earlier ones.

To run the proofs, use `stet prove --thorough`. To run the tests, use `stet test --thorough --scripts`, whose scripts in test/ need python3. One of them runs the examples on this page.
