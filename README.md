# signoff

Keeps the approved results for a pension calculator's made-up cases. It sorts each new run's differences into groups, by the figure where they begin, so that reviewers can explain and accept each group separately.

## Try it

    stet build -o tmp/signoff
    cp -r example tmp/demo && PATH="$PWD/tmp:$PATH" && cd tmp/demo

    signoff check before.csv
    signoff accept before.csv 85212ea849a76926fcc32fa3d6f834c2 --by Ann --reason "Matches the actuary's workbook"
    signoff expect employer_contribution --due 2025-07-01 --by Ann --reason "Guarantee rises to 12%"
    signoff check after.csv

The last command prints:

    Group 1f3a5ab7933ac8830f20e1cca1adf60f: begins at employer_contribution (5 cases)
      Cases: M01, M02, M03, M04, M05
      Inputs: account is accumulation (true of no other case)
      employer_contribution  5 cases  moved +225.00 to +660.00
      contributions_tax      5 cases  moved +33.75 to +99.00
      earnings               5 cases  moved +6.22 to +18.23
      closing_balance        5 cases  moved +197.47 to +579.23
      If this is "Guarantee rises to 12%", accept it with --fulfils 1

    Group 934606dd974083b4300581a520e8de87: begins at minimum_drawdown (3 cases)
      Cases: M09, M10, M11
      Inputs: account is pension; age is at least 65; age is at most 74; salary is blank (true of no other case)
      minimum_drawdown  3 cases  moved -6,550.00 to -970.00
      earnings          3 cases  moved +31.52 to +212.88
      closing_balance   3 cases  moved +1,001.52 to +6,762.88

    Overdue: expected change 1, to employer_contribution, due 2025-07-01
      Ann: Guarantee rises to 12%

    FAILED: 12 cases checked, 2 unexplained groups, 1 overdue change.

Look at the first group and accept it. The next check shows only the second, which is a bug in the calculator.

    signoff show after.csv 1f3a5ab7933ac8830f20e1cca1adf60f
    signoff accept after.csv 1f3a5ab7933ac8830f20e1cca1adf60f --fulfils 1 --by Bo --reason "12% of salary"
    signoff check after.csv
    signoff history M01

## Commands

| Command | What it does |
|-|-|
| `check RUN [--by-origin]` | Lists missing cases, unexplained groups or origins, and overdue changes |
| `show RUN GROUP`, `show RUN ORIGIN:ID` | Lists every case, input and amount in a group, or in an origin's block |
| `accept RUN GROUP --reason TEXT [--fulfils N]` | Approves that group, and can close an expected change |
| `accept RUN ORIGIN:ID --reason TEXT [--fulfils N]` | Signs a block's parts for that origin, and approves those that need no other signature |
| `expect FIGURE --due DATE --reason TEXT` | Records that a figure should change by a date |
| `withdraw N --reason TEXT` | Stops expecting a change |
| `tolerate FIGURE --reason TEXT` | Records the map's tolerance for a figure, wider or narrower, and approves no amount |
| `history [CASE]` | Lists the decisions and the open expected changes, or one case's approvals |

`check`, `show` and `accept` also take `--where CONDITION`, to review only some of the cases.

The exit code is 1 if `check` finds anything, 2 if a file or a request is refused, and otherwise 0. If its output can't be written, a command may end with 101 or 141 even though its decision was saved, so look at `history`. A decision is recorded under `--by NAME`, or else `$USER`.

Two slips aren't caught, so take care:

- **Accepting a new case is for good,** even a mistyped one, such as `7` for `007`. No command retires a case, so every later run that lacks it fails.
- **A mistyped `--ledger` starts a new ledger,** as does working in another folder without it. The decision is saved there with no warning, and the real ledger never gets it.

A group's id is a digest of its cases, inputs and amounts. If any of those change after the review, `accept` refuses the old id.

Only a case with unchanged inputs can fulfil an expected change, so `--fulfils` is refused for new cases and changed inputs. If only such cases show the change, accept them without it, and then `withdraw` the change.

## One origin at a time

Whoever accepts a group that "begins at fee and tax" vouches for both changes. `check RUN --by-origin` replaces the "begins at" groups with a block for each origin, so that each can have its own decision. New cases and changed inputs keep their groups.

    Origin fee:5c97b14fc404ed9f0b8e95d629ca0a4c (2 cases)
      Cases: B, C
      Inputs: insured is yes (true of no other case)
      fee      2 cases  moved +1.00
      balance   1 case  moved -1.00
      balance   1 case  shared, moved -4.00
      Meets tax in 1 case

A *part* is one case's inputs and amounts, old and new, in one "begins at" group. A block has its origin's parts that aren't yet signed for it, and the id that a group of them would have. Its table gives only the amounts that the origin reaches, through figures that are beyond their tolerances, and says "shared" if another origin reaches them too. `show` lists the parts in full.

`accept RUN fee:ID` signs each of those parts for fee. A part whose origins are now all signed is approved whole, as C is here. B waits for tax: none of its amounts is approved, it still fails the run, and it doesn't count for `--fulfils`. Plain `check` then says `Signed for fee in 1 case` under B's group, which can still be accepted whole, and `history B` says `Waiting for tax`. One reviewer may sign for several origins.

A signature counts only in a run that gives exactly the same part. It ends for good once any of the part's figures, or other inputs, are approved for that case. If a merge of ledgers or a new map leaves an open part with every origin signed, it's listed under the first by name, and accepting that approves it.

## Only some of the cases

`--where CONDITION` narrows a review to the cases whose inputs in the run meet it. Repeat it to ask for several at once, and put `>=` and `<=` in quotes, so that the shell leaves them alone.

    signoff check after.csv --where account=accumulation --where 'age<=64'

- `account=pension` compares text, and `salary=` means blank.
- `age>=65` and `age<=64` compare numbers. An input that's blank or isn't a number meets neither.
- The input's name ends at the first `=`, `>=` or `<=`. Spaces around the name and the value don't count.

Groups and blocks then hold only the chosen cases, and have the ids and the order that those alone would give. Give `show` and `accept` the same conditions. What's left of the larger group stays open, and the ledger doesn't record the conditions. "Inputs" and "Careful" still go by the whole run.

The last line gives both counts, but the verdict is on the whole run. If there's nothing to list, and plain `check` would put another case in a group, it prints only a line such as `FAILED: 2 of 5 cases checked, 3 other cases unexplained.` A missing case or an overdue change is listed, and fails the check, whatever the conditions.

A condition is refused if it has none of these forms, has a bound that isn't a number, or names an input that no case in the run has a value for. So are conditions that choose no case.

## Tolerances

A difference within its tolerance passes nothing on, so a run is reviewed just as if that amount hadn't moved.

`accept` also records the map's tolerance, even zero, for each figure that has none on record. From then on `check`, `show` and `accept` refuse a map with a wider one, until a reviewer approves it with `tolerate`. A narrower one applies at once and leaves the record alone, as does dropping the figure from the map.

A figure with none on record goes by the map. That's every figure in an older ledger, until its next `accept`, or a `tolerate` of that figure.

## Files

- **The map,** figures.csv or `--figures PATH`, has the columns `figure`, `fed_by` (other figures, separated by spaces) and `tolerance` (in dollars, and zero if it's blank).
- **A run** is a CSV file with a column named `case` for the ids, and a column for each figure, in dollars. Every other column is an input.
- **The ledger,** approvals.jsonl or `--ledger PATH`, gets a line for each decision. Keep it and the map in version control.

Every command refuses a ledger in which an approval's or a signature's cases, inputs or amounts aren't those of its id, and names the line. These are left to version control:

- Approvals with the early ids of 16 digits, which aren't checked against their ids.
- All other fields, such as the reviewer, the reason, the date, the recorded tolerances, the origin that was signed, and the origins that a part has or waits for.
- A removed line, unless a later one depends on it.
- A forger who makes a new id, or cuts one down to 16 digits.

Each command reads the whole ledger, so it slows as that grows. With 20,000 cases of 30 figures and three large approvals, a check took half a second and 200 MB. An origin's decision saves its parts whole, so a part is saved once for each of its origins.

## What's proved and what's tested

The rules below are proved for runs and ledgers of any size. They all rely on these jobs, which are only tested:

- **Reading the input.** That's reading the command line and CSV files, rounding to cents, finding the local date, and not refusing a good file.
- **Passing on what you typed.** It's proved that `check` gets your arguments. It's only tested that the other commands do, as when `accept` gets your id and your `--where` conditions.
- **Finding origins.** This decides which group a difference is in, and so which signatures it needs.
- **Choosing cases.** That's reading a `--where` condition, and comparing an input with it.

With `--where`, the rules about groups and blocks speak only of the chosen cases.

- **The verdict.** A check that isn't refused exits with 0 exactly when no approved case is missing, every case has its approved inputs, every amount is within its tolerance of the approved one, and no open expected change is past its date. Neither `--by-origin` nor `--where` makes any difference to that.
- **The files.** When `--figures` or `--ledger` names a file, no command uses another map or ledger. The default names are only tested.
- **Tolerances.** `check`, `show` and `accept` never go by a tolerance that's wider than the recorded one. If a figure has none on record, `accept` records the map's. Only `tolerate` changes a recorded one, and it sets it to the map's.
- **The report** names every missing case, has a heading for every group and overdue change, and rightly ends with PASSED or FAILED. With `--by-origin`, each block has a heading in place of the "begins at" groups, with the id and the number of cases that `show` and `accept` find, and every part of those groups is in a block, whole. The wording, the counts, the summaries of amounts and the quoting of unusual ids are only tested.
- **Groups.** Each amount that's beyond its tolerance is in exactly one group, with its approved value and its new one. No smaller difference is in any. A case that's new or has other inputs is in exactly one group too.
- **A group's id** is made from every case, input and amount in the group, old and new. It has 128 bits of SHA-256, and we assume that two different groups don't get the same ones.
- **`show`** prints a section for every case in the group or block that's named. That a section has all of its case's inputs and amounts is only tested.
- **Accepting a group** approves the run's inputs and amounts for just that group, and moves no other approved amount. The group is looked up against the latest ledger. That the other groups keep their origins and ids is only tested.
- **Accepting an origin** signs just the block that's named, also against the latest ledger. It approves a part's amounts, as the run gives them, only if all of the part's other origins have signed that very part. The map that `accept` is given decides what those origins are. The other origins' blocks gain no part and lose none, so long as the open parts keep their groups. That they keep them is only tested.
- **`--where`.** No condition is dropped or added. Accepting approves or signs nothing for a case that wasn't chosen, and each unexplained difference of a chosen case is in a group. An input that's blank or isn't a number meets no bound. Conditions that choose no case are refused, and the other refusals are only tested.
- **A signature** comes only from its own origin's decision on that very part. It ends when one of the part's figures, or other inputs, are approved for that case. After that the part has to be signed again.
- **Approved results** change only by accepting a group or an origin, and no decision forgets a case. An approval of other inputs for a case is refused if any of the case's approved amounts has changed since the review. That doesn't cover an early ledger's lines, which have no `approved_amounts`.
- **An expected change** stays open, with its date, until a decision withdraws or fulfils it. To fulfil it, a new decision has to name it and approve a change to its figure in a case with unchanged inputs, but one case is enough. A line that's already in the ledger may do so through changed inputs. That `expect` and `withdraw` record what was asked for is only tested.
- **Saving a decision** keeps all that the ledger had, and adds a line that reads back as that decision. It isn't confirmed until it's saved.
- **Reading the ledger** applies every line once, in order, or refuses the file. It's refused if a decision's cases, inputs or amounts aren't those that its id was made from, except in a group's approval with an early, 16-digit id. "Files" above lists the edits that aren't caught. That a refusal names the line is only tested.

Also only tested:

- Origins, the "Careful" warnings and the groups that are left after an approval are compared with a plain model on generated maps and runs.
- So are the blocks' order, the amounts that their tables count as their own or as shared, the origins that they meet and their warnings. Hints, "Signed for" and merges of signatures are tried on examples.
- Narrowed reviews, their warnings, their counts of other cases and their decisions are compared with that model too, and their ids and order with those of a run of just the chosen cases.
- A generated run has to give the same reports, and need the same signatures, when its tolerated amounts are put back.
- A group's description is read back and applied to generated cases. It has to be true of each case in the group, and give the right count of others.
- What `show` prints for a generated case is read back, and has to give its id and its old and new inputs and amounts.
- Stale ids, the amounts that `show` lists, the list of missing cases, signing four origins in turn and accepting with `--where` are also tried on 20,000 cases, with the built program.
- Memory is measured on runs with up to 200 separate origins in each case, and has to stay under 2 GB. `check --by-origin` is timed against plain `check` on projections with up to 120 origins in a part.
- `history`, two reviewers who decide at once, and a crash, power cut or disk failure during `accept`.

Checked whenever the ledger is read: each decision has a reviewer and a reason, each approval starts from the amounts that the earlier ones left, and the signatures that it relied on still stand. That catches a merge of two branches that changed the same approved amount. It doesn't catch two that ran `tolerate` on the same figure, where the later line wins without a warning.
