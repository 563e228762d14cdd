# Reviews

Both bugs below have been fixed, and the owner has settled all 15 questions. The rules changed for 2, 10 and 12, and the rest stay as built.

## 2027-01-08, at 7b97123 (after `--where`)

**No bug was found.** All of this was tried on the built program:

- 42,000 checks on 3,000 random maps and sets of runs, with and without `--where` and `--by-origin`. Where one listed anything, a group or block was shown and accepted. The exit codes, counts, groups, blocks and figures shown agreed with a model written for this review.
- Odd conditions and inputs (`=>`, `!=`, `NaN`, `65.`, huge exponents, `=` in a value, hidden characters), the largest amounts, half cents, and due dates around today in several time zones.
- Files with a byte-order mark, CR LF, repeated columns or ragged rows, and files that were cut short, piped in or reached through a link.
- 30 decisions at once through a link and its target, overlapping narrowed accepts at once, and merged or edited ledgers.
- Up to 100,000 cases of 30 figures, and 3,000 cases of 200 figures.

### For the owner to decide

Each was seen. None breaks a rule, and most look deliberate, but each could hurt a user. The worst is first.

1. **Should accepting a few cases fulfil an expected change?** With a rise in `employer` overdue, `accept --where age=40 --fulfils 1` approved one case and closed it. A later run in which the other two members had no rise at all then passed, without `--where`. The change is only sure to stay in view while the calculator still gives it.
2. **Should a narrowed check exit with 0 when other cases are wrong?** This is also in NOTES.md. Checking both halves isn't enough: when C's age went blank and its tax from 15 to 999, `--where 'age<=64'` and `--where 'age>=65'` both passed. Only the counts, 2 of 4 and 1 of 4, gave it away.
3. **Should "Careful" outlast the group that caused it?** C's tax rose by 21, of which 3 followed from `employer`, and E's rose alone. C's group was warned of tax until E's group was accepted, and then it wasn't. If no case has the second change alone, there's never a warning.
4. **Should a block's id depend on its parts' origins?** `employer:ID` was listed with "Meets fee in 1 case", and without fee in its table. The map was then edited to say that employer feeds fee. The same id was accepted, and approved the new fee, which nobody had signed.
5. **Should a reviewer see the tolerances that `accept` records?** With a tolerance of 500 for fee in the map, the first `check`, `accept` and `history` never mentioned it. A fee that went from 5 to 400 then passed.
6. **Should a merge of two `tolerate` decisions on one figure be refused?** One branch set fee's to 1.00, and another to 5.00. The later line won with no warning, so a move of 4.00 passed or the map was refused, depending on the lines' order.
7. **Should branches be able to merge their expected changes?** If each runs `expect`, even for different figures, both get the number 1. The merged ledger is refused, even by `history` and `withdraw`, until a line is edited by hand. It's also refused if two branches accept different cases with `--where`, and both give `--fulfils 1`.
8. **Is version control enough to guard the ledger?** README.md leaves these edits to it, and each made a failing check pass: raising a recorded tolerance along with the map's, cutting an id to 16 digits and changing an amount, removing an origin from a waiting part, and deleting an overdue `expect` line.
9. **Is the ledger's growth acceptable when many origins meet?** In a 40-year projection (3,000 cases, 200 figures), a rise in each year's contribution gave 40 origins. Signing them all took 3 minutes and 3 GB of memory, and grew the ledger from 15 MB to 1 GB. The next check took 5 s, where one before took 0.5 s.

Also seen: when nearly every case has a group of its own, plain `check` took 2 s for 20,000 cases, 10 s for 50,000 and 41 s for 100,000.

## 2027-01-08, at eab6083 (where the first review didn't look)

**No wrong answer or lost data was found, but there are two bugs of cost on wide runs.** All of this was tried on the built program:

- 1,500 random histories of 80 steps, with 43,000 accepts, in which runs went back and forth and the map's feeders, figures and tolerances were edited. The tables, "Inputs", "Careful", "Meets", "Signed for", hints, `--fulfils`, `show` and `history` agreed with a new model.
- 200 ledgers that five earlier versions, from aa7265f on, wrote in turn. Today's program gave the same groups, verdicts and `history`.
- 100,000 amounts as floats are printed, odd headers in the map, and slips on the command line, such as a missing value or a `--ledger` that's a folder or the run.
- 24 kills during a save, a limit on the file's size, and a ledger that was added to, rewritten or replaced during an `accept`.
- Runs with up to 40 inputs, and up to 2,400 figures.

### Bugs

1. **Many separate origins in each case take gigabytes, and up to a minute.**
   - *Input:* 5,000 cases with 40 inputs of one or two digits, and 200 figures that don't feed one another. Approve every amount at 100, and then check a run (4.5 MB) in which each is 101, as after a change to a rate that they all use.
   - *Right:* 200 groups, in seconds and in a laptop's memory. The same differences take 2 s and 0.7 GB if the map says that one figure feeds the rest. A Python script made the same 200 ids in 4 s and 0.2 GB.
   - *Seen:* the right groups, but `check` took 35 s and **19 GB**, and `check --by-origin` took 67 s. `show` or `accept` of just one took 30 s and 19 GB, and there are 200 to review. At README.md's size of 20,000 cases and 30 figures, with 20 inputs, `check` took 6.7 GB. No run was tried that would exhaust the machine's 24 GB.
2. **`check --by-origin` takes minutes on a monthly projection.**
   - *Input:* 3,000 cases, each with a contribution, tax, earnings and balance for each of 240 months (23 MB). A contribution feeds its tax, the last balance feeds the earnings, and all four feed the next balance. Approve it with a guarantee of 11.5%, and then check it at 12%.
   - *Right:* 240 blocks, in seconds. Plain `check` takes 7 s, and all 240 blocks have the same parts and the same id.
   - *Seen:* 240 blocks, after **370 s**. With 120 months it took 94 s, against 3 s for plain `check`. This is before anything is signed, so it isn't the ledger's growth in question 9.

### For the owner to decide

These follow the nine above. Each was seen, and follows the rules as they're written, but could hurt a user. The worst is first.

10. **Should one tolerated cent let an origin approve another's change?** In the map, employer feeds tax, tax feeds rebate, and employer and rebate feed total. Employer rose by 20, and a bug raised rebate by 900. The block `employer:ID` said "Meets rebate", and left rebate out of its table. In a rerun, tax was also off by a tolerated 0.01. The same id was accepted with that run, and approved the rebate, which nobody had signed. The first run then passed too. This is question 4 with no edit to the map. In a plain `check`, such a cent also puts the bug in employer's group, with no "Careful" and with tax not shown.
11. **Should `expect` start a new ledger without saying so?** With `--ledger aprovals.jsonl`, or from a subfolder with only `--figures`, it printed "Expected change 1" for a date that had passed. The real ledger never got it, and `check` passed.
12. **Should a change of inputs fulfil an expected change?** With "Guarantee rises to 12%" overdue, one case's salary was edited, and the calculator was left at 11.5%. The report offered `--fulfils 1` for that group. Accepting it closed the change, and the run passed.
13. **Should `accept` take new cases while approved ones are missing?** A run had `7` for the id `007`, as a spreadsheet would save it. `check` listed the missing case, but `accept` took the new one with no warning. Both the faulty run and the mended one then failed for a missing case, and no command undoes that.
14. **Should a new input column stop changes from being accepted separately?** A run that added `state`, and changed the unrelated fee and tax, gave one group for all three, even with `--by-origin`.
15. **Should a figure that's left out of the map be taken for an input?** A new `levy` column gave the group "inputs changed (levy)", and `check` printed none of its amounts.
