# Reviews

## 2027-01-08, at 7b97123 (after `--where`)

**No bug was found.** All of this was tried on the built program:

- 42,000 checks on 3,000 random maps and sets of runs, with and without `--where` and `--by-origin`. Where one listed anything, a group or block was shown and accepted. The exit codes, counts, groups, blocks and figures shown agreed with a model written for this review.
- Odd conditions and inputs (`=>`, `!=`, `NaN`, `65.`, huge exponents, `=` in a value, hidden characters), the largest amounts, half cents, and due dates around today in several time zones.
- Files with a byte-order mark, CR LF, repeated columns or ragged rows, and files that were cut short, piped in or reached through a link.
- 30 decisions at once through a link and its target, overlapping narrowed accepts at once, and merged or edited ledgers.
- Up to 100,000 cases of 30 figures, and 3,000 cases of 200 figures.

### For the owner to decide

Each was seen. None breaks a rule, and most look deliberate, but each could hurt a user. The worst is first.

1. **Should accepting a few cases fulfil an expected change?** With a rise in `employer` overdue, `accept --where age=40 --fulfils 1` approved one case and closed it. A later run in which the other two members had no rise at all then passed, without `--where`. The change is only sure to stay in view while the calculator still gives it.
2. **Should a narrowed check exit with 0 when other cases are wrong?** This is also in NOTES.md. Checking both halves isn't enough: when C's age went blank and its tax from 15 to 999, `--where 'age<=64'` and `--where 'age>=65'` both passed. Only the counts, 2 of 4 and 1 of 4, gave it away.
3. **Should "Careful" outlast the group that caused it?** C's tax rose by 21, of which 3 followed from `employer`, and E's rose alone. C's group was warned of tax until E's group was accepted, and then it wasn't. If no case has the second change alone, there's never a warning.
4. **Should a block's id depend on its parts' origins?** `employer:ID` was listed with "Meets fee in 1 case", and without fee in its table. The map was then edited to say that employer feeds fee. The same id was accepted, and approved the new fee, which nobody had signed.
5. **Should a reviewer see the tolerances that `accept` records?** With a tolerance of 500 for fee in the map, the first `check`, `accept` and `history` never mentioned it. A fee that went from 5 to 400 then passed.
6. **Should a merge of two `tolerate` decisions on one figure be refused?** One branch set fee's to 1.00, and another to 5.00. The later line won with no warning, so a move of 4.00 passed or the map was refused, depending on the lines' order.
7. **Should branches be able to merge their expected changes?** If each runs `expect`, even for different figures, both get the number 1. The merged ledger is refused, even by `history` and `withdraw`, until a line is edited by hand. It's also refused if two branches accept different cases with `--where`, and both give `--fulfils 1`.
8. **Is version control enough to guard the ledger?** README.md leaves these edits to it, and each made a failing check pass: raising a recorded tolerance along with the map's, cutting an id to 16 digits and changing an amount, removing an origin from a waiting part, and deleting an overdue `expect` line.
9. **Is the ledger's growth acceptable when many origins meet?** In a 40-year projection (3,000 cases, 200 figures), a rise in each year's contribution gave 40 origins. Signing them all took 3 minutes and 3 GB of memory, and grew the ledger from 15 MB to 1 GB. The next check took 5 s, where one before took 0.5 s.

Also seen: when nearly every case has a group of its own, plain `check` took 2 s for 20,000 cases, 10 s for 50,000 and 41 s for 100,000.
