# Notes

## Open questions
- Does "whatever its options" in rule 1 take in `--help`? It's read as not: `check --help` checks nothing, prints its usage and exits with 0, like every command's.

## Rules that must always hold
1. A run passes only if every case in it has been approved with those very inputs, and every amount is within its tolerance of the approved one. `check` exits with 0 only if the whole run is approved, whatever its options.
2. A missing case is always a failure, and nothing that a reviewer does makes it go away, not even `--where`. No case is ever retired.
3. An approval covers only the exact cases and amounts that were reviewed.
4. Small differences are measured in whole cents against the approved amount, so they can't add up unnoticed.
5. Every difference (with `--where`, every one of a chosen case) is in exactly one group, and accepting one group leaves the others as they were.
6. An expected change that's past its date fails every run, whatever the conditions, until a reviewer deals with it.
7. Every decision has a reason, and no decision is ever lost or rewritten.
8. No run passes by a tolerance wider than the one on record, and only `tolerate` changes a recorded one.
9. A signature, or an approval with a 32-digit id, counts only for the cases, inputs and amounts that its id was made from.
10. Accepting an origin approves an amount only when every origin of its part has been signed for exactly that part. A part is one case's inputs and amounts, old and new, in a "begins at" group with unchanged inputs.
11. Accepting one origin leaves every other origin's cases and id as they were.
12. `check --by-origin` leaves no unexplained case out, and passes only when plain `check` does, given the same conditions.
13. Accepting with `--where` approves or signs nothing for a case that wasn't chosen.
14. A tolerated difference never changes whose signatures an amount needs.
15. No new decision fulfils an expected change through a case whose inputs changed.

## Other rules
- A difference begins at a figure that's beyond its tolerance, when none of its feeders is. A difference within its tolerance passes nothing on: origins, groups, blocks, tables and warnings are as if that amount hadn't moved.
- A case's origins share a group if their effects meet in an amount that needs review. Otherwise the case is in a group for each.
- A second change to a figure whose feeder is beyond its tolerance can't be told from a knock-on effect. The report warns of it if that figure is the origin of another group.
- A group of new cases or changed inputs also gets that warning for each figure in its table that's an origin of an open group with unchanged inputs, even if it's the group's own origin too. A group has one warning at most, which names each figure once, and it can still be accepted.
- New cases make one group. A case whose inputs changed is grouped by those inputs and its origins, and is accepted whole. Its amounts that didn't move are kept for the new inputs, so `show` lists them, and the approval is refused if they've changed since.
- An origin's block is warned of each other figure in its table that's an origin of any group in plain `check`, even one that the block meets or that has been signed.
- A signature ends for good once any of its part's figures, or other inputs, are approved for that case. Until then it counts in any run that gives that very part, even if another run's part has been signed since.
- If a merge of ledgers puts a waiting signature after an approval that has overtaken its part, the ledger opens and that signature never counts. A line that approves a part is refused unless the signatures that it relied on still stand.
- Small differences aren't shown, and accepting a group doesn't approve them.
- Each figure has its own tolerance. A run's fractions of a cent are rounded as it's read, with halves going away from zero.
- If a merge of ledgers has two approvals that each record a figure's first tolerance, the earlier line's stands.
- An approval whose id has neither 16 nor 32 hex digits is refused. The order of the cases, inputs and amounts in its line doesn't matter.
- A blank amount means that the figure doesn't apply, and differs from 0.00 whatever the tolerance. Dropping a figure from the map makes its approved amounts blank, which needs review.
- Ids and inputs are compared as text, without the spaces around them, so an age that goes from 67 to 67.0 has changed.
- A run is refused if it has no cases, repeats an id, lacks a figure's column or has an amount that isn't a number. A map is refused if it has a cycle or an unlisted feeder.
- A group's description gives each input that has one value throughout the group but not throughout the run, and up to three bounds or lists that set the group apart. Only a bound treats 1.1 and 1.10 as the same.
- An input's value is in quotes if it could be taken for the report's own words, such as "blank" or "single or widowed". So is an id or an input's name that has a space or a comma. In any of them, a character that can't be seen is spelled out, as in `"60\u00a0"`.
- A `--where` bound, and an input that's compared with one, is an exact decimal such as `-5`, `64.5` or `6.5e1`. `1,000`, `$5` and a date aren't numbers. The `case` column and the figures aren't inputs, so a condition can't name them.
- With `--where`, "Careful" names a figure in the narrowed table that's an origin anywhere in the run. "Meets", "Signed for", the hints and `--fulfils` go by the chosen cases, so accepting some of a group can fulfil an expected change.
- An expected change approves nothing, and needs a figure that's in the map. It's overdue from the day after its date, in the machine's time zone.
- Only a decision that approves a change to its figure in an approved case with unchanged inputs can fulfil an expected change, and only as that decision is made. For an origin, every amount of the parts that it approves counts, even one that its table leaves out. A reviewer who forgets `--fulfils` has to withdraw it.
- A ledger in which a group of changed inputs fulfilled an expected change still opens, with that change closed.
