# Notes

## Rules that must always hold
1. A run passes only if every case in it has been approved with those very inputs, and every amount is within its tolerance of the approved one. The verdict is on the whole run, whatever `--by-origin` and `--where` say.
2. A missing case is always a failure. No case is ever retired.
3. An approval or a signature covers only the exact cases, inputs and amounts that were reviewed, which are those that its id was made from. It covers no case that `--where` left out. An older approval's 16-digit id is taken on trust.
4. Small differences are measured in whole cents against the approved amount, so they can't add up unnoticed. One that's tolerated passes nothing on: origins, groups, blocks, tables, warnings and the signatures that an amount needs are as if it hadn't moved.
5. No run passes by a tolerance wider than the one on record, and only `tolerate` changes a recorded one.
6. Every unexplained difference of a chosen case is in exactly one group, and `check --by-origin` leaves none out. Accepting one group leaves the other groups as they were, and accepting one origin leaves the other origins' cases and ids.
7. Accepting an origin approves an amount only when every origin of its part has been signed for exactly that part.
8. An expected change that's past its date fails every run until a reviewer withdraws or fulfils it. A new decision can fulfil it only by approving a change to its figure in a case whose inputs haven't changed.
9. Every decision has a reason, and no decision is ever lost or rewritten.

## Other rules

### Reading files and conditions
- A run's fractions of a cent are rounded as it's read, with halves going away from zero.
- A blank amount means that the figure doesn't apply, and differs from 0.00 whatever the tolerance. Dropping a figure from the map makes its approved amounts blank, which needs review.
- Ids and inputs are compared as text, without the spaces around them, so an age that goes from 67 to 67.0 has changed.
- A run is refused if it has no cases, repeats an id, lacks a figure's column or has an amount that isn't a number. A map is refused if it has a cycle or an unlisted feeder.
- A `--where` bound, and an input that's compared with one, is an exact decimal such as `-5`, `64.5` or `6.5e1`. `1,000`, `$5` and a date aren't numbers. The `case` column and the figures aren't inputs, so a condition can't name them.

### The report
- A case whose inputs changed is grouped by those inputs and its origins. Its amounts that didn't move are kept for the new inputs, so `show` lists them, and the approval is refused if they've changed since.
- "Careful" names each figure in a group's or a block's table that isn't its own origin, but is the origin of a group in the whole run. That includes one that a block meets, or that has been signed.
- For new cases, "Careful" names just the origins of open groups with unchanged inputs. A group of changed inputs is warned of those too, even if they're its own. A warning names each figure once, and never stops an `accept`.
- With `--where`, "Meets", "Signed for", the hints and `--fulfils` go by the chosen cases.
- A group's description gives each input that has one value throughout the group but not throughout the run, and up to three bounds or lists that set the group apart. Only a bound treats 1.1 and 1.10 as the same.
- An input's value is in quotes if it could be taken for the report's own words, such as "blank" or "single or widowed". So is an id or an input's name that has a space or a comma. In any of them, a character that can't be seen is spelled out, as in `"60\u00a0"`.

### Decisions and the ledger
- An expected change needs a figure that's in the map. It's overdue from the day after its date, in the machine's time zone.
- For an origin's `--fulfils`, every amount of the parts that it approves counts, even one that its table leaves out.
- A saved line in which changed inputs fulfilled an expected change is still read, and closes that change.
- A signature counts in any run that gives its very part, even if another run's part has been signed since.
- If a merge of ledgers puts a waiting signature after an approval that has overtaken its part, the ledger opens and that signature never counts. A line that approves a part is refused unless the signatures that it relied on still stand.
- If a merge has two approvals that each record a figure's first tolerance, the earlier line's stands.
- An approval whose id has neither 16 nor 32 hex digits is refused. The order of the cases, inputs and amounts in its line doesn't matter.
