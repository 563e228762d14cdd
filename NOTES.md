# Notes

## Open questions for the owner
- **Can a case ever be retired?** SPEC.md says that a missing case is *always* a failure, so no command removes one. Once approved, a case has to be in every later run.
- **What is an expected change?** We took it to be a reviewer's notice that a figure should change by a date. It approves nothing, and stays open until a reviewer says which group fulfils it, or withdraws it.
- **How small is a small difference?** Each figure has its own tolerance in the map, and it's zero unless one is given.
- **Should a fraction of a cent be refused?** We round it to the nearest cent as the run is read, with halves going away from zero.
- **Should a wider tolerance need a reviewer's decision?** It doesn't now, so editing the map can make a failing run pass with nothing in the ledger. The ledger could hold the tolerances instead.
- **Is version control enough to protect the ledger?** An approved amount that's edited by hand is believed, and deleting the last line undoes its decision. Checking each line against its group's id would catch an accidental edit, but a deliberate one would take signatures.
- **Can a small difference be an origin?** If tax moves by a tolerated 2 cents and the balance that it feeds moves by $10, we say that it begins at the balance. We could name the tax.
- **Should unrelated changes that meet in one total be accepted separately?** Each combination of origins is its own group, since the total can't be divided. So five changes that overlap can make 31 groups, and a change to rounding everywhere can make nearly one for each case.
- **Should new cases, and those whose inputs changed, wait until the other groups are explained?** Their amounts may include a bug that another group shows, and they can be accepted with no warning of that.
- **Should an expected change be allowed for a figure that isn't in the map yet, or be fulfilled after its group was accepted?** Neither is. A reviewer who forgets `--fulfils` has to withdraw it.

## Rules that must always hold
1. A run passes only if every case in it has been approved with those very inputs, and every amount is within its tolerance of the approved one.
2. A missing case is always a failure, and nothing that a reviewer does makes it go away.
3. An approval covers only the exact cases and amounts that were reviewed.
4. Small differences are measured in whole cents against the approved amount, so they can't add up unnoticed.
5. Every difference is in exactly one group, and accepting one group leaves the others as they were.
6. An expected change that's past its date fails every run until a reviewer deals with it.
7. Every decision has a reason, and no decision is ever lost or rewritten.

## Other rules
- A difference begins at a figure that's beyond its tolerance, when no other such figure reaches it through figures that moved. A small difference passes a large one on, but is never an origin.
- A case's origins share a group if their effects meet in an amount that needs review. Otherwise the case is in a group for each.
- A second change to a figure whose feeder has moved can't be told from a knock-on effect. The report warns of it if that figure is the origin of another group.
- New cases make one group. A case whose inputs changed is grouped by those inputs and its origins, and is accepted whole. Its amounts that didn't move are kept for the new inputs, so `show` lists them, and the approval is refused if they've changed since.
- Small differences aren't shown, and accepting a group doesn't approve them. Tolerances come from today's map, and aren't in the ledger.
- A blank amount means that the figure doesn't apply, and differs from 0.00 whatever the tolerance. Dropping a figure from the map makes its approved amounts blank, which needs review.
- Ids and inputs are compared as text, without the spaces around them, so an age that goes from 67 to 67.0 has changed.
- A run is refused if it has no cases, repeats an id, lacks a figure's column or has an amount that isn't a number. A map is refused if it has a cycle or an unlisted feeder.
- A group's description gives each input that has one value throughout the group but not throughout the run, and up to three bounds or lists that set the group apart. Only a bound treats 1.1 and 1.10 as the same.
- An input's value is in quotes if it could be taken for the report's own words, such as "blank" or "single or widowed". So is an id or an input's name that has a space or a comma. In any of them, a character that can't be seen is spelled out, as in `"60\u00a0"`.
- An expected change is overdue from the day after its date, in the machine's time zone. Only a group that changes its figure in an already approved case can fulfil it.
