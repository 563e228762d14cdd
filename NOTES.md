# Notes

## Open questions for the owner
- **Can a case ever be retired?** SPEC.md says that a missing case is *always* a failure, so no command removes one. Once approved, a case has to be in every later run.
- **What is an expected change?** We took it to be a reviewer's notice that a figure should change by a date. It approves nothing, and stays open until a reviewer says which group fulfils it, or withdraws it.
- **How small is a small difference?** Each figure has its own tolerance in the map, and it's zero unless one is given.
- **Should a fraction of a cent be refused?** We round it to the nearest cent as the run is read, with halves going away from zero.

## Rules that must always hold
1. A run passes only if every case in it has been approved with those very inputs, and every amount is within its tolerance of the approved one.
2. A missing case is always a failure, and nothing that a reviewer does makes it go away.
3. An approval covers only the exact cases and amounts that were reviewed.
4. Small differences are measured in whole cents against the approved amount, so they can't add up unnoticed.
5. Every difference is in exactly one group, and accepting one group leaves the others as they were.
6. An expected change that's past its date fails every run until a reviewer deals with it.
7. Every decision has a reason, and no decision is ever lost or rewritten.
