// All that a run leaves for reviewers to deal with.
import time
import ./cases { Cases }
import ./comparison { is_as_approved }
import ./expectations { Awaited }
import ./figures { FigureMap }
import ./groups { Group }
import ./ledger { Approval, Ledger }
import ./problem { Problem }

pub data Review { passes: Bool, missing: List<Text>, groups: List<Group>, overdue: List<Awaited> }

pub fn of_run(run: Cases, map: FigureMap, ledger: Ledger, today: time.Date) -> Review {
  claim result.passes
    == (is_as_approved(ledger.approved.cases, run, map)
      and every awaited in ledger.expectations.open { today <= awaited.expected.due })

  // A missing case is always a failure, and is named.
  claim every id, _ in ledger.approved.cases {
    run.has(id) or (not result.passes and result.missing.has(id))
  }

  approved = ledger.approved.cases
  compared = comparison.compare(approved, run, map)
  overdue = ledger.expectations.overdue(today)

  // The verdict doesn't go by the groups, so that a slip in grouping can't make a run pass.
  Review {
    passes: compared.is_clean() and overdue.is_empty(),
    missing: compared.missing,
    groups: groups.by_cause(compared.changes, approved, run, map),
    overdue,
  }
}

pub fn Review.group(self, id: Str) -> Group fails Problem {
  @groups.first_where(group => group.id == id) else fail Problem {
    message: "this run has no group {id}. It may have changed or been accepted, so check again",
  }
}

pub fn Review.approval(self, group_id: Str, fulfils: List<Int>) -> Approval fails Problem {
  group = @group(group_id)
  Approval { group: group.id, title: group.cause.title(), fulfils, changes: group.changes }
}
