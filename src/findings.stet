// What `check` finds. Conditions narrow what it lists, but it always judges the whole run.
import time
import ./baseline { amount }
import ./cases { Cases }
import ./changes { are_close }
import ./comparison { is_as_approved }
import ./figures { FigureMap }
import ./groups { Group }
import ./ledger { Ledger }
import ./outlines { Outline }
import ./review { Review }
import ./selection { Condition }
import ./signatures { Signatures }
import ./warnings { RunOrigins }

// `listed` is the review of the chosen cases, which is the one that `show` and `accept` go by.
pub data Findings { listed: Review, scope: Scope, whole_run: Verdict }

pub type Scope = every_case | narrowed(chosen_count: Int)

// The warnings go by these origins, since the sign of a hidden change may be in a case that wasn't
// chosen.
pub data Verdict { passes: Bool, unexplained_count: Size, origins: RunOrigins }

fn verdict_on(whole: Review) -> Verdict {
  Verdict {
    passes: whole.is_clean(),
    unexplained_count: whole.unexplained_count,
    origins: RunOrigins(whole.groups),
  }
}

pub fn of_run(
  run: Cases,
  map: FigureMap,
  ledger: Ledger,
  today: time.Date,
  conditions: [Condition] = [],
) -> Findings {
  proved require map.is_within(ledger.tolerances)

  claim identical(result.listed, review.of_run(run, map, ledger, today, conditions))

  // The verdict is on the whole run, whatever the conditions are.
  claim result.whole_run.passes
    == (is_as_approved(ledger.approved.cases, run, map, [])
      and every awaited in ledger.expectations.open { today <= awaited.expected.due })

  // Whatever the map says, no amount passes that's beyond the tolerance on record.
  claim if result.whole_run.passes {
    every id, _ in run {
      every figure, recorded in ledger.tolerances {
        are_close(amount(ledger.approved.cases, id, figure), amount(run, id, figure), recorded)
      }
    }
  }

  // A missing case is always a failure, and is named.
  claim every id, _ in ledger.approved.cases {
    run.has(id) or (not result.whole_run.passes and result.listed.missing.has(id))
  }

  // A run never fails without saying why.
  claim result.whole_run.passes
    or result.listed.missing.size + result.listed.groups.size + result.listed.overdue.size > 0
    or (result.scope is :narrowed(_) and result.whole_run.unexplained_count > 0)

  listed = review.of_run(run, map, ledger, today, conditions)
  if conditions.is_empty() {
    return Findings { whole_run: verdict_on(listed), scope: :every_case, listed }
  }

  whole_run = verdict_on(review.of_run(run, map, ledger, today))
  Findings { whole_run, scope: :narrowed(selection.count_chosen(run, conditions)), listed }
}

// The blocks and the groups that a check lists. The groups can be large, so they aren't copied.
pub data Contents { outlines: List<Outline>, group_positions: List<Int> }

// With `by_origin`, a block for each origin takes the place of the "begins at" groups.
pub fn contents(
  open: [Group],
  by_origin: Bool,
  signatures: Signatures,
  map: FigureMap,
) -> Contents {
  claim every at in result.group_positions { 0 <= at < open.size }
  claim every at, group in open {
    result.group_positions.has(at) == not (by_origin and group.cause is :calculation(_))
  }

  claim if by_origin {
    identical(result.outlines, outlines.of_groups(open, signatures, map))
  }

  positions = List.filled_by(open.size, at => at)
  if not by_origin { return Contents { outlines: [], group_positions: positions } }

  Contents {
    outlines: outlines.of_groups(open, signatures, map),
    group_positions: positions.filter(at => open[at].cause is not :calculation(_)),
  }
}
