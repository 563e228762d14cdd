// All that a run's chosen cases leave for reviewers to deal with. The verdict is in findings.stet.
import time
import ./baseline { amount, is_after_approving }
import ./blocks { Block }
import ./cases { Cases }
import ./changes { Change, are_close }
import ./comparison { is_as_approved }
import ./expectations { Awaited }
import ./figures { FigureMap, Tolerances }
import ./groups { Group }
import ./ledger { Action, Approval, Ledger, Signing }
import ./problem { Problem }
import ./selection { Condition, is_chosen }
import ./signatures { Signatures }

// `unexplained_count` is the number of chosen cases that don't match an approval.
pub data Review {
  missing: List<Text>,
  groups: List<Group>,
  overdue: List<Awaited>,
  unexplained_count: Size,
}

// This doesn't go by the groups, so that a slip in grouping can't make a run pass.
pub fn Review.is_clean(self) -> Bool {
  @missing.is_empty() and @unexplained_count == 0 and @overdue.is_empty()
}

// The run has that case, and its inputs there meet every condition.
pub spec fn chooses(conditions: [Condition], run: Cases, id: Text) -> Bool {
  run.get(id) is some(actual) and is_chosen(actual.inputs, conditions)
}

spec fn needs_review(approved: Cases, run: Cases, map: FigureMap, id: Text, figure: Text) -> Bool {
  run.has(id)
    and not are_close(amount(approved, id, figure), amount(run, id, figure), map.tolerance(figure))
}

// The group's old inputs and amounts are the approved ones, and its new ones are the run's.
spec fn is_faithful(group: Group, approved: Cases, run: Cases) -> Bool {
  every id, piece in group.changes {
    identical(piece.approved_inputs, approved.get(id)?.inputs)
      and identical(run.get(id)?.inputs, piece.inputs)
      and piece.has_amounts_of(approved.get(id))
      and every figure, move in piece.moves {
        move.was == amount(approved, id, figure) and move.now == amount(run, id, figure)
      }
  }
}

// The conditions narrow the groups. They never hide a missing case or an overdue change.
pub fn of_run(
  run: Cases,
  map: FigureMap,
  ledger: Ledger,
  today: time.Date,
  conditions: [Condition] = [],
) -> Review {
  proved require map.is_within(ledger.tolerances)

  claim result.is_clean()
    == (is_as_approved(ledger.approved.cases, run, map, conditions)
      and every awaited in ledger.expectations.open { today <= awaited.expected.due })

  // Each missing case is named.
  claim every id: Text {
    result.missing.has(id) == (ledger.approved.cases.has(id) and not run.has(id))
  }

  // So is each expected change that's past its date.
  claim every awaited: Awaited {
    result.overdue.has(awaited)
      == (ledger.expectations.open.has(awaited) and today > awaited.expected.due)
  }

  // Of the chosen cases, the groups hold just the amounts that need review, and every case that's
  // new or has other inputs.
  claim every id: Text {
    every figure: Text {
      (any group in result.groups { group.holds(id, figure) })
        == (chooses(conditions, run, id)
          and needs_review(ledger.approved.cases, run, map, id, figure))
    }
  }

  claim every id, actual in run {
    if chooses(conditions, run, id) {
      ledger.approved.cases.get(id)?.inputs == actual.inputs
        or any group in result.groups { group.changes.has(id) }
    }
  }

  // A case that wasn't chosen is in no group, so it can't be approved or signed.
  claim every group in result.groups {
    every id, _ in group.changes { chooses(conditions, run, id) }
  }

  claim groups.are_separate(result.groups)
  claim every group in result.groups { is_faithful(group, ledger.approved.cases, run) }

  // If any case is unexplained, there's a group to show for it.
  claim if result.unexplained_count > 0 { result.groups.size > 0 }

  approved = ledger.approved.cases
  compared = comparison.compare(approved, run, map, conditions)
  overdue = ledger.expectations.overdue(today)
  grouped = groups.by_cause(compared.changes, map)
  prove every group in grouped {
    is_faithful(group, approved, run) and has_no_small_difference(group, map)
  } by {
    pieces_are_faithful(group, compared.changes, approved, run, map, conditions)
  }

  proof a_change_makes_a_group(compared.changes, grouped)
  Review {
    unexplained_count: compared.changes.size,
    missing: compared.missing,
    groups: grouped,
    overdue,
  }
}

proof fn a_change_makes_a_group(changed: Map<Text, Change>, grouped: [Group]) {
  require every id, change in changed {
    not change.is_empty()
      and (change.approved_inputs == change.inputs
        or any group in grouped { group.changes.has(id) })
      and every figure, _ in change.moves {
        any group in grouped { group.holds(id, figure) }
      }
  }

  claim if changed.size > 0 { grouped.size > 0 }
}

spec fn has_no_small_difference(group: Group, map: FigureMap) -> Bool {
  every _, piece in group.changes {
    every figure, move in piece.moves { not are_close(move.was, move.now, map.tolerance(figure)) }
  }
}

proof fn pieces_are_faithful(
  group: Group,
  changed: Map<Text, Change>,
  approved: Cases,
  run: Cases,
  map: FigureMap,
  conditions: [Condition],
) {
  require comparison.are_differences(changed, approved, run, map, conditions)
  require every id, piece in group.changes {
    changed.get(id) is some(whole) and groups.is_piece_of(piece, whole)
  }

  claim is_faithful(group, approved, run), has_no_small_difference(group, map)
}

// These two join the claims of `of_run` to those of `Ledger.apply`. Accepting a group makes its
// amounts the run's, and moves no other by even a cent.
pub proof fn accepting_approves_just_the_group(
  group: Group,
  run: Cases,
  before: Cases,
  after: Cases,
) {
  require is_faithful(group, before, run), is_after_approving(before, after, group.changes)

  claim every id: Text {
    every figure: Text {
      amount(after, id, figure)
        == if group.holds(id, figure) {
          amount(run, id, figure)
        } else {
          amount(before, id, figure)
        }
    }
  }

  claim every id, _ in group.changes { after.get(id)?.inputs == run.get(id)?.inputs }
}

// Another group's old inputs and amounts are still the approved ones afterward.
pub proof fn accepting_leaves_other_groups(
  group: Group,
  other: Group,
  run: Cases,
  before: Cases,
  after: Cases,
) {
  require is_faithful(group, before, run), is_after_approving(before, after, group.changes)
  require is_faithful(other, before, run), group.is_apart_from(other)

  claim every id, piece in other.changes {
    piece.approved_inputs == after.get(id)?.inputs
      and every figure, move in piece.moves { move.was == amount(after, id, figure) }
  }
}

// Nobody's change is approved without its signature. If accepting an origin moves an approved
// amount, that's in a group whose every other origin has been signed for that case, and it becomes
// the run's.
pub proof fn signing_approves_only_what_all_have_signed(
  block: Block,
  open: [Group],
  signatures: Signatures,
  run: Cases,
  before: Cases,
  after: Cases,
  id: Text,
  figure: Text,
) {
  require every group in open { is_faithful(group, before, run) }
  require every case, part in block.parts {
    any group in open {
      blocks.is_part_of(part, block.origin, group, case, signatures)
    }
  }

  require is_after_approving(before, after, block.completed())

  claim if amount(after, id, figure) != amount(before, id, figure) {
    amount(after, id, figure) == amount(run, id, figure) and any group in open {
      group.holds(id, figure)
        and group.cause is :calculation(origins)
        and origins.has(block.origin)
        and every origin in origins {
          origin == block.origin or signatures.has(id, group.changes[id], origin)
        }
    }
  }
}

// Another origin's block loses no part and gains none, so long as the open parts keep their groups.
pub proof fn signing_leaves_other_origins(
  block: Block,
  open: [Group],
  run: Cases,
  before: Ledger,
  after: Ledger,
  at: Size,
  id: Text,
  other: Text,
) {
  require groups.are_separate(open), at < open.size, open[at].changes.has(id), other != block.origin
  require every group in open { is_faithful(group, before.approved.cases, run) }
  require every case, part in block.parts {
    any group in open {
      blocks.is_part_of(part, block.origin, group, case, before.signatures)
    }
  }

  require every origin: Text {
    change = open[at].changes[id]
    after.signatures.has(id, change, origin)
      == (before.signatures.keeps(id, change, origin, block.completed())
        or ledger.leaves_waiting(block, id, change, origin, after.approved))
  }

  claim blocks.is_listed(other, open[at], id, before.signatures)
    == (blocks.is_listed(other, open[at], id, after.signatures)
      and not identical(block.completed().get(id), open[at].changes[id]))

  change = open[at].changes[id]
  if block.parts.get(id) is some(part) {
    if not blocks.is_part_of(part, block.origin, open[at], id, before.signatures) {
      prove groups.are_apart(part.change, change) and part.change.moves.has(block.origin)
    } else if part.waits() {
      prove part.waiting_for.has(part.waiting_for[0])
    }
  }
}

// Approving other inputs for a case vouches for all of its amounts, even those that didn't move. So
// it follows only from the very amounts that it was reviewed against, whatever is approved `later`.
pub proof fn new_inputs_get_only_reviewed_amounts(
  group: Group,
  run: Cases,
  reviewed: Cases,
  later: Cases,
) {
  require is_faithful(group, reviewed, run)

  claim every id, piece in group.changes { baseline.starts_from(reviewed, id, piece) }
  claim every id, piece in group.changes {
    if piece.approved_inputs != piece.inputs and baseline.starts_from(later, id, piece) {
      every figure: Text { amount(later, id, figure) == amount(reviewed, id, figure) }
    }
  }
}

pub fn Review.group(self, id: Str) -> Group fails Problem {
  claim succeeds == any group in @groups { group.id == id }
  claim if succeeds {
    result.id == id and any group in @groups { identical(group, result) }
  }

  @groups.first_where(group => group.id == id) else fail Problem {
    message: "this run has no group {id}. It may have changed or been accepted, so check again",
  }
}

// The action has just what `show` lists for that name.
pub spec fn Review.is_accepted_by(self, action: Action, name: Str, signatures: Signatures) -> Bool {
  if blocks.is_name(name) {
    action is :signed(signing)
      and blocks.named(name, @groups, signatures) returns block
      and identical(signing.block, block)
  } else {
    action is :accepted(approval)
      and approval.group == name
      and @group(name) returns group
      and identical(approval.changes, group.changes)
  }
}

// The action that approves the group with this id, or signs the block that's named ORIGIN:ID.
pub fn Review.acceptance(
  self,
  name: Str,
  signatures: Signatures,
  fulfils: List<Int>,
  tolerances: Tolerances,
) -> Action fails Problem {
  claim if not blocks.is_name(name) { succeeds == (@group(name) succeeds) }
  claim if succeeds {
    @is_accepted_by(result, name, signatures) and result.records(fulfils, tolerances)
  }

  if blocks.is_name(name) {
    return :signed(Signing { fulfils, tolerances, block: blocks.named(name, @groups, signatures) })
  }

  group = @group(name)
  title = group.cause.title()
  :accepted(Approval { group: group.id, title, fulfils, tolerances, changes: group.changes })
}
