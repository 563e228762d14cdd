// The approved results, which only an approval can change.
import ./cases { Amounts, Case, Cases }
import ./changes { Change, Moves }
import ./money { Dollars }

pub type Baseline { pub readonly cases: Cases }
  // No case is ever forgotten, so one that goes missing from the runs stays a failure.
  claim every method {
    every id, _ in old @cases { @cases.has(id) }
  }

pub fn Baseline.new() -> Baseline { Baseline { cases: Map() } }

pub spec fn amount(cases: Cases, id: Text, figure: Text) -> Dollars? {
  if cases.get(id) is some(case) { case.amounts.get(figure) } else { none }
}

// The change calls the case new just if it is, and otherwise has its approved inputs and amounts.
pub spec fn starts_from(cases: Cases, id: Text, change: Change) -> Bool {
  change.approved_inputs == cases.get(id)?.inputs
    and if cases.get(id) is some(known) {
      (change.approved_amounts is none or change.approved_amounts == known.amounts)
        and every figure, move in change.moves { move.was == amount(cases, id, figure) }
    }
}

// Whether the change starts from what's approved now for that case.
pub fn Baseline.is_start_of(self, id: Text, change: Change) -> Bool {
  claim result == starts_from(@cases, id, change)

  known = @cases.get(id) else return change.approved_inputs is none
  change.approved_inputs == known.inputs
    and (change.approved_amounts is none or change.approved_amounts == known.amounts)
    and change.moves.all((figure, move) => move.was == known.amounts.get(figure))
}

pub fn Baseline.approve(edit self, reviewed: Map<Text, Change>) {
  // Other cases are left alone.
  claim every id: Text {
    reviewed.has(id) or identical(@cases.get(id), (old @cases).get(id))
  }

  // A reviewed case gets the reviewed inputs and amounts, and keeps its other amounts.
  claim every id, change in reviewed { is_updated(old @cases, @cases, id, change) }

  for id, change in reviewed { @approve_case(id, change) }
}

pub spec fn is_after_approving(before: Cases, after: Cases, reviewed: Map<Text, Change>) -> Bool {
  every id: Text {
    if reviewed.get(id) is some(change) {
      is_updated(before, after, id, change)
    } else {
      identical(after.get(id), before.get(id))
    }
  }
}

pub spec fn is_updated(before: Cases, after: Cases, id: Text, change: Change) -> Bool {
  after.get(id) is some(case) and identical(case.inputs, change.inputs) and every figure: Text {
    case.amounts.get(figure)
      == if change.moves.get(figure) is some(move) { move.now } else { amount(before, id, figure) }
  }
}

fn Baseline.approve_case(edit self, id: Text, change: Change) {
  claim every other: Text {
    other == id or identical(@cases.get(other), (old @cases).get(other))
  }

  claim is_updated(old @cases, @cases, id, change)

  amounts: Amounts = if @cases.get(id) is some(known) { known.amounts } else { Map() }
  @cases[id] = Case { inputs: change.inputs, amounts: with_moves(amounts, change.moves) }
}

fn with_moves(amounts: Amounts, moves: Moves) -> Amounts {
  claim every figure: Text {
    result.get(figure)
      == if moves.get(figure) is some(move) { move.now } else { amounts.get(figure) }
  }

  var moved = amounts
  for figure, move in moves {
    if move.now is some(now) { moved[figure] = now } else { _ = moved.swap_remove(figure) }
  }

  moved
}
