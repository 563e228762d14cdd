// How one case differs from what was approved.
import ./cases { Amounts, Case, Inputs }
import ./figures { FigureMap }
import ./money { Dollars, Tolerance }

// One figure's approved amount and its new one. None is a blank.
pub data Move { was: Dollars?, now: Dollars? }

// The key is the figure's name.
pub type Moves = Map<Text, Move>

// `approved_inputs` is none for a case that has never been approved. `moves` leaves out the small
// differences, so that accepting a change never approves an amount that the reviewer wasn't shown.
pub data Change {
  approved_inputs: Inputs?,

  // If an approved case has other inputs, all of its approved amounts. Those that don't move are
  // kept for the new inputs, so they're part of what's reviewed. Early ledgers don't have this.
  approved_amounts: Amounts?,
  inputs: Inputs,
  moves: Moves,
}

pub fn Change.has_same_inputs(self) -> Bool { @approved_inputs == @inputs }
pub fn Change.is_empty(self) -> Bool { @has_same_inputs() and @moves.is_empty() }

// The sorted names of the inputs that were added, changed or removed.
pub fn Change.changed_inputs(self) -> List<Text> {
  before = @approved_inputs else return @inputs.keys().sorted()
  names = Set.of(before.keys() + @inputs.keys())
  names.keys().filter(name => before.get(name) != @inputs.get(name)).sorted()
}

// The approved amounts that the change carries over to other inputs.
pub fn Change.kept_amounts(self) -> Amounts {
  var kept: Amounts = @approved_amounts else Map()
  kept.retain((figure, _) => not @moves.has(figure))
  kept
}

// These three ask whether any of the changes moves a figure, and each counts fewer cases than the
// one before. This one counts a new case, whose amounts all move from blank.
pub fn moves_in_any_case(changed: Map<Text, Change>, figure: Str) -> Bool {
  changed.any((_, change) => change.moves.has(figure))
}

// The case has been approved before, though perhaps with other inputs.
pub fn moves_in_approved_case(changed: Map<Text, Change>, figure: Str) -> Bool {
  changed.any((_, change) => change.approved_inputs is not none and change.moves.has(figure))
}

// The case has its approved inputs, so it's the calculator that has changed.
pub fn moves_with_same_inputs(changed: Map<Text, Change>, figure: Str) -> Bool {
  changed.any((_, change) => change.moves.has(figure) and change.has_same_inputs())
}

// It has the case's approved amounts just if it changes that case's inputs.
pub spec fn Change.has_amounts_of(self, approved: Case?) -> Bool {
  if approved is some(known) and known.inputs != @inputs {
    identical(@approved_amounts, known.amounts)
  } else {
    @approved_amounts is none
  }
}

// Both are blank, or they're no more than the tolerance apart.
pub spec fn are_close(approved: Dollars?, actual: Dollars?, tolerance: Tolerance) -> Bool {
  if approved is some(was) and actual is some(now) {
    was.units - tolerance.units <= now.units <= was.units + tolerance.units
  } else {
    approved is none and actual is none
  }
}

fn Move.needs_review(self, tolerance: Tolerance) -> Bool {
  claim result == not are_close(@was, @now, tolerance)

  // With no tolerance, not one cent gets past.
  claim if tolerance == 0 { result == (@was != @now) }

  if @was is some(was) and @now is some(now) {
    money.cents_apart(was, now) > tolerance.units
  } else {
    @was != @now
  }
}

fn moves_between(approved: Amounts, actual: Amounts, map: FigureMap) -> Moves {
  claim every name: Text {
    result.has(name) == not are_close(approved.get(name), actual.get(name), map.tolerance(name))
  }

  claim every name, move in result {
    move.was == approved.get(name) and move.now == actual.get(name)
  }

  var moves = side_by_side(approved, actual)
  moves.retain((name, move) => move.needs_review(map.tolerance(name)))
  moves
}

fn side_by_side(approved: Amounts, actual: Amounts) -> Moves {
  claim every name: Text { result.has(name) == (approved.has(name) or actual.has(name)) }
  claim every name, move in result {
    move.was == approved.get(name) and move.now == actual.get(name)
  }

  var pairs: Moves = Map()
  for name, now in actual { pairs[name] = Move { was: approved.get(name), now } }
  for name, was in approved {
    if not actual.has(name) { pairs[name] = Move { was, now: none } }
  }

  pairs
}

// The case has the approved inputs, and each amount is close to the approved one.
pub spec fn matches(approved: Case, actual: Case, map: FigureMap) -> Bool {
  approved.inputs == actual.inputs and every name: Text {
    are_close(approved.amounts.get(name), actual.amounts.get(name), map.tolerance(name))
  }
}

// The change has the case's inputs, and just the amounts that need review, each as it was approved
// and as it is now. `approved` is none for a new case.
pub spec fn is_change_between(
  change: Change,
  approved: Case?,
  actual: Case,
  map: FigureMap,
) -> Bool {
  identical(change.approved_inputs, approved?.inputs)
    and identical(change.inputs, actual.inputs)
    and change.has_amounts_of(approved)
    and every name: Text {
      was: Dollars? = if approved is some(known) { known.amounts.get(name) } else { none }
      now = actual.amounts.get(name)
      if are_close(was, now, map.tolerance(name)) {
        not change.moves.has(name)
      } else {
        change.moves.get(name) == Move { was, now }
      }
    }
}

pub fn between(approved: Case, actual: Case, map: FigureMap) -> Change {
  claim is_change_between(result, approved, actual, map)
  claim result.is_empty() == matches(approved, actual, map)

  // A small difference is never offered for approval, so the approved amount stays where it was.
  claim every name, move in result.moves {
    move.was == approved.amounts.get(name)
      and move.now == actual.amounts.get(name)
      and not are_close(move.was, move.now, map.tolerance(name))
  }

  moves = moves_between(approved.amounts, actual.amounts, map)
  approved_amounts: Amounts? = if approved.inputs == actual.inputs {
    none
  } else {
    approved.amounts
  }

  Change { approved_inputs: approved.inputs, approved_amounts, inputs: actual.inputs, moves }
}

pub fn for_new_case(actual: Case, map: FigureMap) -> Change {
  claim is_change_between(result, none, actual, map)

  moves = moves_between(Map(), actual.amounts, map)
  Change { approved_inputs: none, approved_amounts: none, inputs: actual.inputs, moves }
}
