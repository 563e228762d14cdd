// Compares a run with the approved cases.
import ./cases { Cases }
import ./changes { Change, is_change_between, matches }
import ./figures { FigureMap }
import ./selection { Condition, is_chosen }

// `missing` has the approved cases that the run lacks, and `changes` has those that need review.
pub data Comparison { missing: List<Text>, changes: Map<Text, Change> }

pub fn Comparison.is_clean(self) -> Bool { @missing.is_empty() and @changes.is_empty() }

// The run has all of the approved cases, and each of its chosen cases matches an approval.
pub spec fn is_as_approved(
  approved: Cases,
  run: Cases,
  map: FigureMap,
  conditions: [Condition],
) -> Bool {
  (every id, _ in approved { run.has(id) }) and every id, actual in run {
    if is_chosen(actual.inputs, conditions) {
      approved.get(id) is some(known) and matches(known, actual, map)
    }
  }
}

// `changed` has just the run's chosen cases that don't match their approval, with all that differs
// in each.
pub spec fn are_differences(
  changed: Map<Text, Change>,
  approved: Cases,
  run: Cases,
  map: FigureMap,
  conditions: [Condition],
) -> Bool {
  (every id, actual in run {
    changed.has(id)
      == (is_chosen(actual.inputs, conditions)
        and not (approved.get(id) is some(known) and matches(known, actual, map)))
  })
    and every id, change in changed {
      run.get(id) is some(actual) and is_change_between(change, approved.get(id), actual, map)
    }
}

// A case that the run lacks is missing whatever the conditions are.
pub fn compare(
  approved: Cases,
  run: Cases,
  map: FigureMap,
  conditions: [Condition] = [],
) -> Comparison {
  claim result.is_clean() == is_as_approved(approved, run, map, conditions)
  claim are_differences(result.changes, approved, run, map, conditions)
  claim every id: Text {
    result.missing.has(id) == (approved.has(id) and not run.has(id))
  }

  Comparison {
    missing: approved.keys().filter(id => not run.has(id)),
    changes: changed_cases(approved, run, map, conditions),
  }
}

fn changed_cases(
  approved: Cases,
  run: Cases,
  map: FigureMap,
  conditions: [Condition],
) -> Map<Text, Change> {
  claim every id, actual in run {
    result.has(id)
      == (is_chosen(actual.inputs, conditions)
        and not (approved.get(id) is some(known) and matches(known, actual, map)))
  }

  claim every id, change in result {
    run.get(id) is some(actual) and is_change_between(change, approved.get(id), actual, map)
  }

  // A missing case is never offered for approval.
  claim every id, _ in result { run.has(id) }

  var changed = Map<Text, Change>()
  for id, actual in run {
    if not is_chosen(actual.inputs, conditions) { continue }

    if approved.get(id) is some(known) {
      change = changes.between(known, actual, map)
      if not change.is_empty() { changed[id] = change }
    } else {
      changed[id] = changes.for_new_case(actual, map)
    }
  }

  changed
}
