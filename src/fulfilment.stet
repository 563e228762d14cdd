// The rule for --fulfils, which the ledger's checks and the report's hints both go by.
import ./changes { Change }
import ./expectations { Expectation, Expectations }
import ./problem { Problem }

// Whether a decision that approves those changes can fulfil an expected change to this figure.
// Other inputs can move a figure while the calculator stays as it was, so they don't count.
pub fn can_fulfil(approved: Map<Text, Change>, figure: Str) -> Bool {
  changes.moves_with_same_inputs(approved, figure)
}

// Whether a decision is being made now, or read from a ledger.
pub type Source = made_now | saved

// What a decision accepts, which the wording of its refusal depends on.
pub type Subject = group | origin

pub spec fn is_moved_in_approved_case(approved: Map<Text, Change>, figure: Text) -> Bool {
  any _, change in approved {
    change.approved_inputs is not none and change.moves.has(figure)
  }
}

pub spec fn is_moved_with_same_inputs(approved: Map<Text, Change>, figure: Text) -> Bool {
  any _, change in approved {
    change.approved_inputs == change.inputs and change.moves.has(figure)
  }
}

// Refuses a decision unless it can fulfil each of the expected changes that it names.
pub fn check(
  numbers: [Int],
  approved: Map<Text, Change>,
  awaiting: Expectations,
  subject: Subject,
  source: Source,
) fails Problem {
  claim if numbers.is_empty() { succeeds }
  claim if succeeds {
    every awaited in awaiting.open {
      Expectation { number, figure, .. } = awaited.expected
      if numbers.has(number) {
        is_moved_with_same_inputs(approved, figure)
          or (source == :saved and is_moved_in_approved_case(approved, figure))
      }
    }
  }

  // These break the rule too, but are refused only if nothing else is wrong.
  var through_inputs = List<Expectation>()
  for at, number in numbers {
    invariant every awaited in awaiting.open {
      if numbers[..at].has(awaited.expected.number) {
        is_moved_with_same_inputs(approved, awaited.expected.figure)
          or (through_inputs.size > 0
            and is_moved_in_approved_case(approved, awaited.expected.figure))
      }
    }

    if numbers[..at].has(number) { fail expectations.not_open(number) }

    expected = awaiting.get(number)
    if can_fulfil(approved, expected.figure) { continue }

    if not changes.moves_in_approved_case(approved, expected.figure) {
      fail unchanged(expected, subject)
    }

    through_inputs.push(expected)
  }

  // This is the one exception. Changed inputs used to count, and those ledgers still have to open.
  if source == :saved { return }

  if through_inputs.min_by(expected => expected.number) is some(first) {
    fail refusal(first, "and only a case with unchanged inputs can fulfil it")
  }
}

fn unchanged(expected: Expectation, subject: Subject) -> Problem {
  match subject {
    :group => refusal(expected, "which this group doesn't change")
    :origin => refusal(expected, "and this decision would approve no change to it")
  }
}

fn refusal(expected: Expectation, fault: Str) -> Problem {
  Problem { message: "expected change {expected.number} is to {expected.figure}, {fault}" }
}
