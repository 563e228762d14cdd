// The conditions of --where, which choose the cases that a review is of.
import decimal { Unbounded }
import ./cases { Cases, Inputs }
import ./problem { Problem }

// `equals("")` asks for a blank.
pub type Wanted = equals(Text) | at_least(Unbounded) | at_most(Unbounded)

pub data Condition { input: Text, wanted: Wanted }

fn Condition.is_met_by(self, inputs: Inputs) -> Bool {
  // A blank, or anything else that isn't a number, meets no bound.
  claim if result and @wanted is :at_least(_) | :at_most(_) {
    inputs.get(@input) is some(given) and Unbounded.read(given) is not none
  }

  value: Str = inputs.get(@input) else ""
  match @wanted {
    :equals(text) => value == text
    :at_least(bound) => Unbounded.read(value) is some(number) and number.compare(bound) >= 0
    :at_most(bound) => Unbounded.read(value) is some(number) and number.compare(bound) <= 0
  }
}

// With no conditions, every case is chosen.
pub fn is_chosen(inputs: Inputs, conditions: [Condition]) -> Bool {
  claim result == every condition in conditions { condition.is_met_by(inputs) }

  conditions.all(condition => condition.is_met_by(inputs))
}

pub fn count_chosen(run: Cases, conditions: [Condition]) -> Int {
  run.count((_, case) => is_chosen(case.inputs, conditions))
}

// A mistyped condition is refused. It would list nothing, as if the cases it meant had no
// differences.
pub fn for_run(texts: [Text], run: Cases) -> List<Condition> fails Problem {
  // No condition is dropped, and some case meets them all.
  claim if succeeds {
    result.size == texts.size and every at, text in texts {
      parse(text) returns condition and identical(condition, result[at])
    }
  }

  claim if succeeds and texts.size > 0 {
    any _, case in run { is_chosen(case.inputs, result) }
  }

  conditions = texts.map(text => parse(text))
  for at, condition in conditions {
    if not run.any((_, case) => case.inputs.has(condition.input)) {
      fail refusal(texts[at], "names an input that no case in this run has a value for")
    }
  }

  if not texts.is_empty() and count_chosen(run, conditions) == 0 {
    fail Problem {
      message: "no case in this run meets {texts.map(text => quoted(text)).join(" and ")}",
    }
  }

  conditions
}

fn parse(text: Str) -> Condition fails Problem {
  (start, some(rest)) =
    text.cut('=') else fail refusal(text, "isn't INPUT=TEXT, INPUT>=NUMBER or INPUT<=NUMBER")
  value = rest.trim()
  if start.strip_suffix(">") is some(name) {
    Condition { input: name.trim(), wanted: :at_least(read_bound(value, text)) }
  } else if start.strip_suffix("<") is some(name) {
    Condition { input: name.trim(), wanted: :at_most(read_bound(value, text)) }
  } else {
    Condition { input: start.trim(), wanted: :equals(value) }
  }
}

fn read_bound(value: Str, condition: Str) -> Unbounded fails Problem {
  Unbounded.read(value) else fail refusal(condition, "has a bound that isn't a number")
}

fn refusal(condition: Str, fault: Str) -> Problem {
  Problem { message: "the condition {quoted(condition)} {fault}" }
}

// It's given just as it was typed.
fn quoted(condition: Str) -> Text { "\"{condition}\"" }
