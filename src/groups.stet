// Sorts a run's differences into the groups that reviewers accept.
import codec
import json
import sha256
import ./cases { Cases, Inputs }
import ./changes { Change }
import ./figures { FigureMap }
import ./origins

// What the cases of a group have in common. The names are sorted.
pub type Cause =
  | new_cases
  | other_inputs(inputs: List<Text>, origins: List<Text>)
  | calculation(origins: List<Text>)

pub fn Cause.origins(self) -> List<Text> {
  match self {
    :new_cases => []
    :other_inputs(_, starts) | :calculation(starts) => starts
  }
}

pub fn Cause.title(self) -> Text {
  match self {
    :new_cases => "new cases"
    :other_inputs(inputs, []) => "inputs changed ({inputs.join(", ")})"
    :other_inputs(inputs, starts) =>
      "inputs changed ({inputs.join(", ")}), then begins at {starts.join(" and ")}"
    :calculation(starts) => "begins at {starts.join(" and ")}"
  }
}

// `id` is a digest of the changes, so it names just these cases, inputs and amounts. The keys of
// `changes` are the cases' ids, in order.
pub type Group {
  pub readonly id: Text,
  pub readonly cause: Cause,
  pub readonly changes: Map<Text, Change>,
}

pub fn Group.alters(self, figure: Str) -> Bool {
  @changes.any((_, change) => change.alters(figure))
}

const id_digits = 16

// `changed` comes from comparing `run` with `approved`. The largest group is first.
pub fn by_cause(
  changed: Map<Text, Change>,
  approved: Cases,
  run: Cases,
  map: FigureMap,
) -> List<Group> {
  var members = Map<Cause, Map<Text, Change>>()
  for id in changed.keys().sorted() {
    change = changed[id]
    if approved.get(id) is some(known) {
      traces = origins.traces(change.moves, known.amounts, run[id].amounts, map)
      for (cause, piece) in divide(change, traces) {
        members.get_or_insert(cause, Map())[id] = piece
      }
    } else {
      members.get_or_insert(:new_cases, Map())[id] = change
    }
  }

  var groups = members.map((cause, pieces) => Group { id: digest(pieces), cause, changes: pieces })
  groups.sort_by(group => (-group.changes.size, group.cause.title()))
  groups
}

// A case with other inputs stays in one piece. Accepting a part of it would approve old amounts for
// inputs that they were never calculated from.
fn divide(change: Change, traces: [origins.Trace]) -> List<(Cause, Change)> {
  if not change.has_same_inputs() {
    starts = traces.flat_map(found => found.origins).sorted()
    return [(:other_inputs(change.changed_inputs(), starts), change)]
  }

  traces.map(
    found => (Cause.calculation(found.origins.sorted()), Change { ..change, moves: found.moves })
  )
}

// Everything is sorted, so that the order of a run's rows and columns makes no difference. It goes
// in as JSON, so that one text can't run into the next.
fn digest(pieces: Map<Text, Change>) -> Text {
  var hash = sha256.Sha256.new()
  for id, change in pieces {
    approved_inputs = change.approved_inputs.map(inputs => in_order(inputs))
    moves = change.moves.map((name, move) => (name, move.was, move.now)).sorted_by(move => move.0)
    hash.add(json.encode((id, approved_inputs, in_order(change.inputs), moves)))
  }

  codec.hex(hash.digest()).first_bytes(id_digits)
}

fn in_order(inputs: Inputs) -> List<(Text, Text)> {
  inputs.keys().sorted().map(name => (name, inputs[name]))
}
