// Sorts a run's differences into the groups that reviewers accept.
import codec
import json
import sha256
import ./cases { Cases, Inputs }
import ./changes { Change, Moves }
import ./figures { FigureMap }
import ./money { Dollars }
import ./origins

// What the cases of a group have in common. The names are sorted.
pub type Cause =
  | new_cases
  | other_inputs(inputs: List<Text>, origins: List<Text>)
  | calculation(origins: List<Text>)

pub fn Cause.origins(self) -> List<Text> {
  match self {
    :new_cases => []
    :other_inputs(_, starts) | :calculation(starts) => starts
  }
}

pub fn Cause.title(self) -> Text {
  match self {
    :new_cases => "new cases"
    :other_inputs(inputs, []) => "inputs changed ({inputs.join(", ")})"
    :other_inputs(inputs, starts) =>
      "inputs changed ({inputs.join(", ")}), then begins at {starts.join(" and ")}"
    :calculation(starts) => "begins at {starts.join(" and ")}"
  }
}

// `id` is a digest of the changes, so it names just these cases, inputs and amounts. The keys of
// `changes` are the cases' ids, in order.
pub type Group {
  pub readonly id: Text,
  pub readonly cause: Cause,
  pub readonly changes: Map<Text, Change>,
}
  // A group's id is made from all that accepting it would approve.
  claim @id == digest(@changes)

pub fn Group.alters(self, figure: Str) -> Bool {
  @changes.any((_, change) => change.alters(figure))
}

const id_digits = 16

// `changed` comes from comparing `run` with `approved`. The largest group is first.
pub fn by_cause(
  changed: Map<Text, Change>,
  approved: Cases,
  run: Cases,
  map: FigureMap,
) -> List<Group> {
  var members = Map<Cause, Map<Text, Change>>()
  for id in changed.keys().sorted() {
    change = changed[id]
    if approved.get(id) is some(known) {
      traces = origins.traces(change.moves, known.amounts, run[id].amounts, map)
      for (cause, piece) in divide(change, traces) {
        members.get_or_insert(cause, Map())[id] = piece
      }
    } else {
      members.get_or_insert(:new_cases, Map())[id] = change
    }
  }

  var groups = members.map((cause, pieces) => Group { id: digest(pieces), cause, changes: pieces })
  groups.sort_by(group => (-group.changes.size, group.cause.title()))
  groups
}

// A case with other inputs stays in one piece. Accepting a part of it would approve old amounts for
// inputs that they were never calculated from.
fn divide(change: Change, traces: [origins.Trace]) -> List<(Cause, Change)> {
  if not change.has_same_inputs() {
    starts = traces.flat_map(found => found.origins).sorted()
    return [(:other_inputs(change.changed_inputs(), starts), change)]
  }

  traces.map(
    found => (Cause.calculation(found.origins.sorted()), Change { ..change, moves: found.moves })
  )
}

// Each case goes in as JSON, so that one text can't run into the next.
fn digest(pieces: Map<Text, Change>) -> Text {
  // Every case goes into the id, however many there are. The limit is SHA-256's.
  spec all_cases = pieces.entry_list().flat_map(piece => case_text(piece.key, piece.value).bytes)
  claim if all_cases.size < 1 << 60 {
    result.bytes == codec.hex_of(sha256.sha256_of(all_cases))[..16]
  }

  var hash = sha256.Sha256.new()
  for id, change in pieces {
    spec done = pieces.entry_list()[..pieces.size - _rest.size()]
      .flat_map(piece => case_text(piece.key, piece.value).bytes)

    invariant if done.size < 1 << 60 { hash.has_input(done) }

    spec before = hash
    text = case_text(id, change)
    hash.add(text)
    prove if done.size + text.size < 1 << 60 { hash.has_input(done + text.bytes) } by {
      hash.add_appends_input(before, done, text.bytes)
    }
  }

  prove if all_cases.size < 1 << 60 { hash.digest_spec() == sha256.sha256_of(all_cases) } by {
    hash.digest_matches_spec(all_cases)
  }

  codec.hex(hash.digest()).first_bytes(id_digits)
}

fn case_text(id: Text, change: Change) -> Text { json.encode(contents(id, change)) }

// A case's text leaves out nothing: not its id, an input or an amount, whether old or new.
pub proof fn case_text_is_exact(id: Text, change: Change, other_id: Text, other: Change) {
  claim if case_text(id, change) == case_text(other_id, other) {
    json.try_decode<Contents>(case_text(id, change)) == contents(id, change)
      and id == other_id
      and change == other
  }

  contents_are_exact(id, change, other_id, other)
}

// A case's id, its approved inputs, its new inputs and its moves.
type Contents = (Text, List<(Text, Text)>?, List<(Text, Text)>, List<(Text, Dollars?, Dollars?)>)

// Everything is sorted, so that the order of a run's columns makes no difference.
fn contents(id: Text, change: Change) -> Contents {
  approved_inputs = change.approved_inputs.map(inputs => in_order(inputs))
  (id, approved_inputs, in_order(change.inputs), moves_in_order(change.moves))
}

proof fn contents_are_exact(id: Text, change: Change, other_id: Text, other: Change) {
  claim if contents(id, change) == contents(other_id, other) { id == other_id and change == other }
}

fn in_order(inputs: Inputs) -> List<(Text, Text)> {
  claim every name, value in inputs { result.has((name, value)) }
  claim every input in result { inputs.get(input.0) == input.1 }

  inputs.keys().sorted().map(name => (name, inputs[name]))
}

fn moves_in_order(moves: Moves) -> List<(Text, Dollars?, Dollars?)> {
  claim every name, move in moves { result.has((name, move.was, move.now)) }
  claim every listed in result {
    moves.get(listed.0) is some(move) and move.was == listed.1 and move.now == listed.2
  }

  moves.map((name, move) => (name, move.was, move.now)).sorted_by(move => move.0)
}
