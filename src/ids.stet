// The id of a group or a block, which is a digest of its cases, inputs and amounts.
import codec
import json
import sha256
import ./changes { Change, Moves }
import ./money { Dollars }

const id_digits = 32

// Each case goes in as JSON, so that one text can't run into the next. They're sorted by id,
// since a tool that rewrites a ledger's JSON may reorder them.
pub fn of_changes(pieces: Map<Text, Change>) -> Text {
  // Every case goes into the id, however many there are. The limit is SHA-256's. The id keeps 128
  // bits, since whoever prepares two runs can make n bits agree in about 2^(n/2) tries.
  spec all_cases = pieces.keys().sorted().flat_map(id => case_text(id, pieces[id]).bytes)
  claim if all_cases.size < 1 << 60 {
    result.bytes == codec.hex_of(sha256.sha256_of(all_cases))[..32]
  }

  of_texts(case_texts(pieces))
}

pub spec fn is_text_of(text: Frozen<Text>, id: Text, piece: Change?) -> Bool {
  piece is some(change) and case_text(id, change) returns _ and text.value == case_text(id, change)
}

pub fn case_texts(pieces: Map<Text, Change>) -> List<Frozen<Text>> {
  spec in_turn = pieces.keys().sorted()
  claim result.size == in_turn.size
  claim every at, id in in_turn { is_text_of(result[at], id, pieces.get(id)) }
  claim result.flat_map(text => text.bytes)
    == in_turn.flat_map(id => case_text(id, pieces[id]).bytes)

  var texts = List<Frozen<Text>>()
  ids = pieces.keys().sorted()
  for at, id in ids {
    invariant texts.size == at
      and every done in 0..at { is_text_of(texts[done], ids[done], pieces.get(ids[done])) }
    invariant texts.flat_map(text => text.bytes)
      == ids[..at].flat_map(earlier => case_text(earlier, pieces[earlier]).bytes)

    texts.push(Frozen.of(case_text(id, pieces[id])))
  }

  texts
}

pub fn of_texts(texts: [Frozen<Text>]) -> Text {
  spec all_cases = texts.flat_map(text => text.bytes)
  claim if all_cases.size < 1 << 60 {
    result.bytes == codec.hex_of(sha256.sha256_of(all_cases))[..32]
  }

  var hash = sha256.Sha256.new()
  for at, text in texts {
    spec done = texts[..at].flat_map(earlier => earlier.bytes)

    invariant if done.size < 1 << 60 { hash.has_input(done) }

    hash.add(text.value)
  }

  codec.hex(hash.digest()).first_bytes(id_digits)
}

pub fn case_text(id: Text, change: Change) -> Text { json.encode(contents(id, change)) }

// A case's text leaves out nothing: not its id, an input or an amount, whether old or new.
pub proof fn case_text_is_exact(id: Text, change: Change, other_id: Text, other: Change) {
  claim if case_text(id, change) == case_text(other_id, other) {
    json.try_decode<Contents>(case_text(id, change)) == contents(id, change)
      and id == other_id
      and change == other
  }
}

pub type Named<T> = List<(Text, T)>

// A case's id, its approved inputs and amounts, its new inputs and its moves.
type Contents = (Text, Named<Text>?, Named<Dollars>?, Named<Text>, List<(Text, Dollars?, Dollars?)>)

// Everything is sorted, so that the order of a run's columns makes no difference.
fn contents(id: Text, change: Change) -> Contents {
  approved_inputs = change.approved_inputs.map(inputs => in_order(inputs))
  approved_amounts = change.approved_amounts.map(amounts => in_order(amounts))
  (id, approved_inputs, approved_amounts, in_order(change.inputs), moves_in_order(change.moves))
}

pub fn in_order<T: Equal + Copy>(values: Map<Text, T>) -> Named<T> {
  claim every name, value in values { result.has((name, value)) }
  claim every listed in result { values.get(listed.0) == listed.1 }

  values.keys().sorted().map(name => (name, values[name]))
}

fn moves_in_order(moves: Moves) -> List<(Text, Dollars?, Dollars?)> {
  claim every name, move in moves { result.has((name, move.was, move.now)) }
  claim every listed in result {
    moves.get(listed.0) is some(move) and move.was == listed.1 and move.now == listed.2
  }

  moves.map((name, move) => (name, move.was, move.now)).sorted_by(move => move.0)
}
