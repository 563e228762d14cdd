// Sorts a run's differences into the groups that reviewers accept.
import codec
import json
import sha256
import ./changes { Change, Moves }
import ./figures { FigureMap }
import ./money { Dollars }
import ./origins
import ./quoting

// What the cases of a group have in common. The names are sorted.
pub type Cause =
  | new_cases
  | other_inputs(inputs: List<Text>, origins: List<Text>)
  | calculation(origins: List<Text>)

pub fn Cause.origins(self) -> List<Text> {
  match self {
    :new_cases => []
    :other_inputs(_, starts) | :calculation(starts) => starts
  }
}

pub fn Cause.title(self) -> Text {
  match self {
    :new_cases => "new cases"
    :other_inputs(inputs, []) => "inputs changed ({quoting.names(inputs)})"
    :other_inputs(inputs, starts) =>
      "inputs changed ({quoting.names(inputs)}), then begins at {starts.join(" and ")}"
    :calculation(starts) => "begins at {starts.join(" and ")}"
  }
}

// A piece of a "begins at" group has an origin, and holds the move of each of its origins.
pub spec fn Cause.fits(self, piece: Change) -> Bool {
  if self is :calculation(starts) {
    starts.size > 0 and every start in starts { piece.moves.has(start) }
  }
}

// `id` is a digest of the changes, so it names just these cases, inputs and amounts. The keys of
// `changes` are the cases' ids, in order.
pub type Group {
  pub readonly id: Text,
  pub readonly cause: Cause,
  pub readonly changes: Map<Text, Change>,
}
  // A group's id is made from all that accepting it would approve.
  claim @id == digest(@changes)
  claim every _, piece in @changes { @cause.fits(piece) }

pub fn Group.alters(self, figure: Str) -> Bool {
  @changes.any((_, change) => change.alters(figure))
}

pub fn Group.can_fulfil(self, figure: Str) -> Bool {
  @changes.any((_, change) => change.can_fulfil(figure))
}

// Unlike `alters`, this counts a new case's amounts.
pub fn Group.lists(self, figure: Str) -> Bool {
  @changes.any((_, change) => change.moves.has(figure))
}

// Whether accepting the group would approve this amount.
pub spec fn Group.holds(self, id: Text, figure: Text) -> Bool {
  @changes.get(id) is some(piece) and piece.moves.has(figure)
}

// The piece has the case's inputs and some of its moves. If those inputs aren't approved yet, it
// has all of them.
pub spec fn is_piece_of(piece: Change, whole: Change) -> Bool {
  identical(piece.approved_inputs, whole.approved_inputs)
    and identical(piece.approved_amounts, whole.approved_amounts)
    and identical(piece.inputs, whole.inputs)
    and (whole.approved_inputs == whole.inputs or identical(piece.moves, whole.moves))
    and every figure, move in piece.moves { whole.moves.get(figure) == move }
}

// Two pieces of one case share no amount, and accepting the first leaves the inputs as they were.
pub spec fn are_apart(one: Change, other: Change) -> Bool {
  one.approved_inputs == one.inputs and every figure, _ in one.moves { not other.moves.has(figure) }
}

pub spec fn Group.is_apart_from(self, other: Group) -> Bool {
  every id, piece in @changes {
    if other.changes.get(id) is some(second) { are_apart(piece, second) }
  }
}

// No difference is in two of the groups.
pub spec fn are_separate(groups: [Group]) -> Bool {
  every i, one in groups {
    every j, other in groups { i == j or one.is_apart_from(other) }
  }
}

const id_digits = 32

// The largest group is first.
pub fn by_cause(changed: Map<Text, Change>, map: FigureMap) -> List<Group> {
  // A group has nothing but pieces of those changes.
  claim every group in result {
    every id, piece in group.changes {
      changed.get(id) is some(whole) and is_piece_of(piece, whole)
    }
  }

  // Each amount that differs is in exactly one group, and so is each case whose inputs do.
  claim every id, change in changed {
    every figure, _ in change.moves {
      any group in result { group.holds(id, figure) }
    }
  }

  claim every id, change in changed {
    change.approved_inputs == change.inputs or any group in result { group.changes.has(id) }
  }

  claim are_separate(result)

  members = members_by_cause(changed, map)
  groups = largest_first(members)
  prove every group in groups {
    every id, piece in group.changes {
      changed.has(id) and identical(piece_for(members, group.cause, id), piece)
    }
  }

  groups
}

// For each cause, the pieces that have it, by their cases' ids.
type Members = Map<Cause, Map<Text, Change>>

spec fn piece_for(members: Members, cause: Cause, id: Text) -> Change? {
  if members.get(cause) is some(pieces) { pieces.get(id) } else { none }
}

fn largest_first(members: Members) -> List<Group> {
  proved require every cause, pieces in members {
    every _, piece in pieces { cause.fits(piece) }
  }

  claim every group in result { identical(members.get(group.cause), group.changes) }
  claim every cause, _ in members {
    any group in result { group.cause == cause }
  }

  claim every i, one in result {
    every j, other in result { i == j or one.cause != other.cause }
  }

  var groups = members.map((cause, pieces) => Group { id: digest(pieces), cause, changes: pieces })
  groups.sort_by(group => (-group.changes.size, group.cause.title()))
  groups
}

// The case's pieces are apart, and together they make the whole change.
spec fn is_shared_out(members: Members, id: Text, whole: Change) -> Bool {
  (every cause: Cause {
    if piece_for(members, cause, id) is some(piece) {
      is_piece_of(piece, whole) and cause.fits(piece)
    }
  })
    and (every one: Cause {
      every other: Cause {
        if one != other
            and piece_for(members, one, id) is some(piece)
            and piece_for(members, other, id) is some(second) {
          are_apart(piece, second)
        }
      }
    })
    and (every figure, _ in whole.moves {
      any cause: Cause {
        piece_for(members, cause, id) is some(piece) and piece.moves.has(figure)
      }
    })
    and (whole.approved_inputs == whole.inputs
      or any cause: Cause { piece_for(members, cause, id) is not none })
}

fn members_by_cause(changed: Map<Text, Change>, map: FigureMap) -> Members {
  claim every id, change in changed { is_shared_out(result, id, change) }
  claim every cause: Cause {
    every id: Text { changed.has(id) or piece_for(result, cause, id) is none }
  }

  var members: Members = Map()
  ids = changed.keys().sorted()
  for at, id in ids {
    invariant every done in ids[..at] {
      changed.get(done) is some(whole) and is_shared_out(members, done, whole)
    }

    invariant every cause: Cause {
      every other: Text {
        ids[..at].has(other) or piece_for(members, cause, other) is none
      }
    }

    prove not ids[..at].has(id)
    change = changed[id]
    add_case(edit members, id, divide(change, map))
    prove is_shared_out(members, id, change)
  }

  members
}

// Two pieces with one cause would have the same place, and one would be lost.
fn add_case(edit members: Members, id: Text, take pieces: List<(Cause, Change)>) {
  proved require every i, one in pieces {
    every j, other in pieces { i == j or one.0 != other.0 }
  }

  claim every added in old pieces { identical(piece_for(members, added.0, id), added.1) }
  claim every cause: Cause {
    every other: Text {
      (other == id and any added in old pieces { added.0 == cause })
        or identical(piece_for(members, cause, other), piece_for(old members, cause, other))
    }
  }

  for (cause, piece) in take pieces { members.get_or_insert(cause, Map())[id] = piece }
}

// A case with other inputs stays in one piece. Accepting a part of it would approve old amounts for
// inputs that they were never calculated from.
fn divide(change: Change, map: FigureMap) -> List<(Cause, Change)> {
  claim every part in result { is_piece_of(part.1, change) and part.0.fits(part.1) }
  claim every figure, _ in change.moves {
    any part in result { part.1.moves.has(figure) }
  }

  claim change.approved_inputs == change.inputs or result.size == 1
  claim every i, one in result {
    every j, other in result { i == j or (one.0 != other.0 and are_apart(one.1, other.1)) }
  }

  if change.approved_inputs is none { return [(:new_cases, change)] }

  traces = origins.traces(change.moves, map)
  if not change.has_same_inputs() {
    starts = traces.flat_map(found => found.origins).sorted()
    return [(:other_inputs(change.changed_inputs(), starts), change)]
  }

  traces.map(
    found => (Cause.calculation(found.origins.sorted()), Change { ..change, moves: found.moves })
  )
}

// Each case goes in as JSON, so that one text can't run into the next. They're sorted by id,
// since a tool that rewrites a ledger's JSON may reorder them.
pub fn digest(pieces: Map<Text, Change>) -> Text {
  // Every case goes into the id, however many there are. The limit is SHA-256's. The id keeps 128
  // bits, since whoever prepares two runs can make n bits agree in about 2^(n/2) tries.
  spec all_cases = pieces.keys().sorted().flat_map(id => case_text(id, pieces[id]).bytes)
  claim if all_cases.size < 1 << 60 {
    result.bytes == codec.hex_of(sha256.sha256_of(all_cases))[..32]
  }

  digest_of(case_texts(pieces))
}

spec fn is_text_of(text: Frozen<Text>, id: Text, piece: Change?) -> Bool {
  piece is some(change) and case_text(id, change) returns _ and text.value == case_text(id, change)
}

fn case_texts(pieces: Map<Text, Change>) -> List<Frozen<Text>> {
  spec in_turn = pieces.keys().sorted()
  claim result.size == in_turn.size
  claim every at, id in in_turn { is_text_of(result[at], id, pieces.get(id)) }
  claim result.flat_map(text => text.bytes)
    == in_turn.flat_map(id => case_text(id, pieces[id]).bytes)

  var texts = List<Frozen<Text>>()
  ids = pieces.keys().sorted()
  for at, id in ids {
    invariant texts.size == at
      and every done in 0..at { is_text_of(texts[done], ids[done], pieces.get(ids[done])) }
    invariant texts.flat_map(text => text.bytes)
      == ids[..at].flat_map(earlier => case_text(earlier, pieces[earlier]).bytes)

    texts.push(Frozen.of(case_text(id, pieces[id])))
  }

  texts
}

fn digest_of(texts: [Frozen<Text>]) -> Text {
  spec all_cases = texts.flat_map(text => text.bytes)
  claim if all_cases.size < 1 << 60 {
    result.bytes == codec.hex_of(sha256.sha256_of(all_cases))[..32]
  }

  var hash = sha256.Sha256.new()
  for at, text in texts {
    spec done = texts[..at].flat_map(earlier => earlier.bytes)

    invariant if done.size < 1 << 60 { hash.has_input(done) }

    hash.add(text.value)
  }

  codec.hex(hash.digest()).first_bytes(id_digits)
}

// Picks pieces out of a list of groups. The key is a case's id, and the value is the position of
// the group that has its piece.
pub type Places = Map<Text, Size>

pub spec fn are_at(pieces: Map<Text, Change>, places: Places, open: [Group]) -> Bool {
  every id: Text {
    if places.get(id) is some(at) {
      at < open.size and pieces.has(id) and identical(pieces.get(id), open[at].changes.get(id))
    } else {
      not pieces.has(id)
    }
  }
}

// The id that a group of the pieces at those places would have.
pub spec fn is_digest_at(id: Text, places: Places, open: [Group]) -> Bool {
  in_order(places) returns _
    and shared_texts(open) returns _
    and digest_at(in_order(places), open, shared_texts(open)) returns _
    and digest_at(in_order(places), open, shared_texts(open)) == id
}

// Where many origins meet, a piece is in many choices. It's encoded only once, and a choice that's
// repeated is hashed only once.
pub fn digests(choices: [Places], open: [Group]) -> List<Text> {
  claim result.size == choices.size
  claim every at, places in choices { is_digest_at(result[at], places, open) }

  kept = shared_texts(open)
  var known = Map<Named<Size>, Text>(), ids = List<Text>()
  for done, places in choices {
    invariant every listed, id in known {
      digest_at(listed, open, kept) returns _ and digest_at(listed, open, kept) == id
    }

    invariant ids.size == done and every at in 0..done { is_digest_at(ids[at], choices[at], open) }

    listed = in_order(places)
    if not known.has(listed) { known[listed] = digest_at(listed, open, kept) }
    ids.push(known[listed])
  }

  ids
}

// The key is a piece's place.
type Texts = Map<(Text, Size), Frozen<Text>>

spec fn is_text_at(text: Frozen<Text>, place: (Text, Size), open: [Group]) -> Bool {
  place.1 < open.size and is_text_of(text, place.0, open[place.1].changes.get(place.0))
}

spec fn are_right(kept: Texts, open: [Group]) -> Bool {
  every place, text in kept { is_text_at(text, place, open) }
}

// A piece with one origin is in just one block, so keeping its text would only cost memory.
fn shared_texts(open: [Group]) -> Texts {
  claim are_right(result, open)

  var kept: Texts = Map()
  for at, group in open {
    if group.cause is :calculation(starts) and starts.size > 1 {
      for id, piece in group.changes { kept[(id, at)] = Frozen.of(case_text(id, piece)) }
    }
  }

  kept
}

fn digest_at(places: Named<Size>, open: [Group], kept: Texts) -> Text {
  digest_of(texts_at(places, open, kept))
}

fn texts_at(places: Named<Size>, open: [Group], kept: Texts) -> List<Frozen<Text>> {
  claim result.size == places.size
  claim if are_right(kept, open) {
    every at, place in places { is_text_at(result[at], place, open) }
  }

  var texts = List<Frozen<Text>>()
  for done, place in places {
    invariant texts.size == done

    (id, at) = place
    texts.push(copy kept.get(place) else Frozen.of(case_text(id, open[at].changes[id])))
  }

  texts
}

// The shortcuts in `digests` never change an id.
pub proof fn digests_agree(id: Text, places: Places, open: [Group], pieces: Map<Text, Change>) {
  require is_digest_at(id, places, open), are_at(pieces, places, open)

  claim if digest(pieces) returns plain { id == plain }

  (listed, kept) = (in_order(places), shared_texts(open))
  (plain, quick) = (case_texts(pieces), texts_at(listed, open, kept))
  prove every case: Text { pieces.has(case) == places.has(case) }
  prove every case in places.keys().sorted() {
    places.has(case) and pieces.keys().sorted().has(case)
  }

  prove every case in pieces.keys().sorted() {
    pieces.has(case) and places.keys().sorted().has(case)
  }

  same_members_sorted(pieces.keys().sorted(), places.keys().sorted(), (a, b) => a < b)
  prove plain.size == quick.size
  prove every at, place in listed {
    place.0 == pieces.keys().sorted()[at]
      and identical(pieces.get(place.0), open[place.1].changes.get(place.0))
  }

  prove every at in 0..plain.size { plain[at].value == quick[at].value }
}

fn case_text(id: Text, change: Change) -> Text { json.encode(contents(id, change)) }

// A case's text leaves out nothing: not its id, an input or an amount, whether old or new.
pub proof fn case_text_is_exact(id: Text, change: Change, other_id: Text, other: Change) {
  claim if case_text(id, change) == case_text(other_id, other) {
    json.try_decode<Contents>(case_text(id, change)) == contents(id, change)
      and id == other_id
      and change == other
  }
}

type Named<T> = List<(Text, T)>

// A case's id, its approved inputs and amounts, its new inputs and its moves.
type Contents = (Text, Named<Text>?, Named<Dollars>?, Named<Text>, List<(Text, Dollars?, Dollars?)>)

// Everything is sorted, so that the order of a run's columns makes no difference.
fn contents(id: Text, change: Change) -> Contents {
  approved_inputs = change.approved_inputs.map(inputs => in_order(inputs))
  approved_amounts = change.approved_amounts.map(amounts => in_order(amounts))
  (id, approved_inputs, approved_amounts, in_order(change.inputs), moves_in_order(change.moves))
}

fn in_order<T: Equal + Copy>(values: Map<Text, T>) -> Named<T> {
  claim every name, value in values { result.has((name, value)) }
  claim every listed in result { values.get(listed.0) == listed.1 }

  values.keys().sorted().map(name => (name, values[name]))
}

fn moves_in_order(moves: Moves) -> List<(Text, Dollars?, Dollars?)> {
  claim every name, move in moves { result.has((name, move.was, move.now)) }
  claim every listed in result {
    moves.get(listed.0) is some(move) and move.was == listed.1 and move.now == listed.2
  }

  moves.map((name, move) => (name, move.was, move.now)).sorted_by(move => move.0)
}
