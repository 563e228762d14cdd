// Regroups the changes to the calculator by origin, so that each origin can have its own decision.
// A Block has its parts in full, for `show`, `accept` and the ledger. `check` lists every block at
// once, and uses the lighter Outline of outlines.stet.
import ./changes { Change }
import ./groups { Group }
import ./ids
import ./problem { Problem }
import ./signatures { Signatures }

// One case's piece of a "begins at" group. `origins` are that group's, and `waiting_for` has those
// that will still be unsigned once the part's block has been accepted.
pub data Part { origins: List<Text>, waiting_for: List<Text>, change: Change }

pub fn Part.waits(self) -> Bool { not @waiting_for.is_empty() }

// The parts that are listed under one origin. The keys of `parts` are the cases' ids, in order, and
// `id` is the one that a group of those parts would have.
pub data Block { origin: Text, id: Text, parts: Map<Text, Part> }

// Two origins can have the same parts, so the id alone doesn't name a block.
pub fn name_of(origin: Str, id: Str) -> Text { "{origin}:{id}" }
pub fn Block.name(self) -> Text { name_of(@origin, @id) }

// A group's id has no colon.
pub fn is_name(text: Str) -> Bool { text.has(':') }

pub fn Block.matches_id(self) -> Bool { @id == ids.of_changes(changes_in(@parts)) }

// The parts that accepting the block approves.
pub fn Block.completed(self) -> Map<Text, Change> {
  claim every id: Text {
    if @parts.get(id) is some(part) and part.waiting_for.is_empty() {
      identical(result.get(id), part.change)
    } else {
      not result.has(id)
    }
  }

  var changed = Map<Text, Change>()
  for id, part in @parts {
    if not part.waits() { changed[id] = part.change }
  }

  changed
}

pub fn changes_in(parts: Map<Text, Part>) -> Map<Text, Change> {
  claim every id: Text { identical(result.get(id), parts.get(id)?.change) }

  var changed = Map<Text, Change>()
  for id, part in parts { changed[id] = part.change }
  changed
}

// Whether the group's part of that case belongs in the origin's block.
pub spec fn is_listed(origin: Text, group: Group, id: Text, signatures: Signatures) -> Bool {
  group.cause is :calculation(origins)
    and group.changes.get(id) is some(change)
    and origins.has(origin)
    and (not signatures.has(id, change, origin)
      or (origin == origins[0] and every other in origins { signatures.has(id, change, other) }))
}

// A merge or a new map can leave an open part with every origin signed. It still needs a decision.
fn listed_under(origins: [Text], signed: Set<Text>) -> List<Text> {
  claim every origin: Text {
    result.has(origin)
      == (origins.has(origin)
        and (not signed.has(origin)
          or (origin == origins[0] and every other in origins { signed.has(other) })))
  }

  unsigned = origins.filter(origin => not signed.has(origin))
  if unsigned.is_empty() { origins.first_items(1) } else { unsigned }
}

// Where a block's parts are. The key is a case's id, and the value is the position of the group
// that has its part.
pub type Places = Map<Text, Size>

pub spec fn are_at(pieces: Map<Text, Change>, places: Places, open: [Group]) -> Bool {
  every id: Text {
    if places.get(id) is some(at) {
      at < open.size and pieces.has(id) and identical(pieces.get(id), open[at].changes.get(id))
    } else {
      not pieces.has(id)
    }
  }
}

// The key is an origin that has a block.
pub type Listing = Map<Text, Places>

// Where the origin is in the listing, if its block has the part that group `at` has of this case.
pub fn position_with(listing: Listing, origin: Text, id: Text, at: Size) -> Size? {
  position = try listing.position(origin)
  if listing.value_at(position).get(id) == at { position } else { none }
}

spec fn place_of(by_origin: Listing, origin: Text, id: Text) -> Size? {
  if by_origin.get(origin) is some(places) { places.get(id) } else { none }
}

spec fn are_listed(by_origin: Listing, open: [Group], signatures: Signatures) -> Bool {
  every origin: Text {
    every id: Text {
      if place_of(by_origin, origin, id) is some(at) {
        at < open.size and is_listed(origin, open[at], id, signatures)
      }
    }
  }
}

// This alone decides which blocks a part is in. Blocks, outlines and their tables all go by it.
pub fn places_by_origin(open: [Group], signatures: Signatures) -> Listing {
  claim are_listed(result, open, signatures)
  claim every group in open {
    every id: Text {
      every origin: Text {
        if is_listed(origin, group, id, signatures) { place_of(result, origin, id) is not none }
      }
    }
  }

  var found: Listing = Map()
  for at, group in open { add_places(edit found, group, at, signatures) }

  found
}

fn add_places(edit by_origin: Listing, group: Group, at: Size, signatures: Signatures) {
  claim every id: Text {
    every origin: Text {
      place_of(by_origin, origin, id)
        == if is_listed(origin, group, id, signatures) {
          some(at)
        } else {
          place_of(old by_origin, origin, id)
        }
    }
  }

  :calculation(origins) = group.cause else return
  for id, change in group.changes {
    invariant every case: Text {
      every origin: Text {
        place_of(by_origin, origin, case)
          == if not _rest.has(case) and is_listed(origin, group, case, signatures) {
            some(at)
          } else {
            place_of(old by_origin, origin, case)
          }
      }
    }

    add_place(edit by_origin, listed_under(origins, signatures.on(id, change)), id, at)
  }
}

fn add_place(edit by_origin: Listing, origins: [Text], id: Text, at: Size) {
  claim every case: Text {
    every origin: Text {
      place_of(by_origin, origin, case)
        == if case == id and origins.has(origin) {
          some(at)
        } else {
          place_of(old by_origin, origin, case)
        }
    }
  }

  for origin in origins { by_origin.get_or_insert(origin, Map())[id] = at }
}

// It's the group's piece of that case, and waits for just the other origins that are unsigned.
pub spec fn is_part_of(
  part: Part,
  origin: Text,
  group: Group,
  id: Text,
  signatures: Signatures,
) -> Bool {
  is_listed(origin, group, id, signatures)
    and group.cause is :calculation(origins)
    and origins == part.origins
    and identical(group.changes.get(id), part.change)
    and every other: Text {
      part.waiting_for.has(other)
        == (other != origin and origins.has(other) and not signatures.has(id, part.change, other))
    }
}

pub fn of_origin(origin: Text, open: [Group], signatures: Signatures) -> Block {
  claim result.origin == origin, result.matches_id()
  claim every id, part in result.parts {
    any group in open { is_part_of(part, origin, group, id, signatures) }
  }

  claim every group in open {
    every id: Text {
      if is_listed(origin, group, id, signatures) { result.parts.has(id) }
    }
  }

  claim if places_by_origin(open, signatures).get(origin) is some(placed) {
    result.parts.size == placed.size and are_at(changes_in(result.parts), placed, open)
  }

  places: Places = places_by_origin(open, signatures).get(origin) else Map()
  parts = parts_at(places, origin, open, signatures)
  Block { origin, id: ids.of_changes(changes_in(parts)), parts }
}

fn parts_at(
  places: Places,
  origin: Text,
  open: [Group],
  signatures: Signatures,
) -> Map<Text, Part> {
  proved require every id, at in places {
    at < open.size and is_listed(origin, open[at], id, signatures)
  }

  claim result.size == places.size
  claim every id: Text { result.has(id) == places.has(id) }
  claim every id, part in result { is_part_of(part, origin, open[places[id]], id, signatures) }

  var parts = Map<Text, Part>()
  in_turn = places.keys().sorted()
  for at, id in in_turn {
    invariant parts.size == at and every case: Text { parts.has(case) == in_turn[..at].has(case) }
    invariant every case, part in parts {
      is_part_of(part, origin, open[places[case]], case, signatures)
    }

    prove not in_turn[..at].has(id)
    parts[id] = part_in(open[places[id]], id, origin, signatures)
  }

  parts
}

fn part_in(group: Group, id: Text, origin: Text, signatures: Signatures) -> Part {
  claim if is_listed(origin, group, id, signatures) {
    is_part_of(result, origin, group, id, signatures)
  }

  (origins, change) = (group.cause.origins(), group.changes[id])
  signed = signatures.on(id, change)
  waiting_for = origins.filter(other => other != origin and not signed.has(other))
  Part { origins, waiting_for, change }
}

pub fn named(name: Str, open: [Group], signatures: Signatures) -> Block fails Problem {
  claim if succeeds {
    result.name() == name
      and not result.parts.is_empty()
      and identical(result, of_origin(result.origin, open, signatures))
  }

  (origin, _) = name.cut_last(':')  // A figure's name may have a colon too.
  block = of_origin(origin, open, signatures)
  if block.parts.is_empty() or block.name() != name {
    fail Problem {
      message: "this run has no origin {name}. It may have changed or been accepted, so check again",
    }
  }

  block
}

// For each of a group's origins, how many of its parts have been signed for it.
pub fn signed_counts(group: Group, signatures: Signatures) -> Map<Text, Int> {
  :calculation(starts) = group.cause else return Map()
  var counts = Map<Text, Int>()
  for id, part in group.changes {
    // A signature may be for a figure that was an origin only in an earlier map.
    for origin in signatures.on(id, part) {
      if starts.has(origin) { counts.increment(origin) }
    }
  }

  counts
}
