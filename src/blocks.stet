// Regroups the changes to the calculator by origin, so that each origin can have its own decision.
import ./changes { Change }
import ./groups { Group }
import ./problem { Problem }
import ./signatures { Signatures }

// One case's piece of a "begins at" group. `origins` are that group's, and `waiting_for` has those
// that will still be unsigned once the part's block has been accepted.
pub data Part { origins: List<Text>, waiting_for: List<Text>, change: Change }

pub fn Part.waits(self) -> Bool { not @waiting_for.is_empty() }

// The parts that are listed under one origin. The keys of `parts` are the cases' ids, in order, and
// `id` is the one that a group of those parts would have.
pub data Block { origin: Text, id: Text, parts: Map<Text, Part> }

// Two origins can have the same parts, so the id alone doesn't name a block.
pub fn Block.name(self) -> Text { "{@origin}:{@id}" }

// A group's id has no colon.
pub fn is_name(text: Str) -> Bool { text.has(':') }

pub fn Block.matches_id(self) -> Bool { @id == groups.digest(changes_in(@parts)) }

// The parts that accepting the block approves.
pub fn Block.completed(self) -> Map<Text, Change> {
  claim every id: Text {
    if @parts.get(id) is some(part) and part.waiting_for.is_empty() {
      identical(result.get(id), part.change)
    } else {
      not result.has(id)
    }
  }

  var changed = Map<Text, Change>()
  for id, part in @parts {
    if not part.waits() { changed[id] = part.change }
  }

  changed
}

// Whether accepting the block approves a change to this figure.
pub fn Block.alters(self, figure: Str) -> Bool {
  @parts.any((_, part) => not part.waits() and part.change.alters(figure))
}

fn changes_in(parts: Map<Text, Part>) -> Map<Text, Change> {
  claim every id: Text { identical(result.get(id), parts.get(id)?.change) }

  var changed = Map<Text, Change>()
  for id, part in parts { changed[id] = part.change }
  changed
}

// A merge or a new map can leave an open part with every origin signed. It still needs a decision.
fn listed_under(origins: [Text], signed: Set<Text>) -> List<Text> {
  unsigned = origins.filter(origin => not signed.has(origin))
  if unsigned.is_empty() { origins.first_items(1) } else { unsigned }
}

// The origins that have a block, by most cases and then by name.
pub fn open_origins(open: [Group], signatures: Signatures) -> List<Text> {
  var case_counts = Map<Text, Int>()
  for group in open {
    :calculation(origins) = group.cause else continue
    for id, change in group.changes {
      for origin in listed_under(origins, signatures.on(id, change)) {
        case_counts.increment(origin)
      }
    }
  }

  case_counts.keys().sorted_by(origin => (-case_counts[origin], origin[..]))
}

// A part is copied into the block of each of its origins, so blocks are made one at a time.
pub fn of_origin(origin: Text, open: [Group], signatures: Signatures) -> Block {
  var listed = List<(Text, Part)>()
  for group in open {
    :calculation(origins) = group.cause else continue
    if not origins.has(origin) { continue }

    for id, change in group.changes {
      signed = signatures.on(id, change)
      if not listed_under(origins, signed).has(origin) { continue }

      waiting_for = origins.filter(other => other != origin and not signed.has(other))
      listed.push((id, Part { origins, waiting_for, change }))
    }
  }

  listed.sort_by(((id, _)) => id[..])
  parts = Map.of_pairs(listed)
  Block { origin, id: groups.digest(changes_in(parts)), parts }
}

pub fn named(name: Str, open: [Group], signatures: Signatures) -> Block fails Problem {
  (origin, _) = name.cut_last(':')  // A figure's name may have a colon too.
  block = of_origin(origin, open, signatures)
  if block.parts.is_empty() or block.name() != name {
    fail Problem {
      message: "this run has no origin {name}. It may have changed or been accepted, so check again",
    }
  }

  block
}
