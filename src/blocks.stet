// Regroups the changes to the calculator by origin, so that each origin can have its own decision.
import ./changes { Change }
import ./groups { Group }
import ./problem { Problem }
import ./signatures { Signatures }

// One case's piece of a "begins at" group. `origins` are that group's, and `waiting_for` has those
// that will still be unsigned once the part's block has been accepted.
pub data Part { origins: List<Text>, waiting_for: List<Text>, change: Change }

pub fn Part.waits(self) -> Bool { not @waiting_for.is_empty() }

// The parts that are listed under one origin. The keys of `parts` are the cases' ids, in order, and
// `id` is the one that a group of those parts would have.
pub data Block { origin: Text, id: Text, parts: Map<Text, Part> }

// Two origins can have the same parts, so the id alone doesn't name a block.
pub fn Block.name(self) -> Text { "{@origin}:{@id}" }

// A group's id has no colon.
pub fn is_name(text: Str) -> Bool { text.has(':') }

pub fn Block.matches_id(self) -> Bool { @id == groups.digest(changes_in(@parts)) }

// The parts that accepting the block approves.
pub fn Block.completed(self) -> Map<Text, Change> {
  claim every id: Text {
    if @parts.get(id) is some(part) and part.waiting_for.is_empty() {
      identical(result.get(id), part.change)
    } else {
      not result.has(id)
    }
  }

  var changed = Map<Text, Change>()
  for id, part in @parts {
    if not part.waits() { changed[id] = part.change }
  }

  changed
}

// Whether accepting the block can fulfil an expected change to this figure.
pub fn Block.can_fulfil(self, figure: Str) -> Bool {
  @parts.any((_, part) => not part.waits() and part.change.can_fulfil(figure))
}

pub fn changes_in(parts: Map<Text, Part>) -> Map<Text, Change> {
  claim every id: Text { identical(result.get(id), parts.get(id)?.change) }

  var changed = Map<Text, Change>()
  for id, part in parts { changed[id] = part.change }
  changed
}

// Whether the group's part of that case belongs in the origin's block.
pub spec fn is_listed(origin: Text, group: Group, id: Text, signatures: Signatures) -> Bool {
  group.cause is :calculation(origins)
    and group.changes.get(id) is some(change)
    and origins.has(origin)
    and (not signatures.has(id, change, origin)
      or (origin == origins[0] and every other in origins { signatures.has(id, change, other) }))
}

// A merge or a new map can leave an open part with every origin signed. It still needs a decision.
pub fn listed_under(origins: [Text], signed: Set<Text>) -> List<Text> {
  claim every origin: Text {
    result.has(origin)
      == (origins.has(origin)
        and (not signed.has(origin)
          or (origin == origins[0] and every other in origins { signed.has(other) })))
  }

  unsigned = origins.filter(origin => not signed.has(origin))
  if unsigned.is_empty() { origins.first_items(1) } else { unsigned }
}

// The origins that have a block, by most cases and then by name.
pub fn open_origins(open: [Group], signatures: Signatures) -> List<Text> {
  claim every group in open {
    every id: Text {
      every origin: Text {
        if is_listed(origin, group, id, signatures) { result.has(origin) }
      }
    }
  }

  var case_counts = Map<Text, Int>()
  for at, group in open {
    invariant every done in open[..at] {
      every id: Text {
        every origin: Text {
          if is_listed(origin, done, id, signatures) { case_counts.has(origin) }
        }
      }
    }

    count_cases(edit case_counts, group, signatures)
  }

  case_counts.keys().sorted_by(origin => (-case_counts[origin], origin[..]))
}

fn count_cases(edit by_origin: Map<Text, Int>, group: Group, signatures: Signatures) {
  claim every origin, _ in old by_origin { by_origin.has(origin) }
  claim every id: Text {
    every origin: Text {
      if is_listed(origin, group, id, signatures) { by_origin.has(origin) }
    }
  }

  :calculation(origins) = group.cause else return
  for id, change in group.changes {
    for origin in listed_under(origins, signatures.on(id, change)) { by_origin.increment(origin) }
  }
}

// It's the group's piece of that case, and waits for just the other origins that are unsigned.
pub spec fn is_part_of(
  part: Part,
  origin: Text,
  group: Group,
  id: Text,
  signatures: Signatures,
) -> Bool {
  is_listed(origin, group, id, signatures)
    and group.cause is :calculation(origins)
    and origins == part.origins
    and identical(group.changes.get(id), part.change)
    and every other: Text {
      part.waiting_for.has(other)
        == (other != origin and origins.has(other) and not signatures.has(id, part.change, other))
    }
}

// A part is copied into the block of each of its origins, so blocks are made one at a time.
pub fn of_origin(origin: Text, open: [Group], signatures: Signatures) -> Block {
  claim result.origin == origin, result.matches_id()
  claim every id, part in result.parts {
    any group in open { is_part_of(part, origin, group, id, signatures) }
  }

  claim every group in open {
    every id: Text {
      if is_listed(origin, group, id, signatures) { result.parts.has(id) }
    }
  }

  var listed = List<(Text, Part)>()
  for at, group in open {
    invariant every found in listed {
      any done in open { is_part_of(found.1, origin, done, found.0, signatures) }
    }

    invariant every done in open[..at] {
      every id: Text {
        if is_listed(origin, done, id, signatures) {
          any found in listed { found.0 == id }
        }
      }
    }

    listed += parts_in(group, origin, signatures)
  }

  listed.sort_by(((id, _)) => id[..])
  parts = Map.of_pairs(listed)
  Block { origin, id: groups.digest(changes_in(parts)), parts }
}

// Each is given with its case's id.
fn parts_in(group: Group, origin: Text, signatures: Signatures) -> List<(Text, Part)> {
  claim every found in result { is_part_of(found.1, origin, group, found.0, signatures) }
  claim every id: Text {
    if is_listed(origin, group, id, signatures) {
      any found in result { found.0 == id }
    }
  }

  :calculation(origins) = group.cause else return []
  if not origins.has(origin) { return [] }

  var listed = List<(Text, Part)>()
  for id, change in group.changes {
    invariant every done: Text {
      if not _rest.has(done) and is_listed(origin, group, done, signatures) {
        any found in listed { found.0 == done }
      }
    }

    signed = signatures.on(id, change)
    if not listed_under(origins, signed).has(origin) { continue }

    waiting_for = origins.filter(other => other != origin and not signed.has(other))
    listed.push((id, Part { origins, waiting_for, change }))
  }

  listed
}

pub fn named(name: Str, open: [Group], signatures: Signatures) -> Block fails Problem {
  claim if succeeds {
    result.name() == name
      and not result.parts.is_empty()
      and identical(result, of_origin(result.origin, open, signatures))
  }

  (origin, _) = name.cut_last(':')  // A figure's name may have a colon too.
  block = of_origin(origin, open, signatures)
  if block.parts.is_empty() or block.name() != name {
    fail Problem {
      message: "this run has no origin {name}. It may have changed or been accepted, so check again",
    }
  }

  block
}

// Whatever has been signed, each piece of a "begins at" group is in some origin's block, whole.
pub proof fn no_part_is_left_out(
  open: [Group],
  signatures: Signatures,
  at: Size,
  id: Text,
  origin: Text,
) {
  require groups.are_separate(open), at < open.size, open[at].changes.has(id)

  claim if open[at].cause is :calculation(origins) {
    any start in origins { is_listed(start, open[at], id, signatures) }
  }

  claim if is_listed(origin, open[at], id, signatures) {
    open_origins(open, signatures).has(origin)
      and identical(of_origin(origin, open, signatures).parts.get(id)?.change, open[at].changes[id])
  }

  if is_listed(origin, open[at], id, signatures) {
    prove every other, group in open { other == at or not is_listed(origin, group, id, signatures) }
  }
}
