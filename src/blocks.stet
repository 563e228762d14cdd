// Regroups the changes to the calculator by origin, so that each origin can have its own decision.
import ./changes { Change }
import ./groups { Group }
import ./problem { Problem }

// One case's piece of a "begins at" group. `origins` are that group's.
pub data Part { origins: List<Text>, change: Change }

// The parts that are listed under one origin. The keys of `parts` are the cases' ids, in order, and
// `id` is the one that a group of those parts would have.
pub data Block { origin: Text, id: Text, parts: Map<Text, Part> }

// Two origins can have the same parts, so the id alone doesn't name a block.
pub fn Block.name(self) -> Text { "{@origin}:{@id}" }

// A group's id has no colon.
pub fn is_name(text: Str) -> Bool { text.has(':') }

fn changes_in(parts: Map<Text, Part>) -> Map<Text, Change> {
  var changed = Map<Text, Change>()
  for id, part in parts { changed[id] = part.change }
  changed
}

// The origins that have a block, by most cases and then by name.
pub fn open_origins(open: [Group]) -> List<Text> {
  var case_counts = Map<Text, Int>()
  for group in open {
    :calculation(origins) = group.cause else continue
    for origin in origins { case_counts.get_or_insert(origin, 0) += group.changes.size }
  }

  case_counts.keys().sorted_by(origin => (-case_counts[origin], origin[..]))
}

// A part is copied into the block of each of its origins, so blocks are made one at a time.
pub fn of_origin(origin: Text, open: [Group]) -> Block {
  var listed = List<(Text, Part)>()
  for group in open {
    :calculation(origins) = group.cause else continue
    if not origins.has(origin) { continue }

    for id, change in group.changes { listed.push((id, Part { origins, change })) }
  }

  listed.sort_by(((id, _)) => id[..])
  parts = Map.of_pairs(listed)
  Block { origin, id: groups.digest(changes_in(parts)), parts }
}

pub fn named(name: Str, open: [Group]) -> Block fails Problem {
  (origin, _) = name.cut_last(':')  // A figure's name may have a colon too.
  block = of_origin(origin, open)
  if block.parts.is_empty() or block.name() != name {
    fail Problem {
      message: "this run has no origin {name}. It may have changed or been accepted, so check again",
    }
  }

  block
}
