// What `check --by-origin` says of each block. A part may be in hundreds of blocks, so for speed an
// outline leaves its parts in their groups, and all the outlines are made together.
import ./blocks { Block, Listing, Places, changes_in, is_listed, of_origin }
import ./changes { Change }
import ./effects { Effects }
import ./figures { FigureMap }
import ./groups { Group }
import ./quick_ids
import ./signatures { Signatures }

// `completed_cases` has the ids of those whose parts accepting the block would approve.
pub data Outline {
  origin: Text,
  id: Text,
  places: Places,
  completed_cases: List<Text>,
  effects: Effects,
}

pub spec fn Outline.is_of(self, block: Block) -> Bool {
  @origin == block.origin and @id == block.id and @places.size == block.parts.size
}

// The parts that accepting the block approves. `open` has the groups that the outline was made of.
pub fn Outline.completed(self, open: [Group]) -> Map<Text, Change> {
  Map.of(@completed_cases, id => (id, open[@places[id]].changes[id]))
}

// For each other origin of the block's parts, how many of them it's in.
pub fn Outline.meetings(self, open: [Group]) -> Map<Text, Int> {
  var cases_by_group = Map<Size, Int>(), counts = Map<Text, Int>()
  for _, at in @places { cases_by_group.increment(at) }
  for at, count in cases_by_group {
    for origin in open[at].cause.origins() {
      if origin != @origin { counts.get_or_insert(origin, 0) += count }
    }
  }

  counts
}

// There's one for each origin that has a block, by most cases and then by name.
pub fn of_groups(open: [Group], signatures: Signatures, map: FigureMap) -> List<Outline> {
  claim every group in open {
    every id: Text {
      every origin: Text {
        if is_listed(origin, group, id, signatures) {
          any outline in result { outline.origin == origin }
        }
      }
    }
  }

  // Each has the id and the number of cases that `show` and `accept` find.
  claim every outline in result {
    if of_origin(outline.origin, open, signatures) returns block { outline.is_of(block) }
  }

  listing = blocks.places_by_origin(open, signatures)
  block_ids = quick_ids.of_each(listing.values(), open)
  tables = effects.of_blocks(listing, open, map)
  var listed = List.filled_by(listing.size, at => Outline {
    origin: listing.key_at(at),
    id: block_ids[at],
    places: listing.value_at(at),
    completed_cases: in_no_other_block(listing.key_at(at), listing, open),
    effects: tables[at],
  })

  prove every outline in listed {
    if of_origin(outline.origin, open, signatures) returns block { outline.is_of(block) }
  } by {
    prove identical(listing.get(outline.origin), outline.places)
    if of_origin(outline.origin, open, signatures) returns block {
      quick_ids.shortcuts_keep_the_id(outline.id, outline.places, open, changes_in(block.parts))
    }
  }

  listed.sort_by(outline => (-outline.places.size, outline.origin[..]))
  listed
}

// The cases whose parts are listed under just this origin. Any other would be left waiting.
fn in_no_other_block(origin: Text, listing: Listing, open: [Group]) -> List<Text> {
  listing[origin].filter_map((id, at) => {
    is_shared = open[at].cause.origins().any(other => {
      other != origin and blocks.position_with(listing, other, id, at) is not none
    })

    if is_shared { none } else { copy id }
  })
}

// Whatever has been signed, each piece of a "begins at" group is in some origin's block, whole.
pub proof fn no_part_is_left_out(
  open: [Group],
  signatures: Signatures,
  map: FigureMap,
  at: Size,
  id: Text,
  origin: Text,
) {
  require groups.are_separate(open), at < open.size, open[at].changes.has(id)

  claim if open[at].cause is :calculation(origins) {
    any start in origins { is_listed(start, open[at], id, signatures) }
  }

  claim if of_groups(open, signatures, map) returns listed {
    if is_listed(origin, open[at], id, signatures) {
      any outline in listed { outline.origin == origin }
    }
  }

  claim if is_listed(origin, open[at], id, signatures) {
    identical(of_origin(origin, open, signatures).parts.get(id)?.change, open[at].changes[id])
  }

  if is_listed(origin, open[at], id, signatures) {
    prove every other, group in open { other == at or not is_listed(origin, group, id, signatures) }
  }
}
