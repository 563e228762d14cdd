// Sums up the amounts in a group, or those that each origin reaches, for the report's tables.
import ./blocks
import ./changes { Change, Move }
import ./figures { FigureMap }
import ./groups { Group }
import ./money
import ./origins
import ./signatures { Signatures }

// How many amounts there are, and the lowest and the highest in cents.
pub data Span { count: Int, low: i128, high: i128 }

fn widen(edit span: Span?, cents: i128) {
  span = if span is some(known) {
    Span { count: known.count + 1, low: min(known.low, cents), high: max(known.high, cents) }
  } else {
    Span { count: 1, low: cents, high: cents }
  }
}

// The ways that one figure changed: by moving, by appearing and by going blank.
pub data Tally { moved: Span? = none, appeared: Span? = none, blanked: Int = 0 }

fn Tally.add(edit self, move: Move) {
  match (move.was, move.now) {
    (some(was), some(now)) => widen(edit @moved, money.cents_moved(was, now))
    (none, some(now)) => widen(edit @appeared, now.units)
    (_, none) => @blanked += 1
  }
}

// The key is the figure's name.
pub type Tallies = Map<Text, Tally>

pub fn of_group(group: Group) -> Tallies {
  var tallies: Tallies = Map()
  for _, change in group.changes {
    for name, move in change.moves { tallies.get_or_insert(name, Tally {}).add(move) }
  }

  tallies
}

// The moves that an origin reaches in its block, by whether another origin reaches them too.
pub data Effects {
  alone: Tallies = Map(),
  with_others: Tallies = Map(),

  // The figures whose expected changes accepting the block can fulfil.
  fulfillable: Set<Text> = Set(),
}

// The key is an origin that has a block. A part is traced once, however many blocks it's in.
pub fn by_origin(open: [Group], signatures: Signatures, map: FigureMap) -> Map<Text, Effects> {
  var found = Map<Text, Effects>()
  for group in open {
    :calculation(starts) = group.cause else continue
    for id, part in group.changes {
      listed = Set.of(blocks.listed_under(starts, signatures.on(id, part)))
      add_part(edit found, part, starts, listed, map)

      // A part that's in several blocks would be left waiting by each.
      if listed.size == 1 {
        edit effects = found[listed.keys()[0]]
        effects.fulfillable.extend(part.moves.keys().filter(name => part.can_fulfil(name)))
      }
    }
  }

  found
}

fn add_part(
  edit found: Map<Text, Effects>,
  part: Change,
  starts: [Text],
  listed: Set<Text>,
  map: FigureMap,
) {
  // Where each of `starts` is in `found`, if its block has this part.
  slots: List<Int?> = starts.map(origin => if listed.has(origin) {
    found.position_or_insert(origin, Effects {})
  } else {
    none
  })

  for name, sources in origins.sources(starts, part.moves, map) {
    (move, is_shared) = (part.moves[name], sources.count() > 1)
    for source in sources.iter() {
      edit effects = found.value_at(slots[source] else continue)
      edit tallies = if is_shared { effects.with_others } else { effects.alone }
      tallies.get_or_insert(name, Tally {}).add(move)
    }
  }
}
