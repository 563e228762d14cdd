// Sums up the amounts in a group, or those that each origin reaches, for the report's tables.
import ./blocks { Listing }
import ./changes { Move }
import ./figures { FigureMap }
import ./groups { Group }
import ./money
import ./origins

// How many amounts there are, and the lowest and the highest in cents.
pub data Span { count: Int, low: i128, high: i128 }

fn widen(edit span: Span?, cents: i128) {
  span = if span is some(known) {
    Span { count: known.count + 1, low: min(known.low, cents), high: max(known.high, cents) }
  } else {
    Span { count: 1, low: cents, high: cents }
  }
}

// The ways that one figure changed: by moving, by appearing and by going blank.
pub data Tally { moved: Span? = none, appeared: Span? = none, blanked: Int = 0 }

fn Tally.add(edit self, move: Move) {
  match (move.was, move.now) {
    (some(was), some(now)) => widen(edit @moved, money.cents_moved(was, now))
    (none, some(now)) => widen(edit @appeared, now.units)
    (_, none) => @blanked += 1
  }
}

// The key is the figure's name.
pub type Tallies = Map<Text, Tally>

pub fn of_group(group: Group) -> Tallies {
  var tallies: Tallies = Map()
  for _, change in group.changes {
    for name, move in change.moves { tallies.get_or_insert(name, Tally {}).add(move) }
  }

  tallies
}

// The moves that an origin reaches in its block, by whether another origin reaches them too.
pub data Effects { alone: Tallies = Map(), with_others: Tallies = Map() }

pub fn Effects.has(self, figure: Str) -> Bool { @alone.has(figure) or @with_others.has(figure) }

// There's one for each block, in the listing's order. For speed it goes through the groups and not
// the blocks, so that a part is traced once, however many blocks it's in.
pub fn of_blocks(listing: Listing, open: [Group], map: FigureMap) -> List<Effects> {
  var found = List.filled(listing.size, Effects {})
  for at, group in open {
    :calculation(starts) = group.cause else continue
    for id, part in group.changes {
      positions = starts.map(origin => blocks.position_with(listing, origin, id, at))
      for name, sources in origins.sources(starts, part.moves, map) {
        (move, is_shared) = (part.moves[name], sources.count() > 1)
        for source in sources.iter() {
          edit effects = found[positions[source] else continue]
          edit tallies = if is_shared { effects.with_others } else { effects.alone }
          tallies.get_or_insert(name, Tally {}).add(move)
        }
      }
    }
  }

  found
}
