// Finds where each of a case's differences begins. It's given only those that need review, so one
// that's within its tolerance can't pass anything on.
import bitset { BitSet }
import graph
import ./changes { Moves }
import ./figures { FigureMap }

// Differences in one case that have to be reviewed together, and the figures where they begin.
// There are several origins if their effects meet in a later figure, whose one amount can't be
// divided between them. Each of the moves comes after those of its feeders.
pub data Trace { origins: List<Text> = [], moves: Moves = Map() }

// Divides `moves` into traces that have no figure in common.
pub fn traces(moves: Moves, map: FigureMap) -> List<Trace> {
  // Each move is in exactly one trace, unchanged.
  claim every name, _ in moves {
    any found in result { found.moves.has(name) }
  }

  claim every found in result {
    every name, move in found.moves { moves.get(name) == move }
  }

  claim every i, one in result {
    every j, other in result {
      every name, _ in one.moves { i == j or not other.moves.has(name) }
    }
  }

  // Each trace begins somewhere, and only at its own figures.
  claim every found in result {
    not found.origins.is_empty() and every name in found.origins { found.moves.has(name) }
  }

  // No change hides behind amounts that a reviewer isn't shown. It's an origin, with a signature of
  // its own, unless one of its feeders needs review too.
  claim every found in result {
    every name, _ in found.moves {
      found.origins.has(name) or any feeder in map.feeders(name) { moves.has(feeder) }
    }
  }

  names = map.in_feed_order(Set.of(moves.keys()))
  links = links_between(names, map)
  prove every name in links.knock_ons {
    any feeder in map.feeders(name) { moves.has(feeder) }
  }

  var by_root = Map<Int, Trace>()
  for position, name in names {
    invariant every at in 0..position {
      by_root.get(links.roots[at]) is some(own)
        and own.moves.has(names[at])
        and (links.knock_ons.has(names[at]) or not own.origins.is_empty())
    }

    invariant every root, own in by_root {
      (any at in 0..position { links.roots[at] == root })
        and (every start in own.origins { own.moves.has(start) })
        and every figure, move in own.moves {
          moves.get(figure) == move
            and names.find(figure) is some(at)
            and links.roots[at] == root
            and (own.origins.has(figure) or links.knock_ons.has(figure))
        }
    }

    edit found = by_root.get_or_insert(links.roots[position], Trace {})
    found.moves[name] = moves[name]
    if not links.knock_ons.has(name) { found.origins.push(name) }
  }

  by_root.values()
}

// How some figures' differences are connected. Those that belong together have the same root, and
// a knock-on follows from another of them.
type Links { roots: List<Size>, knock_ons: Set<Text> }

fn links_between(names: [Text], map: FigureMap) -> Links {
  proved require every at, name in names { names.find(name) == at }
  claim result.roots.size == names.size

  // Among figures that belong together, there's one that isn't a knock-on.
  claim every at in 0..names.size {
    any start in 0..names.size {
      result.roots[start] == result.roots[at] and not result.knock_ons.has(names[start])
    }
  }

  claim every name in result.knock_ons {
    any feeder in map.feeders(name) { names.has(feeder) }
  }

  var joined = graph.UnionFind.new(), knock_ons = Set<Text>(), positions = Map<Text, Size>()

  // For each of `names`, the position of an origin that leads to it.
  spec var starts = range_list(0, names.size)

  for position, name in names {
    invariant every done, at in positions { at < position and names[at] == done }
    invariant every knock_on in knock_ons {
      names[..position].has(knock_on) and any feeder in map.feeders(knock_on) { names.has(feeder) }
    }

    invariant starts.size == names.size and every at, start in starts {
      0 <= start <= at
        and joined.smallest_in_set(start) == joined.smallest_in_set(at)
        and not knock_ons.has(names[start])
        and (start == at or at < position)
    }

    arriving = map.feeders(name).filter_map(feeder => positions.get(feeder))
    for done, earlier in arriving {
      invariant every at in arriving[..done] {
        joined.smallest_in_set(at) == joined.smallest_in_set(position)
      }

      _ = joined.union(earlier, position)
    }

    if not arriving.is_empty() {
      knock_ons.add(name)
      spec starts = starts.with_item_at(position, starts[arriving[0]])
    }

    positions[name] = position
  }

  Links { roots: joined.labels(names.size), knock_ons }
}

// For each of a trace's moves, the positions in `starts` of the origins that reach it.
pub fn sources(starts: [Text], moves: Moves, map: FigureMap) -> Map<Text, BitSet> {
  var found = Map<Text, BitSet>()
  for position, origin in starts { found[origin] = BitSet.of([position]) }
  for name, _ in moves {
    if found.has(name) { continue }

    var arriving = BitSet()
    for feeder in map.feeders(name) {
      if found.get(feeder) is some(earlier) { arriving.add_all(earlier) }
    }

    found[name] = arriving
  }

  found
}
