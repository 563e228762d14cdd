// Finds where each of a case's differences begins.
import graph
import ./cases { Amounts }
import ./changes { Moves }
import ./figures { FigureMap }

// Differences in one case that have to be reviewed together, and the figures where they begin.
// There are several origins if their effects meet in a later figure, whose one amount can't be
// divided between them.
pub data Trace { origins: List<Text> = [], moves: Moves = Map() }

spec fn is_fed(name: Text, moves: Moves, map: FigureMap) -> Bool {
  map.figures.get(name) is some(figure) and any feeder in figure.fed_by { moves.has(feeder) }
}

// Divides `moves` into traces that have no figure in common.
pub fn traces(moves: Moves, approved: Amounts, actual: Amounts, map: FigureMap) -> List<Trace> {
  // Each move is in exactly one trace, unchanged.
  claim every name, _ in moves {
    any found in result { found.moves.has(name) }
  }

  claim every found in result {
    every name, move in found.moves { moves.get(name) == move }
  }

  claim every i, one in result {
    every j, other in result {
      every name, _ in one.moves { i == j or not other.moves.has(name) }
    }
  }

  // Each trace begins somewhere, and only at its own figures.
  claim every found in result {
    not found.origins.is_empty() and every name in found.origins { found.moves.has(name) }
  }

  // No change hides behind amounts that a reviewer isn't shown. It's an origin, with a signature of
  // its own, unless one of its feeders needs review too.
  claim every found in result {
    every name, _ in found.moves { found.origins.has(name) or is_fed(name, moves, map) }
  }

  names = map.in_feed_order(Set.of(moves.keys()))
  links = links_between(names, approved, actual, map)
  var by_root = Map<Int, Trace>()
  for position, name in names {
    invariant every at in 0..position {
      by_root.get(links.roots[at]) is some(own)
        and own.moves.has(names[at])
        and (links.knock_ons.has(names[at]) or not own.origins.is_empty())
    }

    invariant every root, own in by_root {
      (any at in 0..position { links.roots[at] == root })
        and (every start in own.origins { own.moves.has(start) })
        and every figure, move in own.moves {
          moves.get(figure) == move and names.find(figure) is some(at) and links.roots[at] == root
        }
    }

    edit found = by_root.get_or_insert(links.roots[position], Trace {})
    found.moves[name] = moves[name]
    if not links.knock_ons.has(name) { found.origins.push(name) }
  }

  by_root.values()
}

// How some figures' differences are connected. Those that belong together have the same root, and
// a knock-on follows from another of them.
type Links { roots: List<Size>, knock_ons: Set<Text> }

fn links_between(names: [Text], approved: Amounts, actual: Amounts, map: FigureMap) -> Links {
  proved require every at, name in names { names.find(name) == at }
  claim result.roots.size == names.size

  // Among figures that belong together, there's one that isn't a knock-on.
  claim every at in 0..names.size {
    any start in 0..names.size {
      result.roots[start] == result.roots[at] and not result.knock_ons.has(names[start])
    }
  }

  var joined = graph.UnionFind.new(), knock_ons = Set<Text>()

  // For each of `names`, the position of an origin that leads to it.
  spec var starts = range_list(0, names.size)

  // For each figure, the positions in `names` of the nearest moves that it passes on.
  var carried = Map<Text, Set<Size>>()
  for name, figure in map.figures {
    invariant every done, positions in carried {
      not _rest.has(done) and every at in positions { at < names.size and carried.has(names[at]) }
    }

    invariant every knock_on in knock_ons { carried.has(knock_on) }
    invariant starts.size == names.size and every at, start in starts {
      0 <= start < names.size
        and joined.smallest_in_set(start) == joined.smallest_in_set(at)
        and not knock_ons.has(names[start])
        and (start == at or carried.has(names[start]))
    }

    // A figure that didn't move passes nothing on.
    if approved.get(name) == actual.get(name) { continue }

    var arriving = Set<Size>()
    for feeder in figure.fed_by {
      invariant every at in arriving { at < names.size and carried.has(names[at]) }

      if carried.get(feeder) is some(positions) { arriving.add_all(positions) }
    }

    if names.find(name) is some(position) {
      for earlier in arriving {
        invariant every at, start in starts {
          joined.smallest_in_set(start) == joined.smallest_in_set(at)
        }

        invariant every at in arriving {
          _rest.has(at) or joined.smallest_in_set(at) == joined.smallest_in_set(position)
        }

        _ = joined.union(earlier, position)
      }

      if not arriving.is_empty() {
        knock_ons.add(name)
        spec starts = starts.with_item_at(position, starts[arriving.keys()[0]])
      }

      carried[name] = Set.of([position])
    } else {
      // It moved within its tolerance, so it passes differences on, but none begin or meet here.
      carried[name] = arriving
    }
  }

  Links { roots: joined.labels(names.size), knock_ons }
}

// The figures that a difference at any of `starts` reaches, through figures that moved.
pub fn reached(starts: [Text], approved: Amounts, actual: Amounts, map: FigureMap) -> Set<Text> {
  var found = Set.of(starts)
  for name, figure in map.figures {
    is_fed = figure.fed_by.any(feeder => found.has(feeder))
    if is_fed and approved.get(name) != actual.get(name) { found.add(name) }
  }

  found
}
