// Finds where each of a case's differences begins.
import graph
import ./cases { Amounts }
import ./changes { Moves }
import ./figures { FigureMap }

// Differences in one case that have to be reviewed together, and the figures where they begin.
// There are several origins if their effects meet in a later figure, whose one amount can't be
// divided between them.
pub data Trace { origins: List<Text> = [], moves: Moves = Map() }

// Divides `moves` into traces that have no figure in common.
pub fn traces(moves: Moves, approved: Amounts, actual: Amounts, map: FigureMap) -> List<Trace> {
  names = map.in_feed_order(Set.of(moves.keys()))
  var joined = graph.UnionFind.new(), knock_ons = Set<Text>()

  // For each figure, the positions in `names` of the nearest moves that it passes on.
  var carried = Map<Text, Set<Size>>()
  for name, figure in map.figures {
    // A figure that didn't move passes nothing on.
    if approved.get(name) == actual.get(name) { continue }

    var arriving = Set<Size>()
    for feeder in figure.fed_by {
      if carried.get(feeder) is some(positions) { arriving.add_all(positions) }
    }

    if names.find(name) is some(position) {
      for earlier in arriving { _ = joined.union(earlier, position) }
      if not arriving.is_empty() { knock_ons.add(name) }
      carried[name] = Set.of([position])
    } else {
      // It moved within its tolerance, so it passes differences on, but none begin or meet here.
      carried[name] = arriving
    }
  }

  var by_root = Map<Int, Trace>()
  for position, name in names {
    edit found = by_root.get_or_insert(joined.find(position), Trace {})
    found.moves[name] = moves[name]
    if not knock_ons.has(name) { found.origins.push(name) }
  }

  by_root.values()
}
