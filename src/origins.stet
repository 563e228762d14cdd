// Finds where each of a case's differences begins.
import graph
import ./cases { Amounts }
import ./changes { Moves }
import ./figures { FigureMap }

// Differences in one case that have to be reviewed together, and the figures where they begin.
// There are several origins if their effects meet in a later figure, whose one amount can't be
// divided between them.
pub data Trace { origins: List<Text> = [], moves: Moves = Map() }

// Divides `moves` into traces that have no figure in common.
pub fn traces(moves: Moves, approved: Amounts, actual: Amounts, map: FigureMap) -> List<Trace> {
  names = map.in_feed_order(Set.of(moves.keys()))
  var joined = graph.UnionFind.new(), knock_ons = Set<Text>()

  // For each figure that passes a difference on, the position in `names` of a move in its trace.
  var carriers = Map<Text, Size>()
  for name, figure in map.figures {
    // A figure that didn't move passes nothing on. One that moved within its tolerance does, though
    // nothing begins there.
    if approved.get(name) == actual.get(name) { continue }

    var linked: List<Size> = figure.fed_by.filter_map(feeder => carriers.get(feeder))
    if not linked.is_empty() { knock_ons.add(name) }
    if names.find(name) is some(position) { linked.push(position) }

    first = linked.first() else continue
    for other in linked { _ = joined.union(first, other) }
    carriers[name] = first
  }

  var by_root = Map<Int, Trace>()
  for position, name in names {
    edit found = by_root.get_or_insert(joined.find(position), Trace {})
    found.moves[name] = moves[name]
    if not knock_ons.has(name) { found.origins.push(name) }
  }

  by_root.values()
}
