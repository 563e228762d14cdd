// A slow and plain model of reviews and decisions, which review.tests compares the program with. It
// has numbered cases and figures, and calls none of the program's code.

pub const figure_count = 5

// `feeds` has (from, to) pairs, and the tolerances and amounts are in cents.
pub data Plan { feeds: List<(Int, Int)>, tolerances: List<Int> }
pub data Row { age: Int, cents: List<Int?> }

// The part of one case that's in the group with this title.
pub data Piece { title: Text, case: Int, figures: List<Int> }

pub fn all_figures() -> List<Int> { List.filled_by(figure_count, figure => figure) }
pub fn named(figures: [Int]) -> Text { figures.map(figure => "f{figure}").join(" and ") }

pub fn Plan.differs(self, was: Row, now: Row, figure: Int) -> Bool {
  if was.cents[figure] is some(before) and now.cents[figure] is some(after) {
    return (after - before).abs() > @tolerances[figure]
  }

  was.cents[figure] != now.cents[figure]
}

// Whether a path of figures that are all beyond their tolerances leads from one to the other.
fn Plan.reaches(self, was: Row, now: Row, from: Int, to: Int) -> Bool {
  if not @differs(was, now, from) { return false }
  from == to or @feeds.any(((feeder, fed)) => feeder == from and @reaches(was, now, fed, to))
}

fn Plan.pieces(self, case: Int, approved: Row?, now: Row) -> List<Piece> {
  was = approved else return [
    Piece {
      title: "new cases",
      case,
      figures: all_figures().filter(f => now.cents[f] is not none),
    },
  ]

  large = all_figures().filter(f => @differs(was, now, f))
  origins = large.filter(f => not large.any(other => other != f and @reaches(was, now, other, f)))
  if was.age != now.age {
    ending = if large.is_empty() { "" } else { ", then begins at {named(origins)}" }
    return [Piece { title: "inputs changed (age){ending}", case, figures: large }]
  }

  var pieces = List<Piece>()
  for origin in origins {
    var linked: List<Int> = [origin]
    for _ in 0..figure_count {
      linked =
        large.filter(f => linked.any(g => @reaches(was, now, f, g) or @reaches(was, now, g, f)))
    }

    title = "begins at {named(origins.filter(f => linked.has(f)))}"
    pieces.push_unique(Piece { title, case, figures: linked })
  }

  pieces
}

// Whether the group with this title should be warned of another's change to the figure.
pub fn is_suspect(figure: Int, title: Str, pieces: [Piece]) -> Bool {
  if not pieces.any(piece => piece.title == title and piece.figures.has(figure)) { return false }

  sources = pieces.filter(piece => piece.title.contains("f{figure}"))
  if title != "new cases" and not title.contains("f{figure}") { return not sources.is_empty() }

  not title.starts_with("begins at") and sources.any(piece => piece.title.starts_with("begins at"))
}

// `moves` has each figure of a "begins at" piece, with its old and new amounts.
pub data PlainPart { case: Int, age: Int, moves: List<(Int, Int?, Int?)> }

// Each signature is an origin and the part that was signed for it.
pub data Model {
  plan: Plan,
  approved: Map<Int, Row>,
  rows: Map<Int, Row>,
  signatures: List<(Int, PlainPart)> = [],
}

fn Piece.origins(self) -> List<Int> { all_figures().filter(f => @title.contains("f{f}")) }

pub fn Model.pieces(self) -> List<Piece> {
  @rows.keys().flat_map(case => @plan.pieces(case, @approved.get(case), @rows[case]))
}

pub fn Model.part(self, piece: Piece) -> PlainPart {
  (was, now) = (@approved[piece.case], @rows[piece.case])
  moves = piece.figures.map(f => (f, was.cents[f], now.cents[f]))
  PlainPart { case: piece.case, age: now.age, moves }
}

pub fn Model.unsigned(self, piece: Piece) -> List<Int> {
  piece.origins().filter(origin => not @signatures.has((origin, @part(piece))))
}

// Each origin that has a block, with its pieces, in the report's order.
pub fn Model.blocks(self) -> List<(Int, List<Piece>)> {
  var found = all_figures().map(origin => (origin, List<Piece>()))
  for piece in @pieces().filter(piece => piece.title.starts_with("begins at")) {
    for origin in @unsigned(piece) { found[origin].1.push(piece) }
    if @unsigned(piece).is_empty() { found[piece.origins()[0]].1.push(piece) }
  }

  found.filter(block => block.1.size > 0).sorted_by(block => -block.1.size)
}

fn Model.reaches(self, piece: Piece, from: Int, to: Int) -> Bool {
  piece.figures.has(to) and @plan.reaches(@approved[piece.case], @rows[piece.case], from, to)
}

// What a block says. `amounts` has a sorted entry for each amount that its table counts.
pub data Summary {
  origin: Text,
  cases: Text = "",
  amounts: List<Text> = [],
  meetings: List<Text> = [],
  suspects: List<Text> = [],
}

pub fn Model.summary(self, origin: Int, listed: [Piece]) -> Summary {
  var summary = Summary {
    origin: "f{origin}",
    cases: listed.map(piece => "{piece.case}").join(", "),
  }

  open_origins = @pieces().flat_map(piece => piece.origins())
  for figure in all_figures() {
    reached = listed.filter(piece => @reaches(piece, origin, figure))
    for piece in reached {
      is_shared = piece.origins().count(start => @reaches(piece, start, figure)) > 1
      summary.amounts.push("f{figure} {is_shared}")
    }

    if figure == origin { continue }

    met = listed.count(piece => piece.origins().has(figure))
    if met > 0 {
      summary.meetings.push("f{figure} in {met.with_noun("case")}")
    }

    if reached.size > 0 and open_origins.has(figure) { summary.suspects.push("f{figure}") }
  }

  summary.amounts.sort()
  summary
}

pub fn Model.approve(edit self, piece: Piece) {
  now = @rows[piece.case]
  edit known = @approved.get_or_insert(piece.case, now)
  known.age = now.age
  for figure in piece.figures { known.cents[figure] = now.cents[figure] }
  @signatures.retain(((_, part)) => {
    part.case != piece.case
      or (part.age == now.age and part.moves.all(move => not piece.figures.has(move.0)))
  })
}

pub fn Model.missing(self) -> List<Text> {
  @approved.keys().filter(case => not @rows.has(case)).sorted().map(case => "{case}")
}

pub fn Model.passes(self) -> Bool { @pieces().is_empty() and @missing().is_empty() }
