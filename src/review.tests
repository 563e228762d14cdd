// Compares reviews with a plain model, over generated maps, runs and approvals. The model has
// numbered cases and figures, and calls none of the program's code.
import decimal
import random { Rng }
import ./report

const figure_count = 5
const case_count = 4
const today = time.Date { year: 2027, month: 1, day: 8 }

// `feeds` has (from, to) pairs, and the tolerances and amounts are in cents.
data Plan { feeds: List<(Int, Int)>, tolerances: List<Int> }
data Row { age: Int, cents: List<Int?> }

// The part of one case that's in the group with this title.
data Piece { title: Text, case: Int, figures: List<Int> }

fn all_figures() -> List<Int> { List.filled_by(figure_count, figure => figure) }
fn named(figures: [Int]) -> Text { figures.map(figure => "f{figure}").join(" and ") }

fn Plan.differs(self, was: Row, now: Row, figure: Int) -> Bool {
  if was.cents[figure] is some(before) and now.cents[figure] is some(after) {
    return (after - before).abs() > @tolerances[figure]
  }

  was.cents[figure] != now.cents[figure]
}

// Whether a path of figures that all moved leads from one to the other.
fn Plan.reaches(self, was: Row, now: Row, from: Int, to: Int) -> Bool {
  if was.cents[from] == now.cents[from] { return false }
  from == to or @feeds.any(((feeder, fed)) => feeder == from and @reaches(was, now, fed, to))
}

fn Plan.pieces(self, case: Int, approved: Row?, now: Row) -> List<Piece> {
  was = approved else return [
    Piece {
      title: "new cases",
      case,
      figures: all_figures().filter(f => now.cents[f] is not none),
    },
  ]

  large = all_figures().filter(f => @differs(was, now, f))
  origins = large.filter(f => not large.any(other => other != f and @reaches(was, now, other, f)))
  if was.age != now.age {
    ending = if large.is_empty() { "" } else { ", then begins at {named(origins)}" }
    return [Piece { title: "inputs changed (age){ending}", case, figures: large }]
  }

  var pieces = List<Piece>()
  for origin in origins {
    var linked: List<Int> = [origin]
    for _ in 0..figure_count {
      linked =
        large.filter(f => linked.any(g => @reaches(was, now, f, g) or @reaches(was, now, g, f)))
    }

    title = "begins at {named(origins.filter(f => linked.has(f)))}"
    pieces.push_unique(Piece { title, case, figures: linked })
  }

  pieces
}

// Whether the group with this title should be warned of another's change to the figure.
fn is_suspect(figure: Int, title: Str, pieces: [Piece]) -> Bool {
  if not pieces.any(piece => piece.title == title and piece.figures.has(figure)) { return false }

  sources = pieces.filter(piece => piece.title.contains("f{figure}"))
  if title != "new cases" and not title.contains("f{figure}") { return not sources.is_empty() }

  not title.starts_with("begins at") and sources.any(piece => piece.title.starts_with("begins at"))
}

fn random_plan(edit rng: Rng) -> Plan {
  var plan = Plan { feeds: [], tolerances: [] }
  for to in all_figures() {
    plan.tolerances.push(rng.below(3))
    for from in to + 1..figure_count {
      if rng.below(3) == 0 { plan.feeds.push((from, to)) }
    }
  }

  plan
}

// Most moves are near the tolerances, and they go on adding up from run to run.
fn Row.drift(edit self, edit rng: Rng) {
  if rng.below(10) == 0 { @age += 1 }
  for edit amount in @cents {
    roll = rng.below(12)
    if roll == 0 { amount = none } else if roll < 7 { amount = (amount else 0) + roll - 3 }
  }
}

fn Plan.real_map(self) -> FigureMap {
  var text = "figure,fed_by,tolerance\n"
  for figure, tolerance in @tolerances {
    feeders = @feeds.filter(edge => edge.1 == figure).map(edge => "f{edge.0}")
    text += "f{figure},{feeders.join(" ")},0.0{tolerance}\n"
  }

  figures.parse(text)
}

fn real_cases(rows: Map<Int, Row>, map: FigureMap) -> Cases {
  if rows.is_empty() { return Map() }

  var text = "case,age,f0,f1,f2,f3,f4\n"
  for case, row in rows {
    cells = row.cents.map(amount => amount.map(cents => decimal.text(cents, 2)) else "")
    text += "{case},{row.age},{cells.join(",")}\n"
  }

  cases.parse_run(text, map)
}

fn pieces_of(group: Group) -> List<Piece> {
  group.changes.map((id, change) => Piece {
    title: group.cause.title(),
    case: id.to_int() else panic("the cases are numbered"),
    figures: all_figures().filter(figure => change.moves.has("f{figure}")),
  })
}

fn in_order(pieces: [Piece]) -> List<Piece> {
  pieces.sorted_by(piece => (piece.title[..], piece.case))
}

// For each group in a report, the sorted figures that its warning names.
fn read_warnings(lines: [Text]) -> List<List<Text>> {
  var warnings = List<List<Text>>()
  for line in lines {
    if line.starts_with("Group ") { warnings.push([]) }
    listed = line.strip_prefix("  Careful: these amounts may include another group's change to ")
      else continue
    edit latest = warnings[warnings.size - 1]
    expect latest.is_empty()
    latest = listed.split_text(" or ").map(name => copy name).sorted()
  }

  warnings
}

test "reviews and approvals agree with a plain model" (seed: u32) {
  var rng = random.new(seed), saved = List<u8>(), approved = Map<Int, Row>()
  var calculator =
    List.filled(case_count, Row { age: 60, cents: List.filled(figure_count, some(0)) })
  plan = random_plan(edit rng)
  map = plan.real_map()

  for _ in 0..6 {
    var rows = Map<Int, Row>()
    for case in 0..case_count {
      if rng.below(2) == 0 { calculator[case].drift(edit rng) }
      if case == 0 or rng.below(8) > 0 { rows[case] = calculator[case] }
    }

    pieces = rows.keys().flat_map(case => plan.pieces(case, approved.get(case), rows[case]))
    missing = approved.keys().filter(case => not rows.has(case))
    run = real_cases(rows, map)
    state = ledger.parse(saved)
    found = of_run(run, map, state, today)
    expect in_order(found.groups.flat_map(group => pieces_of(group))) == in_order(pieces)
    expect found.groups.size == Set.of(pieces.map(piece => piece.title)).size
    expect found.missing.sorted() == missing.sorted().map(case => "{case}")
    expect found.passes == (pieces.is_empty() and missing.is_empty())

    suspects = found.groups.map(group => {
      all_figures().filter(f => is_suspect(f, group.cause.title(), pieces)).map(f => "f{f}")
    })

    expect read_warnings(report.review_lines(found, run, map, state, by_origin: false)) == suspects

    var ids_left = List<Text>()
    for group in found.groups {
      if rng.below(3) == 0 {
        ids_left.push(group.id)
        continue
      }

      action = ledger.Action.accepted(found.approval(group.id, []))
      saved = ledger.appended(saved, ledger.Decision { on: today, by: "Ann", reason: "x", action })
      for piece in pieces.filter(piece => piece.title == group.cause.title()) {
        edit known = approved.get_or_insert(piece.case, rows[piece.case])
        known.age = rows[piece.case].age
        for figure in piece.figures { known.cents[figure] = rows[piece.case].cents[figure] }
      }
    }

    after = ledger.parse(saved)
    expect after.approved.cases == real_cases(approved, map)
    expect of_run(run, map, after, today).groups.map(group => group.id) == ids_left
  }
}
