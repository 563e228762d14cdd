// Compares reviews with a plain model, over generated maps, runs and approvals. The model has
// numbered cases and figures, and calls none of the program's code.
import decimal
import random { Rng }
import ./findings
import ./outlines
import ./report

const figure_count = 5
const case_count = 4
const today = time.Date { year: 2027, month: 1, day: 8 }

// `feeds` has (from, to) pairs, and the tolerances and amounts are in cents.
data Plan { feeds: List<(Int, Int)>, tolerances: List<Int> }
data Row { age: Int, cents: List<Int?> }

// The part of one case that's in the group with this title.
data Piece { title: Text, case: Int, figures: List<Int> }

fn all_figures() -> List<Int> { List.filled_by(figure_count, figure => figure) }
fn named(figures: [Int]) -> Text { figures.map(figure => "f{figure}").join(" and ") }

fn Plan.differs(self, was: Row, now: Row, figure: Int) -> Bool {
  if was.cents[figure] is some(before) and now.cents[figure] is some(after) {
    return (after - before).abs() > @tolerances[figure]
  }

  was.cents[figure] != now.cents[figure]
}

// Whether a path of figures that are all beyond their tolerances leads from one to the other.
fn Plan.reaches(self, was: Row, now: Row, from: Int, to: Int) -> Bool {
  if not @differs(was, now, from) { return false }
  from == to or @feeds.any(((feeder, fed)) => feeder == from and @reaches(was, now, fed, to))
}

fn Plan.pieces(self, case: Int, approved: Row?, now: Row) -> List<Piece> {
  was = approved else return [
    Piece {
      title: "new cases",
      case,
      figures: all_figures().filter(f => now.cents[f] is not none),
    },
  ]

  large = all_figures().filter(f => @differs(was, now, f))
  origins = large.filter(f => not large.any(other => other != f and @reaches(was, now, other, f)))
  if was.age != now.age {
    ending = if large.is_empty() { "" } else { ", then begins at {named(origins)}" }
    return [Piece { title: "inputs changed (age){ending}", case, figures: large }]
  }

  var pieces = List<Piece>()
  for origin in origins {
    var linked: List<Int> = [origin]
    for _ in 0..figure_count {
      linked =
        large.filter(f => linked.any(g => @reaches(was, now, f, g) or @reaches(was, now, g, f)))
    }

    title = "begins at {named(origins.filter(f => linked.has(f)))}"
    pieces.push_unique(Piece { title, case, figures: linked })
  }

  pieces
}

// Whether the group with this title should be warned of another's change to the figure.
fn is_suspect(figure: Int, title: Str, pieces: [Piece]) -> Bool {
  if not pieces.any(piece => piece.title == title and piece.figures.has(figure)) { return false }

  sources = pieces.filter(piece => piece.title.contains("f{figure}"))
  if title != "new cases" and not title.contains("f{figure}") { return not sources.is_empty() }

  not title.starts_with("begins at") and sources.any(piece => piece.title.starts_with("begins at"))
}

fn random_plan(edit rng: Rng) -> Plan {
  var plan = Plan { feeds: [], tolerances: [] }
  for to in all_figures() {
    plan.tolerances.push(rng.below(3))
    for from in to + 1..figure_count {
      if rng.below(3) == 0 { plan.feeds.push((from, to)) }
    }
  }

  plan
}

fn zero_row(age: Int) -> Row { Row { age, cents: List.filled(figure_count, some(0)) } }

// Most moves are near the tolerances, and they go on adding up from run to run.
fn Row.drift(edit self, edit rng: Rng) {
  if rng.below(10) == 0 { @age += 1 }
  for edit amount in @cents {
    roll = rng.below(12)
    if roll == 0 { amount = none } else if roll < 7 { amount = (amount else 0) + roll - 3 }
  }
}

fn Plan.real_map(self) -> FigureMap {
  var text = "figure,fed_by,tolerance\n"
  for figure, tolerance in @tolerances {
    feeders = @feeds.filter(edge => edge.1 == figure).map(edge => "f{edge.0}")
    text += "f{figure},{feeders.join(" ")},0.0{tolerance}\n"
  }

  figures.parse(text)
}

fn real_cases(rows: Map<Int, Row>, map: FigureMap) -> Cases {
  if rows.is_empty() { return Map() }

  var text = "case,age,f0,f1,f2,f3,f4\n"
  for case, row in rows {
    cells = row.cents.map(amount => amount.map(cents => decimal.text(cents, 2)) else "")
    text += "{case},{row.age},{cells.join(",")}\n"
  }

  cases.parse_run(text, map)
}

fn pieces_of(group: Group) -> List<Piece> {
  group.changes.map((id, change) => Piece {
    title: group.cause.title(),
    case: id.to_int() else panic("the cases are numbered"),
    figures: all_figures().filter(figure => change.moves.has("f{figure}")),
  })
}

fn in_order(pieces: [Piece]) -> List<Piece> {
  pieces.sorted_by(piece => (piece.title[..], piece.case))
}

// For each group in a report, the sorted figures that its warning names.
fn read_warnings(lines: [Text]) -> List<List<Text>> {
  var warnings = List<List<Text>>()
  for line in lines {
    if line.starts_with("Group ") { warnings.push([]) }
    listed = line.strip_prefix("  Careful: these amounts may include another group's change to ")
      else continue
    edit latest = warnings[warnings.size - 1]
    expect latest.is_empty()
    latest = listed.split_text(" or ").map(name => copy name).sorted()
  }

  warnings
}

// `moves` has each figure of a "begins at" piece, with its old and new amounts.
data PlainPart { case: Int, age: Int, moves: List<(Int, Int?, Int?)> }

// Each signature is an origin and the part that was signed for it.
data Model {
  plan: Plan,
  approved: Map<Int, Row>,
  rows: Map<Int, Row>,
  signatures: List<(Int, PlainPart)> = [],
}

fn Piece.origins(self) -> List<Int> { all_figures().filter(f => @title.contains("f{f}")) }

fn Model.pieces(self) -> List<Piece> {
  @rows.keys().flat_map(case => @plan.pieces(case, @approved.get(case), @rows[case]))
}

fn Model.part(self, piece: Piece) -> PlainPart {
  (was, now) = (@approved[piece.case], @rows[piece.case])
  moves = piece.figures.map(f => (f, was.cents[f], now.cents[f]))
  PlainPart { case: piece.case, age: now.age, moves }
}

fn Model.unsigned(self, piece: Piece) -> List<Int> {
  piece.origins().filter(origin => not @signatures.has((origin, @part(piece))))
}

// Each origin that has a block, with its pieces, in the report's order.
fn Model.blocks(self) -> List<(Int, List<Piece>)> {
  var found = all_figures().map(origin => (origin, List<Piece>()))
  for piece in @pieces().filter(piece => piece.title.starts_with("begins at")) {
    for origin in @unsigned(piece) { found[origin].1.push(piece) }
    if @unsigned(piece).is_empty() { found[piece.origins()[0]].1.push(piece) }
  }

  found.filter(block => block.1.size > 0).sorted_by(block => -block.1.size)
}

fn Model.reaches(self, piece: Piece, from: Int, to: Int) -> Bool {
  piece.figures.has(to) and @plan.reaches(@approved[piece.case], @rows[piece.case], from, to)
}

// What a block says. `amounts` has a sorted entry for each amount that its table counts.
data Summary {
  origin: Text,
  cases: Text = "",
  amounts: List<Text> = [],
  meetings: List<Text> = [],
  suspects: List<Text> = [],
}

fn Model.summary(self, origin: Int, listed: [Piece]) -> Summary {
  var summary = Summary {
    origin: "f{origin}",
    cases: listed.map(piece => "{piece.case}").join(", "),
  }

  open_origins = @pieces().flat_map(piece => piece.origins())
  for figure in all_figures() {
    reached = listed.filter(piece => @reaches(piece, origin, figure))
    for piece in reached {
      is_shared = piece.origins().count(start => @reaches(piece, start, figure)) > 1
      summary.amounts.push("f{figure} {is_shared}")
    }

    if figure == origin { continue }

    met = listed.count(piece => piece.origins().has(figure))
    if met > 0 {
      summary.meetings.push("f{figure} in {met.with_noun("case")}")
    }

    if reached.size > 0 and open_origins.has(figure) { summary.suspects.push("f{figure}") }
  }

  summary.amounts.sort()
  summary
}

fn read_summaries(lines: [Text]) -> List<Summary> {
  var summaries = List<Summary>()
  for line in lines {
    if line.starts_with("Group ") or line.contains(" checked, ") { break }
    if line.strip_prefix("Origin ") is some(name) {
      summaries.push(Summary { origin: name.cut(':').0 })
    }

    if summaries.is_empty() { continue }  // Missing cases come before the blocks.

    edit latest = summaries[summaries.size - 1]
    words: List<Text> = line.words().map(word => copy word)
    if line.strip_prefix("  Cases: ") is some(ids) { latest.cases = ids }
    if line.strip_prefix("  Meets ") is some(meeting) { latest.meetings.push(meeting) }
    if line.starts_with("  Careful") {
      latest.suspects = words.filter(word => word.starts_with("f")).sorted()
    }

    if line.starts_with("  f") {
      count = words[1].to_int() else panic("a row counts its cases")
      for _ in 0..count { latest.amounts.push("{words[0]} {words[3] == "shared,"}") }
      latest.amounts.sort()
    }
  }

  summaries
}

fn Model.approve(edit self, piece: Piece) {
  now = @rows[piece.case]
  edit known = @approved.get_or_insert(piece.case, now)
  known.age = now.age
  for figure in piece.figures { known.cents[figure] = now.cents[figure] }
  @signatures.retain(((_, part)) => {
    part.case != piece.case
      or (part.age == now.age and part.moves.all(move => not piece.figures.has(move.0)))
  })
}

fn Model.missing(self) -> List<Text> {
  @approved.keys().filter(case => not @rows.has(case)).sorted().map(case => "{case}")
}

fn Model.passes(self) -> Bool { @pieces().is_empty() and @missing().is_empty() }

// The model and the program, which are taken through the same decisions.
data Trial { model: Model, state: Ledger, saved: List<u8> }

fn Trial.new(plan: Plan) -> Trial {
  Trial { model: Model { plan, approved: Map(), rows: Map() }, state: Ledger(), saved: [] }
}

// What the program makes of a run: the review that decisions go by, and both of its reports.
data Checked { listed: Review, passes: Bool, lines: List<Text>, block_lines: List<Text> }

fn Trial.check(self, rows: Map<Int, Row>, conditions: [Text] = []) -> Checked {
  map = @model.plan.real_map()
  run = real_cases(rows, map)
  found = findings.of_run(run, map, @state, today, selection.for_run(conditions, run))
  Checked {
    lines: report.review_lines(found, run, map, @state, by_origin: false),
    block_lines: report.review_lines(found, run, map, @state, by_origin: true),
    passes: found.whole_run.passes,
    listed: found.listed,
  }
}

// The groups are those of `pieces`, and the missing cases and the verdict are the whole run's.
fn Trial.expect_review(self, checked: Checked, pieces: [Piece]) {
  expect in_order(checked.listed.groups.flat_map(group => pieces_of(group))) == in_order(pieces)
  expect checked.listed.groups.size == Set.of(pieces.map(piece => piece.title)).size
  expect checked.listed.missing.sorted() == @model.missing()
  expect checked.passes == @model.passes()
}

// Saves the program's decision on a group or a block, and reads the ledger back.
fn Trial.decide(edit self, listed: Review, name: Str) -> Action {
  action = listed.acceptance(name, @state.signatures, [], Map())
  decision = ledger.Decision { on: today, by: "Ann", reason: "x", action }
  @state.apply(decision)  // As in `accept`, it has to pass the checks on a new decision first.
  @saved = ledger.appended(@saved, decision)
  @state = ledger.parse(@saved)
  action
}

fn Trial.expect_same_approvals(self) {
  expect @state.approved.cases == real_cases(@model.approved, @model.plan.real_map())
}

// `pieces` has the model's pieces of every group in that review.
fn Trial.accept(edit self, listed: Review, group: Group, pieces: [Piece]) {
  _ = @decide(listed, group.id)
  for piece in pieces.filter(piece => piece.title == group.cause.title()) { @model.approve(piece) }
  @expect_same_approvals()
}

// Signs the block at that position in the report. `expected` has the model's blocks.
fn Trial.sign(edit self, checked: Checked, expected: [(Int, List<Piece>)], at: Int) {
  open = checked.listed.groups
  outline = outlines.of_groups(open, @state.signatures, @model.plan.real_map())[at]
  :signed(signing) =
    @decide(checked.listed, block_names(checked.block_lines)[at]) else panic("a block is signed")

  // The hints go by the outline, which has to approve just the parts that the block does.
  expect outline.completed(open) == signing.block.completed()

  (origin, pieces) = expected[at]
  for piece in pieces {
    @model.signatures.push((origin, @model.part(piece)))
    waiting_for = signing.block.parts["{piece.case}"].waiting_for
    expect waiting_for.join(" and ") == named(@model.unsigned(piece))
    if @model.unsigned(piece).is_empty() { @model.approve(piece) }
  }

  @expect_same_approvals()
}

fn headings_in(lines: [Text]) -> List<Text> {
  lines.filter(line => line.starts_with("Group ") or line.starts_with("Origin "))
}

fn block_headings(lines: [Text]) -> List<Text> { lines.filter(line => line.starts_with("Origin ")) }

fn block_names(lines: [Text]) -> List<Text> {
  block_headings(lines).map(heading => copy heading.words().list()[1])
}

test "reviews and approvals agree with a plain model" (seed: u32) {
  var rng = random.new(seed), trial = Trial(random_plan(edit rng))
  var calculator = List.filled(case_count, zero_row(age: 60))

  for _ in 0..6 {
    trial.model.rows = Map()
    for case in 0..case_count {
      if rng.below(2) == 0 { calculator[case].drift(edit rng) }
      if case == 0 or rng.below(8) > 0 { trial.model.rows[case] = calculator[case] }
    }

    (checked, pieces) = (trial.check(trial.model.rows), trial.model.pieces())
    trial.expect_review(checked, pieces)
    expect read_warnings(checked.lines) == checked.listed.groups.map(group => {
      all_figures().filter(f => is_suspect(f, group.cause.title(), pieces)).map(f => "f{f}")
    })

    var ids_left = List<Text>()
    for group in checked.listed.groups {
      if rng.below(3) == 0 {
        ids_left.push(group.id)
      } else {
        trial.accept(checked.listed, group, pieces)
      }
    }

    expect trial.check(trial.model.rows).listed.groups.map(group => group.id) == ids_left
  }
}

// Each case goes back and forth among a few rows, and the map between two, so that signatures meet
// their parts again. Every figure feeds f0 in the first map, so that origins often meet.
test "blocks and signatures agree with a plain model" (seed: u32) {
  var rng = random.new(seed), choices = List.filled(3, zero_row(age: 60))
  for edit row in choices { row.drift(edit rng) }
  sparse = random_plan(edit rng)
  meeting = Plan { ..sparse, feeds: sparse.feeds + all_figures()[1..].map(from => (from, 0)) }
  var trial = Trial(meeting)

  for step in 0..16 {
    trial.model.plan = if rng.below(5) == 0 { sparse } else { meeting }
    for case in 0..case_count {
      if step == 0 or rng.below(3) == 0 { trial.model.rows[case] = choices[rng.below(3)] }
    }

    (checked, expected) = (trial.check(trial.model.rows), trial.model.blocks())
    expect read_summaries(checked.block_lines)
      == expected.map(((origin, listed)) => trial.model.summary(origin, listed))

    if expected.size > 0 and rng.below(4) > 0 {
      at = rng.below(expected.size)
      trial.sign(checked, expected, at)

      // Every other origin keeps its cases and its id.
      var others = block_headings(checked.block_lines)
      others.remove(at)
      expect block_headings(trial.check(trial.model.rows).block_lines) == others
    } else if rng.choice(checked.listed.groups) is some(group) {
      trial.accept(checked.listed, group, trial.model.pieces())
    }
  }
}

// Every step has new bounds on the age, so that signatures are met again under other conditions.
test "narrowed reviews and decisions agree with a plain model" (seed: u32) {
  var rng = random.new(seed), trial = Trial(random_plan(edit rng))
  var calculator = List.filled_by(case_count, case => zero_row(age: 98 + case))

  for _ in 0..12 {
    trial.model.rows = Map()
    for case in 0..case_count {
      if rng.below(4) == 0 { calculator[case].drift(edit rng) }
      if case == 1 or rng.below(12) > 0 { trial.model.rows[case] = calculator[case] }
    }

    (low, high) = (calculator[1].age - rng.below(2), calculator[1].age + rng.below(3))
    whole = trial.model
    var narrow = copy whole
    narrow.rows.retain((_, row) => low <= row.age <= high)
    (pieces, expected) = (narrow.pieces(), narrow.blocks())
    checked = trial.check(whole.rows, ["age>={low}", "age<={high}"])
    (lines, block_lines) = (checked.lines, checked.block_lines)
    trial.expect_review(checked, pieces)

    // The warnings go by the whole run.
    expect read_warnings(lines) == checked.listed.groups.map(group => {
      in_table = all_figures().filter(f => pieces_of(group).any(piece => piece.figures.has(f)))
      in_table.filter(f => is_suspect(f, group.cause.title(), whole.pieces())).map(f => "f{f}")
    })

    expect read_summaries(block_lines)
      == expected.map(((origin, listed)) => whole.summary(origin, listed))
    expect lines[lines.size - 1].contains(": {narrow.rows.size} of {whole.rows.size} case")

    // The other cases' count is given only if there's nothing to list.
    others = Set.of(whole.pieces().map(piece => piece.case)).size
    for reported in [lines, block_lines] {
      if pieces.is_empty() and whole.missing().is_empty() and others > 0 {
        expect reported.size == 1
        expect reported[0].ends_with(" checked, {others.with_noun("other case")} unexplained.")
      } else {
        expect not reported[reported.size - 1].contains("other")
      }
    }

    // The ids and the order are those of a run that has just the chosen cases.
    alone = trial.check(narrow.rows)
    expect headings_in(lines) == headings_in(alone.lines)
    expect headings_in(block_lines) == headings_in(alone.block_lines)

    if expected.size > 0 and rng.below(3) > 0 {
      trial.sign(checked, expected, rng.below(expected.size))
    } else if rng.choice(checked.listed.groups) is some(group) {
      trial.accept(checked.listed, group, pieces)
    }
  }
}

// Both of a run's reports, and all that accepting each of its blocks would save.
fn Trial.as_reviewed(self, rows: Map<Int, Row>) -> (List<Text>, List<Block>) {
  checked = @check(rows)
  names = block_names(checked.block_lines)
  signed = names.map(name => blocks.named(name, checked.listed.groups, @state.signatures))
  (checked.lines + checked.block_lines, signed)
}

test "a run is reviewed and signed as if its tolerated amounts hadn't moved" (seed: u32) {
  var rng = random.new(seed), before = Map<Int, Row>()
  for case in 0..case_count { before[case] = zero_row(age: 60) }

  plan = random_plan(edit rng)
  var trial = Trial(plan)
  first = trial.check(before).listed
  _ = trial.decide(first, first.groups[0].id)

  var noisy = copy before, quiet = copy before
  for case, was in before {
    noisy[case].drift(edit rng)
    quiet[case].age = noisy[case].age
    for figure in all_figures().filter(f => plan.differs(was, noisy[case], f)) {
      quiet[case].cents[figure] = noisy[case].cents[figure]
    }
  }

  expect trial.as_reviewed(noisy) == trial.as_reviewed(quiet)
}
