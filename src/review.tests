// Compares reviews with the plain model, over generated maps, runs and approvals.
import decimal
import random { Rng }
import ./findings
import ./outlines
import ./plain_model {
  Model, Piece, Plan, Row, Summary, all_figures, figure_count, is_suspect, named,
}
import ./report

const case_count = 4
const today = time.Date { year: 2027, month: 1, day: 8 }

fn random_plan(edit rng: Rng) -> Plan {
  var plan = Plan { feeds: [], tolerances: [] }
  for to in all_figures() {
    plan.tolerances.push(rng.below(3))
    for from in to + 1..figure_count {
      if rng.below(3) == 0 { plan.feeds.push((from, to)) }
    }
  }

  plan
}

fn zero_row(age: Int) -> Row { Row { age, cents: List.filled(figure_count, some(0)) } }

// Most moves are near the tolerances, and they go on adding up from run to run.
fn drift(edit row: Row, edit rng: Rng) {
  if rng.below(10) == 0 { row.age += 1 }
  for edit amount in row.cents {
    roll = rng.below(12)
    if roll == 0 { amount = none } else if roll < 7 { amount = (amount else 0) + roll - 3 }
  }
}

fn real_map(plan: Plan) -> FigureMap {
  var text = "figure,fed_by,tolerance\n"
  for figure, tolerance in plan.tolerances {
    feeders = plan.feeds.filter(edge => edge.1 == figure).map(edge => "f{edge.0}")
    text += "f{figure},{feeders.join(" ")},0.0{tolerance}\n"
  }

  figures.parse(text)
}

fn real_cases(rows: Map<Int, Row>, map: FigureMap) -> Cases {
  if rows.is_empty() { return Map() }

  var text = "case,age,f0,f1,f2,f3,f4\n"
  for case, row in rows {
    cells = row.cents.map(amount => amount.map(cents => decimal.text(cents, 2)) else "")
    text += "{case},{row.age},{cells.join(",")}\n"
  }

  cases.parse_run(text, map)
}

fn pieces_of(group: Group) -> List<Piece> {
  group.changes.map((id, change) => Piece {
    title: group.cause.title(),
    case: id.to_int() else panic("the cases are numbered"),
    figures: all_figures().filter(figure => change.moves.has("f{figure}")),
  })
}

fn in_order(pieces: [Piece]) -> List<Piece> {
  pieces.sorted_by(piece => (piece.title[..], piece.case))
}

// For each group in a report, the sorted figures that its warning names.
fn read_warnings(lines: [Text]) -> List<List<Text>> {
  var warnings = List<List<Text>>()
  for line in lines {
    if line.starts_with("Group ") { warnings.push([]) }
    listed = line.strip_prefix("  Careful: these amounts may include another group's change to ")
      else continue
    edit latest = warnings[warnings.size - 1]
    expect latest.is_empty()
    latest = listed.split_text(" or ").map(name => copy name).sorted()
  }

  warnings
}

fn read_summaries(lines: [Text]) -> List<Summary> {
  var summaries = List<Summary>()
  for line in lines {
    if line.starts_with("Group ") or line.contains(" checked, ") { break }
    if line.strip_prefix("Origin ") is some(name) {
      summaries.push(Summary { origin: name.cut(':').0 })
    }

    if summaries.is_empty() { continue }  // Missing cases come before the blocks.

    edit latest = summaries[summaries.size - 1]
    words: List<Text> = line.words().map(word => copy word)
    if line.strip_prefix("  Cases: ") is some(ids) { latest.cases = ids }
    if line.strip_prefix("  Meets ") is some(meeting) { latest.meetings.push(meeting) }
    if line.starts_with("  Careful") {
      latest.suspects = words.filter(word => word.starts_with("f")).sorted()
    }

    if line.starts_with("  f") {
      count = words[1].to_int() else panic("a row counts its cases")
      for _ in 0..count { latest.amounts.push("{words[0]} {words[3] == "shared,"}") }
      latest.amounts.sort()
    }
  }

  summaries
}

// The model and the program, which are taken through the same decisions.
data Trial { model: Model, state: Ledger, saved: List<u8> }

fn Trial.new(plan: Plan) -> Trial {
  Trial { model: Model { plan, approved: Map(), rows: Map() }, state: Ledger(), saved: [] }
}

// What the program makes of a run: the review that decisions go by, and both of its reports.
data Checked { listed: Review, passes: Bool, lines: List<Text>, block_lines: List<Text> }

fn Trial.check(self, rows: Map<Int, Row>, conditions: [Text] = []) -> Checked {
  map = real_map(@model.plan)
  run = real_cases(rows, map)
  found = findings.of_run(run, map, @state, today, selection.for_run(conditions, run))
  Checked {
    lines: report.review_lines(found, run, map, @state, by_origin: false),
    block_lines: report.review_lines(found, run, map, @state, by_origin: true),
    passes: found.whole_run.passes,
    listed: found.listed,
  }
}

// The groups are those of `pieces`, and the missing cases and the verdict are the whole run's.
fn Trial.expect_review(self, checked: Checked, pieces: [Piece]) {
  expect in_order(checked.listed.groups.flat_map(group => pieces_of(group))) == in_order(pieces)
  expect checked.listed.groups.size == Set.of(pieces.map(piece => piece.title)).size
  expect checked.listed.missing.sorted() == @model.missing()
  expect checked.passes == @model.passes()
}

// Saves the program's decision on a group or a block, and reads the ledger back.
fn Trial.decide(edit self, listed: Review, name: Str) -> Action {
  action = listed.acceptance(name, @state.signatures, [], Map())
  decision = ledger.Decision { on: today, by: "Ann", reason: "x", action }
  @state.apply(decision)  // As in `accept`, it has to pass the checks on a new decision first.
  @saved = ledger.appended(@saved, decision)
  @state = ledger.parse(@saved)
  action
}

fn Trial.expect_same_approvals(self) {
  expect @state.approved.cases == real_cases(@model.approved, real_map(@model.plan))
}

// `pieces` has the model's pieces of every group in that review.
fn Trial.accept(edit self, listed: Review, group: Group, pieces: [Piece]) {
  _ = @decide(listed, group.id)
  for piece in pieces.filter(piece => piece.title == group.cause.title()) { @model.approve(piece) }
  @expect_same_approvals()
}

// Signs the block at that position in the report. `expected` has the model's blocks.
fn Trial.sign(edit self, checked: Checked, expected: [(Int, List<Piece>)], at: Int) {
  open = checked.listed.groups
  outline = outlines.of_groups(open, @state.signatures, real_map(@model.plan))[at]
  :signed(signing) =
    @decide(checked.listed, block_names(checked.block_lines)[at]) else panic("a block is signed")

  // The hints go by the outline, which has to approve just the parts that the block does.
  expect outline.completed(open) == signing.block.completed()

  (origin, pieces) = expected[at]
  for piece in pieces {
    @model.signatures.push((origin, @model.part(piece)))
    waiting_for = signing.block.parts["{piece.case}"].waiting_for
    expect waiting_for.join(" and ") == named(@model.unsigned(piece))
    if @model.unsigned(piece).is_empty() { @model.approve(piece) }
  }

  @expect_same_approvals()
}

fn headings_in(lines: [Text]) -> List<Text> {
  lines.filter(line => line.starts_with("Group ") or line.starts_with("Origin "))
}

fn block_headings(lines: [Text]) -> List<Text> { lines.filter(line => line.starts_with("Origin ")) }

fn block_names(lines: [Text]) -> List<Text> {
  block_headings(lines).map(heading => copy heading.words().list()[1])
}

test "reviews and approvals agree with a plain model" (seed: u32) {
  var rng = random.new(seed), trial = Trial(random_plan(edit rng))
  var calculator = List.filled(case_count, zero_row(age: 60))

  for _ in 0..6 {
    trial.model.rows = Map()
    for case in 0..case_count {
      if rng.below(2) == 0 { drift(edit calculator[case], edit rng) }
      if case == 0 or rng.below(8) > 0 { trial.model.rows[case] = calculator[case] }
    }

    (checked, pieces) = (trial.check(trial.model.rows), trial.model.pieces())
    trial.expect_review(checked, pieces)
    expect read_warnings(checked.lines) == checked.listed.groups.map(group => {
      all_figures().filter(f => is_suspect(f, group.cause.title(), pieces)).map(f => "f{f}")
    })

    var ids_left = List<Text>()
    for group in checked.listed.groups {
      if rng.below(3) == 0 {
        ids_left.push(group.id)
      } else {
        trial.accept(checked.listed, group, pieces)
      }
    }

    expect trial.check(trial.model.rows).listed.groups.map(group => group.id) == ids_left
  }
}

// Each case goes back and forth among a few rows, and the map between two, so that signatures meet
// their parts again. Every figure feeds f0 in the first map, so that origins often meet.
test "blocks and signatures agree with a plain model" (seed: u32) {
  var rng = random.new(seed), choices = List.filled(3, zero_row(age: 60))
  for edit row in choices { drift(edit row, edit rng) }
  sparse = random_plan(edit rng)
  meeting = Plan { ..sparse, feeds: sparse.feeds + all_figures()[1..].map(from => (from, 0)) }
  var trial = Trial(meeting)

  for step in 0..16 {
    trial.model.plan = if rng.below(5) == 0 { sparse } else { meeting }
    for case in 0..case_count {
      if step == 0 or rng.below(3) == 0 { trial.model.rows[case] = choices[rng.below(3)] }
    }

    (checked, expected) = (trial.check(trial.model.rows), trial.model.blocks())
    expect read_summaries(checked.block_lines)
      == expected.map(((origin, listed)) => trial.model.summary(origin, listed))

    if expected.size > 0 and rng.below(4) > 0 {
      at = rng.below(expected.size)
      trial.sign(checked, expected, at)

      // Every other origin keeps its cases and its id.
      var others = block_headings(checked.block_lines)
      others.remove(at)
      expect block_headings(trial.check(trial.model.rows).block_lines) == others
    } else if rng.choice(checked.listed.groups) is some(group) {
      trial.accept(checked.listed, group, trial.model.pieces())
    }
  }
}

// Every step has new bounds on the age, so that signatures are met again under other conditions.
test "narrowed reviews and decisions agree with a plain model" (seed: u32) {
  var rng = random.new(seed), trial = Trial(random_plan(edit rng))
  var calculator = List.filled_by(case_count, case => zero_row(age: 98 + case))

  for _ in 0..12 {
    trial.model.rows = Map()
    for case in 0..case_count {
      if rng.below(4) == 0 { drift(edit calculator[case], edit rng) }
      if case == 1 or rng.below(12) > 0 { trial.model.rows[case] = calculator[case] }
    }

    (low, high) = (calculator[1].age - rng.below(2), calculator[1].age + rng.below(3))
    whole = trial.model
    var narrow = copy whole
    narrow.rows.retain((_, row) => low <= row.age <= high)
    (pieces, expected) = (narrow.pieces(), narrow.blocks())
    checked = trial.check(whole.rows, ["age>={low}", "age<={high}"])
    (lines, block_lines) = (checked.lines, checked.block_lines)
    trial.expect_review(checked, pieces)

    // The warnings go by the whole run.
    expect read_warnings(lines) == checked.listed.groups.map(group => {
      in_table = all_figures().filter(f => pieces_of(group).any(piece => piece.figures.has(f)))
      in_table.filter(f => is_suspect(f, group.cause.title(), whole.pieces())).map(f => "f{f}")
    })

    expect read_summaries(block_lines)
      == expected.map(((origin, listed)) => whole.summary(origin, listed))
    expect lines[lines.size - 1].contains(": {narrow.rows.size} of {whole.rows.size} case")

    // The other cases' count is given only if there's nothing to list.
    others = Set.of(whole.pieces().map(piece => piece.case)).size
    for reported in [lines, block_lines] {
      if pieces.is_empty() and whole.missing().is_empty() and others > 0 {
        expect reported.size == 1
        expect reported[0].ends_with(" checked, {others.with_noun("other case")} unexplained.")
      } else {
        expect not reported[reported.size - 1].contains("other")
      }
    }

    // The ids and the order are those of a run that has just the chosen cases.
    alone = trial.check(narrow.rows)
    expect headings_in(lines) == headings_in(alone.lines)
    expect headings_in(block_lines) == headings_in(alone.block_lines)

    if expected.size > 0 and rng.below(3) > 0 {
      trial.sign(checked, expected, rng.below(expected.size))
    } else if rng.choice(checked.listed.groups) is some(group) {
      trial.accept(checked.listed, group, pieces)
    }
  }
}

// Both of a run's reports, and all that accepting each of its blocks would save.
fn Trial.as_reviewed(self, rows: Map<Int, Row>) -> (List<Text>, List<Block>) {
  checked = @check(rows)
  names = block_names(checked.block_lines)
  signed = names.map(name => blocks.named(name, checked.listed.groups, @state.signatures))
  (checked.lines + checked.block_lines, signed)
}

test "a run is reviewed and signed as if its tolerated amounts hadn't moved" (seed: u32) {
  var rng = random.new(seed), before = Map<Int, Row>()
  for case in 0..case_count { before[case] = zero_row(age: 60) }

  plan = random_plan(edit rng)
  var trial = Trial(plan)
  first = trial.check(before).listed
  _ = trial.decide(first, first.groups[0].id)

  var noisy = copy before, quiet = copy before
  for case, was in before {
    drift(edit noisy[case], edit rng)
    quiet[case].age = noisy[case].age
    for figure in all_figures().filter(f => plan.differs(was, noisy[case], f)) {
      quiet[case].cents[figure] = noisy[case].cents[figure]
    }
  }

  expect trial.as_reviewed(noisy) == trial.as_reviewed(quiet)
}
