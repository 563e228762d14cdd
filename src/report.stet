// Words a review for the terminal, as a list of lines.
import decimal
import unicode
import ./blocks { Block }
import ./cases { Cases, Inputs }
import ./changes { Change, Move }
import ./effects { Span, Tallies, Tally }
import ./expectations { Awaited, Expectation }
import ./figures { FigureMap }
import ./findings { Contents, Findings }
import ./fulfilment
import ./groups { Group }
import ./ledger { Action, Decision, Ledger, Signing }
import ./likeness { InputTable }
import ./money { Dollars }
import ./outlines { Outline }
import ./quoting
import ./signatures { Signatures }

const max_cases_named = 8

// All that `check` prints.
pub fn review_lines(
  found: Findings,
  run: Cases,
  map: FigureMap,
  state: Ledger,
  by_origin: Bool,
) -> List<Text> {
  // Every missing case, group and overdue change is named, however many there are.
  claim every id in found.listed.missing { result.has("  {quoting.name(id)}") }
  claim every group in found.listed.groups {
    (by_origin and group.cause is :calculation(_)) or result.has(group_heading(group))
  }

  claim every awaited in found.listed.overdue { result.has(overdue_heading(awaited.expected)) }

  // So is every origin's block, when those replace the "begins at" groups.
  claim if by_origin {
    every outline in outlines.of_groups(found.listed.groups, state.signatures, map) {
      result.has(outline_heading(outline))
    }
  }

  // The last line has the verdict.
  claim result.last() is some(last)
    and last.starts_with(if found.whole_run.passes { "PASSED" } else { "FAILED" })

  (listed, origins, inputs) = (found.listed, found.whole_run.origins, InputTable(run))
  contents = findings.contents(listed.groups, by_origin, state.signatures, map)

  var lines = missing_lines(listed.missing)
  for at, outline in contents.outlines {
    invariant every done in contents.outlines[..at] { lines.has(outline_heading(done)) }

    lines += outline_summary(outline, listed.groups, inputs, map)
    lines += warning(origins.suspects_in_block(outline))
    lines += expectation_hints(state.expectations.open, outline.completed(listed.groups))
    lines.push("")
  }

  for at, position in contents.group_positions {
    invariant every done in contents.group_positions[..at] {
      lines.has(group_heading(listed.groups[done]))
    }

    group = listed.groups[position]
    lines += group_summary(group, state.signatures, inputs, map)
    lines += warning(origins.suspects_in_group(group))
    lines += expectation_hints(state.expectations.open, group.changes)
    lines.push("")
  }

  lines += overdue_lines(listed.overdue)
  lines.push(verdict_line(found, contents, run.size))
  lines
}

fn missing_lines(missing: [Text]) -> List<Text> {
  claim every id in missing { result.has("  {quoting.name(id)}") }

  if missing.is_empty() { return [] }

  var lines: List<Text> = ["Missing from this run ({missing.size.with_noun("case")})"]
  for id in missing { lines.push("  {quoting.name(id)}") }
  lines.push("")
  lines
}

fn overdue_lines(overdue: [Awaited]) -> List<Text> {
  claim every awaited in overdue { result.has(overdue_heading(awaited.expected)) }

  var lines = List<Text>()
  for awaited in overdue {
    lines.push(overdue_heading(awaited.expected))
    lines.push("  {awaited.by}: {awaited.reason}")
    lines.push("")
  }

  lines
}

fn verdict_line(found: Findings, contents: Contents, case_count: Int) -> Text {
  checked = match found.scope {
    :every_case => "{case_count.with_noun("case")} checked"
    :narrowed(chosen_count) =>
      "{chosen_count.with_commas()} of {case_count.with_noun("case")} checked"
  }

  if found.whole_run.passes { return "PASSED: {checked}, nothing to explain." }

  // With nothing to list, all of the unexplained cases are ones that weren't chosen.
  if found.listed.is_clean() {
    return "FAILED: {checked}, {found.whole_run.unexplained_count.with_noun("other case")} unexplained."
  }

  counts = [
    (found.listed.missing.size, "missing case"),
    (contents.outlines.size, "unexplained origin"),
    (contents.group_positions.size, "unexplained group"),
    (found.listed.overdue.size, "overdue change"),
  ]
  failures = counts.filter(((count, _)) => count > 0).map(((count, noun)) => count.with_noun(noun))
  "FAILED: {checked}, {failures.join(", ")}."
}

fn group_heading(group: Group) -> Text {
  "Group {group.id}: {group.cause.title()} ({group.changes.size.with_noun("case")})"
}

fn group_summary(
  group: Group,
  signatures: Signatures,
  inputs: InputTable,
  map: FigureMap,
) -> List<Text> {
  claim result.has(group_heading(group))

  heading: List<Text> = [group_heading(group)]
  heading
    + member_lines(group.changes, inputs)
    + indented_table(figure_rows(effects.of_group(group), map), [:left, :right])
    + count_lines("Signed for", blocks.signed_counts(group, signatures))
}

// The keys of `members` are the cases' ids.
fn member_lines<T>(members: Map<Text, T>, inputs: InputTable) -> List<Text> {
  ids = members.keys().sorted()
  var named = quoting.names(ids.first_items(max_cases_named))
  if ids.size > max_cases_named {
    named += " and {(ids.size - max_cases_named).with_commas()} more"
  }

  ["  Cases: {named}", "  Inputs: {shared_inputs(members, inputs)}"]
}

fn shared_inputs<T>(members: Map<Text, T>, inputs: InputTable) -> Text {
  found = inputs.likeness(id => members.has(id))
  if found.conditions.is_empty() {
    return if found.lookalikes == 0 { "any (this is every case)" } else { "no pattern was found" }
  }

  others = if found.lookalikes == 0 {
    "no other case"
  } else {
    found.lookalikes.with_noun("other case")
  }

  "{found.conditions.join("; ")} (true of {others})"
}

fn origin_heading(origin: Str, id: Str, case_count: Int) -> Text {
  "Origin {blocks.name_of(origin, id)} ({case_count.with_noun("case")})"
}

fn block_heading(block: Block) -> Text { origin_heading(block.origin, block.id, block.parts.size) }

fn outline_heading(outline: Outline) -> Text {
  // `check` heads a block just as `show` does.
  claim every block: Block {
    if outline.is_of(block) and block_heading(block) returns heading { result == heading }
  }

  origin_heading(outline.origin, outline.id, outline.places.size)
}

fn outline_summary(
  outline: Outline,
  open: [Group],
  inputs: InputTable,
  map: FigureMap,
) -> List<Text> {
  claim result.has(outline_heading(outline))

  var shared_rows = figure_rows(outline.effects.with_others, map)
  for edit row in shared_rows { row[2] = "shared, {row[2]}" }

  heading: List<Text> = [outline_heading(outline)]
  heading
    + member_lines(outline.places, inputs)
    + indented_table(figure_rows(outline.effects.alone, map) + shared_rows, [:left, :right])
    + count_lines("Meets", outline.meetings(open))
}

fn count_lines(words: Str, cases_by_origin: Map<Text, Int>) -> List<Text> {
  names = cases_by_origin.keys().sorted()
  names.map(name => "  {words} {name} in {cases_by_origin[name].with_noun("case")}")
}

fn warning(suspects: [Text]) -> List<Text> {
  if suspects.is_empty() { return [] }

  ["  Careful: these amounts may include another group's change to {suspects.join(" or ")}"]
}

fn expectation_hints(open: [Awaited], approved: Map<Text, Change>) -> List<Text> {
  open
    .filter(awaited => fulfilment.can_fulfil(approved, awaited.expected.figure))
    .map(
      awaited => "  If this is \"{awaited.reason}\", accept it with --fulfils {awaited.expected.number}"
    )
}

fn overdue_heading(expected: Expectation) -> Text {
  "Overdue: expected {expectation_title(expected)}"
}

fn expectation_title(expected: Expectation) -> Text {
  "change {expected.number}, to {expected.figure}, due {expected.due}"
}

fn figure_rows(tallies: Tallies, map: FigureMap) -> List<List<Text>> {
  map.in_feed_order(Set.of(tallies.keys())).flat_map(name => rows_for(name, tallies[name]))
}

// A row for each way that the figure changed.
fn rows_for(figure: Text, tally: Tally) -> List<List<Text>> {
  var rows = List<List<Text>>()
  if tally.moved is some(span) {
    rows.push([figure, span.count.with_noun("case"), "moved {range(span, signed_dollars)}"])
  }

  if tally.appeared is some(span) {
    rows.push([figure, span.count.with_noun("case"), "new, {range(span, dollars)}"])
  }

  if tally.blanked > 0 {
    rows.push([figure, tally.blanked.with_noun("case"), "now blank"])
  }

  rows
}

// Every case, input and amount that accepting the group would approve.
pub fn group_lines(group: Group) -> List<Text> {
  // No case is left out or cut short, however large the group is.
  claim result
    == [group_heading(group)]
      + group.changes.entry_list().flat_map(case => case_lines(case.key, case.value))

  var lines: List<Text> = [group_heading(group)]
  for id, change in group.changes { lines += case_lines(id, change) }
  lines
}

// Every case, input and amount that accepting the origin would sign.
pub fn block_lines(block: Block) -> List<Text> {
  claim result
    == [block_heading(block)]
      + block.parts.entry_list().flat_map(case => case_lines(case.key, case.value.change))

  var lines: List<Text> = [block_heading(block)]
  for id, part in block.parts { lines += case_lines(id, part.change) }
  lines
}

fn case_lines(id: Str, change: Change) -> List<Text> {
  claim result.has("Case {quoting.name(id)}")

  heading: List<Text> = ["", "Case {quoting.name(id)}"]
  heading + change_lines(change)
}

fn change_lines(change: Change) -> List<Text> {
  inputs = listed_inputs(change.inputs.keys(), change.inputs)
  var lines: List<Text> = [if inputs.is_empty() { "  No inputs" } else { "  Inputs: {inputs}" }]
  if change.approved_inputs is some(approved) and not change.has_same_inputs() {
    lines.push("  Previously: {listed_inputs(change.changed_inputs(), approved)}")
  }

  var rows = change.moves.map((figure, move) => move_row(figure, move))
  for figure, amount in change.kept_amounts() { rows.push([figure, dollars(amount.units), "kept"]) }
  lines + indented_table(rows, [:left, :right, :left, :right, :right])
}

fn listed_inputs(names: [Text], inputs: Inputs) -> Text {
  names.map(name => "{quoting.name(name)} {quoting.value(inputs.get(name) else "")}").join("; ")
}

fn move_row(figure: Text, move: Move) -> List<Text> {
  var row: List<Text> = [figure, amount_or_blank(move.was), "->", amount_or_blank(move.now)]
  if move.was is some(was) and move.now is some(now) {
    row.push(signed_dollars(money.cents_moved(was, now)))
  }

  row
}

fn amount_or_blank(amount: Dollars?) -> Text {
  if amount is some(known) { dollars(known.units) } else { "blank" }
}

pub fn decision_lines(decision: Decision) -> List<Text> {
  ["{decision.on} {headline(decision.action)}", "  {decision.by}: {decision.reason}"]
}

// The decision and what it approved or signed for one case, or nothing if it wasn't about that
// case.
pub fn case_history_lines(decision: Decision, id: Str) -> List<Text> {
  match decision.action {
    :accepted(approval) => {
      change = approval.changes.get(id) else return []
      decision_lines(decision) + change_lines(change)
    }
    :signed(signing) => {
      part = signing.block.parts.get(id) else return []
      var lines = decision_lines(decision) + change_lines(part.change)
      if part.waits() { lines.push("  Waiting for {part.waiting_for.join(" and ")}") }
      lines
    }
    :expected(_) | :withdrew(_) | :tolerated(_, _) => []
  }
}

pub fn open_expectation_lines(open: [Awaited]) -> List<Text> {
  open.map(awaited => "Still open: expected {expectation_title(awaited.expected)}")
}

pub fn headline(action: Action) -> Text {
  match action {
    :accepted(approval) => {
      size = approval.changes.size.with_noun("case")
      "Accepted group {approval.group}: {approval.title} ({size}){fulfilling(approval.fulfils)}"
    }
    :signed(Signing { block, fulfils, .. }) => {
      waiting = block.parts.count((_, part) => part.waits())
      approved = block.parts.size - waiting
      "Accepted origin {block.name()} ({block.parts.size.with_noun("case")}), "
        + "{approved.with_commas()} approved, {waiting.with_commas()} waiting{fulfilling(fulfils)}"
    }
    :expected(expected) => "Expected {expectation_title(expected)}"
    :withdrew(number) => "Withdrew expected change {number}"
    :tolerated(figure, tolerance) => "Set the tolerance of {figure} to {dollars(tolerance.units)}"
  }
}

fn fulfilling(numbers: [Int]) -> Text {
  numbers.map(number => ", fulfilling expected change {number}").join("")
}

fn range(span: Span, show: fn(i128) -> Text) -> Text {
  if span.low == span.high { show(span.low) } else { "{show(span.low)} to {show(span.high)}" }
}

fn dollars(cents: i128) -> Text { decimal.text(cents, 2).with_commas() }

fn signed_dollars(cents: i128) -> Text {
  if cents > 0 { "+{dollars(cents)}" } else { dollars(cents) }
}

fn indented_table(rows: [List<Text>], alignments: [unicode.Align]) -> List<Text> {
  unicode.format_table(rows, alignments).lines().map(line => "  {line}")
}
