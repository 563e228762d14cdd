// Reads a group's description and its cases as a reviewer would, and checks them against the run.
// The readers here call none of the program's code.
import json
import random { Rng }
import ./cases { Case }
import ./comparison

// The values that an input may have. A blank is "", and the numbers are exact as floats.
const numbers: List<Text> = [
  "", "-5", "0", "-0.0", "9", "9.5", "67", "67.0", "6.7e1", "100", "0800",
]

const dates: List<Text> = ["", "0999-12-31", "1960-06-30", "1960-07-01", "2027-01-08", "9999-12-31"]
const states: List<Text> = ["", "ACT", "NSW", "NT", "QLD", "SA", "TAS", "VIC", "WA"]

const awkward: List<Text> = [
  "",
  "blank",
  "single",
  "widowed",
  "single or widowed",
  "at least 5",
  "a; b",
  `"blank"`,
  "or",
  "de facto",
  "de\u{a0}facto",
  "single\u{200b}",
  "single\u{fe0f}",
  "single\u{e0041}",
  "a\tb",
  "a\u{202e}b",
  "a, b",
  "a\\",
  "Zoë",
]

// Some of those characters look like a space, and the others can't be made out.
fn as_seen(line: Str) -> Text {
  var seen = ""
  for c in line.chars {
    if c == '\u{a0}' { seen.push(' ') } else if c is ' '..='~' | 'ë' { seen.push_char(c) }
  }

  seen
}

fn is_at_most(low: Str, high: Str) -> Bool {
  if low.is_empty() or high.is_empty() { return false }
  if low.to_float() is some(left) and high.to_float() is some(right) {
    left <= right
  } else {
    low <= high
  }
}

// Splits at each separator that's outside quotes.
fn split_phrases(text: Str, separator: Str) -> List<Text> {
  var phrases = List<Text>(), is_in_quotes = false
  for part in text.split_text(separator) {
    if is_in_quotes { phrases[phrases.size - 1] += separator + part } else { phrases.push(part) }
    if part.replace(`\\`, "").replace(`\"`, "").count(`"`) % 2 == 1 {
      is_in_quotes = not is_in_quotes
    }
  }

  phrases
}

fn is_listed(value: Str, listing: Str) -> Bool {
  split_phrases(listing, " or ").any(word => {
    if word == "blank" { return value.is_empty() }
    if word.starts_with(`"`) { json.try_decode<Text>(word) == value } else { word == value }
  })
}

// A row has a value for each input, and the inputs are named by their positions.
fn meets(row: [Text], condition: Str) -> Bool {
  (name, some(wording)) = condition.cut(' ') else panic("a condition names its input")
  value = row[name.to_int() else panic("the inputs are numbered")]
  if wording.strip_prefix("is at least ") is some(bound) { return is_at_most(bound, value) }
  if wording.strip_prefix("is at most ") is some(bound) { return is_at_most(value, bound) }
  if wording.strip_prefix("isn't ") is some(listing) { return not is_listed(value, listing) }
  is_listed(value, wording.strip_prefix("is ") else panic("there's no other kind of condition"))
}

fn as_run(rows: [List<Text>], first_id: Int) -> Cases {
  var run: Cases = Map()
  for at, row in rows {
    var inputs = Map<Text, Text>()
    for name, value in row {
      if not value.is_empty() { inputs["{name}"] = value }
    }

    run["{first_id + at}"] = Case { inputs: Frozen.of(inputs), amounts: Map() }
  }

  run
}

// The others have been approved, so the members make one group of new cases.
fn description(members: [List<Text>], others: [List<Text>]) -> Text {
  (run, approved) = (as_run(members + others, 0), as_run(others, members.size))
  map = FigureMap { figures: Map() }
  [group] = groups.by_cause(comparison.compare(approved, run, map).changes, map)
    else panic("new cases make one group")
  shared_inputs(group.changes, InputTable(run))
}

fn check_description(members: [List<Text>], others: [List<Text>]) {
  described = as_seen(description(members, others))
  (listed, ending) = described.cut_text(" (true of ")
  conditions: List<Text> = if ending is none { [] } else { split_phrases(listed, "; ") }
  expect conditions.filter(condition => members.all(row => meets(row, condition))) == conditions

  alike = others.count(row => conditions.all(condition => meets(row, condition)))
  if ending is some(count) {
    expect count == match alike {
      0 => "no other case)"
      1 => "1 other case)"
      else => "{alike} other cases)"
    }
  } else {
    expect described == if alike == 0 { "any (this is every case)" } else { "no pattern was found" }
  }

  // An input with one value throughout the group, but not throughout the run, is always given.
  var fixed_count = 0
  for name, value in members[0] {
    if members.all(row => row[name] == value) and others.any(row => row[name] != value) {
      expect conditions.any(condition => condition.starts_with("{name} is "))
      fixed_count += 1
    }
  }

  expect conditions.size <= fixed_count + 3
}

fn some_of(values: [Text], edit rng: Rng) -> List<Text> {
  var shuffled = copy values
  rng.shuffle(edit shuffled)
  shuffled.truncate(1 + rng.below(values.size))
  shuffled
}

fn random_rows(count: Int, choices: [List<Text>], edit rng: Rng) -> List<List<Text>> {
  List.filled_by(count, _ => choices.map(values => copy values[rng.below(values.size)]))
}

test "a description is true of each case in its group, and counts the others it fits" (seed: u32) {
  var rng = random.new(seed)
  kinds = [numbers, dates, states, awkward]
  inputs = List.filled_by(1 + rng.below(6), _ => copy kinds[rng.below(kinds.size)])
  in_group = inputs.map(values => some_of(values, edit rng))
  most = [3, 12, 60][rng.below(3)]
  members = random_rows(1 + rng.below(most), in_group, edit rng)
  check_description(members, random_rows(rng.below(most), inputs, edit rng))
}

test "the last of many cases counts in a description" {
  var members = List<List<Text>>(), others = List<List<Text>>()
  for _ in 0..400 {
    members.push(["67", "NT"])
    others += [["9", "NT"], ["67", "WA"], ["67", "NT"], ["9", "NT"]]
  }

  members.push(["100", "NT"])
  others.push(["100", "NT"])
  expect description(members, others) == "0 is at least 67; 1 is NT (true of 401 other cases)"
}

fn unquoted(text: Str) -> Text { json.unquote(text) else text }

// Sets each of the listed inputs, or removes it if it's blank.
fn read_inputs(listing: Str, edit inputs: Map<Text, Text>) {
  for phrase in split_phrases(listing, "; ") {
    words = split_phrases(phrase, " ")
    (name, value) = (unquoted(words[0]), words[1..].join(" "))
    if value == "blank" { _ = inputs.swap_remove(name) } else { inputs[name] = unquoted(value) }
  }
}

// Reads a case's section of `show` as its id, the case as it was, and the case as it will be.
fn read_case(lines: [Text]) -> (Text, Case, Case) {
  var id = "", was = Case { inputs: Frozen.of(Map()), amounts: Map() }, now = copy was
  for line in lines.map(printed => as_seen(printed)) {
    if line.strip_prefix("Case ") is some(name) {
      id = unquoted(name)
    } else if line.strip_prefix("  Inputs: ") is some(listing) {
      now.inputs.edit_value(inputs => read_inputs(listing, edit inputs))
      was.inputs = now.inputs
    } else if line.strip_prefix("  Previously: ") is some(listing) {
      was.inputs.edit_value(inputs => read_inputs(listing, edit inputs))
    } else if line.starts_with("  f") {
      cells = line.words().map(cell => cell.replace(",", ""))
      latest = if cells[2] == "kept" { cells[1] } else { cells[3] }
      if Dollars.read(cells[1]) is some(amount) { was.amounts[cells[0]] = amount }
      if Dollars.read(latest) is some(amount) { now.amounts[cells[0]] = amount }
    }
  }

  (id, was, now)
}

fn awkward_text(edit rng: Rng) -> Text {
  some_of(awkward[1..], edit rng).first_items(1 + rng.below(2)).join(" ")
}

fn random_case(edit rng: Rng) -> Case {
  var case = Case { inputs: Frozen.of(Map()), amounts: Map() }
  for _ in 0..rng.below(4) {
    (name, value) = (awkward_text(edit rng), awkward_text(edit rng))
    case.inputs.edit_value(inputs => inputs.set(name, value))
  }

  for _ in 0..rng.below(6) {
    figure = "f{rng.below(4)}"
    case.amounts[figure] = Dollars.units([-1, 0, 123_456_789][rng.below(3)])
  }

  case
}

test "a case that's shown reads back with its old and new inputs and amounts" (seed: u32) {
  var rng = random.new(seed)
  (id, was, now) = (awkward_text(edit rng), random_case(edit rng), random_case(edit rng))
  change = changes.between(was, now, FigureMap { figures: Map() })
  var expected = (copy id, copy was, copy now)
  if was.inputs == now.inputs {
    expected.1.amounts.retain((figure, amount) => now.amounts.get(figure) != amount)
    expected.2.amounts.retain((figure, amount) => was.amounts.get(figure) != amount)
  }

  expect read_case(case_lines(id, change)) == expected
}
