// Describes what the inputs of a group's cases share, and how well that sets them apart.
import decimal { Unbounded }
import time
import ./cases { Cases }
import ./quoting

// Each condition is true of every case in the group. `lookalikes` counts the other cases in the run
// that meet them all.
pub data Likeness { conditions: List<Text>, lookalikes: Size }

// One input across the whole run. `values` has each of its values once, in order, with a blank
// first. `cells` has each case's position in `values`. It's a scale if they're all numbers or
// dates. `ranks` has each value's place on that scale, which spellings such as 67 and 67.0 share.
type Column { name: Text, is_scale: Bool, values: List<Text>, ranks: List<Size>, cells: List<Size> }

// A run's inputs by column. It's built once, so that no group has to parse them again.
pub type InputTable { ids: List<Text>, columns: List<Column> }

pub fn InputTable.new(run: Cases) -> InputTable {
  var names = Set<Text>()
  for _, case in run {
    for name, _ in case.inputs { names.add(name) }
  }

  columns =
    names.keys().map(name => Column(name, run.map((_, case) => copy case.inputs.get(name) else "")))
  InputTable { ids: run.keys(), columns: columns.filter(column => column.values.size > 1) }
}

fn Column.new(name: Str, texts: [Text]) -> Column {
  var values = Set.of(texts).keys().sorted()  // This puts dates in order too.
  are_dates = values.all(value => value.is_empty() or time.Date.parse(value) is not none)
  are_numbers = values.all(value => value.is_empty() or Unbounded.read(value) is not none)
  if are_numbers { values.sort_with(is_lower_number) }

  var ranks = List<Size>(), positions = Map<Text, Size>()
  for at, value in values {
    is_tie = are_numbers and at > 0 and not is_lower_number(values[at - 1], value)
    ranks.push(if is_tie { ranks[at - 1] } else { at })
    positions[value] = at
  }

  cells = texts.map(text => positions[text])
  Column { name, is_scale: are_numbers or are_dates, values, ranks, cells }
}

// A blank is lower than any number.
fn is_lower_number(one: Text, other: Text) -> Bool {
  right = Unbounded.read(other) else return false
  left = Unbounded.read(one) else return true
  left.compare(right) < 0
}

// `allows` has a flag for each of the column's values.
type Condition { column: Size, wording: Text, allows: List<Bool>, is_one_value: Bool = false }

// Past these, a description is too long to take in.
const max_values_listed = 4
const max_loose_conditions = 3

// It gives every input that has one value throughout the group. Then it adds the ranges and lists
// of values that rule out the most other cases.
pub fn InputTable.likeness(self, is_member: fn(Str) -> Bool) -> Likeness {
  var members = List<Size>(), others = List<Size>()
  for row, id in @ids {
    if is_member(id) { members.push(row) } else { others.push(row) }
  }

  var candidates = List<Condition>()
  for position, column in @columns { candidates += column.conditions(position, members) }

  var chosen = candidates.filter(condition => condition.is_one_value)
  for condition in chosen { others.retain(row => @meets(row, condition)) }

  for _ in 0..max_loose_conditions {
    best = candidates.min_by(condition => others.count(row => @meets(row, condition))) else break
    left = others.filter(row => @meets(row, best))
    if not is_telling(members.size, others.size, left.size) { break }
    chosen.push(best)
    others = left
  }

  chosen.sort_by(condition => (condition.column, condition.wording[..]))
  conditions =
    chosen.map(condition => "{quoting.name(@columns[condition.column].name)} {condition.wording}")
  Likeness { conditions, lookalikes: others.size }
}

fn InputTable.meets(self, row: Size, condition: Condition) -> Bool {
  condition.allows[@columns[condition.column].cells[row]]
}

// Any group has a lowest salary, which rules out a few cases by luck. So a condition has to rule
// out half of the others, or be one that so many cases would all meet by chance less than 1 time in
// 1,000.
fn is_telling(members: Size, others_before: Size, others_after: Size) -> Bool {
  if others_after == others_before { return false }
  share = F64(members + others_after) / F64(members + others_before)
  others_after * 2 <= others_before or share.pow(F64(members)) < 0.001
}

// All that's true of this input in every one of the rows.
fn Column.conditions(self, column: Size, rows: [Size]) -> List<Condition> {
  var is_held = List.filled(@values.size, false)
  for row in rows { is_held[@cells[row]] = true }

  low = is_held.find(true) else panic("a group has a case")
  high = is_held.find_last_where(flag => flag) else panic("there's a first")
  if low == high {
    wording = "is {quoting.value(@values[low])}"
    return [Condition { column, wording, allows: is_held, is_one_value: true }]
  }

  var found = List<Condition>()
  if @is_scale and not @values[low].is_empty() {
    from_low = List.filled_by(@values.size, at => @ranks[at] >= @ranks[low])
    up_to_high =
      List.filled_by(@values.size, at => @ranks[at] <= @ranks[high] and not @values[at].is_empty())
    found.push(Condition { column, wording: "is at least {@values[low]}", allows: from_low })
    found.push(Condition { column, wording: "is at most {@values[high]}", allows: up_to_high })
  }

  if @listing(is_held, rows.size) is some(wording) {
    found.push(Condition { column, wording, allows: is_held })
  }

  found
}

// Names the values that are held, or those that aren't, if either are few.
fn Column.listing(self, is_held: [Bool], row_count: Size) -> Text? {
  held_count = is_held.count(flag => flag)
  if held_count * 2 > row_count { return none }  // Values that seldom repeat aren't shared.

  if held_count <= max_values_listed { return "is {@either(is_held, true)}" }
  if is_held.size - held_count <= max_values_listed { return "isn't {@either(is_held, false)}" }
  none
}

fn Column.either(self, flags: [Bool], wanted: Bool) -> Text {
  var names = List<Text>()
  for at, value in @values {
    if flags[at] == wanted { names.push(quoting.value(value)) }
  }

  names.join(" or ")
}
