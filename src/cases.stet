// Member cases, and the file of them that a run of the calculator writes.
import csv
import ./figures { FigureMap, case_column }
import ./money { Dollars }
import ./problem { Problem }

// A blank cell has no entry in either of these, so a figure that doesn't apply isn't 0.00. A case
// has a part for each of its separate origins, and those all share one copy of its inputs.
pub type Inputs = Frozen<Map<Text, Text>>
pub type Amounts = Map<Text, Dollars>

pub data Case { inputs: Inputs, amounts: Amounts }

// The key is the case's id.
pub type Cases = Map<Text, Case>

// Each figure in the map has to have a column. Every other column, apart from the id, is an input.
pub fn parse_run(text: Str, map: FigureMap) -> Cases fails Problem {
  run = read_rows(text, map) catch csv.ParseError(error) {
    fail problem.on_line(error.line, "{error.kind.message()}")
  }

  if run.is_empty() { fail Problem { message: "it has no cases" } }

  run
}

fn read_rows(text: Str, map: FigureMap) -> Cases {
  var run: Cases = Map(), reader = csv.named_reader(text, ',')
  reader.rename_columns(name => name.trim())
  check_columns(reader.names, map)
  while reader.next() {
    (id, case) = read_row(reader, map)
    if id.is_empty() { fail problem.on_line(reader.line, "the case has no id") }
    if run.has(id) {
      fail problem.on_line(reader.line, "case {id} is there twice")
    }

    run[id] = case
  }

  run
}

fn check_columns(columns: [Text], map: FigureMap) {
  if not columns.has(case_column) {
    fail Problem { message: "it has no column named {case_column}" }
  }

  if columns.has("") { fail Problem { message: "a column has no name" } }
  for name, _ in map.figures {
    if not columns.has(name) {
      fail Problem { message: "it has no column for the figure {name}" }
    }
  }
}

fn read_row(reader: csv.Reader, map: FigureMap) -> (Text, Case) {
  var id = "", inputs = Map<Text, Text>(), amounts: Amounts = Map()
  for position, column in reader.names {
    cell = reader.row[position].trim()
    if cell.is_empty() { continue }

    if column == case_column {
      id = cell
    } else if map.figures.has(column) {
      amounts[column] = money.read_amount(cell)
        else fail problem.on_line(reader.line, "{column} is {cell}, not an amount such as 1234.50")
    } else {
      inputs[column] = cell
    }
  }

  (id, Case { inputs: Frozen.of(inputs), amounts })
}
