// The map of which figures feed which, with the tolerance of each.
import csv
import graph
import ./money { Dollars, Tolerance }
import ./problem { Problem }

// The column of a run that names each case. No figure can have this name.
pub const case_column = "case"

pub data Figure { fed_by: List<Text>, tolerance: Tolerance }

// `parse` puts each figure after all those that feed it.
pub data FigureMap { figures: Map<Text, Figure> }

pub fn FigureMap.check_has(self, name: Str) fails Problem {
  claim succeeds == @figures.has(name)

  if not @figures.has(name) {
    fail Problem { message: "the map has no figure named {name}" }
  }
}

// A figure that has left the map may still have approved amounts. It has no tolerance.
pub fn FigureMap.tolerance(self, name: Str) -> Tolerance {
  claim if @figures.get(name) is some(figure) { result == figure.tolerance } else { result == 0 }

  if @figures.get(name) is some(figure) { figure.tolerance } else { 0 }
}

pub fn FigureMap.feeders(self, name: Str) -> [Text] {
  if @figures.get(name) is some(figure) { figure.fed_by } else { [] }
}

// The key is the figure's name.
pub type Tolerances = Map<Text, Tolerance>

pub spec fn FigureMap.is_within(self, recorded: Tolerances) -> Bool {
  every name, widest in recorded { @tolerance(name) <= widest }
}

pub fn FigureMap.check_within(self, recorded: Tolerances) fails Problem {
  claim succeeds == @is_within(recorded)

  for name, widest in recorded {
    tolerance = @tolerance(name)
    if tolerance > widest {
      fail Problem {
        message: "the map gives {name} a tolerance of {tolerance.text().with_commas()}, "
          + "which is wider than the {widest.text().with_commas()} on record. "
          + "To approve it, run signoff tolerate {name} --reason TEXT with this map and ledger",
      }
    }
  }
}

pub fn FigureMap.tolerances_not_in(self, recorded: Tolerances) -> Tolerances {
  claim every name: Text {
    if @figures.get(name) is some(figure) and not recorded.has(name) {
      result.get(name) == figure.tolerance
    } else {
      not result.has(name)
    }
  }

  var tolerances: Tolerances = Map()
  for name, figure in @figures {
    if not recorded.has(name) { tolerances[name] = figure.tolerance }
  }

  tolerances
}

// Any that have left the map come last.
pub fn FigureMap.in_feed_order(self, names: Set<Text>) -> List<Text> {
  // It has each of the names once.
  claim every name: Text { result.has(name) == names.has(name) }
  claim every at, name in result { result.find(name) == at }

  listed = @figures.keys().filter(name => names.has(name))
  listed + names.keys().filter(name => not @figures.has(name))
}

data Row { figure: Text, fed_by: Text, tolerance: Text }
Row is csv.Csv

pub fn parse(text: Str) -> FigureMap fails Problem {
  figures = read_rows(text) catch e {
    fail match e {
      csv.ParseError(error) => problem.on_line(error.line, "{error.kind.message()}")
      csv.RecordError(error) => Problem { message: error.text() }
      Problem(refusal) => refusal
    }
  }

  if figures.is_empty() { fail Problem { message: "it lists no figures" } }

  FigureMap { figures: Map.of(feeders_first(figures), name => (name, figures[name])) }
}

fn read_rows(text: Str) -> Map<Text, Figure> {
  var figures = Map<Text, Figure>(), reader = csv.named_reader(text, ',')
  while reader.next() {
    row = reader.decode<Row>(csv.RecordOptions { trim_cells: true })
    if row.figure.words().count() != 1 or row.figure == case_column {
      fail problem.on_line(reader.line, "a figure needs a one-word name other than {case_column}")
    }

    if figures.has(row.figure) {
      fail problem.on_line(reader.line, "{row.figure} is listed twice")
    }

    tolerance = read_tolerance(row.tolerance)
      else fail problem.on_line(reader.line, "a tolerance is zero or more whole cents, as in 0.02")
    fed_by: List<Text> = row.fed_by.words().map(name => copy name)
    figures[row.figure] = Figure { fed_by, tolerance }
  }

  figures
}

fn read_tolerance(text: Str) -> Tolerance? {
  if text.is_empty() { return 0 }
  Tolerance.of(try Dollars.read(text))
}

fn feeders_first(figures: Map<Text, Figure>) -> List<Text> {
  var edges = List<(Text, Text)>()
  for name, figure in figures {
    for feeder in figure.fed_by {
      if not figures.has(feeder) {
        fail Problem { message: "{name} is fed by {feeder}, which isn't listed as a figure" }
      }

      edges.push((name, feeder))
    }
  }

  match graph.dependency_order(figures.keys(), edges) {
    :sorted(names) => names
    :cycle(names) => fail Problem { message: "a figure feeds itself, through {names.join(", ")}" }
  }
}
