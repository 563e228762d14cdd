import ./comparison
import ./samples { sample_map, sample_run }

const today = time.Date { year: 2027, month: 1, day: 8 }

fn decided(action: Action) -> Decision { Decision { on: today, by: "Ann", reason: "a\nb", action } }

fn approval_of(rows: Str, ledger: Ledger) -> Approval {
  changes = comparison.compare(ledger.approved.cases, sample_run(rows), sample_map()).changes
  Approval { group: ids.of_changes(changes), title: "all", changes }
}

fn with_approval(saved: [u8], rows: Str) -> List<u8> {
  appended(saved, decided(:accepted(approval_of(rows, parse(saved)))))
}

fn refusal(saved: [u8]) -> Text {
  _ = parse(saved) catch e { return e.message }
  "accepted"
}

test "the approved results are read back from the decisions, to the cent" {
  latest = "A,61,92233720368547758.07,,5,-0.01\nB,,,,,"
  saved = with_approval(with_approval([], "A,60,100,15,5,80"), latest)
  expect parse(saved).approved.cases == sample_run(latest)
  expect saved.count(byte => byte == '\n') == 2
}

test "an editor may change the line endings" {
  saved = with_approval([], "A,60,100,15,5,80").replace("\n", each("", "\r\n", "\n\n"))
  expect parse(with_approval(saved, "B,1,1,1,1,1")).approved.cases.keys() == ["A", "B"]
}

test "a line that's cut short is refused" {
  saved = with_approval([], "A,60,100,15,5,80")
  expect refusal(saved[..each(1..saved.size - 1)]).starts_with("line 1: ")
}

test "a decision with no reason is refused" {
  saved = with_approval([], "A,60,100,15,5,80").replace(`a\nb`, " ")
  expect refusal(saved).contains("can't be blank")
}

test "approvals that don't follow from one another are refused" {
  first = with_approval([], "A,60,100,15,5,80")
  ours = with_approval(first, "A,60,100,16,5,79")
  theirs = with_approval(first, "A,60,100,17,5,78")
  message = "the approval of case A doesn't follow from the earlier ones"
  expect refusal(concat([ours, theirs[first.size..]])) == "line 3: {message}"
  expect refusal(ours[first.size..]) == "line 1: {message}"
  expect refusal(concat([with_approval(first, "A,61,100,15,5,80"), ours[first.size..]]))
    == "line 3: {message}"
  expect refusal(first + first) == "line 2: {message}"
}

test "a merge can't put one branch's inputs with another's amounts" {
  first = with_approval([], "A,60,100,15,5,80")
  taxed = with_approval(first, "A,60,100,90,5,5")
  older = with_approval(first, "A,61,100,15,5,80")
  expect refusal(concat([taxed, older[first.size..]]))
    == "line 3: the approval of case A doesn't follow from the earlier ones"
}

test "an early ledger, whose changes of inputs have no amounts, is still read" {
  first = with_approval([], "A,60,100,15,5,80")
  changes = `{"A":{"approved_inputs":{"age":"60"},"inputs":{"age":"61"},"moves":{}}}`
  action = `{"accepted":{"group":"e4e75e8dddd756fc","title":"","changes":` + changes + "}}"
  line = `{"on":"2027-01-08","by":"Ann","reason":"x","action":` + action + "}"
  expect parse(concat([first, line])).approved.cases == sample_run("A,61,100,15,5,80")
}

test "an edit to any of an approval's cases, inputs or amounts is refused" {
  first = with_approval([], "A,60,100,15,5,80")
  second = with_approval(first, "A,61,100,16,5,80\nB,,,,,")[first.size..].utf8_lossy()
  (from, to) = each(
    (`"B":`, `"C":`),
    (`"B":`, `"C":{"inputs":{},"moves":{}},"B":`),
    (`,"B":{"inputs":{},"moves":{}}`, ""),
    (`"age":"60"`, `"age":"59"`),
    (`"age":"61"`, `"age":"62"`),
    (`"age":"61"`, `"term":"61"`),
    (`"was":15.00`, `"was":15.01`),
    (`"now":16.00`, `"now":16.01`),
    (`,"now":16.00`, ""),
    (`"moves":{}`, `"moves":{"fee":{"now":0.00}}`),
    (`"approved_amounts":{"pay":100.00,"tax":15.00,"fee":5.00,"net":80.00},`, ""),
  )
  expect refusal(concat([first, second.replace(from, to)]))
    .starts_with("line 2: the approval's cases, inputs or amounts aren't those of group ")
}

test "only an id of 16 digits is taken on trust" {
  approval = approval_of("A,60,100,15,5,80", Ledger())
  size = each(0..=33)
  group = copy each("{approval.group}0", "z".repeat(33))[..size]
  saved = appended([], decided(:accepted(Approval { ..approval, group })))
  expect (refusal(saved) == "accepted") == (size is 16 | 32 and not group.has('z'))
}

test "an approval is still read if its JSON is written in another order" {
  rows = "10,,1,2,,\n9,,,,,"
  ten = `"10":{"moves":{"tax":{"now":2},"pay":{"now":1.0,"was":null}},"inputs":{}}`
  changes = `{"9":{"inputs":{},"moves":{}}, ` + ten + "}"
  (start, _) = with_approval([], rows).cut_bytes(`"changes":`)
  expect parse(concat([start, `"changes":`, changes, "}}}"])).approved.cases == sample_run(rows)
}

test "a merge of two approvals keeps the tolerance that was recorded first" {
  ours = Approval { ..approval_of("A,,,,,", Ledger()), tolerances: Map.of_pairs([("tax", 0)]) }
  theirs = Approval {
    ..approval_of("B,,,,,", Ledger()),
    tolerances: Map.of_pairs([("tax", 20), ("fee", 0.02)]),
  }

  merged = appended(appended([], decided(:accepted(ours))), decided(:accepted(theirs)))
  expect parse(merged).tolerances.map((figure, tolerance) => "{figure} {tolerance}")
    == ["tax 0.00", "fee 0.02"]
}

test "an expected change is overdue from the day after its date" {
  var ledger = Ledger()
  ledger.apply(decided(:expected(Expectation { number: 1, figure: "tax", due: today })))
  expect ledger.expectations.overdue(time.Date { year: 2026, month: 12, day: 31 }).is_empty()
  expect ledger.expectations.overdue(today).is_empty()
  expect ledger.expectations.overdue(time.Date { ..today, day: 9 }).size == 1
}

test "two expected changes can't have one number" {
  line = appended([], decided(:expected(Expectation { number: 1, figure: "tax", due: today })))
  expect refusal(line + line) == "line 2: the next expected change should have the number 2"
}

type SampleFigure = pay | fee
type SampleNumber = Int where 1 <= it <= 4

type Step =
  | expect_change(SampleFigure)
  | withdraw(SampleNumber)
  | accept(SampleFigure, fulfils: List<SampleNumber>)

test "saved expected changes agree with a plain list" (steps: List<Step>) {
  var saved = with_approval([], "A,60,0,0,0,0"), ledger = parse(saved)
  var open = List<(Int, SampleFigure)>(), count = 0, dollars = [0, 0]
  for step in steps {
    var next_open = copy open, next_dollars = dollars
    (action, is_allowed) = match step {
      :expect_change(figure) => {
        count += 1
        next_open.push((count, figure))
        (Action.expected(Expectation { number: count, figure: figure.name, due: today }), true)
      }
      :withdraw(number) => {
        next_open.retain(awaited => awaited.0 != number)
        (Action.withdrew(number), next_open != open)
      }
      :accept(figure, numbers) => {
        next_dollars[Int(figure)] += 1
        approval = approval_of("A,60,{next_dollars[0]},0,{next_dollars[1]},0", ledger)
        fulfils = numbers.map(number => Int(number))
        next_open.retain(awaited => awaited.1 != figure or not fulfils.has(awaited.0))
        (
          Action.accepted(Approval { ..approval, fulfils }),
          next_open.size + fulfils.size == open.size,
        )
      }
    }

    proposed = appended(saved, decided(action))
    expect (refusal(proposed) == "accepted") == is_allowed
    if is_allowed { (saved, open, dollars) = (proposed, next_open, next_dollars) }

    ledger = parse(saved)
    expect ledger.expectations.open.map(
      awaited => "{awaited.expected.number} {awaited.expected.figure}"
    ) == open.map(((number, figure)) => "{number} {figure.name}")
  }
}
