import random
import ./figures

// The members are the cases whose ids begin with "in".
fn described(columns: Str, rows: [Text]) -> Text {
  map = figures.parse("figure,fed_by,tolerance\ntax,,\n")
  run = cases.parse_run("case,{columns},tax\n" + rows.map(row => "{row},0\n").join(""), map)
  found = InputTable(run).likeness(id => id.starts_with("in"))
  "{found.conditions.join("; ")} ({found.lookalikes})"
}

data Member { age: Int, state: Text, salary: Int, luck: Int }

const states: List<Text> = ["ACT", "NSW", "NT", "QLD", "SA", "TAS", "VIC", "WA"]

// Describes those of 2,000 random members that pass the test. `luck` isn't one of their inputs.
fn planted(is_member: fn(Member) -> Bool) -> Text {
  var rng = random.new(1), rows = List<Text>()
  for number in 0..2000 {
    member = Member {
      age: 18 + rng.below(80),
      state: states[rng.below(8)],
      salary: rng.below(300_000),
      luck: rng.below(10),
    }

    id = if is_member(member) { "in{number}" } else { "out{number}" }
    rows.push("{id},{member.age},{member.state},{member.salary},2027")
  }

  described("age,state,salary,year", rows)
}

test "the rule behind a group is found, with nothing added" {
  expect planted(member => member.age >= 67) == "age is at least 67 (0)"
  expect planted(member => 65 <= member.age <= 74) == "age is at least 65; age is at most 74 (0)"
  expect planted(member => member.state is "NT" | "WA") == "state is NT or WA (0)"
  expect planted(member => member.state != "SA") == "state isn't SA (0)"
  expect planted(member => member.state == "VIC" and member.age < 25)
    == "age is at most 24; state is VIC (0)"
}

test "no rule is made up for cases that were picked by luck" {
  expect planted(member => member.luck == 0).starts_with(" (")
}

test "other cases that are just as alike are counted" {
  expect described("plan", ["in1,a", "in2,a", "out1,a", "out2,b"]) == "plan is a (1)"
}

test "numbers and dates go by their values" {
  expect described("age", ["in1,100", "in2,67", "out1,9", "out2,"]) == "age is at least 67 (0)"
  expect described("age", ["in1,67", "in2,67.0", "out1,6.7e1", "out2,9"])
    == "age is at least 67 (1)"
  expect described("born", ["in1,1959-12-31", "in2,1960-06-30", "out1,1960-07-01", "out2,"])
    == "born is at most 1960-06-30 (0)"
}

test "two spellings of a number are different values, as they are in a comparison" {
  expect described("rules", ["in1,1.10", "in2,1.10", "out1,1.1", "out2,1.2"]) == "rules is 1.10 (0)"
  expect described("fund", ["in1,0800", "out1,800"]) == "fund is 0800 (0)"
}

test "a blank can be shared, but isn't in any range" {
  expect described("salary", ["in1,", "in2,", "out1,5"]) == "salary is blank (0)"
  expect described("salary", ["in1,", "in2,1", "out1,5"]) == " (1)"
}

test "a value that reads like a condition is quoted" {
  expect described("form", ["in1,blank", "out1,"]) == `form is "blank" (0)`
  expect described("form", ["in1,", "out1,blank"]) == "form is blank (0)"
  expect described("status", ["in1,single or widowed", "out1,single"])
    == `status is "single or widowed" (0)`
  expect described("years", ["in1,at least 5", "out1,7"]) == `years is "at least 5" (0)`
  expect described("status", ["in1,de facto", "out1,single"]) == "status is de facto (0)"
}
