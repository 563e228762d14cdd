import ./comparison
import ./samples { sample_map, sample_run }
import ./cases { Cases }

const approved_rows = "A,60,100,15,5,80\nB,70,100,15,5,80\nC,80,100,15,5,80\n"

fn groups_between(approved: Cases, run: Cases) -> List<Group> {
  by_cause(comparison.compare(approved, run, sample_map()).changes, sample_map())
}

fn grouped(rows: Str) -> List<Text> {
  groups_between(sample_run(approved_rows), sample_run(rows))
    .map(group => "{group.changes.keys().join(" ")}: {group.cause.title()}")
}

fn only_id(approved: Str, run: Cases) -> Text {
  groups = groups_between(sample_run(approved), run)
  expect groups.size == 1
  groups[0].id
}

test "cases are grouped by origin, whatever follows from it" {
  expect grouped("C,80,100,17,5,80\nA,60,100,15,6,79\nB,70,100,16,5,79")
    == ["B C: begins at tax", "A: begins at fee"]
}

test "a case is in a group for each origin, unless their effects meet" {
  expect grouped("A,60,100,16,4,80\nB,70,100,16,6,78")
    == ["A: begins at fee", "B: begins at fee and tax", "A: begins at tax"]
}

test "new cases and changed inputs aren't mixed with changes to the calculator" {
  expect grouped("A,61,100,15,5,80\nB,,100,16,4,80\nC,80,100,16,5,80\nD,1,1,1,1,1") == [
    "C: begins at tax",
    "A: inputs changed (age)",
    "B: inputs changed (age), then begins at fee and tax",
    "D: new cases",
  ]
}

test "a group's id changes with any case, input or amount in it" {
  found = [
    only_id(approved_rows, sample_run("A,60,100,16,5,79")),
    only_id(approved_rows, sample_run("A,60,100,16.01,5,79")),
    only_id(approved_rows, sample_run("A,60,100,16,5,79.01")),
    only_id(approved_rows, sample_run("A,60,100,16,5,79\nB,70,100,16,5,79")),
    only_id("A,60,100,15.01,5,80", sample_run("A,60,100,16,5,79")),
    only_id("A,61,100,15,5,80", sample_run("A,61,100,16,5,79")),
    only_id("Z,60,100,15,5,80", sample_run("Z,60,100,16,5,79")),
  ]
  expect Set.of(found).size == found.size
}

test "a group's id doesn't depend on the order of rows or columns" {
  one = cases.parse_run("case,age,sex,pay,tax,fee,net\nA,6,f,1,2,3,4\nB,7,m,5,6,7,8", sample_map())
  other =
    cases.parse_run("net,fee,tax,pay,sex,age,case\n8,7,6,5,m,7,B\n4,3,2,1,f,6,A", sample_map())
  expect groups_between(Map(), one)[0].id == groups_between(Map(), other)[0].id
}

const large_group = 150

fn large_group_id(approved: [Text], run: [Text]) -> Text {
  only_id(approved.join("\n"), sample_run(run.join("\n")))
}

test "a large group's id changes with any one of its cases" {
  approved = List.filled_by(large_group, number => "M{number},60,100,15,5,80")
  reviewed = List.filled_by(large_group, number => "M{number},61,100,16,5,79")
  var found = Set.of([large_group_id(approved, reviewed)])
  for at in 0..large_group {
    var edited = copy reviewed
    edited[at] += ".01"
    found.add(large_group_id(approved, edited))
    edited[at] = reviewed[at].replace(",61,", ",62,")
    found.add(large_group_id(approved, edited))
    edited.remove(at)
    found.add(large_group_id(approved, edited))
  }

  expect found.size == 1 + 3 * large_group
}
