import ./comparison
import ./groups { Group }
import ./samples { sample_map, sample_run }

fn Baseline.groups(self, rows: Str) -> List<Group> {
  run = sample_run(rows)
  groups.by_cause(comparison.compare(@cases, run, sample_map()).changes, sample_map())
}

fn Baseline.accept_all(edit self, rows: Str) {
  for group in @groups(rows) { @approve(group.changes) }
}

test "small differences can't creep in beside approvals of other figures" {
  var baseline = Baseline()
  baseline.accept_all("A,60,100,15.00,5,80")
  baseline.accept_all("A,60,101,15.01,5,81")
  baseline.accept_all("A,61,102,15.02,5,82")
  expect baseline.cases == sample_run("A,61,102,15.00,5,82")
  expect baseline.groups("A,61,102,15.03,5,82").map(group => group.cause.title())
    == ["begins at tax"]
}

test "accepting one of a case's groups leaves the other as it was" {
  var baseline = Baseline()
  baseline.accept_all("A,60,100,15,5,80")
  before = baseline.groups("A,60,100,16,4,80")
  baseline.approve(before[0].changes)
  expect baseline.cases == sample_run("A,60,100,15,4,80")
  expect baseline.groups("A,60,100,16,4,80").map(group => group.id) == [before[1].id]
  expect not baseline.is_start_of("A", before[0].changes["A"])
  expect baseline.is_start_of("A", before[1].changes["A"])
}

test "an amount that was once approved needs approving again" {
  var baseline = Baseline()
  baseline.accept_all("A,60,100,15,5,80")
  baseline.accept_all("A,60,100,15,,85")
  expect baseline.cases == sample_run("A,60,100,15,,85")
  expect baseline.groups("A,60,100,15,5,80").size == 1
}
