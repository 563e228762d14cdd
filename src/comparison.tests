import ./changes { Move }
import ./samples { sample_map, sample_run }

fn compared(rows: Str) -> Comparison {
  compare(sample_run("A,60,100,15,0,85"), sample_run(rows), sample_map())
}

test "a difference passes up to its tolerance, in either direction" {
  expect compared("A,60,100,{each("14.98", "15", "15.02", "15.024")},0,85").is_clean()
  expect compared("A,60,100,{each("14.97", "15.03")},0,85").changes["A"].moves.keys() == ["tax"]
}

test "one cent counts where there's no tolerance, and a small difference beside it is left out" {
  moves = compared("A,60,100.01,15.01,0,85").changes["A"].moves
  expect moves == Map.of_pairs([("pay", Move { was: 100.00, now: 100.01 })])
}

test "a blank differs from zero" {
  expect compared("A,60,100,15,,85").changes["A"].moves["fee"] == Move { was: 0.00, now: none }
}

test "the same amounts from other inputs aren't approved" {
  change = compared("A,61,100,15,0,85").changes["A"]
  expect not change.has_same_inputs() and change.moves.is_empty()
}

test "a renamed case is both missing and new" {
  comparison = compared("B,60,100,15,0,85")
  expect comparison.missing == ["A"] and comparison.changes.keys() == ["B"]
  expect comparison.changes["B"].approved_inputs is none
  expect comparison.changes["B"].moves.size == 4
}

test "dropping a figure from the map doesn't drop its approved amounts" {
  map = figures.parse("figure,fed_by,tolerance\npay,,\ntax,,\nfee,,\n")
  run = cases.parse_run("case,age,pay,tax,fee\nA,60,100,15,0", map)
  moves = compare(sample_run("A,60,100,15,0,85"), run, map).changes["A"].moves
  expect moves == Map.of_pairs([("net", Move { was: 85.00, now: none })])
}
