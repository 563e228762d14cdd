import ./samples { sample_map, sample_run }

fn change_to(row: Str) -> Change {
  changes.between(sample_run("A,60,100,15,5,80")["A"], sample_run("A,{row}")["A"], sample_map())
}

const mixed = "60,100,16,6,78"

fn signed_for_fee() -> Signatures {
  var signatures = Signatures()
  signatures.add("A", change_to(mixed), "fee")
  signatures
}

test "a signature counts only for the same part of the same case" {
  var signatures = signed_for_fee()
  other = change_to(each("60,100,16,6,78.01", "61,100,16,6,78", "60,100,16,6,80"))
  signatures.add("A", other, "tax")
  expect signatures.on("A", change_to(mixed)).keys() == ["fee"]
  expect signatures.on("A", other).keys() == ["tax"]
  expect signatures.on("B", change_to(mixed)).is_empty()

  signatures.add("A", change_to(mixed), "tax")
  expect signatures.on("A", change_to(mixed)).keys() == ["fee", "tax"]
}

test "a signature ends when one of its figures, or other inputs, are approved for its case" {
  (id, row, still_counts) = each(
    ("A", "60,100,15,5,81", false),
    ("A", "61,100,15,5,80", false),
    ("A", "60,101,15,5,80", true),
    ("B", "61,100,16,6,78", true),
  )
  var signatures = signed_for_fee()
  signatures.end(Map.of_pairs([(id, change_to(row))]))
  expect signatures.on("A", change_to(mixed)).has("fee") == still_counts
}
