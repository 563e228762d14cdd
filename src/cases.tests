fn read(text: Str) -> Cases {
  parse_run(text, figures.parse("figure,fed_by,tolerance\ntax,,\nfee,,\n"))
}

fn refusal(text: Str) -> Text {
  _ = read(text) catch e { return e.message }
  "accepted"
}

test "a column is an input unless the map lists it as a figure" {
  run = read("tax,case,age,fee\n1.5,A,67,0\n")
  expect run.keys() == ["A"]
  expect run["A"].inputs.value == Map.of_pairs([("age", "67")])
  expect run["A"].amounts.size == 2
  expect run["A"].amounts["tax"] == 1.50 and run["A"].amounts["fee"] == 0
}

test "a blank cell isn't zero" {
  case = read("case,age,tax,fee\nA,,,0\n")["A"]
  expect case.inputs.is_empty() and case.amounts.keys() == ["fee"]
}

test "a spreadsheet's export reads the same as a plain file" {
  expect read("\u{feff}fee, case ,tax,age\r\n2.000,\"A\", 1 ,67\r\n\r\n")
    == read("case,age,tax,fee\nA,67,1,2")
}

test "a damaged run is refused" {
  expect refusal("") == "it has no column named case"
  expect refusal("case,tax,fee\n") == "it has no cases"
  expect refusal("case,tax\nA,1\n") == "it has no column for the figure fee"
  expect refusal("case,tax,fee,\nA,1,2,3\n") == "a column has no name"
  expect refusal("case,tax,fee\nA,1,2\n A,1,2\n") == "line 3: case A is there twice"
  expect refusal("case,tax,fee\n,1,2\n") == "line 2: the case has no id"
  expect refusal("case,tax,fee\nA,NaN,2\n") == "line 2: tax is NaN, not an amount such as 1234.50"
  expect refusal("case,tax,fee\nA,1\n").starts_with("line 2: ")
  expect refusal("case,tax,fee, tax\nA,1,2,3\n").starts_with("line 1: ")
}

test "a run that's damaged anywhere is read or refused" (position: u16, new_byte: u8?) {
  var bytes = copy "case,age,tax,fee\n\"A\",67,1.005,-2e3\nB,,,0\n".bytes
  index = Int(position) % bytes.size
  if new_byte is some(byte) { bytes[index] = byte } else { bytes.truncate(index) }
  expect not refusal(bytes.utf8_lossy()).is_empty()
}
