const header = "figure,fed_by,tolerance\n"

fn refusal(rows: Str) -> Text {
  _ = parse(header + rows) catch e { return e.message }
  "accepted"
}

test "figures come after their feeders, in whatever order they're listed" {
  map = parse(header + "balance, tax  fee ,0.02\ntax,pay,\nfee,,\npay,,1\n")
  names = map.figures.keys()
  expect names.last() == "balance"
  expect names.filter(name => name == "pay" or name == "tax") == ["pay", "tax"]
  expect map.figures["balance"] == Figure { fed_by: ["tax", "fee"], tolerance: 0.02 }
  expect map.tolerance("pay") == 1.00
  expect map.tolerance(each("tax", "unlisted")) == 0
}

test "a map that makes no sense is refused" {
  expect refusal("") == "it lists no figures"
  expect refusal("tax,,\ntax,,\n") == "line 3: tax is listed twice"
  expect refusal("tax,pay,\n") == "tax is fed by pay, which isn't listed as a figure"
  expect refusal("tax,tax,\n") == "a figure feeds itself, through tax"
  expect refusal("tax,pay,\npay,tax,\n") == "a figure feeds itself, through tax, pay"
  expect refusal(each(",,\n", "net pay,,\n", "case,,\n"))
    == "line 2: a figure needs a one-word name other than case"
  expect refusal("tax\n").starts_with("line 2: ")
}

test "a tolerance is never rounded or negative" {
  expect refusal("tax,,{each("-0.01", "0.005", "1%")}\n")
    == "line 2: a tolerance is zero or more whole cents, as in 0.02"
}

test "a misspelled column isn't taken for an empty one" {
  expect parse("figure,feeds,tolerance\ntax,,\n") fails Problem { .. }
}
