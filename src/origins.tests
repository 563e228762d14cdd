import ./samples { sample_map, sample_run }

// In the sample map, pay feeds tax, and tax and fee feed net. Each trace is shown as its origins
// and then all of its figures.
fn traced(amounts: Str) -> List<Text> {
  (approved, actual) = (sample_run("A,60,100,15,5,80")["A"], sample_run("A,60,{amounts}")["A"])
  moves = changes.between(approved, actual, sample_map()).moves
  traces(moves, sample_map())
    .map(found => "{found.origins.join(" ")}: {found.moves.keys().join(" ")}")
}

test "a difference is traced to the first figure that has it" {
  expect traced("100,15,5,80").is_empty()
  expect traced("200,30,5,165") == ["pay: pay tax net"]
  expect traced("100,16,5,79") == ["tax: tax net"]
  expect traced("100,15,5,81") == ["net: net"]
  expect traced("100,,5,95") == ["tax: tax net"]
}

test "two origins are apart unless their effects meet" {
  expect traced("100,16,4,80") == ["tax: tax", "fee: fee"]
  expect traced("100,16,6,78") == ["tax fee: tax fee net"]
}

test "a figure that didn't move explains nothing after it" {
  expect traced("200,15,5,81") == ["pay: pay", "net: net"]
}

test "a small difference passes nothing on, and isn't an origin" {
  expect traced("100.10,15.01,5,81") == ["pay: pay", "net: net"]
  expect traced("100,15.01,5,81") == ["net: net"]
}

test "origins that meet only in a small difference stay apart" {
  expect traced("100,16,4,80.01") == ["tax: tax", "fee: fee"]
}
