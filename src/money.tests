import decimal

fn cents(text: Str) -> Int? { read_amount(text)?.units }

test "an amount is the same however it's spelled" {
  expect cents(each("12.5", "12.50", "12.5000", "+12.5", "012.50", "1.25e1")) == 1250
  expect cents(each("0", "-0.00", "0.000", "0e9999")) == 0
}

test "a fraction of a cent goes to the nearest cent" {
  expect cents("1.005") == 101
  expect cents("-1.005") == -101
  expect cents("1.00499999999999999999999999") == 100
  expect cents("0.30000000000000004") == 30
  expect cents("99.999") == 10_000
  expect cents("0.005") == 1
  expect cents(each("0.0009", "-1.2e-13")) == 0
}

test "rounding agrees with arithmetic" (millionths: i32) {
  exact = Int(millionths)
  expect cents(decimal.text(exact, 6)) == exact.sign() * ((exact.abs() + 5000) / 10_000)
}

test "what isn't an amount is refused" {
  expect cents(each("", "NaN", "inf", "$5", "1,000.00", "1.2.3", "-")) is none
}

test "an amount that's too large is refused, and not cut down" {
  expect cents("92233720368547758.074") == Int.max_value()
  expect cents(each("92233720368547758.075", "92233720368547758.08", "1e30")) is none
}

test "the furthest amounts can be compared" {
  (lowest, highest) = (Dollars.units(Int.min_value()), Dollars.units(Int.max_value()))
  expect cents_apart(highest, lowest) == 18_446_744_073_709_551_615
}

test "no text makes it panic" (text: Text) { _ = read_amount(text) }
