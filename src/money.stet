// Amounts of money, which are kept and compared in whole cents.
import decimal

pub type Dollars = Decimal(2)

// How far an amount may be from the approved one, in either direction, and still pass.
pub type Tolerance = Dollars where it >= 0

// Reads an amount as a calculator prints it, such as 12.5 or 1.2e-13, to the nearest cent. Half a
// cent goes away from zero. It works on the digits, since a float would take 1.005 down to 1.00.
pub fn read_amount(text: Str) -> Dollars? {
  if Dollars.read(text) is some(exact) { return exact }

  written = try decimal.split(text)
  (digits, last_power) = written.significant()
  if digits.is_empty() { return 0 }
  if last_power >= -2 { return none }  // It needs no rounding, so it was too large.

  kept = digits.size + last_power + 2
  if kept < 0 { return 0 }

  whole_cents = if kept == 0 { 0 } else { try digits[..kept].to_int() }
  cents = try whole_cents.checked_add(if digits[kept] >= '5' { 1 } else { 0 })
  Dollars.units(if written.is_negative { -cents } else { cents })
}

// The result is wider than an amount, so that no two amounts are too far apart to compare.
pub fn cents_moved(was: Dollars, now: Dollars) -> i128 {
  claim result == now.units - was.units

  i128(now.units) - i128(was.units)
}

pub fn cents_apart(was: Dollars, now: Dollars) -> i128 {
  max(cents_moved(was, now), cents_moved(now, was))
}
