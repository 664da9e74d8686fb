// The numbers that an outline holds. They're all exact decimals, so no water is lost to rounding.

pub type CubicMeters = Decimal(3)  // The last place is a liter.
pub type Volume = CubicMeters where it >= 0

// Decimal's own reader also takes signs and exponents, which on a dial can only be typing mistakes.
fn is_plain_number(word: Str) -> Bool { word.bytes.all(byte => byte.is_digit() or byte == '.') }

pub fn parse_volume(word: Str) -> Volume? {
  if not is_plain_number(word) { return none }
  Volume.of(try CubicMeters.read(word))
}

test "a volume is a plain number with at most three decimal places" {
  expect parse_volume("00120") == 120
  expect parse_volume("0.125") == 0.125
  expect parse_volume(each("", ".", "-1", "+1", "1e3", "1,5", "1.2.3", "0.0005")) is none
  expect parse_volume("9".repeat(20)) is none
}
