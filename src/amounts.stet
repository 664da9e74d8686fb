// The numbers in an outline or an invoice. They're exact decimals, so nothing is lost to rounding.

pub type CubicMeters = Decimal(3)  // The last place is a liter.
pub type Volume = CubicMeters where it >= 0

pub type Hundredths = Decimal(2)
pub type Area = Hundredths where it > 0
pub type Percent = Hundredths where 0 <= it <= 100
pub type Money = Hundredths where 0 <= it <= 999_999_999_999.99

// Whether `part` is less than one liter, or one cent, from `whole` × `weight` / `all_weights`.
pub spec fn is_in_proportion(part: Int, whole: Int, weight: Int, all_weights: Int) -> Bool {
  (part - 1) * all_weights < whole * weight < (part + 1) * all_weights
}

// Decimal's own reader also takes signs and exponents, which on a dial can only be typing mistakes.
fn is_plain_number(word: Str) -> Bool { word.bytes.all(byte => byte.is_digit() or byte == '.') }

pub fn parse_volume(word: Str) -> Volume? {
  if not is_plain_number(word) { return none }
  Volume.of(try CubicMeters.read(word))
}

pub fn parse_area(word: Str) -> Area? {
  if not is_plain_number(word) { return none }
  Area.of(try Hundredths.read(word))
}

pub fn parse_percent(word: Str) -> Percent? {
  number = try word.strip_suffix("%")
  if not is_plain_number(number) { return none }
  Percent.of(try Hundredths.read(number))
}

// Decimal's own reader also takes zeros past the last place, but 1.000 may well mean a thousand.
pub fn parse_money(word: Str) -> Money? {
  (_, places) = word.cut('.')
  if not is_plain_number(word) or (places is some(digits) and digits.size > 2) { return none }
  Money.of(try Hundredths.read(word))
}

test "a volume is a plain number with at most three decimal places" {
  expect parse_volume("00120") == 120
  expect parse_volume("0.125") == 0.125
  expect parse_volume(each("", ".", "-1", "+1", "1e3", "1,5", "1.2.3", "0.0005")) is none
  expect parse_volume("9".repeat(20)) is none
}

test "an area is above zero" {
  expect parse_area("54.25") == 54.25
  expect parse_area(each("0", "-1", "1e2", "1.001")) is none
}

test "a percentage has its sign, and is at most 100" {
  expect parse_percent("0%") == 0 and parse_percent("2.5%") == 2.5 and parse_percent("100%") == 100
  expect parse_percent(each("5", "%", "-1%", "100.01%")) is none
}

test "money is a plain number with at most two decimal places, up to 999999999999.99" {
  expect parse_money(each("0", "0.00", "000")) == 0
  expect parse_money(each("0.5", "0.50", ".5")) == 0.5
  expect parse_money(each("12", "012", "12.")) == 12
  expect parse_money("999999999999.99") == 999_999_999_999.99
  expect parse_money(each("1000000000000", "9".repeat(20), "12.345", "12.340", "1.000")) is none
  expect parse_money(each("", ".", "1.2.", "-0", "+1", "1e3", "1,50", "1_000", "$1", " 1")) is none
}

test "every amount of money reads back as it's printed" (amount: Money) {
  expect parse_money("{amount}") == amount
}
