import ./sketch { building }

// Each apartment's share, and then the owner's, who has the water that the apartments didn't use.
fn shares(invoice: Money, main_use: Str, flats: Str) -> Text {
  var sketch = "meter Main = {main_use}"
  for at, used in flats.words().list() { sketch.add("\n  apartment {at} = {used}") }
  costs = split(invoice, billing.bill(building(sketch)))
  (costs.apartments.map(share => "{share}") + ["{costs.owner}"]).join(" ")
}

test "a share is rounded to the nearest cent, and half a cent rounds up" {
  expect shares(100.20, "80", "10 50") == "12.53 62.63 25.04"
  expect shares(1, "100", "10.499 10.5 10.501") == "0.10 0.11 0.11 0.68"
}

test "the owner pays the rest, even with no water" {
  expect shares(100, "90", "30 30 30") == "33.33 33.33 33.33 0.01"
  expect shares(25.50, "5", "") == "25.50"
  expect shares(0, "5", "2 1") == "0.00 0.00 0.00"
}

test "the owner pays it all if the main meter measured nothing" {
  expect shares(25.50, "0", each("0 0", "3 4")) == "0.00 0.00 25.50"
}

test "rounding up never leaves the owner a negative share" {
  // On a tie, the later apartment is rounded down.
  expect shares(100.01, "2", "1 1") == "50.01 50.00 0.00"
  expect shares(200, "3", "1 1 1") == "66.67 66.67 66.66 0.00"

  // Otherwise it's the one that rounding raised the most, and never one that it didn't raise.
  expect shares(1, "100", "0 10 20.6 30.7 38.7") == "0.00 0.10 0.20 0.31 0.39 0.00"

  // No more are rounded down than it takes, though the owner's water is worth a cent here.
  expect shares(0.04, "4", "0.5 0.5 0.5 0.5 0.5 0.5") == "0.01 0.01 0.01 0.01 0.00 0.00 0.00"
}

test "the largest invoice is split over the largest use without overflow" {
  expect shares(999_999_999_999.99, "9000000000000000", "4500000000000000 4500000000000000")
    == "500000000000.00 499999999999.99 0.00"
  expect shares(999_999_999_999.99, "9000000000000000", "4499999999999999.999 4500000000000000.001")
    == "499999999999.99 500000000000.00 0.00"
}
