import tasks
import ./sketch { building }

fn sum_of(charges: [Charge]) -> CubicMeters { charges.sum(charge => charge.share) }

// Each apartment's total, and then the owner's.
fn totals(sketch: Str) -> Text {
  made = bill(building(sketch))
  (made.statements.map(each => "{sum_of(each.charges)}") + ["{sum_of(made.owner)}"]).join(" ")
}

const two_flats = "  apartment 1 = 10\n    area 75\n  apartment 2 = 40\n    area 25"

test "each rule for sharing" {
  expect totals("meter M = 60\n  share equally\n{two_flats}") == "15.000 45.000 0.000"
  expect totals("meter M = 60\n  share by use\n{two_flats}") == "12.000 48.000 0.000"
  expect totals("meter M = 60\n  share by area\n{two_flats}") == "17.500 42.500 0.000"
  expect totals("meter M = 60\n  share owner\n{two_flats}") == "10.000 40.000 10.000"
  expect totals("meter M = 60\n{two_flats}") == "10.000 40.000 10.000"
}

test "the fraction of an area or of a use counts in sharing" {
  flats = "  apartment 1 = 0.25\n    area 71.5\n  apartment 2 = 1.75\n    area 28.49"
  expect totals("meter M = 101.99\n  share by area\n{flats}") == "71.750 30.240 0.000"
  expect totals("meter M = 10\n  share by use\n{flats}") == "1.250 8.750 0.000"
}

test "liters that don't divide evenly go to the earlier apartments" {
  flats = "  apartment 1 = 0\n  apartment 2 = 0\n  apartment 3 = 0"
  expect totals("meter M = 0.2\n  share equally\n{flats}") == "0.067 0.067 0.066 0.000"
}

test "a riser's loss stays with its own apartments, and common use reaches all" {
  expect totals("""
    meter Main = 100
      share equally
      meter A = 50
        apartment 1 = 10
        apartment 2 = 10
      meter B = 20
        apartment 3 = 20
      meter Garden = 9
      meter Office = 21
        share owner
    """)
    == "28.000 28.000 23.000 21.000"
}

test "the owner pays when there's nobody to share among" {
  expect totals("meter M = 5\n  share equally") == "5.000"
  expect totals("meter M = 5\n  share by use\n  apartment 1 = 0") == "0.000 5.000"
}

test "a main meter that's short gives no negative share, even to the owner" {
  rule = each("owner", "equally")
  expect totals("meter M = 25\n  share {rule}\n{two_flats}") == "5.000 20.000 0.000"
}

test "sharing by area needs every area, even with nothing to share" {
  expect totals("meter M = 1\n  share by area\n  apartment Flat = 1") fails Mistake {
    line: 5,
    message: "Flat needs an area, since M is shared by area",
  }
}

test "the largest amounts are shared without overflow" {
  flats = "  apartment 1 = 4000000000000000\n    area 90000000000000000\n"
    + "  apartment 2 = 4000000000000000\n    area 90000000000000000"
  rule = each("by use", "by area")
  expect totals("meter M = 9000000000000000\n  share {rule}\n{flats}")
    == "4500000000000000.000 4500000000000000.000 0.000"
}

test "meters that have nothing to share take no memory for each apartment" {
  var sketch = "meter Main = 2000\n  share equally"
  for number in 0..2000 {
    sketch.add("\n  apartment {number} = 1\n  meter Tap {number} = 0")
  }

  root = building(sketch)
  tasks.isolated(limits: tasks.Limits { memory: 32 << 20 }, () => {
    expect bill(root).statements.size == 2000
  })
}
