import ./sketch { building }

fn billed(sketch: Str) -> Text {
  divide(building(sketch)).pools.map(pool => "{pool.meter}={pool.billed}").join(" ")
}

test "each meter's pool serves the apartments below it, or else those around it" {
  division = divide(building("""
    meter Main = 100
      apartment 1 = 10
      meter Riser = 50
        meter Yard = 9
          meter Tap = 5
        apartment 2 = 20
        apartment 3 = 15
      meter Garden = 30
    """))
  expect division.apartments.map(apartment => apartment.name) == ["1", "2", "3"]
  expect division.pools.map(pool => {
    "{pool.meter} {pool.source.name} {pool.billed} {pool.served.start}..{pool.served.end}"
  })
    == [
      "1 own_use 10.000 0..1",
      "Tap common_use 5.000 1..3",
      "2 own_use 20.000 1..2",
      "3 own_use 15.000 2..3",
      "Garden common_use 30.000 0..3",
      "Main unexplained 10.000 0..3",
      "Riser unexplained 6.000 1..3",
      "Yard unexplained 4.000 1..3",
    ]
}

test "a stuck riser doesn't lower its apartments' use" {
  expect billed("meter M = 55\n  meter R = 0\n    apartment 1 = 50") == "1=50.000 M=5.000 R=0.000"
}

test "when the main meter is short, unexplained water is cut before metered water" {
  below = "\n  meter R = 110\n    apartment 1 = 60\n    meter Tap = 30"
  expect billed("meter M = 100{below}") == "1=60.000 Tap=30.000 M=0.000 R=10.000"
  expect billed("meter M = 90{below}") == "1=60.000 Tap=30.000 M=0.000 R=0.000"
  expect billed("meter M = 10{below}") == "1=6.667 Tap=3.333 M=0.000 R=0.000"
  expect billed("meter M = 0{below}") == "1=0.000 Tap=0.000 M=0.000 R=0.000"
}
