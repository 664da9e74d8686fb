// Whole reports for buildings with a meter that was read late, or not at all.
import ./mistake { Mistake }
import ./report

test "meters that were read on other days are billed, with their dates" {
  outline = """
    meter Main
      share equally
      window 3 days
      reading 2026-01-01 1000
      reading 2026-04-01 1100
      meter Riser
        window 5 days
        reading 2026-01-01 500
        reading 2026-04-06 580
        apartment Flat 1
          reading 2025-12-28 100
          reading 2026-04-01 130
        apartment Flat 2
          reading 2026-01-01 200
          reading 2026-03-30 238
          reading 2026-04-03 240
      meter Garden
        reading 2026-01-01 10
        reading 2026-03-29 24
        replaced 2026-04-02 old 25 new 0
    """
  expect report.write(outline) == """
    Water from 2026-01-01 to 2026-04-01, in cubic meters

    Meter         Measured  Children  Unexplained
    Main           100.000    95.000        5.000
    ├─ Riser        80.000    68.000       12.000  !! suspicious loss: 15%, tolerance 10%, 2026-01-01 to 2026-04-06
    │  ├─ Flat 1    30.000                         2025-12-28 to 2026-04-01
    │  └─ Flat 2    38.000                         2026-01-01 to 2026-03-30
    └─ Garden       15.000                         common use, 2026-01-01 to 2026-04-02

    Billed to  Own use  Common use  Unexplained    Total
    Flat 1      30.000       7.500        8.500   46.000
    Flat 2      38.000       7.500        8.500   54.000
    The owner    0.000       0.000        0.000    0.000
    In all      68.000      15.000       17.000  100.000

    Statement for Flat 1
      2025-12-28 read 100.000
      2026-04-01 read 130.000
      Own use                                       30.000
      Common use at Garden: 15.000, shared equally   7.500
      Unexplained at Main: 5.000, shared equally     2.500
      Unexplained at Riser: 12.000, shared equally   6.000
      Total                                         46.000

    Statement for Flat 2
      2026-01-01 read 200.000
      2026-03-30 read 238.000
      Own use                                       38.000
      Common use at Garden: 15.000, shared equally   7.500
      Unexplained at Main: 5.000, shared equally     2.500
      Unexplained at Riser: 12.000, shared equally   6.000
      Total                                         54.000

    Statement for the owner
      Total  0.000

    """
}

test "a reading outside the window is refused" {
  outline = """
    meter Main
      window 5 days
      reading 2026-01-01 0
      reading 2026-04-01 100
      apartment Flat 1
        reading 2026-01-01 0
        reading 2026-04-07 90
    """
  expect report.write(outline) fails Mistake {
    line: 5,
    message: "Flat 1 has no reading within 5 days of 2026-04-01",
  }
}

test "a high estimate is carried forward until it's worked off" {
  outline = """
    meter Main
      share equally
      reading 2026-04-01 0
      reading 2026-07-01 50
      meter Riser
        reading 2026-04-01 0
        reading 2026-07-01 26
        apartment Flat 1
          reading 2026-01-01 9990
          unread 2026-04-01 estimate 30
          reading 2026-07-01 15 rollover 4 digits
        apartment Flat 2
          reading 2025-10-01 100
          unread 2026-01-01 estimate 40
          reading 2026-04-01 135
          reading 2026-07-01 165
    """
  expect report.write(outline) == """
    Water from 2026-04-01 to 2026-07-01, in cubic meters

    Meter         Measured  Children  Unexplained
    Main            50.000    26.000       24.000  !! suspicious loss: 48%, tolerance 10%, estimates below
    └─ Riser        26.000    25.000        1.000
       ├─ Flat 1     0.000                         estimated
       └─ Flat 2    25.000                         estimated

    Billed to  Own use  Common use  Unexplained   Total
    Flat 1       0.000       0.000       12.500  12.500
    Flat 2      25.000       0.000       12.500  37.500
    The owner    0.000       0.000        0.000   0.000
    In all      25.000       0.000       25.000  50.000

    Statement for Flat 1
      2026-01-01 read 9990.000
      2026-04-01 not read, use estimated at 30.000
      2026-07-01 read 15.000 after a 4-digit rollover
      30.000 counted earlier
      5.000 carried forward
      Own use                                           0.000
      Unexplained at Main: 24.000, shared equally      12.000
      Unexplained at Riser: 1.000, shared equally       0.500
      Total                                            12.500

    Statement for Flat 2
      2026-04-01 read 135.000
      2026-07-01 read 165.000
      5.000 counted earlier
      Own use                                      25.000
      Unexplained at Main: 24.000, shared equally  12.000
      Unexplained at Riser: 1.000, shared equally   0.500
      Total                                        37.500

    Statement for the owner
      Total  0.000

    """
}

test "a riser can't be unread" {
  outline = """
    meter Main
      window 5 days
      reading 2026-01-01 0
      reading 2026-04-01 100
      meter Riser
        reading 2026-01-01 0
        unread 2026-04-01 estimate 95
        apartment Flat 1
          reading 2026-01-01 0
          reading 2026-04-01 90
    """
  expect report.write(outline) fails Mistake {
    line: 7,
    message: "the main meter, or a meter with children, can't be `unread`",
  }
}
