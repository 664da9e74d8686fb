// Whole reports for buildings with a meter that was read late, or not at all.
import time
import ./mistake { Mistake }
import ./model/one_meter { Liters, Record, WindowDays, cubic, date_of }
import ./printed { unpadded }
import ./report

test "meters that were read on other days are billed, with their dates" {
  outline = """
    meter Main
      share equally
      window 3 days
      reading 2026-01-01 1000
      reading 2026-04-01 1100
      meter Riser
        window 5 days
        reading 2026-01-01 500
        reading 2026-04-06 580
        apartment Flat 1
          reading 2025-12-28 100
          reading 2026-04-01 130
        apartment Flat 2
          reading 2026-01-01 200
          reading 2026-03-30 238
          reading 2026-04-03 240
      meter Garden
        reading 2026-01-01 10
        reading 2026-03-29 24
        replaced 2026-04-02 old 25 new 0
    """
  expect report.write(outline) == """
    Water from 2026-01-01 to 2026-04-01, in cubic meters

    Meter         Measured  Children  Unexplained
    Main           100.000    95.000        5.000
    ├─ Riser        80.000    68.000       12.000  !! suspicious loss: 15%, tolerance 10%, 2026-01-01 to 2026-04-06
    │  ├─ Flat 1    30.000                         2025-12-28 to 2026-04-01
    │  └─ Flat 2    38.000                         2026-01-01 to 2026-03-30
    └─ Garden       15.000                         common use, 2026-01-01 to 2026-04-02

    Billed to  Own use  Common use  Unexplained    Total
    Flat 1      30.000       7.500        8.500   46.000
    Flat 2      38.000       7.500        8.500   54.000
    The owner    0.000       0.000        0.000    0.000
    In all      68.000      15.000       17.000  100.000

    Statement for Flat 1
      2025-12-28 read 100.000
      2026-04-01 read 130.000
      Own use                                       30.000
      Common use at Garden: 15.000, shared equally   7.500
      Unexplained at Main: 5.000, shared equally     2.500
      Unexplained at Riser: 12.000, shared equally   6.000
      Total                                         46.000

    Statement for Flat 2
      2026-01-01 read 200.000
      2026-03-30 read 238.000
      Own use                                       38.000
      Common use at Garden: 15.000, shared equally   7.500
      Unexplained at Main: 5.000, shared equally     2.500
      Unexplained at Riser: 12.000, shared equally   6.000
      Total                                         54.000

    Statement for the owner
      Total  0.000

    """
}

test "a reading outside the window is refused" {
  outline = """
    meter Main
      window 5 days
      reading 2026-01-01 0
      reading 2026-04-01 100
      apartment Flat 1
        reading 2026-01-01 0
        reading 2026-04-07 90
    """
  expect report.write(outline) fails Mistake {
    line: 5,
    message: "Flat 1 has no reading within 5 days of 2026-04-01",
  }
}

test "the main meter's window isn't for its own readings" {
  outline = """
    meter Main
      window 5 days
      reading 2026-01-01 0
      reading 2026-04-02 50
      apartment A
        reading 2026-01-01 0
        reading 2026-04-01 40
    """
  expect report.write(outline, to: time.Date.of(2026, 4, 1)) fails Mistake {
    line: 1,
    message: "Main has no reading on 2026-04-01",
  }
}

test "a high estimate is carried forward until it's worked off" {
  outline = """
    meter Main
      share equally
      reading 2026-04-01 0
      reading 2026-07-01 50
      meter Riser
        reading 2026-04-01 0
        reading 2026-07-01 26
        apartment Flat 1
          reading 2026-01-01 9990
          unread 2026-04-01 estimate 30
          reading 2026-07-01 15 rollover 4 digits
        apartment Flat 2
          reading 2025-10-01 100
          unread 2026-01-01 estimate 40
          reading 2026-04-01 135
          reading 2026-07-01 165
    """
  expect report.write(outline) == """
    Water from 2026-04-01 to 2026-07-01, in cubic meters

    Meter         Measured  Children  Unexplained
    Main            50.000    26.000       24.000  !! suspicious loss: 48%, tolerance 10%, estimates below
    └─ Riser        26.000    25.000        1.000
       ├─ Flat 1     0.000                         estimated
       └─ Flat 2    25.000                         estimated

    Billed to  Own use  Common use  Unexplained   Total
    Flat 1       0.000       0.000       12.500  12.500
    Flat 2      25.000       0.000       12.500  37.500
    The owner    0.000       0.000        0.000   0.000
    In all      25.000       0.000       25.000  50.000

    Statement for Flat 1
      2026-01-01 read 9990.000
      2026-04-01 not read, use estimated at 30.000
      2026-07-01 read 15.000 after a 4-digit rollover
      30.000 counted earlier
      5.000 carried forward
      Own use                                                        0.000
      Unexplained at Main: 24.000, estimates below, shared equally  12.000
      Unexplained at Riser: 1.000, estimates below, shared equally   0.500
      Total                                                         12.500

    Statement for Flat 2
      2026-04-01 read 135.000
      2026-07-01 read 165.000
      5.000 counted earlier
      Own use                                                       25.000
      Unexplained at Main: 24.000, estimates below, shared equally  12.000
      Unexplained at Riser: 1.000, estimates below, shared equally   0.500
      Total                                                         37.500

    Statement for the owner
      Total  0.000

    """
}

test "a riser can't be unread" {
  outline = """
    meter Main
      window 5 days
      reading 2026-01-01 0
      reading 2026-04-01 100
      meter Riser
        reading 2026-01-01 0
        unread 2026-04-01 estimate 95
        apartment Flat 1
          reading 2026-01-01 0
          reading 2026-04-01 90
    """
  expect report.write(outline) fails Mistake {
    line: 7,
    message: "the main meter, or a meter with children, can't be `unread`",
  }
}

test "the main meter can't be unread, whatever comes before its heading" {
  outline = """
    # Nobody could get into the cellar.

    meter Main
      reading 2026-01-01 0
      unread 2026-04-01 estimate 50
    """
  expect report.write(outline) fails Mistake {
    line: 5,
    message: "the main meter, or a meter with children, can't be `unread`",
  }
}

const away_in_april = """
  meter Main
    share by use
    reading 2025-10-01 0
    reading 2026-01-01 85
    reading 2026-04-01 175
    reading 2026-07-01 270
    apartment Flat 1
      reading 2025-10-01 100
      reading 2026-01-01 130
      unread 2026-04-01
      reading 2026-07-01 200
    apartment Flat 2
      reading 2025-10-01 0
      reading 2026-01-01 50
      reading 2026-04-01 100
      reading 2026-07-01 150
  """

test "an unread meter is estimated from its own earlier use" {
  expect report.write(away_in_april, time.Date.of(2026, 1, 1), time.Date.of(2026, 4, 1)) == """
    Water from 2026-01-01 to 2026-04-01, in cubic meters

    Meter      Measured  Children  Unexplained
    Main         90.000    79.347       10.653  !! suspicious loss: 11.84%, tolerance 10%, estimates below
    ├─ Flat 1    29.347                         estimated
    └─ Flat 2    50.000

    Billed to  Own use  Common use  Unexplained   Total
    Flat 1      29.347       0.000        3.940  33.287
    Flat 2      50.000       0.000        6.713  56.713
    The owner    0.000       0.000        0.000   0.000
    In all      79.347       0.000       10.653  90.000

    Statement for Flat 1
      2026-01-01 read 130.000
      2026-04-01 not read, use estimated at 29.347
      Own use                                                      29.347
      Unexplained at Main: 10.653, estimates below, shared by use   3.940
      Total                                                        33.287

    Statement for Flat 2
      2026-01-01 read 50.000
      2026-04-01 read 100.000
      Own use                                                      50.000
      Unexplained at Main: 10.653, estimates below, shared by use   6.713
      Total                                                        56.713

    Statement for the owner
      Total  0.000

    """
}

test "the next period makes up a low estimate" {
  expect report.write(away_in_april, time.Date.of(2026, 4, 1)) == """
    Water from 2026-04-01 to 2026-07-01, in cubic meters

    Meter      Measured  Children  Unexplained
    Main         95.000    90.653        4.347
    ├─ Flat 1    40.653                         estimated
    └─ Flat 2    50.000

    Billed to  Own use  Common use  Unexplained   Total
    Flat 1      40.653       0.000        1.949  42.602
    Flat 2      50.000       0.000        2.398  52.398
    The owner    0.000       0.000        0.000   0.000
    In all      90.653       0.000        4.347  95.000

    Statement for Flat 1
      2026-01-01 read 130.000
      2026-04-01 not read, use estimated at 29.347
      2026-07-01 read 200.000
      29.347 counted earlier
      Own use                                                     40.653
      Unexplained at Main: 4.347, estimates below, shared by use   1.949
      Total                                                       42.602

    Statement for Flat 2
      2026-04-01 read 100.000
      2026-07-01 read 150.000
      Own use                                                     50.000
      Unexplained at Main: 4.347, estimates below, shared by use   2.398
      Total                                                       52.398

    Statement for the owner
      Total  0.000

    """
}

test "estimates follow replacements and other estimates, and are cut like any use" {
  outline = """
    meter Main
      share equally
      window 1 day
      reading 2026-04-01 0
      reading 2026-07-01 90
      apartment Flat 1
        reading 2025-07-01 0
        reading 2025-11-02 100
        replaced 2025-12-20 old 127 new 2
        reading 2026-01-01 5
        unread 2026-04-01 estimate 10
        unread 2026-07-01
      apartment Flat 2
        reading 2026-04-01 0
        reading 2026-07-01 45.3
      meter Garden
        reading 2026-04-01 0
        reading 2026-05-01 3
        unread 2026-07-02
    """
  expect report.write(outline) == """
    Water from 2026-04-01 to 2026-07-01, in cubic meters

    Meter      Measured  Children  Unexplained
    Main         90.000   100.000        0.000  !! measured 10.000 less than its children, estimates below
    ├─ Flat 1    45.500                         estimated
    ├─ Flat 2    45.300
    └─ Garden     9.200                         common use, 2026-04-01 to 2026-07-02, estimated

    Billed to  Own use  Common use  Unexplained   Total
    Flat 1      40.950       4.140        0.000  45.090
    Flat 2      40.770       4.140        0.000  44.910
    The owner    0.000       0.000        0.000   0.000
    In all      81.720       8.280        0.000  90.000

    Statement for Flat 1
      2026-01-01 read 5.000
      2026-04-01 not read, use estimated at 10.000
      2026-07-01 not read, use estimated at 45.500
      10.000 counted earlier
      Own use: 45.500 cut to 40.950                                        40.950
      Common use at Garden: 9.200 cut to 8.280, estimated, shared equally   4.140
      Total                                                                45.090
      Amounts were cut because the main meter measured less than its children.

    Statement for Flat 2
      2026-04-01 read 0.000
      2026-07-01 read 45.300
      Own use: 45.300 cut to 40.770                                        40.770
      Common use at Garden: 9.200 cut to 8.280, estimated, shared equally   4.140
      Total                                                                44.910
      Amounts were cut because the main meter measured less than its children.

    Statement for the owner
      Total  0.000

    """
}

test "every statement marks the shared amounts that rest on an estimate" {
  outline = """
    meter Main
      share equally
      reading 2026-01-01 0
      reading 2026-02-15 55
      reading 2026-04-01 120
      meter Riser
        reading 2026-01-01 0
        reading 2026-04-01 62
        apartment A
          reading 2026-01-01 0
          reading 2026-04-01 30
        apartment B
          reading 2026-01-01 0
          reading 2026-04-01 30
      meter Garden
        reading 2026-01-01 0
        unread 2026-04-01 estimate 40
      meter Cellar
        share owner
        reading 2026-01-01 0
        unread 2026-04-01 estimate 10
      meter Parking area 2
        reading 2026-01-01 0
        reading 2026-04-01 3
    """
  expect report.write(outline, time.Date.of(2026, 1, 1), time.Date.of(2026, 4, 1), 600) == """
    Water from 2026-01-01 to 2026-04-01, in cubic meters

    Meter              Measured  Children  Unexplained
    Main                120.000   115.000        5.000
    ├─ Riser             62.000    60.000        2.000
    │  ├─ A              30.000
    │  └─ B              30.000
    ├─ Garden            40.000                         common use, estimated
    ├─ Cellar            10.000                         common use, estimated
    └─ Parking area 2     3.000                         common use

    Billed to  Own use  Common use  Unexplained    Total    Cost
    A           30.000      21.500        3.500   55.000  275.00
    B           30.000      21.500        3.500   55.000  275.00
    The owner    0.000      10.000        0.000   10.000   50.00
    In all      60.000      53.000        7.000  120.000  600.00

    Statement for A
      2026-01-01 read 0.000
      2026-04-01 read 30.000
      Own use                                                      30.000
      Common use at Garden: 40.000, estimated, shared equally      20.000
      Common use at Parking area 2: 3.000, shared equally           1.500
      Unexplained at Main: 5.000, estimates below, shared equally   2.500
      Unexplained at Riser: 2.000, shared equally                   1.000
      Total                                                        55.000
      Share of the invoice of 600.00                               275.00

    Statement for B
      2026-01-01 read 0.000
      2026-04-01 read 30.000
      Own use                                                      30.000
      Common use at Garden: 40.000, estimated, shared equally      20.000
      Common use at Parking area 2: 3.000, shared equally           1.500
      Unexplained at Main: 5.000, estimates below, shared equally   2.500
      Unexplained at Riser: 2.000, shared equally                   1.000
      Total                                                        55.000
      Share of the invoice of 600.00                               275.00

    Statement for the owner
      Common use at Cellar: 10.000, estimated, left to the owner  10.000
      Total                                                       10.000
      Share of the invoice of 600.00                               50.00

    """
}

test "the mark for an estimate comes after the cut" {
  outline = """
    meter Main
      share equally
      reading 2026-01-01 0
      reading 2026-04-01 90
      apartment A
        reading 2026-01-01 0
        reading 2026-04-01 60
      meter Garden
        reading 2026-01-01 0
        unread 2026-04-01 estimate 40
    """
  expect report.write(outline) == """
    Water from 2026-01-01 to 2026-04-01, in cubic meters

    Meter      Measured  Children  Unexplained
    Main         90.000   100.000        0.000  !! measured 10.000 less than its children, estimates below
    ├─ A         60.000
    └─ Garden    40.000                         common use, estimated

    Billed to  Own use  Common use  Unexplained   Total
    A           54.000      36.000        0.000  90.000
    The owner    0.000       0.000        0.000   0.000
    In all      54.000      36.000        0.000  90.000

    Statement for A
      2026-01-01 read 0.000
      2026-04-01 read 60.000
      Own use: 60.000 cut to 54.000                                          54.000
      Common use at Garden: 40.000 cut to 36.000, estimated, shared equally  36.000
      Total                                                                  90.000
      Amounts were cut because the main meter measured less than its children.

    Statement for the owner
      Total  0.000

    """
}

test "a neighbor's estimate moves a share and causes a cut, with no mark on my statement" {
  outline = """
    meter Main
      share by use
      reading 2026-01-01 0
      reading 2026-04-01 70
      apartment A
        reading 2026-01-01 0
        reading 2026-04-01 30
      apartment B
        reading 2026-01-01 0
        unread 2026-04-01 estimate 50
      meter Garden
        reading 2026-01-01 0
        reading 2026-04-01 20
    """
  expect report.write(outline) == """
    Water from 2026-01-01 to 2026-04-01, in cubic meters

    Meter      Measured  Children  Unexplained
    Main         70.000   100.000        0.000  !! measured 30.000 less than its children, estimates below
    ├─ A         30.000
    ├─ B         50.000                         estimated
    └─ Garden    20.000                         common use

    Billed to  Own use  Common use  Unexplained   Total
    A           21.000       5.250        0.000  26.250
    B           35.000       8.750        0.000  43.750
    The owner    0.000       0.000        0.000   0.000
    In all      56.000      14.000        0.000  70.000

    Statement for A
      2026-01-01 read 0.000
      2026-04-01 read 30.000
      Own use: 30.000 cut to 21.000                              21.000
      Common use at Garden: 20.000 cut to 14.000, shared by use   5.250
      Total                                                      26.250
      Amounts were cut because the main meter measured less than its children.

    Statement for B
      2026-01-01 read 0.000
      2026-04-01 not read, use estimated at 50.000
      Own use: 50.000 cut to 35.000                              35.000
      Common use at Garden: 20.000 cut to 14.000, shared by use   8.750
      Total                                                      43.750
      Amounts were cut because the main meter measured less than its children.

    Statement for the owner
      Total  0.000

    """
}

test "the owner pays for a loss that's shared by use if the only use is an estimate of 0" {
  outline = """
    meter Main
      share by use
      reading 2026-01-01 0
      reading 2026-04-01 12
      apartment A
        reading 2026-01-01 0
        unread 2026-04-01 estimate 0
    """
  expect report.write(outline) == """
    Water from 2026-01-01 to 2026-04-01, in cubic meters

    Meter  Measured  Children  Unexplained
    Main     12.000     0.000       12.000  !! suspicious loss: 100%, tolerance 10%, estimates below
    └─ A      0.000                         estimated

    Billed to  Own use  Common use  Unexplained   Total
    A            0.000       0.000        0.000   0.000
    The owner    0.000       0.000       12.000  12.000
    In all       0.000       0.000       12.000  12.000

    Statement for A
      2026-01-01 read 0.000
      2026-04-01 not read, use estimated at 0.000
      Own use                                      0.000
      Total                                        0.000

    Statement for the owner
      Unexplained at Main: 12.000, estimates below, with no use in its apartments to share it by  12.000
      Total                                                                                       12.000

    """
}

test "one reading isn't enough to estimate from" {
  outline = """
    meter Main
      window 5 days
      reading 2026-01-01 0
      reading 2026-04-01 100
      apartment Flat 1
        reading 2026-01-01 0
        unread 2026-04-01
    """
  expect report.write(outline) fails Mistake {
    line: 7,
    message: "there aren't two earlier readings to estimate from; give the use, as in `estimate 30`",
  }
}

// These make ties common, and also readings that are just under, at or just over 60 days apart.
const gaps = [1, 2, 4, 29, 30, 59, 60]

type Shift = Int where -32 <= it <= 32
type Finding = flowed(Liters) | guessed(Liters) | averaged
data Visit { gap: u8, finding: Finding }

// A date that's close to one of the entries.
data Near { entry: u8, shift: Shift }

test "one meter's entries, estimates and refusals match the model" (
  visits: List<Visit>,
  window: WindowDays,
  ends: List<(Near, Near)>,
) {
  var records: List<Record> = [one_meter.real(0, total: 0, reading: 0)], day = 0, flowed = 0
  for visit in visits {
    day += gaps[Int(visit.gap) % gaps.size]
    if visit.finding is :flowed(liters) {
      flowed += liters
      records.push(one_meter.real(day, total: flowed, reading: flowed))
      continue
    }

    given: Int? = if visit.finding is :guessed(liters) { liters } else { none }
    if one_meter.unread(records, day, given) is some(record) {
      records.push(record)
    } else {
      expect report_on(records, 0, day, window, one_meter.unread_line(day, given)) fails Mistake {
        line,
        ..,
      } and line == 6 + records.size
    }
  }

  for (one, other) in ends {
    days =
      [one, other].map(near => records[Int(near.entry) % records.size].day + near.shift).sorted()
    from = days[0]
    to = max(days[1], from + 1)
    account = one_meter.account(records, from, to, window) else {
      expect report_on(records, from, to, window) fails Mistake { line: 5, .. }
      continue
    }

    printed = report_on(records, from, to, window)
    expect printed[4] == "└─ Flat {cubic(account.used)} {account.notes.join(", ")}".trim()
    expect printed.join("\n")
      .contains("Statement for Flat\n{account.lines.join("\n")}\nOwn use {cubic(account.used)}\n")
  }
}

// The report's lines without their padding, for one apartment whose heading is on line 5.
fn report_on(
  records: [Record],
  from: Int,
  to: Int,
  window: Int,
  last_line: Str = "",
) -> List<Text> {
  outline = """
    meter Main
      window {window} days
      reading {date_of(from)} 0
      reading {date_of(to)} 1000000000
      apartment Flat
        {records.map(record => record.written).join("\n    ")}
        {last_line}
    """
  unpadded(report.write(outline, date_of(from), date_of(to)))
}
