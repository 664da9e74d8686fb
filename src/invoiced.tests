// Whole reports with an invoice.
import time
import ./mistake { Mistake }
import ./model/one_meter { date_of }
import ./report

test "the summary and every statement show their share of the invoice" {
  outline = """
    # 12 Elm Street. Readings are in cubic meters.
    meter Main
      share by area
      tolerance 5%
      reading 2026-01-01 99900
      reading 2026-04-01 72.5 rollover 5 digits
      meter Riser A
        share by use
        reading 2026-01-01 4100
        reading 2026-04-01 4190
        apartment Flat 1
          area 54
          reading 2026-01-01 812.4
          reading 2026-04-01 842.4
        apartment Flat 2
          area 71.5
          reading 2026-01-01 1290
          replaced 2026-02-10 old 1308.25 new 0
          reading 2026-04-01 23.75
      meter Riser B
        reading 2026-01-01 2750
        reading 2026-04-01 2809
        apartment Flat 3
          area 88
          reading 2026-01-01 377
          reading 2026-04-01 440.5
      meter Garden
        share equally
        reading 2026-01-01 58
        reading 2026-04-01 70
    """
  expect report.write(outline, invoice: 812.40) == """
    Water from 2026-01-01 to 2026-04-01, in cubic meters

    Meter         Measured  Children  Unexplained
    Main           172.500   165.500        7.000
    ├─ Riser A      90.000    72.000       18.000  !! suspicious loss: 20%, tolerance 5%
    │  ├─ Flat 1    30.000
    │  └─ Flat 2    42.000
    ├─ Riser B      59.000    63.500        0.000  !! measured 4.500 less than its children
    │  └─ Flat 3    63.500
    └─ Garden       12.000                         common use

    Billed to  Own use  Common use  Unexplained    Total    Cost
    Flat 1      30.000       4.000        9.271   43.271  203.79
    Flat 2      42.000       4.000       12.844   58.844  277.13
    Flat 3      63.500       4.000        2.885   70.385  331.48
    The owner    0.000       0.000        0.000    0.000    0.00
    In all     135.500      12.000       25.000  172.500  812.40

    Statement for Flat 1, area 54
      2026-01-01 read 812.400
      2026-04-01 read 842.400
      Own use                                        30.000
      Common use at Garden: 12.000, shared equally    4.000
      Unexplained at Main: 7.000, shared by area      1.771
      Unexplained at Riser A: 18.000, shared by use   7.500
      Total                                          43.271
      Share of the invoice of 812.40                 203.79

    Statement for Flat 2, area 71.5
      2026-01-01 read 1290.000
      2026-02-10 read 1308.250, replaced by a meter at 0.000
      2026-04-01 read 23.750
      Own use                                                 42.000
      Common use at Garden: 12.000, shared equally             4.000
      Unexplained at Main: 7.000, shared by area               2.344
      Unexplained at Riser A: 18.000, shared by use           10.500
      Total                                                   58.844
      Share of the invoice of 812.40                          277.13

    Statement for Flat 3, area 88
      2026-01-01 read 377.000
      2026-04-01 read 440.500
      Own use                                       63.500
      Common use at Garden: 12.000, shared equally   4.000
      Unexplained at Main: 7.000, shared by area     2.885
      Total                                         70.385
      Share of the invoice of 812.40                331.48

    Statement for the owner
      Total                           0.000
      Share of the invoice of 812.40   0.00

    """
}

const leaky_house = """
  meter Main
    reading 2026-01-01 1000
    reading 2026-04-01 1080
    apartment Flat 1
      reading 2026-01-01 0
      reading 2026-04-01 10
    apartment Flat 2
      reading 2026-01-01 5
      reading 2026-04-01 55
  """

test "half a cent rounds up, and the owner pays the rest" {
  expect report.write(leaky_house, invoice: 100.2) == """
    Water from 2026-01-01 to 2026-04-01, in cubic meters

    Meter      Measured  Children  Unexplained
    Main         80.000    60.000       20.000  !! suspicious loss: 25%, tolerance 10%
    ├─ Flat 1    10.000
    └─ Flat 2    50.000

    Billed to  Own use  Common use  Unexplained   Total    Cost
    Flat 1      10.000       0.000        0.000  10.000   12.53
    Flat 2      50.000       0.000        0.000  50.000   62.63
    The owner    0.000       0.000       20.000  20.000   25.04
    In all      60.000       0.000       20.000  80.000  100.20

    Statement for Flat 1
      2026-01-01 read 0.000
      2026-04-01 read 10.000
      Own use                         10.000
      Total                           10.000
      Share of the invoice of 100.20   12.53

    Statement for Flat 2
      2026-01-01 read 5.000
      2026-04-01 read 55.000
      Own use                         50.000
      Total                           50.000
      Share of the invoice of 100.20   62.63

    Statement for the owner
      Unexplained at Main: 20.000, left to the owner  20.000
      Total                                           20.000
      Share of the invoice of 100.20                   25.04

    """
}

test "the owner pays a cent that's left over" {
  outline = """
    meter Main
      share equally
      reading 2026-01-01 1000
      reading 2026-04-01 1090
      apartment Flat 1
        reading 2026-01-01 0
        reading 2026-04-01 28
      apartment Flat 2
        reading 2026-01-01 10
        reading 2026-04-01 38
      apartment Flat 3
        reading 2026-01-01 20
        reading 2026-04-01 48
    """
  expect report.write(outline, invoice: 100) == """
    Water from 2026-01-01 to 2026-04-01, in cubic meters

    Meter      Measured  Children  Unexplained
    Main         90.000    84.000        6.000
    ├─ Flat 1    28.000
    ├─ Flat 2    28.000
    └─ Flat 3    28.000

    Billed to  Own use  Common use  Unexplained   Total    Cost
    Flat 1      28.000       0.000        2.000  30.000   33.33
    Flat 2      28.000       0.000        2.000  30.000   33.33
    Flat 3      28.000       0.000        2.000  30.000   33.33
    The owner    0.000       0.000        0.000   0.000    0.01
    In all      84.000       0.000        6.000  90.000  100.00

    Statement for Flat 1
      2026-01-01 read 0.000
      2026-04-01 read 28.000
      Own use                                     28.000
      Unexplained at Main: 6.000, shared equally   2.000
      Total                                       30.000
      Share of the invoice of 100.00               33.33

    Statement for Flat 2
      2026-01-01 read 10.000
      2026-04-01 read 38.000
      Own use                                     28.000
      Unexplained at Main: 6.000, shared equally   2.000
      Total                                       30.000
      Share of the invoice of 100.00               33.33

    Statement for Flat 3
      2026-01-01 read 20.000
      2026-04-01 read 48.000
      Own use                                     28.000
      Unexplained at Main: 6.000, shared equally   2.000
      Total                                       30.000
      Share of the invoice of 100.00               33.33

    Statement for the owner
      Total                           0.000
      Share of the invoice of 100.00   0.01

    """
}

test "the last apartment gives way when rounding asks for a cent too many" {
  outline = """
    meter Main
      reading 2026-01-01 0
      reading 2026-04-01 90
      apartment A
        reading 2026-01-01 0
        reading 2026-04-01 30
      apartment B
        reading 2026-01-01 0
        reading 2026-04-01 30
      apartment C
        reading 2026-01-01 0
        reading 2026-04-01 30
    """
  expect report.write(outline, invoice: 200) == """
    Water from 2026-01-01 to 2026-04-01, in cubic meters

    Meter  Measured  Children  Unexplained
    Main     90.000    90.000        0.000
    ├─ A     30.000
    ├─ B     30.000
    └─ C     30.000

    Billed to  Own use  Common use  Unexplained   Total    Cost
    A           30.000       0.000        0.000  30.000   66.67
    B           30.000       0.000        0.000  30.000   66.67
    C           30.000       0.000        0.000  30.000   66.66
    The owner    0.000       0.000        0.000   0.000    0.00
    In all      90.000       0.000        0.000  90.000  200.00

    Statement for A
      2026-01-01 read 0.000
      2026-04-01 read 30.000
      Own use                         30.000
      Total                           30.000
      Share of the invoice of 200.00   66.67

    Statement for B
      2026-01-01 read 0.000
      2026-04-01 read 30.000
      Own use                         30.000
      Total                           30.000
      Share of the invoice of 200.00   66.67

    Statement for C
      2026-01-01 read 0.000
      2026-04-01 read 30.000
      Own use                         30.000
      Total                           30.000
      Share of the invoice of 200.00   66.66

    Statement for the owner
      Total                           0.000
      Share of the invoice of 200.00   0.00

    """
}

test "the share follows what's billed after a cut, and comes before the note on it" {
  outline = """
    meter Main
      share by use
      window 5 days
      reading 2026-01-01 1000
      reading 2026-04-01 1080
      reading 2026-07-01 1180
      apartment Flat 1
        reading 2026-01-01 130
        unread 2026-04-01 estimate 40
        reading 2026-07-02 195
      apartment Flat 2
        reading 2026-01-02 262
        reading 2026-03-29 322
        reading 2026-07-01 388
    """
  expect report.write(outline, to: time.Date.of(2026, 4, 1), invoice: 333.33) == """
    Water from 2026-01-01 to 2026-04-01, in cubic meters

    Meter      Measured  Children  Unexplained
    Main         80.000   100.000        0.000  !! measured 20.000 less than its children, estimates below
    ├─ Flat 1    40.000                         estimated
    └─ Flat 2    60.000                         2026-01-02 to 2026-03-29

    Billed to  Own use  Common use  Unexplained   Total    Cost
    Flat 1      32.000       0.000        0.000  32.000  133.33
    Flat 2      48.000       0.000        0.000  48.000  200.00
    The owner    0.000       0.000        0.000   0.000    0.00
    In all      80.000       0.000        0.000  80.000  333.33

    Statement for Flat 1
      2026-01-01 read 130.000
      2026-04-01 not read, use estimated at 40.000
      Own use: 40.000 cut to 32.000                 32.000
      Total                                         32.000
      Share of the invoice of 333.33                133.33
      Amounts were cut because the main meter measured less than its children.

    Statement for Flat 2
      2026-01-02 read 262.000
      2026-03-29 read 322.000
      Own use: 60.000 cut to 48.000   48.000
      Total                           48.000
      Share of the invoice of 333.33  200.00
      Amounts were cut because the main meter measured less than its children.

    Statement for the owner
      Total                           0.000
      Share of the invoice of 333.33   0.00

    """
}

test "the owner pays the whole invoice if the main meter measured nothing" {
  outline = """
    meter Main
      share equally
      reading 2026-01-01 1000
      reading 2026-04-01 1000
      apartment Flat 1
        reading 2026-01-01 7
        reading 2026-04-01 7
    """
  expect report.write(outline, invoice: 25.50) == """
    Water from 2026-01-01 to 2026-04-01, in cubic meters

    Meter      Measured  Children  Unexplained
    Main          0.000     0.000        0.000
    └─ Flat 1     0.000

    Billed to  Own use  Common use  Unexplained  Total   Cost
    Flat 1       0.000       0.000        0.000  0.000   0.00
    The owner    0.000       0.000        0.000  0.000  25.50
    In all       0.000       0.000        0.000  0.000  25.50

    Statement for Flat 1
      2026-01-01 read 7.000
      2026-04-01 read 7.000
      Own use                        0.000
      Total                          0.000
      Share of the invoice of 25.50   0.00

    Statement for the owner
      Total                          0.000
      Share of the invoice of 25.50  25.50

    """
}

test "the largest invoice widens the column of figures" {
  expect report.write(leaky_house, invoice: 999999999999.99) == """
    Water from 2026-01-01 to 2026-04-01, in cubic meters

    Meter      Measured  Children  Unexplained
    Main         80.000    60.000       20.000  !! suspicious loss: 25%, tolerance 10%
    ├─ Flat 1    10.000
    └─ Flat 2    50.000

    Billed to  Own use  Common use  Unexplained   Total             Cost
    Flat 1      10.000       0.000        0.000  10.000  125000000000.00
    Flat 2      50.000       0.000        0.000  50.000  624999999999.99
    The owner    0.000       0.000       20.000  20.000  250000000000.00
    In all      60.000       0.000       20.000  80.000  999999999999.99

    Statement for Flat 1
      2026-01-01 read 0.000
      2026-04-01 read 10.000
      Own use                                           10.000
      Total                                             10.000
      Share of the invoice of 999999999999.99  125000000000.00

    Statement for Flat 2
      2026-01-01 read 5.000
      2026-04-01 read 55.000
      Own use                                           50.000
      Total                                             50.000
      Share of the invoice of 999999999999.99  624999999999.99

    Statement for the owner
      Unexplained at Main: 20.000, left to the owner           20.000
      Total                                                    20.000
      Share of the invoice of 999999999999.99         250000000000.00

    """
}

const two_quarters = """
  meter Main
    share equally
    reading 2026-01-01 0
    reading 2026-04-01 60
    reading 2026-07-01 120
    apartment A
      reading 2026-01-01 0
      reading 2026-04-01 60
      reading 2026-07-01 60
    apartment Flat #4 # behind on rent
      reading 2026-01-01 0
      reading 2026-04-01 0
      reading 2026-07-01 60
  """

test "an invoice isn't split over two quarters that nobody asked for" {
  expect report.write(two_quarters, invoice: 300) fails Mistake {
    line: 1,
    message: "Main has an entry on 2026-04-01, between 2026-01-01 and 2026-07-01; "
      + "give the invoice's dates with both --from and --to",
  }
}

test "one date is enough if it leaves a single quarter" {
  expect report.write(two_quarters, from: time.Date.of(2026, 4, 1), invoice: 300) == """
    Water from 2026-04-01 to 2026-07-01, in cubic meters

    Meter       Measured  Children  Unexplained
    Main          60.000    60.000        0.000
    ├─ A           0.000
    └─ Flat #4    60.000

    Billed to  Own use  Common use  Unexplained   Total    Cost
    A            0.000       0.000        0.000   0.000    0.00
    Flat #4     60.000       0.000        0.000  60.000  300.00
    The owner    0.000       0.000        0.000   0.000    0.00
    In all      60.000       0.000        0.000  60.000  300.00

    Statement for A
      2026-04-01 read 60.000
      2026-07-01 read 60.000
      Own use                         0.000
      Total                           0.000
      Share of the invoice of 300.00   0.00

    Statement for Flat #4
      2026-04-01 read 0.000
      2026-07-01 read 60.000
      Own use                         60.000
      Total                           60.000
      Share of the invoice of 300.00  300.00

    Statement for the owner
      Total                           0.000
      Share of the invoice of 300.00   0.00

    """
}

type Replacements = List<Bool> where it.size <= 4  // Every pair of entries costs a few reports.

test "an invoice is refused just if it spans an entry and a date is left out" (
  later: Replacements,
) {
  var outline = "# The heading is on line 2.\nmeter Main\n  reading {date_of(0)} 0\n"
  for at, is_replaced in later {
    day = at + 1
    outline.add(
      if is_replaced {
        "  replaced {date_of(day)} old {day} new {day}\n"
      } else {
        "  reading {date_of(day)} {day}\n"
      }
    )
  }

  for end in 1..=later.size {
    for start in 0..end {
      both = report.write(outline, date_of(start), date_of(end), 300)
      for (has_from, has_to) in [(false, false), (false, true), (true, false)] {
        if (start > 0 and not has_from) or (end < later.size and not has_to) { continue }
        from: time.Date? = if has_from { date_of(start) } else { none }
        to: time.Date? = if has_to { date_of(end) } else { none }
        expect report.write(outline, from, to)
          == report.write(outline, date_of(start), date_of(end))
        if end == start + 1 {
          expect report.write(outline, from, to, 300) == both
        } else {
          expect report.write(outline, from, to, 300) fails Mistake { line: 2, message }
            and message.contains("--from")
            and message.contains("--to")
        }
      }
    }
  }
}
