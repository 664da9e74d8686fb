import ./sketch { building }

fn house(main_use: Int) -> Bill {
  billing.bill(building("""
    meter Main = {main_use}
      share equally
      meter Riser = 40
        share by use
        apartment Flat 1 = 10
        apartment Flat 2 = 20
      meter Garden = 6
      meter Office = 4
        share owner
    """))
}

test "the summary separates own use from shared use, and adds up to the main meter" {
  expect summary(house(52)) == """
    Billed to  Own use  Common use  Unexplained   Total
    Flat 1      10.000       3.000        4.333  17.333
    Flat 2      20.000       3.000        7.667  30.667
    The owner    0.000       4.000        0.000   4.000
    In all      30.000      10.000       12.000  52.000

    """
}

test "a statement says where each share comes from, and leaves out empty pools" {
  expect for_apartment(house(50).statements[0]) == """
    Statement for Flat 1
      2026-01-01 read 0.000
      2026-02-01 read 10.000
      Own use                                      10.000
      Common use at Garden: 6.000, shared equally   3.000
      Unexplained at Riser: 10.000, shared by use   3.333
      Total                                        16.333

    """
}

test "a statement shows each rollover with its digits, and each replacement" {
  bill = billing.bill(building("""
    meter Main = 30
      apartment Flat
        reading 2026-01-01 9990
        reading 2026-01-10 2.5 rollover 4 digits
        replaced 2026-01-20 old 5 new 95
        replaced 2026-02-01 old 10 rollover 2 digits new 0.25
    """))
  expect for_apartment(bill.statements[0]) == """
    Statement for Flat
      2026-01-01 read 9990.000
      2026-01-10 read 2.500 after a 4-digit rollover
      2026-01-20 read 5.000, replaced by a meter at 95.000
      2026-02-01 read 10.000 after a 2-digit rollover, replaced by a meter at 0.250
      Own use                                                                        30.000
      Total                                                                          30.000

    """
}

test "a statement shows what was cut to fit the main meter" {
  expect for_apartment(house(20).statements[0]) == """
    Statement for Flat 1
      2026-01-01 read 0.000
      2026-02-01 read 10.000
      Own use: 10.000 cut to 5.000                              5.000
      Common use at Garden: 6.000 cut to 3.000, shared equally  1.500
      Unexplained at Riser: 10.000 cut to 0.000, shared by use  0.000
      Total                                                     6.500
      Amounts were cut because the main meter measured less than its children.

    """
}

test "the owner's statement says why each amount is the owner's" {
  bill = billing.bill(building("meter Main = 5\n  share by use\n  meter Tap = 2\n    share owner"))
  expect for_owner(bill.owner) == """
    Statement for the owner
      Common use at Tap: 2.000, left to the owner                2.000
      Unexplained at Main: 3.000, with no apartment to share it  3.000
      Total                                                      5.000

    """
}

test "the owner is told when there are apartments, but none used any water" {
  bill = billing.bill(building("meter Main = 5\n  share by use\n  apartment Flat = 0"))
  expect for_owner(bill.owner) == """
    Statement for the owner
      Unexplained at Main: 5.000, with no use in its apartments to share it by  5.000
      Total                                                                     5.000

    """
}

test "a name can't send control codes to the terminal" {
  bill = billing.bill(building("meter M\u{1b} = 2\n  share equally\n  apartment A\u{1b} = 1"))
  expect not (summary(bill) + for_apartment(bill.statements[0])).contains("\u{1b}")
}
