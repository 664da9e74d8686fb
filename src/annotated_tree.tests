import ./sketch { building }

test "the tree shows each balance, and marks both kinds of trouble" {
  root = building("""
    meter Main = 100
      meter Riser A = 60
        apartment 1 = 30
        apartment 2 = 10
      meter Garden = 8
      meter Riser B = 25
        apartment 三階 = 30
    """)
  expect draw(root) == """
    Meter       Measured  Children  Unexplained
    Main         100.000    98.000        2.000
    ├─ Riser A    60.000    40.000       20.000  !! suspicious loss: 33.34%, tolerance 10%
    │  ├─ 1       30.000
    │  └─ 2       10.000
    ├─ Garden      8.000                         common use
    └─ Riser B    25.000    30.000        0.000  !! measured 5.000 less than its children
       └─ 三階    30.000

    """
}

test "a trunk runs past the branches below it, at every level" {
  root = building("""
    meter Main = 1
      meter A = 1
        meter B = 1
          apartment 1 = 1
        apartment 2 = 0
      apartment 3 = 0
    """)
  expect draw(root) == """
    Meter       Measured  Children  Unexplained
    Main           1.000     1.000        0.000
    ├─ A           1.000     1.000        0.000
    │  ├─ B        1.000     1.000        0.000
    │  │  └─ 1     1.000
    │  └─ 2        0.000
    └─ 3           0.000

    """
}

test "a name can't send control codes to the terminal" {
  expect not draw(building("meter A\u{1b}[2J = 1")).contains("\u{1b}")
}
