import ./sketch { building }

test "a loss is located at the meter whose children don't account for it" {
  root = building("""
    meter Main = 100
      meter A = 60
        apartment 1 = 20
        apartment 2 = 10
      meter Garden = 38
    """)
  expect root.unaccounted() == 2 and root.flag() is none
  expect root.children[0].flag() == :suspicious_loss(30)
  expect root.children[1].unaccounted() == 38 and root.children[1].flag() is none
}

test "a loss is suspicious only above the tolerance" {
  expect building("meter M = 100\n  apartment 1 = 90").flag() is none
  expect building("meter M = 100\n  apartment 1 = 89.999").flag() == :suspicious_loss(10.001)
  expect building("meter M = 0\n  tolerance 0%\n  apartment 1 = 0").flag() is none
  expect building("meter M = 5\n  tolerance 100%\n  apartment 1 = 0").flag() is none
}

test "the fraction of a tolerance counts, whether it's given or inherited" {
  root = building("""
    meter Main = 100
      tolerance 7.25%
      meter A = 100
        apartment 1 = 92.75
      meter B = 100
        apartment 2 = 92.749
    """)
  expect root.children[0].flag() is none
  expect root.children[1].flag() == :suspicious_loss(7.251)
  expect building("meter M = 100\n  tolerance 7.5%\n  apartment 1 = 92.5").flag() is none
}

test "a stuck riser is flagged, and doesn't look like a loss at the main meter" {
  root = building("meter M = 50\n  meter A = 0\n    apartment 1 = 50")
  expect root.children[0].flag() == :less_than_children(50)
  expect root.unaccounted() == 0 and root.flag() is none
}

test "a rule and a tolerance hold for the meters below, until one gives its own" {
  root = building("""
    meter Main = 0
      meter A = 0
        meter B = 0
          tolerance 1%
        share by use
      tolerance 5%
    """)
  expect root.policy == Policy { rule: :owner, tolerance: 5 }
  expect root.children[0].policy == Policy { rule: :by_use, tolerance: 5 }
  expect root.children[0].children[0].policy == Policy { rule: :by_use, tolerance: 1 }
}

test "a meter that wasn't read is refused" {
  expect building("meter M = 1\n  apartment 1\n    reading 2026-01-01 0") fails Mistake {
    line: 4,
    message: "1 has no reading on 2026-02-01",
  }
}

test "children whose use doesn't fit in a total are refused" {
  expect building(
    "meter M = 1\n  meter A = 9000000000000000\n  meter B = 9000000000000000"
  ) fails Mistake { line: 1, message: "the use below M is too large to add up" }
}

test "a window holds for the meters below, until one gives its own" {
  late = "    apartment 1\n      reading 2026-01-01 0\n      reading 2026-02-03 7"
  expect building("meter M = 7\n  meter A = 7\n{late}\n  window 2 days").children[0].below == 7
  expect building(
    "meter M = 7\n  window 2 days\n  meter A = 7\n    window 1 day\n{late}"
  ) fails Mistake { line: 9, message: "1 has no reading within 1 day of 2026-02-01" }
}

test "the main meter needs both exact days, whatever its window" {
  expect building(
    "meter M\n window 5 days\n reading 2026-01-01 0\n reading 2026-02-02 1"
  ) fails Mistake { line: 1, message: "M has no reading on 2026-02-01" }
}

test "a meter with one entry for both ends is refused at its heading" {
  expect building(
    "meter M = 1\n  window 31 days\n  meter A\n    reading 2026-01-15 0"
  ) fails Mistake {
    line: 5,
    message: "A has the same entry, of 2026-01-15, nearest to both ends of the period",
  }
}
