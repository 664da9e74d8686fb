// Makes slips in the outlines of generated buildings, which have to be refused at the right line.
import time
import ./mistake { Mistake }
import ./model/buildings { Building, FewPlans, Plan }
import ./report

// Replaces one line of the outline, and returns the line that's blamed, or none if there's a
// report.
fn Building.line_to_mend(self, index: Int, replacement: Str) -> Int? {
  var lines = @outline().lines().map(line => "{line}")
  lines[index] = replacement
  _ = report.write(lines.join("\n"), time.Date.of(2026, 2, 1), time.Date.of(2026, 3, 1)) catch e {
    return e.line
  }

  none
}

test "a slip on any line is refused, with the line to mend" (first: Plan, others: FewPlans) {
  building = Building.of(first, others)
  var heading = 0, meter = -1
  for index, line in building.outline().lines() {
    number = index + 1
    words = line.words().list()
    expect building.line_to_mend(index, line.replace(words[0], "{words[0]}s")) == number
    if words[0] is "meter" | "apartment" {
      heading = number
      meter += 1
      if index > 0 {
        expect building.line_to_mend(index, line.replace(words[1], "M0")) == number
      }

      continue
    }

    expect building.line_to_mend(index, "{line}\n{line}") == number + 1
    if words.find("rollover") is some(at) {
      unmarked = line.replace(" rollover {words[at + 1]} digits", "")
      expect building.line_to_mend(index, unmarked) == number
    }

    // Without a window, moving an entry by a day leaves nothing at that end of the period.
    if words[1] is "2026-02-01" | "2026-03-01" {
      blamed: Int? = if building.window(meter) == 0 { heading } else { none }
      expect building.line_to_mend(index, line.replace(words[1], "{words[1][..8]}02")) == blamed
    }
  }
}

// Unicode's line breaks, apart from LF and CR LF.
const other_breaks = ["\r", "\u{b}", "\u{c}", "\u{85}", "\u{2028}", "\u{2029}"]

test "whatever ends a line, the next one is read or else the outline is refused there" (
  first: Plan,
  others: FewPlans,
  position: u8,
  has_comment: Bool,
) {
  building = Building.of(first, others)
  lines = building.outline().lines()
  index = Int(position) % (lines.size - 1)
  head = lines[..=index].join("\n") + if has_comment { " # checked" } else { "" }
  tail = lines[index + 1..].join("\n")
  from = time.Date.of(2026, 2, 1)
  to = time.Date.of(2026, 3, 1)
  for ending in ["\n", "\r\n", "\r\r\n", "\n\u{c}\n"] {
    expect report.write(head + ending + tail, from, to)
      == report.write(building.outline(), from, to)
  }

  for ending in other_breaks {
    expect report.write(head + ending + tail, from, to) fails Mistake { line, .. }
      and line == index + 1
  }
}
