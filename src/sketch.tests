// Lets a test write a building briefly, with each meter's use in place of its readings.
import time
import ./balance { Node }
import ./outline
import ./readings { Period }

// Turns each line such as "meter Main = 50" into a block that used that much in January.
pub fn expand(sketch: Str) -> Text {
  var text = ""
  for line in sketch.lines() {
    (heading, used) = line.cut_text(" = ")
    text.add("{heading}\n")
    if used is some(water) {
      indent = " ".repeat(line.size - line.trim_start().size + 2)
      text.add("{indent}reading 2026-01-01 0\n{indent}reading 2026-02-01 {water}\n")
    }
  }

  text
}

pub fn building(sketch: Str) -> Node {
  from = time.Date.of(2026, 1, 1) else panic("that's a date")
  to = time.Date.of(2026, 2, 1) else panic("that's a date")
  balance.measure(outline.parse(expand(sketch)), Period { from, to })
}
