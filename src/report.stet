// Turns an outline into the whole report. Nothing here or below uses a port.
import ./annotated_tree
import ./balance
import ./mistake { Mistake }
import ./outline { Block }
import ./readings { Period }

pub fn write(input: [u8]) -> Text {
  block = outline.parse(decode(input))
  period = billing_period(block)
  root = balance.measure(block, period)
  ["Water from {period.from} to {period.to}, in cubic meters\n", annotated_tree.draw(root)].join(
    "\n"
  )
}

fn decode(input: [u8]) -> Str {
  input.utf8() else {
    index = input.split('\n').list().find_where(line => line.utf8() is none)
      else panic("one of the lines has the bad bytes")
    fail Mistake { line: index + 1, message: "the line isn't UTF-8" }
  }
}

fn billing_period(root: Block) -> Period {
  points = root.history.points
  if points.size < 2 {
    fail Mistake { line: root.line, message: "{root.name} needs at least two readings" }
  }

  Period { from: points[0].entry.date, to: points[points.size - 1].entry.date }
}
