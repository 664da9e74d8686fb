// Turns an outline into the whole report. Nothing here or below uses a port.
import ./annotated_tree
import ./balance
import ./billing
import ./mistake { Mistake }
import ./outline { Block }
import ./readings { Period }
import ./statements

pub fn write(input: [u8]) -> Text {
  block = outline.parse(decode(input))
  period = billing_period(block)
  root = balance.measure(block, period)
  bill = billing.bill(root)
  var sections: List<Text> = [
    "Water from {period.from} to {period.to}, in cubic meters\n",
    annotated_tree.draw(root),
    statements.summary(bill),
  ]

  for statement in bill.statements { sections.push(statements.for_apartment(statement)) }
  sections.push(statements.for_owner(bill.owner))
  sections.join("\n")
}

fn decode(input: [u8]) -> Str {
  input.utf8() else {
    index = input.split('\n').list().find_where(line => line.utf8() is none)
      else panic("one of the lines has the bad bytes")
    fail Mistake { line: index + 1, message: "the line isn't UTF-8" }
  }
}

fn billing_period(root: Block) -> Period {
  points = root.history.points
  if points.size < 2 {
    fail Mistake { line: root.line, message: "{root.name} needs at least two readings" }
  }

  Period { from: points[0].entry.date, to: points[points.size - 1].entry.date }
}
