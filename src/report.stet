// Turns an outline into the whole report. Nothing here or below uses a port.
import time
import ./amounts { Money }
import ./annotated_tree
import ./balance
import ./billing
import ./costs
import ./mistake { Mistake }
import ./outline { Block }
import ./readings { Period }
import ./statements

// A date that's left out is that of the main meter's first or last reading.
pub fn write(
  input: [u8],
  from: time.Date? = none,
  to: time.Date? = none,
  invoice: Money? = none,
) -> Text {
  // The shares that are printed add up to what the main meter's readings show for the period that
  // was asked for.
  claim before statements.summary(printed, _) {
    last outline.parse returned main_meter
      and last billing_period returned days
      and days.from == (from else main_meter.history.points.first()?.entry.date())
      and days.to == (to else main_meter.history.points.last()?.entry.date())
      and main_meter.history.shows(days, printed.liters())
  }

  // An invoice is never split across an entry of the main meter, unless both days were given.
  claim before costs.split(_, _) {
    last outline.parse returned main_meter
      and last billing_period returned days
      and every point in main_meter.history.points {
        if days.from < point.entry.date() < days.to { from == days.from and to == days.to }
      }
  }

  // The invoice is split over that same bill, and each statement gets its own share of it.
  claim before statements.summary(printed, printed_costs) {
    match invoice {
      none => printed_costs is none
      some(amount) => last costs.split(amount, printed) returned made and printed_costs == made
    }
  }

  claim before statements.for_apartment(statement, cost) {
    last billing.bill returned whole and match invoice {
      none => cost is none
      some(amount) => cost is some(due)
        and due.invoice == amount
        and due.is_fair(statement.liters(), whole.main_use.units)
    }
  }

  claim before statements.for_owner(_, cost) {
    match invoice {
      none => cost is none
      some(amount) => last costs.split returned made
        and cost is some(due)
        and due.invoice == amount
        and due.share == made.owner
    }
  }

  block = outline.parse(decode(input))
  period = billing_period(block, from, to)
  if invoice is not none and (from is none or to is none) { check_no_entry_inside(block, period) }
  root = balance.measure(block, period)
  proof readings.counts_real_use(block.history, period, root.measured.units)
  bill = billing.bill(root)
  all_costs = invoice.map(amount => costs.split(amount, bill))
  var sections: List<Text> = [
    "Water from {period.from} to {period.to}, in cubic meters\n",
    annotated_tree.draw(root),
    statements.summary(bill, all_costs),
  ]

  for at, statement in bill.statements {
    sections.push(statements.for_apartment(statement, all_costs?.of_apartment(at)))
  }

  sections.push(statements.for_owner(bill.owner, all_costs?.of_owner()))
  sections.join("\n")
}

fn decode(input: [u8]) -> Str {
  input.utf8() else {
    index = input.split('\n').list().find_where(line => line.utf8() is none)
      else panic("one of the lines has the bad bytes")
    fail Mistake { line: index + 1, message: "the line isn't UTF-8" }
  }
}

fn billing_period(root: Block, from: time.Date?, to: time.Date?) -> Period {
  claim if succeeds {
    result.from == (from else root.history.points.first()?.entry.date())
      and result.to == (to else root.history.points.last()?.entry.date())
  }

  points = root.history.points
  if points.size < 2 {
    fail Mistake { line: root.line, message: "{root.name} needs at least two readings" }
  }

  start = from else points[0].entry.date()
  end = to else points[points.size - 1].entry.date()
  if start >= end {
    side = if to is none { "after {start}" } else { "before {end}" }
    fail Mistake { line: root.line, message: "{root.name} has no reading {side}" }
  }

  Period { from: start, to: end }
}

// An entry inside the period may be where one invoice ends and the next begins.
fn check_no_entry_inside(root: Block, period: Period) {
  inside = root.history.points.first_where(point => period.from < point.entry.date() < period.to)
    else return
  fail Mistake {
    line: root.line,
    message: "{root.name} has an entry on {inside.entry.date()}, between {period.from} and "
      + "{period.to}; give the invoice's dates with both --from and --to",
  }
}
