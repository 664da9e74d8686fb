// Writes a bill as a summary, and as a statement for each apartment and for the owner.
import unicode
import ./amounts { Money }
import ./billing { Bill, Charge, Totals }
import ./costs { Cost, Costs }
import ./names
import ./pools { Pool, Source }
import ./readings { Basis, Entry, Reading }
import ./settings { Rule }

pub fn summary(bill: Bill, all_costs: Costs? = none) -> Text {
  var rows: List<List<Text>> = [["Billed to", "Own use", "Common use", "Unexplained", "Total"]]
  if all_costs is not none { rows[0].push("Cost") }
  var everyone = Totals {}
  for at, statement in bill.statements {
    cost = all_costs?.of_apartment(at).share
    rows.push(summary_row(statement.apartment.name, Totals.of(statement.charges), cost))
    everyone.add(statement.charges)
  }

  everyone.add(bill.owner)
  rows.push(summary_row(names.owner, Totals.of(bill.owner), all_costs?.of_owner().share))
  rows.push(summary_row(names.everyone, everyone, all_costs?.invoice))
  unicode.format_table(rows, [:left, :right, :right, :right, :right, :right])
}

fn summary_row(name: Str, water: Totals, cost: Money?) -> List<Text> {
  var cells: List<Text> = [
    name,
    "{water.own_use}",
    "{water.common_use}",
    "{water.unexplained}",
    "{water.all()}",
  ]
  if cost is some(amount) { cells.push("{amount}") }
  cells
}

pub fn for_apartment(statement: billing.Statement, cost: Cost? = none) -> Text {
  apartment = statement.apartment
  area = if apartment.area is some(size) {
    ", area {size.text().without_trailing_zeros()}"
  } else {
    ""
  }

  heading = "Statement for {apartment.name}{area}"
  basis = describe_basis(apartment.basis)
  page(heading, basis, statement.charges, cost, pool => rule_phrase(pool.rule))
}

pub fn for_owner(charges: [Charge], cost: Cost? = none) -> Text {
  page("Statement for the owner", [], charges, cost, owner_phrase)
}

fn owner_phrase(pool: Pool) -> Text {
  if pool.rule == :owner { return rule_phrase(pool.rule) }
  if pool.served.start == pool.served.end { return "with no apartment to share it" }
  "with no use in its apartments to share it by"  // Any other rule gives them all some weight.
}

table rule_phrase(rule: Rule) -> Text {
  :equally => "shared equally"
  :by_use  => "shared by use"
  :by_area => "shared by area"
  :owner   => "left to the owner"
}

// `reason` says why a part of a shared pool is on this statement.
fn page(
  heading: Str,
  basis: [Text],
  charges: [Charge],
  cost: Cost?,
  reason: fn(Pool) -> Text,
) -> Text {
  var rows: List<List<Text>> = basis.map(line => ["  {line}"])
  for source in Source.all {
    for charge in charges {
      pool = charge.pool
      if pool.source != source { continue }
      rows.push(["  {describe_pool(pool, reason(pool))}", "{charge.share}"])
    }
  }

  rows.push(["  Total", "{Totals.of(charges).all()}"])
  if cost is some(due) {
    rows.push(["  Share of the invoice of {due.invoice}", "{due.share}"])
  }

  // The heading is a table of its own, which makes its name safe to print like the others.
  var text = unicode.format_table([[heading]], []) + unicode.format_table(rows, [:left, :right])
  if charges.any(charge => charge.pool.is_cut()) {
    text.add("  Amounts were cut because the main meter measured less than its children.\n")
  }

  text
}

fn describe_pool(pool: Pool, reason: Str) -> Text {
  amount = if pool.is_cut() { "{pool.found} cut to {pool.billed}" } else { "{pool.found}" }
  match pool.source {
    :own_use => if pool.is_cut() { "Own use: {amount}" } else { "Own use" }
    :common_use => {
      mark = if pool.rests_on_estimate { ", estimated" } else { "" }
      "Common use at {pool.meter}: {amount}{mark}, {reason}"
    }
    :unexplained => {
      mark = if pool.rests_on_estimate { ", estimates below" } else { "" }
      "Unexplained at {pool.meter}: {amount}{mark}, {reason}"
    }
  }
}

fn describe_basis(basis: Basis) -> List<Text> {
  var lines = basis.entries.map(entry => describe_entry(entry))
  if basis.counted_earlier > 0 { lines.push("{basis.counted_earlier} counted earlier") }
  if basis.carried_forward > 0 { lines.push("{basis.carried_forward} carried forward") }
  lines
}

fn describe_entry(entry: Entry) -> Text {
  match entry {
    :real(reading) => describe_reading(reading)
    :unread(date, estimate) => "{date} not read, use estimated at {estimate}"
  }
}

fn describe_reading(reading: Reading) -> Text {
  rollover = if reading.rollover is some(digits) { " after a {digits}-digit rollover" } else { "" }
  replacement = if reading.new_meter is some(start) {
    ", replaced by a meter at {start}"
  } else {
    ""
  }

  "{reading.date} read {reading.dial}{rollover}{replacement}"
}
