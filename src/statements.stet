// Writes a bill as a summary, and as a statement for each apartment and for the owner.
import unicode
import ./amounts { CubicMeters, Money }
import ./billing { Bill, Charge }
import ./costs { Cost, Costs }
import ./names
import ./pools { Pool, Source }
import ./readings { Basis, Entry, Reading }
import ./settings { Rule }

pub fn summary(bill: Bill, all_costs: Costs? = none) -> Text {
  var rows: List<List<Text>> = [["Billed to", "Own use", "Common use", "Unexplained", "Total"]]
  if all_costs is not none { rows[0].push("Cost") }
  var everyone = Totals {}
  for at, statement in bill.statements {
    cost = all_costs?.of_apartment(at).share
    rows.push(Totals.of(statement.charges).row(statement.apartment.name, cost))
    everyone.add(statement.charges)
  }

  everyone.add(bill.owner)
  rows.push(Totals.of(bill.owner).row(names.owner, all_costs?.of_owner().share))
  rows.push(everyone.row(names.everyone, all_costs?.invoice))
  unicode.format_table(rows, [:left, :right, :right, :right, :right, :right])
}

type Totals { own_use: CubicMeters = 0, common_use: CubicMeters = 0, unexplained: CubicMeters = 0 }

spec fn Totals.liters(self) -> Int { @own_use.units + @common_use.units + @unexplained.units }

fn Totals.of(charges: [Charge]) -> Totals {
  var totals = Totals {}
  totals.add(charges)
  totals
}

fn Totals.add(edit self, charges: [Charge]) {
  claim @liters() == (old self).liters() + charges.sum(charge => charge.share.units)

  for charge in charges {
    match charge.pool.source {
      :own_use => @own_use += charge.share
      :common_use => @common_use += charge.share
      :unexplained => @unexplained += charge.share
    }
  }
}

fn Totals.all(self) -> CubicMeters { @own_use + @common_use + @unexplained }

fn Totals.row(self, name: Str, cost: Money?) -> List<Text> {
  var cells: List<Text> = [name, "{@own_use}", "{@common_use}", "{@unexplained}", "{@all()}"]
  if cost is some(amount) { cells.push("{amount}") }
  cells
}

pub fn for_apartment(statement: billing.Statement, cost: Cost? = none) -> Text {
  apartment = statement.apartment
  area = if apartment.area is some(size) {
    ", area {size.text().without_trailing_zeros()}"
  } else {
    ""
  }

  heading = "Statement for {apartment.name}{area}"
  basis = describe_basis(apartment.basis)
  page(heading, basis, statement.charges, cost, pool => rule_phrase(pool.rule))
}

pub fn for_owner(charges: [Charge], cost: Cost? = none) -> Text {
  page("Statement for the owner", [], charges, cost, owner_phrase)
}

fn owner_phrase(pool: Pool) -> Text {
  if pool.rule == :owner { return rule_phrase(pool.rule) }
  if pool.served.start == pool.served.end { return "with no apartment to share it" }
  "with no use in its apartments to share it by"  // Any other rule gives them all some weight.
}

table rule_phrase(rule: Rule) -> Text {
  :equally => "shared equally"
  :by_use  => "shared by use"
  :by_area => "shared by area"
  :owner   => "left to the owner"
}

// `reason` says why a part of a shared pool is on this statement.
fn page(
  heading: Str,
  basis: [Text],
  charges: [Charge],
  cost: Cost?,
  reason: fn(Pool) -> Text,
) -> Text {
  var rows: List<List<Text>> = basis.map(line => ["  {line}"])
  for source in Source.all {
    for charge in charges {
      pool = charge.pool
      if pool.source != source { continue }
      rows.push(["  {describe_pool(pool, reason(pool))}", "{charge.share}"])
    }
  }

  rows.push(["  Total", "{Totals.of(charges).all()}"])
  if cost is some(due) {
    rows.push(["  Share of the invoice of {due.invoice}", "{due.share}"])
  }

  // The heading is a table of its own, which makes its name safe to print like the others.
  var text = unicode.format_table([[heading]], []) + unicode.format_table(rows, [:left, :right])
  if charges.any(charge => charge.pool.is_cut()) {
    text.add("  Amounts were cut because the main meter measured less than its children.\n")
  }

  text
}

fn describe_pool(pool: Pool, reason: Str) -> Text {
  amount = if pool.is_cut() { "{pool.found} cut to {pool.billed}" } else { "{pool.found}" }
  match pool.source {
    :own_use => if pool.is_cut() { "Own use: {amount}" } else { "Own use" }
    :common_use => {
      mark = if pool.rests_on_estimate { ", estimated" } else { "" }
      "Common use at {pool.meter}: {amount}{mark}, {reason}"
    }
    :unexplained => {
      mark = if pool.rests_on_estimate { ", estimates below" } else { "" }
      "Unexplained at {pool.meter}: {amount}{mark}, {reason}"
    }
  }
}

fn describe_basis(basis: Basis) -> List<Text> {
  var lines = basis.entries.map(entry => describe_entry(entry))
  if basis.counted_earlier > 0 { lines.push("{basis.counted_earlier} counted earlier") }
  if basis.carried_forward > 0 { lines.push("{basis.carried_forward} carried forward") }
  lines
}

fn describe_entry(entry: Entry) -> Text {
  match entry {
    :real(reading) => describe_reading(reading)
    :unread(date, estimate) => "{date} not read, use estimated at {estimate}"
  }
}

fn describe_reading(reading: Reading) -> Text {
  rollover = if reading.rollover is some(digits) { " after a {digits}-digit rollover" } else { "" }
  replacement = if reading.new_meter is some(start) {
    ", replaced by a meter at {start}"
  } else {
    ""
  }

  "{reading.date} read {reading.dial}{rollover}{replacement}"
}
