// Compares the printed report with a plain model, which calls none of the program's code.
import ./model/bills
import ./model/buildings { Building, Plan, two_places }
import ./model/tree
import ./printed { last_figure, rows }

// The report on February, in sections. A date is given only if the main meter's readings go past
// it, or if there's an invoice and the main meter was read in the middle of the month.
fn Building.report(self, invoice: Money? = none) -> List<Text> {
  dial = @meters[0].plan.dial
  needs_both = invoice is not none and dial.mid_february is not none
  from = if dial.january is none and not needs_both { none } else { time.Date.of(2026, 2, 1) }
  to = if dial.march is none and not needs_both { none } else { time.Date.of(2026, 3, 1) }
  write(@outline(), from, to, invoice).split_text("\n\n").map(section => "{section}")
}

test "the tree draws each meter under its own parent" (first: Plan, others: List<Plan>) {
  building = Building.of(first, others)
  expect building.report()[1].lines()[1..].map(row => "{row[..row.find_or_end('m')]}")
    == building.positions().map(at => tree.branches(building, at))
}

test "the printed shares and flags match the model" (first: Plan, others: List<Plan>) {
  building = Building.of(first, others)
  sections = building.report()
  expect sections[0] == "Water from 2026-02-01 to 2026-03-01, in cubic meters"
  expect rows(sections[1]).map(row => "{row[row.find_or_end('m')..]}")
    == building.positions().map(at => tree.row(building, at))
  expect rows(sections[2]) == bills.summary(building)
}

test "each statement shows its apartment's area, and the entries that its use rests on" (
  first: Plan,
  others: List<Plan>,
) {
  building = Building.of(first, others)
  sections = building.report()
  flats = building.flats()
  expect sections.size == 3 + flats.size + 1
  for index, at in flats {
    page = sections[3 + index]
    flat = building.meters[at]
    expect page.starts_with("Statement for m{at}, area {two_places(flat.plan.area)}\n")
    expect rows(page).first_items(flat.account.lines.size) == flat.account.lines
  }
}

test "each statement has a line for each amount that's due, with its marks and true reason" (
  first: Plan,
  others: List<Plan>,
) {
  building = Building.of(first, others)
  flats = building.flats()
  for index, page in building.report()[3..] {
    payer = flats.get(index)
    listed = if payer is some(at) { building.meters[at].account.lines.size } else { 0 }
    expect rows(page)[listed..] == bills.statement(building, payer)
  }
}

test "each statement's lines add up, and the statements add up to the main meter" (
  first: Plan,
  others: List<Plan>,
) {
  building = Building.of(first, others)
  var billed = 0
  for page in building.report()[3..] {
    lines = rows(page)
    total = last_figure(lines.first_where(line => line.starts_with("Total")) else panic("no total"))
    charges =
      lines.filter(line => ["Own", "Common", "Unexplained"].any(word => line.starts_with(word)))
    expect charges.sum(line => last_figure(line)) == total
    billed += total
  }

  expect billed == building.meters[0].measured
}

test "an invoice adds the model's costs to the report, and changes nothing else" (
  first: Plan,
  others: List<Plan>,
  invoice: Money,
) {
  building = Building.of(first, others)
  plain = building.report()

  // Odd cents often round up to more than the invoice.
  for amount in [invoice, 0.03, 100.01] {
    sections = building.report(amount)
    whole = bills.money(amount.units)
    shares = bills.costs(building, amount.units).map(cents => bills.money(cents))
    expect sections.size == plain.size and sections[..2] == plain[..2]
    expect rows(sections[2]).size == shares.size + 1
    for at, cost in shares + [whole] {
      expect rows(sections[2])[at] == "{rows(plain[2])[at]} {cost}"
    }

    for at, share in shares {
      var lines = rows(plain[3 + at])
      total = lines.find_where(line => line.starts_with("Total")) else panic("no total")
      lines.insert(total + 1, "Share of the invoice of {whole} {share}")
      expect rows(sections[3 + at]) == lines
    }
  }
}
