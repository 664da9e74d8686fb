// Compares the printed report with a plain model, which calls none of the program's code.
import unicode
import ./model/bills
import ./model/buildings { Building, FewPlans, Plan, two_places }
import ./model/tree
import ./printed { last_figure, rows }
import ./sketch

// The report on February, in sections. A date is given only if the main meter's readings go past
// it, or if there's an invoice and the main meter was read in the middle of the month.
fn Building.report(self, invoice: Money? = none) -> List<Text> {
  dial = @meters[0].plan.dial
  needs_both = invoice is not none and dial.mid_february is not none
  from = if dial.january is none and not needs_both { none } else { time.Date.of(2026, 2, 1) }
  to = if dial.march is none and not needs_both { none } else { time.Date.of(2026, 3, 1) }
  write(@outline(), from, to, invoice).split_text("\n\n").map(section => "{section}")
}

test "the tree draws each meter under its own parent" (first: Plan, others: List<Plan>) {
  building = Building.of(first, others)
  expect building.report()[1].lines()[1..].map(row => "{row[..row.find_or_end('m')]}")
    == building.positions().map(at => tree.branches(building, at))
}

test "the printed shares and flags match the model" (first: Plan, others: List<Plan>) {
  building = Building.of(first, others)
  sections = building.report()
  expect sections[0] == "Water from 2026-02-01 to 2026-03-01, in cubic meters"
  expect rows(sections[1]).map(row => "{row[row.find_or_end('m')..]}")
    == building.positions().map(at => tree.row(building, at))
  expect rows(sections[2]) == bills.summary(building)
}

test "each statement shows its apartment's area, and the entries that its use rests on" (
  first: Plan,
  others: List<Plan>,
) {
  building = Building.of(first, others)
  sections = building.report()
  flats = building.flats()
  expect sections.size == 3 + flats.size + 1
  for index, at in flats {
    page = sections[3 + index]
    flat = building.meters[at]
    expect page.starts_with("Statement for m{at}, area {two_places(flat.plan.area)}\n")
    expect rows(page).first_items(flat.account.lines.size) == flat.account.lines
  }
}

test "each statement has a line for each amount that's due, with its marks and true reason" (
  first: Plan,
  others: List<Plan>,
) {
  building = Building.of(first, others)
  flats = building.flats()
  for index, page in building.report()[3..] {
    payer = flats.get(index)
    listed = if payer is some(at) { building.meters[at].account.lines.size } else { 0 }
    expect rows(page)[listed..] == bills.statement(building, payer)
  }
}

test "each statement's lines add up, and the statements add up to the main meter" (
  first: Plan,
  others: List<Plan>,
) {
  building = Building.of(first, others)
  var billed = 0
  for page in building.report()[3..] {
    lines = rows(page)
    total = last_figure(lines.first_where(line => line.starts_with("Total")) else panic("no total"))
    charges =
      lines.filter(line => ["Own", "Common", "Unexplained"].any(word => line.starts_with(word)))
    expect charges.sum(line => last_figure(line)) == total
    billed += total
  }

  expect billed == building.meters[0].measured
}

test "an invoice adds the model's costs to the report, and changes nothing else" (
  first: Plan,
  others: List<Plan>,
  invoice: Money,
) {
  building = Building.of(first, others)
  plain = building.report()

  // Odd cents often round up to more than the invoice.
  for amount in [invoice, 0.03, 100.01] {
    sections = building.report(amount)
    whole = bills.money(amount.units)
    shares = bills.costs(building, amount.units).map(cents => bills.money(cents))
    expect sections.size == plain.size and sections[..2] == plain[..2]
    expect rows(sections[2]).size == shares.size + 1
    for at, cost in shares + [whole] {
      expect rows(sections[2])[at] == "{rows(plain[2])[at]} {cost}"
    }

    for at, share in shares {
      var lines = rows(plain[3 + at])
      total = lines.find_where(line => line.starts_with("Total")) else panic("no total")
      lines.insert(total + 1, "Share of the invoice of {whole} {share}")
      expect rows(sections[3 + at]) == lines
    }
  }
}

// Replaces one line of the outline, and returns the line that's blamed, or none if there's a
// report.
fn Building.line_to_mend(self, index: Int, replacement: Str) -> Int? {
  var lines = @outline().lines().map(line => "{line}")
  lines[index] = replacement
  _ = write(lines.join("\n"), time.Date.of(2026, 2, 1), time.Date.of(2026, 3, 1)) catch e {
    return e.line
  }

  none
}

test "a slip on any line is refused, with the line to mend" (first: Plan, others: FewPlans) {
  building = Building.of(first, others)
  var heading = 0, meter = -1
  for index, line in building.outline().lines() {
    number = index + 1
    words = line.words().list()
    expect building.line_to_mend(index, line.replace(words[0], "{words[0]}s")) == number
    if words[0] is "meter" | "apartment" {
      heading = number
      meter += 1
      if index > 0 {
        expect building.line_to_mend(index, line.replace(words[1], "M0")) == number
      }

      continue
    }

    expect building.line_to_mend(index, "{line}\n{line}") == number + 1
    if words.find("rollover") is some(at) {
      unmarked = line.replace(" rollover {words[at + 1]} digits", "")
      expect building.line_to_mend(index, unmarked) == number
    }

    // Without a window, moving an entry by a day leaves nothing at that end of the period.
    if words[1] is "2026-02-01" | "2026-03-01" {
      blamed: Int? = if building.window(meter) == 0 { heading } else { none }
      expect building.line_to_mend(index, line.replace(words[1], "{words[1][..8]}02")) == blamed
    }
  }
}

type Spelling = as_it_is | capitals | wide_gaps | no_break_spaces | direction_mark | zero_width_gaps
type Picks = List<(u8, Spelling)> where it.size <= 4

fn Spelling.of_name(self, name: Str) -> Text {
  match self {
    :as_it_is => name
    :capitals => unicode.upper(name)
    :wide_gaps => name.replace(" ", " \t\u{3000}")
    :no_break_spaces => name.replace(" ", "\u{a0}")
    :direction_mark => "\u{200f}{name}"
    :zero_width_gaps => name.replace(" ", " \u{200b} ")
  }
}

// The name on each row of the summary, for a building with these apartments.
fn summary_names(apartments: [Text]) -> List<Text> {
  lines = apartments.map(name => "\n  apartment {name} = 1").join("")
  summary = write(sketch.expand("meter Main = 9{lines}")).split_text("\n\n").list()[2]
  summary.lines()[1..].map(row => {
    words = row.words().list()
    words[..words.size - 4].join(" ")
  })
}

// The summary's own names come from the report, so a row that's added later is tried too.
test "a building is billed exactly when a reader could tell its payers apart" (picks: Picks) {
  var taken = summary_names([])
  choices = taken + ["Flat 1", "Flat 11", "Flat 1 1", "Café 1", "Cafe 1", "The owner 1"]
  var apartments = List<Text>()
  for (pick, spelling) in picks {
    name = choices[Int(pick) % choices.size]
    apartments.push(spelling.of_name(name))
    if taken.has(name) {
      line = 3 * apartments.size + 1
      expect summary_names(apartments) fails Mistake { line: blamed, .. } and blamed == line
      return
    }

    taken.push(name)
    expect summary_names(apartments).size == taken.size
  }
}

// Unicode's line breaks, apart from LF and CR LF.
const other_breaks = ["\r", "\u{b}", "\u{c}", "\u{85}", "\u{2028}", "\u{2029}"]

test "whatever ends a line, the next one is read or else the outline is refused there" (
  first: Plan,
  others: FewPlans,
  position: u8,
  has_comment: Bool,
) {
  building = Building.of(first, others)
  lines = building.outline().lines()
  index = Int(position) % (lines.size - 1)
  head = lines[..=index].join("\n") + if has_comment { " # checked" } else { "" }
  tail = lines[index + 1..].join("\n")
  from = time.Date.of(2026, 2, 1)
  to = time.Date.of(2026, 3, 1)
  for ending in ["\n", "\r\n", "\r\r\n", "\n\u{c}\n"] {
    expect write(head + ending + tail, from, to) == write(building.outline(), from, to)
  }

  for ending in other_breaks {
    expect write(head + ending + tail, from, to) fails Mistake { line, .. } and line == index + 1
  }
}
