// Compares the printed report with a plain model, which calls none of the program's code.
import unicode
import ./model/buildings { Building, FewPlans, Plan, Sharing, two_places }
import ./model/one_meter { cubic }
import ./printed { last_figure, rows }
import ./sketch

// Rounds each part down, and gives the liters that are left to the largest remainders.
fn apportion(liters: Int, weights: [Int]) -> List<Int> {
  whole = weights.sum()
  var parts = weights.map(weight => liters * weight / whole)
  order =
    List.filled_by(weights.size, at => Int(at)).sorted_by(at => -(liters * weights[at] % whole))
  for at in order[..liters - parts.sum()] { parts[at] += 1 }
  parts
}

// How much of each meter's unaccounted water is billed.
fn Building.billed(self) -> List<Int> {
  var billed = List.filled(@meters.size, 0)
  for leaves in [true, false] {
    room = @meters[0].measured - billed.sum()
    found = @positions().map(at => {
      if @is_leaf(at) == leaves { max(@meters[at].measured - @below(at), 0) } else { 0 }
    })

    for at, part in if found.sum() > room { apportion(room, found) } else { copy found } {
      billed[at] += part
    }
  }

  billed
}

fn Building.sharing(self, source: Int) -> Sharing {
  @path(source).filter_map(at => @meters[at].plan.sharing).first() else Sharing.owner
}

// The apartments that the meter at `source` serves.
fn Building.served(self, source: Int) -> List<Int> {
  flats = @flats()
  top = @path(source).first_where(above => flats.any(flat => @path(flat).has(above))) else 0
  flats.filter(flat => @path(flat).has(top))
}

// Each meter's weight in sharing the water of the one at `source`.
fn Building.weights(self, source: Int) -> List<Int> {
  if @meters[source].is_flat {
    return @positions().map(at => if at == source { 1 } else { 0 })
  }

  served = @served(source)
  @positions().map(at => {
    if not served.has(at) { return 0 }
    match @sharing(source) {
      :equally => 1
      :use => @meters[at].measured
      :area => @meters[at].plan.area
      :owner => 0
    }
  })
}

// Whether a meter's water is own use (0), common use (1) or unexplained (2).
fn Building.column(self, source: Int) -> Int {
  if @meters[source].is_flat { 0 } else if @is_leaf(source) { 1 } else { 2 }
}

fn summary_row(name: Str, liters: [Int]) -> Text {
  "{name} {cubic(liters[0])} {cubic(liters[1])} {cubic(liters[2])} {cubic(liters.sum())}"
}

fn Building.summary(self) -> List<Text> {
  var flats = List.filled(@meters.size, [0; 3]), owner = [0; 3], everyone = [0; 3]
  for source, liters in @billed() {
    column = @column(source)
    everyone[column] += liters
    weights = @weights(source)
    if weights.sum() == 0 {
      owner[column] += liters
    } else {
      for at, part in apportion(liters, weights) { flats[at][column] += part }
    }
  }

  @flats().map(at => summary_row("m{at}", flats[at]))
    + [summary_row("The owner", owner), summary_row("In all", everyone)]
}

// The report on February, in sections. A date is given only if the main meter's readings go past
// it, or if there's an invoice and the main meter was read in the middle of the month.
fn Building.report(self, invoice: Money? = none) -> List<Text> {
  dial = @meters[0].plan.dial
  needs_both = invoice is not none and dial.mid_february is not none
  from = if dial.january is none and not needs_both { none } else { time.Date.of(2026, 2, 1) }
  to = if dial.march is none and not needs_both { none } else { time.Date.of(2026, 3, 1) }
  write(@outline(), from, to, invoice).split_text("\n\n").map(section => "{section}")
}

fn Building.is_estimated(self, at: Int) -> Bool { @meters[at].account.notes.has("estimated") }

fn Building.has_estimates_below(self, at: Int) -> Bool {
  @positions().any(other => @path(other)[1..].has(at) and @is_estimated(other))
}

// A meter's row in the tree, without its branches.
fn Building.tree_row(self, at: Int) -> Text {
  meter = @meters[at]
  var row = "m{at} {cubic(meter.measured)}", notes = copy meter.account.notes
  if not @is_leaf(at) {
    row.add(" {cubic(@below(at))} {cubic(max(meter.measured - @below(at), 0))}")
  } else if not meter.is_flat {
    notes.insert(0, "common use")
  }

  if @flag(at) is some(flag) {
    notes.insert(0, flag)
    if @has_estimates_below(at) { notes.push("estimates below") }
  }

  if notes.is_empty() { row } else { "{row} {notes.join(", ")}" }
}

fn Building.flag(self, at: Int) -> Text? {
  if @is_leaf(at) { return none }
  measured = @meters[at].measured
  loss = measured - @below(at)
  if loss < 0 { return "!! measured {cubic(-loss)} less than its children" }

  tolerance = @path(at).filter_map(above => @meters[above].plan.tolerance).first() else 1000
  if loss * 10_000 <= tolerance * measured { return none }
  lost = (loss * 10_000).ceil_div(measured)
  "!! suspicious loss: {two_places(lost)}%, tolerance {two_places(tolerance)}%"
}

// The lines that join a meter to those above it.
fn Building.branches(self, at: Int) -> Text {
  var drawn = ""
  for step in @path(at).reversed()[1..] {
    is_last = not @meters[step + 1..].any(later => later.parent == @meters[step].parent)
    drawn.add(match (step == at, is_last) {
      (true, false) => "├─ "
      (true, true) => "└─ "
      (false, false) => "│  "
      (false, true) => "   "
    })
  }

  drawn
}

test "the tree draws each meter under its own parent" (first: Plan, others: List<Plan>) {
  building = Building.of(first, others)
  expect building.report()[1].lines()[1..].map(row => "{row[..row.find_or_end('m')]}")
    == building.positions().map(at => building.branches(at))
}

test "the printed shares and flags match the model" (first: Plan, others: List<Plan>) {
  building = Building.of(first, others)
  sections = building.report()
  expect sections[0] == "Water from 2026-02-01 to 2026-03-01, in cubic meters"
  expect rows(sections[1]).map(row => "{row[row.find_or_end('m')..]}")
    == building.positions().map(at => building.tree_row(at))
  expect rows(sections[2]) == building.summary()
}

test "each statement shows its apartment's area, and the entries that its use rests on" (
  first: Plan,
  others: List<Plan>,
) {
  building = Building.of(first, others)
  sections = building.report()
  flats = building.flats()
  expect sections.size == 3 + flats.size + 1
  for index, at in flats {
    page = sections[3 + index]
    flat = building.meters[at]
    expect page.starts_with("Statement for m{at}, area {two_places(flat.plan.area)}\n")
    expect rows(page).first_items(flat.account.lines.size) == flat.account.lines
  }
}

// Why a meter's water is on a statement, where the owner's is the one with no `payer`.
fn Building.reason(self, source: Int, payer: Int?) -> Text {
  match @sharing(source) {
    :owner => "left to the owner"
    _ if @served(source).is_empty() => "with no apartment to share it"
    _ if payer is none => "with no use in its apartments to share it by"
    :equally => "shared equally"
    :use => "shared by use"
    :area => "shared by area"
  }
}

// The rows of a statement that come after its entries and what they carry.
fn Building.statement(self, payer: Int?) -> List<Text> {
  billed = @billed()
  var lines = List<Text>(), total = 0, is_cut = false
  for source in @positions().sorted_by(at => @column(at)) {
    found = max(@meters[source].measured - @below(source), 0)
    if found == 0 and not @meters[source].is_flat { continue }
    weights = @weights(source)
    share = match payer {
      none if weights.sum() == 0 => billed[source]
      some(flat) if weights.sum() > 0 and @served(source).has(flat) =>
        apportion(billed[source], weights)[flat]
      else => continue
    }

    cut = if billed[source] < found { " cut to {cubic(billed[source])}" } else { "" }
    estimated = if @is_estimated(source) { ", estimated" } else { "" }
    below = if @has_estimates_below(source) { ", estimates below" } else { "" }
    what = match @column(source) {
      0 => if cut == "" { "Own use" } else { "Own use: {cubic(found)}{cut}" }
      1 => "Common use at m{source}: {cubic(found)}{cut}{estimated}, {@reason(source, payer)}"
      else => "Unexplained at m{source}: {cubic(found)}{cut}{below}, {@reason(source, payer)}"
    }

    lines.push("{what} {cubic(share)}")
    total += share
    if cut != "" { is_cut = true }
  }

  lines.push("Total {cubic(total)}")
  if is_cut {
    lines.push("Amounts were cut because the main meter measured less than its children.")
  }

  lines
}

test "each statement has a line for each amount that's due, with its marks and true reason" (
  first: Plan,
  others: List<Plan>,
) {
  building = Building.of(first, others)
  flats = building.flats()
  for index, page in building.report()[3..] {
    payer = flats.get(index)
    listed = if payer is some(at) { building.meters[at].account.lines.size } else { 0 }
    expect rows(page)[listed..] == building.statement(payer)
  }
}

test "each statement's lines add up, and the statements add up to the main meter" (
  first: Plan,
  others: List<Plan>,
) {
  building = Building.of(first, others)
  var billed = 0
  for page in building.report()[3..] {
    lines = rows(page)
    total = last_figure(lines.first_where(line => line.starts_with("Total")) else panic("no total"))
    charges =
      lines.filter(line => ["Own", "Common", "Unexplained"].any(word => line.starts_with(word)))
    expect charges.sum(line => last_figure(line)) == total
    billed += total
  }

  expect billed == building.meters[0].measured
}

fn money(cents: Int) -> Text { "{cents / 100}.{(cents % 100).zero_pad(2)}" }

// Each apartment's share of an invoice, and then the owner's.
fn Building.costs(self, cents: Int) -> List<Int> {
  whole = @meters[0].measured
  if whole == 0 { return List.filled(@flats().size, 0) + [cents] }
  exact = @summary()[..@flats().size].map(row => i128(cents) * last_figure(row))
  var shares = exact.map(part => Int((2 * part + whole) / (2 * whole)))

  // Until the owner's share isn't negative, the one that's furthest above its part loses a cent.
  while shares.sum() > cents {
    at = List
        .filled_by(shares.size, at => Int(at))
        .max_by(at => (i128(shares[at]) * whole - exact[at], at))
      else panic("someone has a share")
    shares[at] -= 1
  }

  shares + [cents - shares.sum()]
}

test "an invoice adds the model's costs to the report, and changes nothing else" (
  first: Plan,
  others: List<Plan>,
  invoice: Money,
) {
  building = Building.of(first, others)
  plain = building.report()

  // Odd cents often round up to more than the invoice.
  for amount in [invoice, 0.03, 100.01] {
    sections = building.report(amount)
    whole = money(amount.units)
    shares = building.costs(amount.units).map(cents => money(cents))
    expect sections.size == plain.size and sections[..2] == plain[..2]
    expect rows(sections[2]).size == shares.size + 1
    for at, cost in shares + [whole] {
      expect rows(sections[2])[at] == "{rows(plain[2])[at]} {cost}"
    }

    for at, share in shares {
      var lines = rows(plain[3 + at])
      total = lines.find_where(line => line.starts_with("Total")) else panic("no total")
      lines.insert(total + 1, "Share of the invoice of {whole} {share}")
      expect rows(sections[3 + at]) == lines
    }
  }
}

// Replaces one line of the outline, and returns the line that's blamed, or none if there's a
// report.
fn Building.line_to_mend(self, index: Int, replacement: Str) -> Int? {
  var lines = @outline().lines().map(line => "{line}")
  lines[index] = replacement
  _ = write(lines.join("\n"), time.Date.of(2026, 2, 1), time.Date.of(2026, 3, 1)) catch e {
    return e.line
  }

  none
}

test "a slip on any line is refused, with the line to mend" (first: Plan, others: FewPlans) {
  building = Building.of(first, others)
  var heading = 0, meter = -1
  for index, line in building.outline().lines() {
    number = index + 1
    words = line.words().list()
    expect building.line_to_mend(index, line.replace(words[0], "{words[0]}s")) == number
    if words[0] is "meter" | "apartment" {
      heading = number
      meter += 1
      if index > 0 {
        expect building.line_to_mend(index, line.replace(words[1], "M0")) == number
      }

      continue
    }

    expect building.line_to_mend(index, "{line}\n{line}") == number + 1
    if words.find("rollover") is some(at) {
      unmarked = line.replace(" rollover {words[at + 1]} digits", "")
      expect building.line_to_mend(index, unmarked) == number
    }

    // Without a window, moving an entry by a day leaves nothing at that end of the period.
    if words[1] is "2026-02-01" | "2026-03-01" {
      blamed: Int? = if building.window(meter) == 0 { heading } else { none }
      expect building.line_to_mend(index, line.replace(words[1], "{words[1][..8]}02")) == blamed
    }
  }
}

type Spelling = as_it_is | capitals | wide_gaps | no_break_spaces | direction_mark | zero_width_gaps
type Picks = List<(u8, Spelling)> where it.size <= 4

fn Spelling.of_name(self, name: Str) -> Text {
  match self {
    :as_it_is => name
    :capitals => unicode.upper(name)
    :wide_gaps => name.replace(" ", " \t\u{3000}")
    :no_break_spaces => name.replace(" ", "\u{a0}")
    :direction_mark => "\u{200f}{name}"
    :zero_width_gaps => name.replace(" ", " \u{200b} ")
  }
}

// The name on each row of the summary, for a building with these apartments.
fn summary_names(apartments: [Text]) -> List<Text> {
  lines = apartments.map(name => "\n  apartment {name} = 1").join("")
  summary = write(sketch.expand("meter Main = 9{lines}")).split_text("\n\n").list()[2]
  summary.lines()[1..].map(row => {
    words = row.words().list()
    words[..words.size - 4].join(" ")
  })
}

// The summary's own names come from the report, so a row that's added later is tried too.
test "a building is billed exactly when a reader could tell its payers apart" (picks: Picks) {
  var taken = summary_names([])
  choices = taken + ["Flat 1", "Flat 11", "Flat 1 1", "Café 1", "Cafe 1", "The owner 1"]
  var apartments = List<Text>()
  for (pick, spelling) in picks {
    name = choices[Int(pick) % choices.size]
    apartments.push(spelling.of_name(name))
    if taken.has(name) {
      line = 3 * apartments.size + 1
      expect summary_names(apartments) fails Mistake { line: blamed, .. } and blamed == line
      return
    }

    taken.push(name)
    expect summary_names(apartments).size == taken.size
  }
}

// Unicode's line breaks, apart from LF and CR LF.
const other_breaks = ["\r", "\u{b}", "\u{c}", "\u{85}", "\u{2028}", "\u{2029}"]

test "whatever ends a line, the next one is read or else the outline is refused there" (
  first: Plan,
  others: FewPlans,
  position: u8,
  has_comment: Bool,
) {
  building = Building.of(first, others)
  lines = building.outline().lines()
  index = Int(position) % (lines.size - 1)
  head = lines[..=index].join("\n") + if has_comment { " # checked" } else { "" }
  tail = lines[index + 1..].join("\n")
  from = time.Date.of(2026, 2, 1)
  to = time.Date.of(2026, 3, 1)
  for ending in ["\n", "\r\n", "\r\r\n", "\n\u{c}\n"] {
    expect write(head + ending + tail, from, to) == write(building.outline(), from, to)
  }

  for ending in other_breaks {
    expect write(head + ending + tail, from, to) fails Mistake { line, .. } and line == index + 1
  }
}
