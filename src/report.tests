// Compares the printed report with a plain model, which is written from README.md and calls none of
// the program's code. The model is a flat list of meters, and counts in whole liters.
import unicode
import ./model/one_meter { Account, Liters, Record, WindowDays, cubic }
import ./printed { last_figure, rows }
import ./sketch

type Sharing = equally | use | area | owner
type Change = Int where -30 <= it <= 3000
type AreaHundredths = Int where 1 <= it <= 10_000
type PercentHundredths = Int where 0 <= it <= 10_000
type DialDigits = Int where 1 <= it <= 15
type DaysLate = Int where -13 <= it <= 13  // This keeps the visits in order.

// A dial is placed by how many liters it's short of passing zero, so that rollovers are common.
data Visit { flow: Liters, new_dial_short_by: Liters? }

type Absence = averaged | guessed(Liters)

// The period is always February. A meter may also be visited before it, during it and after it.
data Dial {
  digits: DialDigits,
  short_by: Liters,
  january: Visit?,
  mid_february: Visit?,
  closing_dial_short_by: Liters?,
  march: Visit?,
  days_late: (DaysLate, DaysLate),  // at each end of the period, as far as the window allows
  absences: [Absence?; 4]?,         // for each visit after the first, if the meter may be unread
}

// A meter goes under the one before, beside it, or under any of the meters above that one.
type Place = under | beside | above(u8)

data Plan {
  place: Place,
  is_apartment: Bool,
  change: Change,                // how much more it measured than its children
  is_stuck: (Bool, Bool, Bool),  // If all are true, it measured nothing.
  sharing: Sharing?,
  tolerance: PercentHundredths?,
  window: WindowDays?,
  area: AreaHundredths,
  dial: Dial,
}

data Meter {
  plan: Plan,
  parent: Int?,
  is_flat: Bool,
  measured: Int = 0,
  records: List<Record> = [],
  account: Account = Account {},
}

type Model { meters: List<Meter> }

fn Model.of(first: Plan, others: [Plan]) -> Model {
  var meters: List<Meter> = [Meter { plan: first, parent: none, is_flat: false }]
  for plan in others {
    last = meters.size - 1
    path = Model { meters }.path(last)
    parent = match plan.place {
      :under if not meters[last].is_flat => last
      :under | :beside => meters[last].parent else 0
      :above(pick) => if last == 0 { 0 } else { path[1 + Int(pick) % (path.size - 1)] }
    }

    meters.push(Meter { plan, parent, is_flat: plan.is_apartment })
  }

  var model = Model { meters }
  for at in reverse 0..model.meters.size {
    plan = model.meters[at].plan
    below = model.meters.sum(meter => if meter.parent == at { meter.measured } else { 0 })
    flow = if plan.is_stuck == (true, true, true) { 0 } else { max(below + plan.change, 0) }
    window = model.window(at)
    records = plan.dial.records(flow, window, may_be_unread: at > 0 and model.is_leaf(at))
    edit meter = model.meters[at]
    meter.account = one_meter.account(records, 0, 28, window) else panic("both ends were visited")
    meter.measured = meter.account.used
    meter.records = records
  }

  model
}

fn Model.window(self, at: Int) -> Int {
  if at == 0 { return 0 }
  @path(at)
      .filter(above => not @meters[above].is_flat)
      .filter_map(above => @meters[above].plan.window)
      .first()
    else 0
}

// The meter and then each one above it.
fn Model.path(self, at: Int) -> List<Int> {
  var path: List<Int> = [at]
  while @meters[path[path.size - 1]].parent is some(parent) { path.push(parent) }
  path
}

fn Model.positions(self) -> List<Int> { List.filled_by(@meters.size, at => Int(at)) }

fn Model.is_leaf(self, at: Int) -> Bool { not @meters.any(meter => meter.parent == at) }

fn Model.below(self, at: Int) -> Int {
  @positions()
    .filter(child => @meters[child].parent == at)
    .sum(child => max(@meters[child].measured, @below(child)))
}

fn two_places(hundredths: Int) -> Text {
  fraction = ".{(hundredths % 100).zero_pad(2)}"
  "{hundredths / 100}{fraction.trim_suffix("0").trim_suffix(".0")}"
}

// Each visit after the meter's first reading, with its day and the liters since the one before.
fn Dial.visits(self, february: Int, window: Int) -> List<(Int, Int, Liters?)> {
  var visits = List<(Int, Int, Liters?)>(), left = february
  if @january is some(visit) {
    visits.push((@opening_day(window), visit.flow, visit.new_dial_short_by))
  }

  if @mid_february is some(visit) {
    flow = min(visit.flow, left)
    visits.push((14, flow, visit.new_dial_short_by))
    left -= flow
  }

  visits.push((28 + Int(@days_late.1).clamp(-window, window), left, @closing_dial_short_by))
  if @march is some(visit) { visits.push((59, visit.flow, visit.new_dial_short_by)) }

  visits
}

fn Dial.opening_day(self, window: Int) -> Int { Int(@days_late.0).clamp(-window, window) }

// Turns the dial by the water that flows, and writes down what's found at each visit.
fn Dial.records(self, february: Int, window: Int, may_be_unread: Bool) -> List<Record> {
  absences = if may_be_unread { @absences } else { none }

  // A dial that went all the way round between two readings couldn't show that.
  other_months = (@january?.flow else 0) + (@march?.flow else 0)
  longest_step = february + if absences is none { 0 } else { other_months }
  var digits: Int = @digits
  while 1000 * Int(10).pow(digits) <= longest_step { digits += 1 }
  turn = 1000 * Int(10).pow(digits)

  var shown = (turn - @short_by) % turn, total = 0
  first_day = if @january is none { @opening_day(window) } else { -31 }
  var records: List<Record> = [one_meter.real(first_day, total, shown)]
  for at, (day, flow, short_by) in @visits(february, window) {
    total += flow
    shown += flow

    // If there's nothing to estimate from, the meter is read after all.
    if absences is some(planned) and planned[at] is some(absence) {
      given: Int? = if absence is :guessed(liters) { liters } else { none }
      if one_meter.unread(records, day, given) is some(unread) {
        records.push(unread)
        continue
      }
    }

    new_dial = short_by.map(liters => (turn - liters) % turn)
    rollover: Int? = if shown >= turn { digits } else { none }
    records.push(one_meter.real(day, total, shown % turn, rollover, new_dial))
    shown = new_dial else (shown % turn)
  }

  records
}

fn Model.outline(self) -> Text {
  var text = ""
  for at, meter in @meters {
    indent = "  ".repeat(@path(at).size - 1)
    var lines: List<Text> = meter.records.map(each => each.written)
    if meter.is_flat {
      text.add("{indent}apartment m{at}\n")
      lines.push("area {two_places(meter.plan.area)}")
    } else {
      text.add("{indent}meter m{at}\n")
      if meter.plan.tolerance is some(percent) { lines.push("tolerance {two_places(percent)}%") }
      if meter.plan.window is some(days) { lines.push("window {days} days") }
      match meter.plan.sharing {
        some(:equally) => lines.push("share equally")
        some(:use) => lines.push("share by use")
        some(:area) => lines.push("share by area")
        some(:owner) => lines.push("share owner")
        none => {}
      }
    }

    for line in lines { text.add("{indent}  {line}\n") }
  }

  text
}

// Rounds each part down, and gives the liters that are left to the largest remainders.
fn apportion(liters: Int, weights: [Int]) -> List<Int> {
  whole = weights.sum()
  var parts = weights.map(weight => liters * weight / whole)
  order =
    List.filled_by(weights.size, at => Int(at)).sorted_by(at => -(liters * weights[at] % whole))
  for at in order[..liters - parts.sum()] { parts[at] += 1 }
  parts
}

// How much of each meter's unaccounted water is billed.
fn Model.billed(self) -> List<Int> {
  var billed = List.filled(@meters.size, 0)
  for leaves in [true, false] {
    room = @meters[0].measured - billed.sum()
    found = @positions().map(at => {
      if @is_leaf(at) == leaves { max(@meters[at].measured - @below(at), 0) } else { 0 }
    })

    for at, part in if found.sum() > room { apportion(room, found) } else { copy found } {
      billed[at] += part
    }
  }

  billed
}

fn Model.flats(self) -> List<Int> { @positions().filter(at => @meters[at].is_flat) }

fn Model.sharing(self, source: Int) -> Sharing {
  @path(source).filter_map(at => @meters[at].plan.sharing).first() else Sharing.owner
}

// The apartments that the meter at `source` serves.
fn Model.served(self, source: Int) -> List<Int> {
  flats = @flats()
  top = @path(source).first_where(above => flats.any(flat => @path(flat).has(above))) else 0
  flats.filter(flat => @path(flat).has(top))
}

// Each meter's weight in sharing the water of the one at `source`.
fn Model.weights(self, source: Int) -> List<Int> {
  if @meters[source].is_flat {
    return @positions().map(at => if at == source { 1 } else { 0 })
  }

  served = @served(source)
  @positions().map(at => {
    if not served.has(at) { return 0 }
    match @sharing(source) {
      :equally => 1
      :use => @meters[at].measured
      :area => @meters[at].plan.area
      :owner => 0
    }
  })
}

// Whether a meter's water is own use (0), common use (1) or unexplained (2).
fn Model.column(self, source: Int) -> Int {
  if @meters[source].is_flat { 0 } else if @is_leaf(source) { 1 } else { 2 }
}

fn summary_row(name: Str, liters: [Int]) -> Text {
  "{name} {cubic(liters[0])} {cubic(liters[1])} {cubic(liters[2])} {cubic(liters.sum())}"
}

fn Model.summary(self) -> List<Text> {
  var flats = List.filled(@meters.size, [0; 3]), owner = [0; 3], everyone = [0; 3]
  for source, liters in @billed() {
    column = @column(source)
    everyone[column] += liters
    weights = @weights(source)
    if weights.sum() == 0 {
      owner[column] += liters
    } else {
      for at, part in apportion(liters, weights) { flats[at][column] += part }
    }
  }

  @flats().map(at => summary_row("m{at}", flats[at]))
    + [summary_row("The owner", owner), summary_row("In all", everyone)]
}

// The report on February, in sections. A date is given only if the main meter's readings go past
// it, or if there's an invoice and the main meter was read in the middle of the month.
fn Model.report(self, invoice: Money? = none) -> List<Text> {
  dial = @meters[0].plan.dial
  needs_both = invoice is not none and dial.mid_february is not none
  from = if dial.january is none and not needs_both { none } else { time.Date.of(2026, 2, 1) }
  to = if dial.march is none and not needs_both { none } else { time.Date.of(2026, 3, 1) }
  write(@outline(), from, to, invoice).split_text("\n\n").map(section => "{section}")
}

fn Model.is_estimated(self, at: Int) -> Bool { @meters[at].account.notes.has("estimated") }

fn Model.has_estimates_below(self, at: Int) -> Bool {
  @positions().any(other => @path(other)[1..].has(at) and @is_estimated(other))
}

// A meter's row in the tree, without its branches.
fn Model.tree_row(self, at: Int) -> Text {
  meter = @meters[at]
  var row = "m{at} {cubic(meter.measured)}", notes = copy meter.account.notes
  if not @is_leaf(at) {
    row.add(" {cubic(@below(at))} {cubic(max(meter.measured - @below(at), 0))}")
  } else if not meter.is_flat {
    notes.insert(0, "common use")
  }

  if @flag(at) is some(flag) {
    notes.insert(0, flag)
    if @has_estimates_below(at) { notes.push("estimates below") }
  }

  if notes.is_empty() { row } else { "{row} {notes.join(", ")}" }
}

fn Model.flag(self, at: Int) -> Text? {
  if @is_leaf(at) { return none }
  measured = @meters[at].measured
  loss = measured - @below(at)
  if loss < 0 { return "!! measured {cubic(-loss)} less than its children" }

  tolerance = @path(at).filter_map(above => @meters[above].plan.tolerance).first() else 1000
  if loss * 10_000 <= tolerance * measured { return none }
  lost = (loss * 10_000).ceil_div(measured)
  "!! suspicious loss: {two_places(lost)}%, tolerance {two_places(tolerance)}%"
}

// The lines that join a meter to those above it.
fn Model.branches(self, at: Int) -> Text {
  var drawn = ""
  for step in @path(at).reversed()[1..] {
    is_last = not @meters[step + 1..].any(later => later.parent == @meters[step].parent)
    drawn.add(match (step == at, is_last) {
      (true, false) => "├─ "
      (true, true) => "└─ "
      (false, false) => "│  "
      (false, true) => "   "
    })
  }

  drawn
}

test "the tree draws each meter under its own parent" (first: Plan, others: List<Plan>) {
  model = Model.of(first, others)
  expect model.report()[1].lines()[1..].map(row => "{row[..row.find_or_end('m')]}")
    == model.positions().map(at => model.branches(at))
}

test "the printed shares and flags match the model" (first: Plan, others: List<Plan>) {
  model = Model.of(first, others)
  sections = model.report()
  expect sections[0] == "Water from 2026-02-01 to 2026-03-01, in cubic meters"
  expect rows(sections[1]).map(row => "{row[row.find_or_end('m')..]}")
    == model.positions().map(at => model.tree_row(at))
  expect rows(sections[2]) == model.summary()
}

test "each statement shows its apartment's area, and the entries that its use rests on" (
  first: Plan,
  others: List<Plan>,
) {
  model = Model.of(first, others)
  sections = model.report()
  flats = model.flats()
  expect sections.size == 3 + flats.size + 1
  for index, at in flats {
    page = sections[3 + index]
    flat = model.meters[at]
    expect page.starts_with("Statement for m{at}, area {two_places(flat.plan.area)}\n")
    expect rows(page).first_items(flat.account.lines.size) == flat.account.lines
  }
}

// Why a meter's water is on a statement, where the owner's is the one with no `payer`.
fn Model.reason(self, source: Int, payer: Int?) -> Text {
  match @sharing(source) {
    :owner => "left to the owner"
    _ if @served(source).is_empty() => "with no apartment to share it"
    _ if payer is none => "with no use in its apartments to share it by"
    :equally => "shared equally"
    :use => "shared by use"
    :area => "shared by area"
  }
}

// The rows of a statement that come after its entries and what they carry.
fn Model.statement(self, payer: Int?) -> List<Text> {
  billed = @billed()
  var lines = List<Text>(), total = 0, is_cut = false
  for source in @positions().sorted_by(at => @column(at)) {
    found = max(@meters[source].measured - @below(source), 0)
    if found == 0 and not @meters[source].is_flat { continue }
    weights = @weights(source)
    share = match payer {
      none if weights.sum() == 0 => billed[source]
      some(flat) if weights.sum() > 0 and @served(source).has(flat) =>
        apportion(billed[source], weights)[flat]
      else => continue
    }

    cut = if billed[source] < found { " cut to {cubic(billed[source])}" } else { "" }
    estimated = if @is_estimated(source) { ", estimated" } else { "" }
    below = if @has_estimates_below(source) { ", estimates below" } else { "" }
    what = match @column(source) {
      0 => if cut == "" { "Own use" } else { "Own use: {cubic(found)}{cut}" }
      1 => "Common use at m{source}: {cubic(found)}{cut}{estimated}, {@reason(source, payer)}"
      else => "Unexplained at m{source}: {cubic(found)}{cut}{below}, {@reason(source, payer)}"
    }

    lines.push("{what} {cubic(share)}")
    total += share
    if cut != "" { is_cut = true }
  }

  lines.push("Total {cubic(total)}")
  if is_cut {
    lines.push("Amounts were cut because the main meter measured less than its children.")
  }

  lines
}

test "each statement has a line for each amount that's due, with its marks and true reason" (
  first: Plan,
  others: List<Plan>,
) {
  model = Model.of(first, others)
  flats = model.flats()
  for index, page in model.report()[3..] {
    payer = flats.get(index)
    listed = if payer is some(at) { model.meters[at].account.lines.size } else { 0 }
    expect rows(page)[listed..] == model.statement(payer)
  }
}

test "each statement's lines add up, and the statements add up to the main meter" (
  first: Plan,
  others: List<Plan>,
) {
  model = Model.of(first, others)
  var billed = 0
  for page in model.report()[3..] {
    lines = rows(page)
    total = last_figure(lines.first_where(line => line.starts_with("Total")) else panic("no total"))
    charges =
      lines.filter(line => ["Own", "Common", "Unexplained"].any(word => line.starts_with(word)))
    expect charges.sum(line => last_figure(line)) == total
    billed += total
  }

  expect billed == model.meters[0].measured
}

fn money(cents: Int) -> Text { "{cents / 100}.{(cents % 100).zero_pad(2)}" }

// Each apartment's share of an invoice, and then the owner's.
fn Model.costs(self, cents: Int) -> List<Int> {
  whole = @meters[0].measured
  if whole == 0 { return List.filled(@flats().size, 0) + [cents] }
  exact = @summary()[..@flats().size].map(row => i128(cents) * last_figure(row))
  var shares = exact.map(part => Int((2 * part + whole) / (2 * whole)))

  // Until the owner's share isn't negative, the one that's furthest above its part loses a cent.
  while shares.sum() > cents {
    at = List
        .filled_by(shares.size, at => Int(at))
        .max_by(at => (i128(shares[at]) * whole - exact[at], at))
      else panic("someone has a share")
    shares[at] -= 1
  }

  shares + [cents - shares.sum()]
}

test "an invoice adds the model's costs to the report, and changes nothing else" (
  first: Plan,
  others: List<Plan>,
  invoice: Money,
) {
  model = Model.of(first, others)
  plain = model.report()

  // Odd cents often round up to more than the invoice.
  for amount in [invoice, 0.03, 100.01] {
    sections = model.report(amount)
    whole = money(amount.units)
    shares = model.costs(amount.units).map(cents => money(cents))
    expect sections.size == plain.size and sections[..2] == plain[..2]
    expect rows(sections[2]).size == shares.size + 1
    for at, cost in shares + [whole] {
      expect rows(sections[2])[at] == "{rows(plain[2])[at]} {cost}"
    }

    for at, share in shares {
      var lines = rows(plain[3 + at])
      total = lines.find_where(line => line.starts_with("Total")) else panic("no total")
      lines.insert(total + 1, "Share of the invoice of {whole} {share}")
      expect rows(sections[3 + at]) == lines
    }
  }
}

// Replaces one line of the outline, and returns the line that's blamed, or none if there's a
// report.
fn Model.line_to_mend(self, index: Int, replacement: Str) -> Int? {
  var lines = @outline().lines().map(line => "{line}")
  lines[index] = replacement
  _ = write(lines.join("\n"), time.Date.of(2026, 2, 1), time.Date.of(2026, 3, 1)) catch e {
    return e.line
  }

  none
}

type FewPlans = List<Plan> where it.size <= 6  // Each line costs a few reports.

test "a slip on any line is refused, with the line to mend" (first: Plan, others: FewPlans) {
  model = Model.of(first, others)
  var heading = 0, meter = -1
  for index, line in model.outline().lines() {
    number = index + 1
    words = line.words().list()
    expect model.line_to_mend(index, line.replace(words[0], "{words[0]}s")) == number
    if words[0] is "meter" | "apartment" {
      heading = number
      meter += 1
      if index > 0 {
        expect model.line_to_mend(index, line.replace(words[1], "M0")) == number
      }

      continue
    }

    expect model.line_to_mend(index, "{line}\n{line}") == number + 1
    if words.find("rollover") is some(at) {
      unmarked = line.replace(" rollover {words[at + 1]} digits", "")
      expect model.line_to_mend(index, unmarked) == number
    }

    // Without a window, moving an entry by a day leaves nothing at that end of the period.
    if words[1] is "2026-02-01" | "2026-03-01" {
      blamed: Int? = if model.window(meter) == 0 { heading } else { none }
      expect model.line_to_mend(index, line.replace(words[1], "{words[1][..8]}02")) == blamed
    }
  }
}

type Spelling = as_it_is | capitals | wide_gaps | no_break_spaces | direction_mark | zero_width_gaps
type Picks = List<(u8, Spelling)> where it.size <= 4

fn Spelling.of_name(self, name: Str) -> Text {
  match self {
    :as_it_is => name
    :capitals => unicode.upper(name)
    :wide_gaps => name.replace(" ", " \t\u{3000}")
    :no_break_spaces => name.replace(" ", "\u{a0}")
    :direction_mark => "\u{200f}{name}"
    :zero_width_gaps => name.replace(" ", " \u{200b} ")
  }
}

// The name on each row of the summary, for a building with these apartments.
fn summary_names(apartments: [Text]) -> List<Text> {
  lines = apartments.map(name => "\n  apartment {name} = 1").join("")
  summary = write(sketch.expand("meter Main = 9{lines}")).split_text("\n\n").list()[2]
  summary.lines()[1..].map(row => {
    words = row.words().list()
    words[..words.size - 4].join(" ")
  })
}

// The summary's own names come from the report, so a row that's added later is tried too.
test "a building is billed exactly when a reader could tell its payers apart" (picks: Picks) {
  var taken = summary_names([])
  choices = taken + ["Flat 1", "Flat 11", "Flat 1 1", "Café 1", "Cafe 1", "The owner 1"]
  var apartments = List<Text>()
  for (pick, spelling) in picks {
    name = choices[Int(pick) % choices.size]
    apartments.push(spelling.of_name(name))
    if taken.has(name) {
      line = 3 * apartments.size + 1
      expect summary_names(apartments) fails Mistake { line: blamed, .. } and blamed == line
      return
    }

    taken.push(name)
    expect summary_names(apartments).size == taken.size
  }
}

// Unicode's line breaks, apart from LF and CR LF.
const other_breaks = ["\r", "\u{b}", "\u{c}", "\u{85}", "\u{2028}", "\u{2029}"]

test "whatever ends a line, the next one is read or else the outline is refused there" (
  first: Plan,
  others: FewPlans,
  position: u8,
  has_comment: Bool,
) {
  model = Model.of(first, others)
  lines = model.outline().lines()
  index = Int(position) % (lines.size - 1)
  head = lines[..=index].join("\n") + if has_comment { " # checked" } else { "" }
  tail = lines[index + 1..].join("\n")
  from = time.Date.of(2026, 2, 1)
  to = time.Date.of(2026, 3, 1)
  for ending in ["\n", "\r\n", "\r\r\n", "\n\u{c}\n"] {
    expect write(head + ending + tail, from, to) == write(model.outline(), from, to)
  }

  for ending in other_breaks {
    expect write(head + ending + tail, from, to) fails Mistake { line, .. } and line == index + 1
  }
}
