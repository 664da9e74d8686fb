// Draws a building from generated plans, and writes its outline. Like the rest of this folder, it's
// written from README.md, calls none of the program's code, and counts in whole liters.
import ./one_meter { Account, Liters, Record, WindowDays }

pub type Sharing = equally | use | area | owner
type Change = Int where -30 <= it <= 3000
type AreaHundredths = Int where 1 <= it <= 10_000
type PercentHundredths = Int where 0 <= it <= 10_000
type DialDigits = Int where 1 <= it <= 15
type DaysLate = Int where -13 <= it <= 13  // This keeps the visits in order.

// A dial is placed by how many liters it's short of passing zero, so that rollovers are common.
data Visit { flow: Liters, new_dial_short_by: Liters? }

type Absence = averaged | guessed(Liters)

// The period is always February. A meter may also be visited before it, during it and after it.
pub data Dial {
  digits: DialDigits,
  short_by: Liters,
  january: Visit?,
  mid_february: Visit?,
  closing_dial_short_by: Liters?,
  march: Visit?,
  days_late: (DaysLate, DaysLate),  // at each end of the period, as far as the window allows
  absences: [Absence?; 4]?,         // for each visit after the first, if the meter may be unread
}

// A meter goes under the one before, beside it, or under any of the meters above that one.
type Place = under | beside | above(u8)

pub data Plan {
  place: Place,
  is_apartment: Bool,
  change: Change,                // how much more it measured than its children
  is_stuck: (Bool, Bool, Bool),  // If all are true, it measured nothing.
  sharing: Sharing?,
  tolerance: PercentHundredths?,
  window: WindowDays?,
  area: AreaHundredths,
  dial: Dial,
}

pub type FewPlans = List<Plan> where it.size <= 6  // Each line costs a few reports.

pub data Meter {
  plan: Plan,
  parent: Int?,
  is_flat: Bool,
  measured: Int = 0,
  records: List<Record> = [],
  account: Account = Account {},
}

// The meters are in the outline's order, so the main meter is the first.
pub data Building { meters: List<Meter> }

pub fn Building.of(first: Plan, others: [Plan]) -> Building {
  var meters: List<Meter> = [Meter { plan: first, parent: none, is_flat: false }]
  for plan in others {
    last = meters.size - 1
    path = Building { meters }.path(last)
    parent = match plan.place {
      :under if not meters[last].is_flat => last
      :under | :beside => meters[last].parent else 0
      :above(pick) => if last == 0 { 0 } else { path[1 + Int(pick) % (path.size - 1)] }
    }

    meters.push(Meter { plan, parent, is_flat: plan.is_apartment })
  }

  var building = Building { meters }
  for at in reverse 0..building.meters.size {
    plan = building.meters[at].plan
    below = building.meters.sum(meter => if meter.parent == at { meter.measured } else { 0 })
    flow = if plan.is_stuck == (true, true, true) { 0 } else { max(below + plan.change, 0) }
    window = building.window(at)
    records = plan.dial.records(flow, window, may_be_unread: at > 0 and building.is_leaf(at))
    edit meter = building.meters[at]
    meter.account = one_meter.account(records, 0, 28, window) else panic("both ends were visited")
    meter.measured = meter.account.used
    meter.records = records
  }

  building
}

// The window that the meter's own entries get.
pub fn Building.window(self, at: Int) -> Int {
  if at == 0 { return 0 }
  @path(at)
      .filter(above => not @meters[above].is_flat)
      .filter_map(above => @meters[above].plan.window)
      .first()
    else 0
}

// The meter and then each one above it.
pub fn Building.path(self, at: Int) -> List<Int> {
  var path: List<Int> = [at]
  while @meters[path[path.size - 1]].parent is some(parent) { path.push(parent) }
  path
}

pub fn Building.positions(self) -> List<Int> { List.filled_by(@meters.size, at => Int(at)) }

pub fn Building.is_leaf(self, at: Int) -> Bool { not @meters.any(meter => meter.parent == at) }

// What a meter's children used, where one that's short counts as what its own children used.
pub fn Building.below(self, at: Int) -> Int {
  @positions()
    .filter(child => @meters[child].parent == at)
    .sum(child => max(@meters[child].measured, @below(child)))
}

pub fn Building.unaccounted(self, at: Int) -> Int { max(@meters[at].measured - @below(at), 0) }

pub fn Building.flats(self) -> List<Int> { @positions().filter(at => @meters[at].is_flat) }

pub fn Building.is_estimated(self, at: Int) -> Bool { @meters[at].account.notes.has("estimated") }

pub fn Building.has_estimates_below(self, at: Int) -> Bool {
  @positions().any(other => @path(other)[1..].has(at) and @is_estimated(other))
}

// Each visit after the meter's first reading, with its day and the liters since the one before.
fn Dial.visits(self, february: Int, window: Int) -> List<(Int, Int, Liters?)> {
  var visits = List<(Int, Int, Liters?)>(), left = february
  if @january is some(visit) {
    visits.push((@opening_day(window), visit.flow, visit.new_dial_short_by))
  }

  if @mid_february is some(visit) {
    flow = min(visit.flow, left)
    visits.push((14, flow, visit.new_dial_short_by))
    left -= flow
  }

  visits.push((28 + Int(@days_late.1).clamp(-window, window), left, @closing_dial_short_by))
  if @march is some(visit) { visits.push((59, visit.flow, visit.new_dial_short_by)) }

  visits
}

fn Dial.opening_day(self, window: Int) -> Int { Int(@days_late.0).clamp(-window, window) }

// Turns the dial by the water that flows, and writes down what's found at each visit.
fn Dial.records(self, february: Int, window: Int, may_be_unread: Bool) -> List<Record> {
  absences = if may_be_unread { @absences } else { none }

  // A dial that went all the way round between two readings couldn't show that.
  other_months = (@january?.flow else 0) + (@march?.flow else 0)
  longest_step = february + if absences is none { 0 } else { other_months }
  var digits: Int = @digits
  while 1000 * Int(10).pow(digits) <= longest_step { digits += 1 }
  turn = 1000 * Int(10).pow(digits)

  var shown = (turn - @short_by) % turn, total = 0
  first_day = if @january is none { @opening_day(window) } else { -31 }
  var records: List<Record> = [one_meter.real(first_day, total, shown)]
  for at, (day, flow, short_by) in @visits(february, window) {
    total += flow
    shown += flow

    // If there's nothing to estimate from, the meter is read after all.
    if absences is some(planned) and planned[at] is some(absence) {
      given: Int? = if absence is :guessed(liters) { liters } else { none }
      if one_meter.unread(records, day, given) is some(unread) {
        records.push(unread)
        continue
      }
    }

    new_dial = short_by.map(liters => (turn - liters) % turn)
    rollover: Int? = if shown >= turn { digits } else { none }
    records.push(one_meter.real(day, total, shown % turn, rollover, new_dial))
    shown = new_dial else (shown % turn)
  }

  records
}

// A number of hundredths, without trailing zeros.
pub fn two_places(hundredths: Int) -> Text {
  fraction = ".{(hundredths % 100).zero_pad(2)}"
  "{hundredths / 100}{fraction.trim_suffix("0").trim_suffix(".0")}"
}

pub fn Building.outline(self) -> Text {
  var text = ""
  for at, meter in @meters {
    indent = "  ".repeat(@path(at).size - 1)
    var lines: List<Text> = meter.records.map(each => each.written)
    if meter.is_flat {
      text.add("{indent}apartment m{at}\n")
      lines.push("area {two_places(meter.plan.area)}")
    } else {
      text.add("{indent}meter m{at}\n")
      if meter.plan.tolerance is some(percent) { lines.push("tolerance {two_places(percent)}%") }
      if meter.plan.window is some(days) { lines.push("window {days} days") }
      match meter.plan.sharing {
        some(:equally) => lines.push("share equally")
        some(:use) => lines.push("share by use")
        some(:area) => lines.push("share by area")
        some(:owner) => lines.push("share owner")
        none => {}
      }
    }

    for line in lines { text.add("{indent}  {line}\n") }
  }

  text
}
