// One meter's readings, replacements and estimates, and the water that they add up to.
part proofs/readings

import time
import ./amounts { CubicMeters, Volume }

// How many digits a dial has before the point. A Volume can't hold a full turn of a longer one.
pub type Digits = Int where 1 <= it <= 15

// What was written down at one visit to a meter.
pub data Reading {
  date: time.Date,
  dial: Volume,               // At a replacement, this is the old meter's last reading.
  rollover: Digits? = none,   // The dial, which has this many digits, has passed zero.
  new_meter: Volume? = none,  // The meter was replaced by one that showed this.
}

// The reading that the next entry counts from.
pub fn Reading.resumes_at(self) -> Volume {
  claim if @new_meter is some(start) { result == start } else { result == @dial }

  @new_meter else @dial
}

// An unread entry holds an estimate of the water that was used since the entry before.
pub type Entry = real(Reading) | unread(time.Date, Volume)

pub fn Entry.date(self) -> time.Date {
  match self {
    :real(reading) => reading.date
    :unread(date, _) => date
  }
}

pub type Refusal =
  | not_later(time.Date)
  | unmarked_drop(Volume)
  | needless_rollover(Volume)
  | dial_too_short(Volume)
  | unread_first
  | nothing_to_average
  | too_much_water

pub fn Refusal.message(self) -> Text {
  match self {
    :not_later(previous) =>
      "the date isn't after {previous}; list a meter's entries in order, one for each day"
    :unmarked_drop(previous) =>
      "the reading is lower than the one before, {previous}; correct it, record a replacement, "
        + "or mark it as in `rollover 5 digits`"
    :needless_rollover(previous) =>
      "the reading is marked as a rollover, but isn't lower than the one before, {previous}"
    :dial_too_short(previous) => "the reading before, {previous}, doesn't fit in so few digits"
    :unread_first => "a meter's first entry can't be `unread`"
    :nothing_to_average =>
      "there aren't two earlier readings to estimate from; give the use, as in `estimate 30`"
    :too_much_water => "the meter's use is too large to add up"
  }
}

fn full_turn(digits: Digits) -> CubicMeters {
  claim result.units == 1000 * Int(10).power(digits)

  CubicMeters(Int(10).pow(digits))
}

// Whether a reading can come after a dial showed `previous`.
spec fn can_follow(previous: Volume, reading: Reading) -> Bool {
  match reading.rollover {
    none => reading.dial >= previous
    some(digits) => reading.dial < previous and previous.units < 1000 * Int(10).power(digits)
  }
}

spec fn liters_since(previous: Volume, reading: Reading) -> Int {
  turn = if reading.rollover is some(digits) { 1000 * Int(10).power(digits) } else { 0 }
  reading.dial.units - previous.units + turn
}

fn water_since(previous: Volume, reading: Reading) -> Volume {
  claim succeeds == can_follow(previous, reading)
  claim if succeeds { result.units == liters_since(previous, reading) }

  digits = reading.rollover else {
    if reading.dial < previous { fail Refusal.unmarked_drop(previous) }
    return reading.dial - previous
  }

  if reading.dial >= previous { fail Refusal.needless_rollover(previous) }
  turn = full_turn(digits)
  if previous >= turn { fail Refusal.dial_too_short(previous) }
  turn - previous + reading.dial
}

// An entry, with the water that has passed since the meter's first one.
pub data Point {
  entry: Entry,
  total: Volume,   // what the dials show, plus any estimates since they were last read
  count: Volume,   // the highest total so far, which is what has been billed
  last_real: Int,  // the position of the last real entry at or before this one
}

spec fn Point.day(self) -> Int { @entry.date().day_number() }

fn Point.is_estimated(self) -> Bool { @entry is :unread(_, _) or @count > @total }

// Whether the point at this position follows from those before it.
spec fn is_next(points: [Point], at: Int) -> Bool {
  if not 0 < at < points.size { return false }
  earlier = points[at - 1]
  later = points[at]
  if not 0 <= earlier.last_real < at { return false }
  base = points[earlier.last_real]
  :real(previous) = base.entry else return false
  earlier.entry.date() < later.entry.date()
    and later.count.units == max(earlier.count.units, later.total.units)
    and match later.entry {
      :real(reading) => later.last_real == at
        and can_follow(previous.resumes_at(), reading)
        and later.total.units == base.total.units + liters_since(previous.resumes_at(), reading)
      :unread(_, estimate) => later.last_real == earlier.last_real
        and later.total.units == earlier.total.units + estimate.units
    }
}

pub type History { pub readonly points: List<Point> = [] }
  claim if @points.first() is some(first) {
    first.entry is :real(_) and first.total == 0 and first.count == 0
  }

  claim every i in 1..@points.size { is_next(@points, i) }
  claim every at, point in @points {
    0 <= point.last_real <= at
      and @points[point.last_real].entry is :real(_)
      and every i in point.last_real + 1..=at { @points[i].entry is :unread(_, _) }
  }

  // A reading that's lower than the last real one is always a marked rollover.
  claim every i in 1..@points.size {
    if @points[i].entry is :real(reading)
        and @points[@points[i - 1].last_real].entry is :real(previous)
        and reading.dial < previous.resumes_at() {
      reading.rollover is not none
    }
  }

pub fn History.new() -> History { History {} }

pub spec fn History.is_always_read(self) -> Bool {
  every point in @points { point.entry is :real(_) }
}

// Whether this history has one more entry than the other, with all before it left as it was.
spec fn History.extends(self, before: History) -> Bool {
  @points.size == before.points.size + 1 and @points[..before.points.size] == before.points
}

pub fn History.add(edit self, reading: Reading) {
  claim if succeeds {
    @extends(old self) and @points.last()?.entry == Entry.real(reading)
  }

  last = @points.last()
    else return @points.push(Point { entry: :real(reading), total: 0, count: 0, last_real: 0 })
  check_order(last, reading.date)
  base = @points[last.last_real]
  :real(previous) = base.entry else panic("last_real is the position of a real entry")
  total = add_water(base.total, water_since(previous.resumes_at(), reading))
  @points.push(Point {
    entry: :real(reading),
    total,
    count: max(last.count, total),
    last_real: @points.size,
  })
}

pub fn History.add_unread(edit self, date: time.Date, given: Volume?) {
  claim if succeeds {
    @extends(old self)
      and @points.last()?.entry is some(:unread(day, water))
      and day == date
      and if given is some(number) {
        water == number
      } else {
        (old self).averages_to(date, water.units)
      }
  }

  last = @points.last() else fail Refusal.unread_first
  check_order(last, date)
  estimate = given else @average_use_until(date)
  total = add_water(last.total, estimate)
  @points.push(Point {
    entry: :unread(date, estimate),
    total,
    count: max(last.count, total),
    last_real: last.last_real,
  })
}

const days_to_average = 60

// Whether an average that ends at `end` starts here: at the latest real entry that's at least 60
// days before it, or else at the first.
spec fn History.starts_average(self, start: Int, end: Point) -> Bool {
  0 <= start < @points.size
    and (start == 0 or is_long_before(@points[start], end))
    and every i in start + 1..@points.size { not is_long_before(@points[i], end) }
}

spec fn is_long_before(point: Point, end: Point) -> Bool {
  point.entry is :real(_) and end.day() - point.day() >= 60
}

// Whether this is the daily average times the days since the last entry, rounded down to the liter.
spec fn History.averages_to(self, date: time.Date, liters: Int) -> Bool {
  last = @points.last() else return false
  end = @points.get(last.last_real) else return false
  any at, start in @points {
    days = end.day() - start.day()
    exact = (end.total.units - start.total.units) * (date.day_number() - last.day())
    @starts_average(at, end) and liters * days <= exact < (liters + 1) * days
  }
}

// Estimates the use from the last entry until a later date.
fn History.average_use_until(self, date: time.Date) -> Volume {
  require @points.last() is some(latest) and latest.entry.date() < date
  claim if succeeds { @averages_to(date, result.units) }

  last = @points[@points.size - 1]
  if last.last_real == 0 { fail Refusal.nothing_to_average }
  end = @points[last.last_real]

  // There's at most one entry on a day, so this search is short however many of them are unread.
  old_enough = @points[..last.last_real].find_last_where(
    point => days_between(point.entry.date(), end.entry.date()) >= days_to_average
  )
  first = if old_enough is some(at) { @points[at].last_real } else { 0 }
  proof days_rise(self, first, old_enough else 0)
  proof days_rise(self, first, last.last_real)

  prove @starts_average(first, end)
  start = @points[first]
  CubicMeters(end.total - start.total).mul_div(
    days_between(last.entry.date(), date),
    days_between(start.entry.date(), end.entry.date()),
    :floor,
  ) else fail Refusal.too_much_water
}

fn check_order(last: Point, date: time.Date) {
  if date <= last.entry.date() { fail Refusal.not_later(last.entry.date()) }
}

fn add_water(total: Volume, water: Volume) -> Volume {
  CubicMeters(total).checked_add(water) else fail Refusal.too_much_water
}

pub data Period { from: time.Date, to: time.Date } where from < to

// How many days an entry may be from the end of a period that it stands for.
pub type Window = Int where 0 <= it <= 31

// What a meter's use rests on, for the report to show.
pub data Basis {
  days: Period,             // the dates of its starting and ending entries
  entries: List<Entry>,     // from the last real one at or before the start
  counted_earlier: Volume,  // how far the starting count is ahead of the first of those entries
  carried_forward: Volume,  // how far the ending count is ahead of the last
  is_estimated: Bool,       // Either end is unread, or is still working off an estimate.
}

// What a meter measured in a period.
pub data Usage { water: Volume, basis: Basis }

pub type NotRead = no_entry_near(time.Date) | one_entry_for_both(time.Date)

fn days_between(from: time.Date, to: time.Date) -> Int { Int(to.day_number()) - from.day_number() }

spec fn days_off(point: Point, date: time.Date) -> Int {
  max(point.day() - date.day_number(), date.day_number() - point.day())
}

// Whether this entry is in the window, and is the nearest to the date, or the earlier on a tie.
spec fn History.stands_for(self, at: Int, date: time.Date, window: Int) -> Bool {
  if not 0 <= at < @points.size { return false }
  distance = days_off(@points[at], date)
  distance <= window
    and (every i in 0..at { days_off(@points[i], date) > distance })
    and (every i in at..@points.size { days_off(@points[i], date) >= distance })
}

// Whether the period starts and ends at these two entries.
spec fn History.spans(self, period: Period, window: Int, first: Int, last: Int) -> Bool {
  first != last and @stands_for(first, period.from, window) and @stands_for(last, period.to, window)
}

// Adds up the water from each real entry to the next, without looking at totals or estimates.
spec fn liters_between(points: [Point], first: Int, last: Int) -> Int {
  if not 0 <= first < last < points.size { return 0 }
  earlier = liters_between(points, first, last - 1)
  :real(reading) = points[last].entry else return earlier
  some(:real(previous)) = points.get(points[last - 1].last_real)?.entry else return earlier
  earlier + liters_since(previous.resumes_at(), reading)
}

fn History.position(self, date: time.Date, window: Window) -> Int {
  claim if succeeds { @stands_for(result, date, window) }
  claim if fails {
    every point in @points { days_off(point, date) > window }
  }

  nearest = @points.find_min_by(point => days_between(date, point.entry.date()).abs())
  if nearest is some(at) and days_between(date, @points[at].entry.date()).abs() <= window {
    return at
  }

  fail NotRead.no_entry_near(date)
}

// Whether the steps from the period's first day to its last add up to this many liters.
pub spec fn History.shows(self, period: Period, liters: Int) -> Bool {
  any first in 0..@points.size {
    any last in first..@points.size {
      @points[first].entry.date() == period.from
        and @points[last].entry.date() == period.to
        and liters == liters_between(@points, first, last)
    }
  }
}

// Whether the meter counted this many liters between the entries that stand for the period's ends.
pub spec fn History.counts(self, period: Period, window: Int, liters: Int) -> Bool {
  any first in 0..@points.size {
    any last in 0..@points.size {
      @spans(period, window, first, last)
        and liters == @points[last].count.units - @points[first].count.units
    }
  }
}

pub fn History.usage(self, period: Period, window: Window = 0) -> Usage {
  claim succeeds == any first in 0..@points.size {
    any last in 0..@points.size { @spans(period, window, first, last) }
  }

  claim if succeeds { @counts(period, window, result.water.units) }

  // An estimate never passes for a reading: a use that isn't marked is just what the dials show.
  claim if succeeds and not result.basis.is_estimated {
    @shows(result.basis.days, result.water.units)
  }

  first = @position(period.from, window)
  last = @position(period.to, window)
  start = @points[first]
  end = @points[last]
  if first == last { fail NotRead.one_entry_for_both(start.entry.date()) }
  proof totals_add_up(self, first, last)
  Usage {
    water: end.count - start.count,
    basis: Basis {
      days: Period { from: start.entry.date(), to: end.entry.date() },
      entries: @points[start.last_real..=last].map(point => point.entry),
      counted_earlier: start.count - @points[start.last_real].total,
      carried_forward: end.count - end.total,
      is_estimated: start.is_estimated() or end.is_estimated(),
    },
  }
}

// No water is counted twice or lost where one period ends and the next begins.
pub fn uses_add_up(history: History, earlier: Period, later: Period, window: Window) -> Bool {
  require earlier.to == later.from
  claim succeeds and result

  first = history.usage(earlier, window) catch _ { return true }
  second = history.usage(later, window) catch _ { return true }
  both = history.usage(Period { from: earlier.from, to: later.to }, window)
  first.water + second.water == both.water
}

// Once a real entry has caught up with the estimates, the meter has counted just what its dials
// show.
pub proof fn estimates_are_settled(history: History, at: Int) {
  require 0 <= at < history.points.size, history.points[at].entry is :real(_)
  require every i in 0..at { history.points[i].total <= history.points[at].total }
  claim history.points[at].count.units - history.points[0].count.units
    == liters_between(history.points, 0, at)

  count_is_a_total(history, at)
  totals_add_up(history, 0, at)
}

// With no window and no estimates, as on the main meter, a meter counts what its dials show.
pub proof fn counts_real_use(history: History, period: Period, liters: Int) {
  require history.is_always_read(), history.counts(period, 0, liters)
  claim history.shows(period, liters)

  prove every first in 0..history.points.size {
    every last in 0..history.points.size {
      if history.spans(period, 0, first, last) {
        history.shows(period, history.points[last].count.units - history.points[first].count.units)
      }
    }
  } by {
    exact_span_shows(history, period, first, last)
  }
}
