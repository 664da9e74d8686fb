// One meter's readings, replacements and estimates. This file keeps them in a History, with the
// running total and count at each, and the parts in readings/ have a subject each.
part readings/dial, readings/averages, readings/periods, readings/theorems, proofs/readings

import time
import ./amounts { CubicMeters, Volume }

// An unread entry holds an estimate of the water that was used since the entry before.
pub type Entry = real(Reading) | unread(time.Date, Volume)

pub fn Entry.date(self) -> time.Date {
  match self {
    :real(reading) => reading.date
    :unread(date, _) => date
  }
}

pub type Refusal =
  | not_later(time.Date)
  | unmarked_drop(Volume)
  | needless_rollover(Volume)
  | dial_too_short(Volume)
  | unread_first
  | nothing_to_average
  | too_much_water

pub fn Refusal.message(self) -> Text {
  match self {
    :not_later(previous) =>
      "the date isn't after {previous}; list a meter's entries in order, one for each day"
    :unmarked_drop(previous) =>
      "the reading is lower than the one before, {previous}; correct it, record a replacement, "
        + "or mark it as in `rollover 5 digits`"
    :needless_rollover(previous) =>
      "the reading is marked as a rollover, but isn't lower than the one before, {previous}"
    :dial_too_short(previous) => "the reading before, {previous}, doesn't fit in so few digits"
    :unread_first => "a meter's first entry can't be `unread`"
    :nothing_to_average =>
      "there aren't two earlier readings to estimate from; give the use, as in `estimate 30`"
    :too_much_water => "the meter's use is too large to add up"
  }
}

// An entry, with the water that has passed since the meter's first one.
pub data Point {
  entry: Entry,
  total: Volume,   // what the dials show, plus any estimates since they were last read
  count: Volume,   // the highest total so far, whose rise over a period is the meter's use
  last_real: Int,  // the position of the last real entry at or before this one
}

spec fn Point.day(self) -> Int { @entry.date().day_number() }

fn Point.is_estimated(self) -> Bool { @entry is :unread(_, _) or @count > @total }

// Whether the point at this position follows from those before it.
spec fn is_next(points: [Point], at: Int) -> Bool {
  if not 0 < at < points.size { return false }
  earlier = points[at - 1]
  later = points[at]
  if not 0 <= earlier.last_real < at { return false }
  base = points[earlier.last_real]
  :real(previous) = base.entry else return false
  earlier.entry.date() < later.entry.date()
    and later.count.units == max(earlier.count.units, later.total.units)
    and match later.entry {
      :real(reading) => later.last_real == at
        and can_follow(previous.resumes_at(), reading)
        and later.total.units == base.total.units + liters_since(previous.resumes_at(), reading)
      :unread(_, estimate) => later.last_real == earlier.last_real
        and later.total.units == earlier.total.units + estimate.units
    }
}

pub type History { pub readonly points: List<Point> = [] }
  claim if @points.first() is some(first) {
    first.entry is :real(_) and first.total == 0 and first.count == 0
  }

  claim every i in 1..@points.size { is_next(@points, i) }
  claim every at, point in @points {
    0 <= point.last_real <= at
      and @points[point.last_real].entry is :real(_)
      and every i in point.last_real + 1..=at { @points[i].entry is :unread(_, _) }
  }

  // A reading that's lower than the last real one is always a marked rollover.
  claim every i in 1..@points.size {
    if @points[i].entry is :real(reading)
        and @points[@points[i - 1].last_real].entry is :real(previous)
        and reading.dial < previous.resumes_at() {
      reading.rollover is not none
    }
  }

pub fn History.new() -> History { History {} }

pub spec fn History.is_always_read(self) -> Bool {
  every point in @points { point.entry is :real(_) }
}

// Whether this history has one more entry than the other, with all before it left as it was.
spec fn History.extends(self, before: History) -> Bool {
  @points.size == before.points.size + 1 and @points[..before.points.size] == before.points
}

// Adds up the water from each real entry to the next, without looking at totals or estimates.
spec fn liters_between(points: [Point], first: Int, last: Int) -> Int {
  if not 0 <= first < last < points.size { return 0 }
  earlier = liters_between(points, first, last - 1)
  :real(reading) = points[last].entry else return earlier
  some(:real(previous)) = points.get(points[last - 1].last_real)?.entry else return earlier
  earlier + liters_since(previous.resumes_at(), reading)
}

pub fn History.add(edit self, reading: Reading) {
  claim if succeeds {
    @extends(old self) and @points.last()?.entry == Entry.real(reading)
  }

  last = @points.last()
    else return @points.push(Point { entry: :real(reading), total: 0, count: 0, last_real: 0 })
  check_order(last, reading.date)
  @points.push(@next_point(last, :real(reading)))
}

pub fn History.add_unread(edit self, date: time.Date, given: Volume?) {
  claim if succeeds {
    @extends(old self)
      and @points.last()?.entry is some(:unread(day, water))
      and day == date
      and if given is some(number) {
        water == number
      } else {
        (old self).averages_to(date, water.units)
      }
  }

  last = @points.last() else fail Refusal.unread_first
  check_order(last, date)
  estimate = given else @average_use_until(date)
  @points.push(@next_point(last, :unread(date, estimate)))
}

// A reading counts from the last real entry, so it replaces any estimates since then. An estimate
// counts from the entry before.
fn History.next_point(self, last: Point, entry: Entry) -> Point {
  (total, last_real) = match entry {
    :real(reading) => {
      base = @points[last.last_real]
      :real(previous) = base.entry else panic("last_real is the position of a real entry")
      (add_water(base.total, water_since(previous.resumes_at(), reading)), Int(@points.size))
    }
    :unread(_, estimate) => (add_water(last.total, estimate), last.last_real)
  }

  Point { entry, total, count: max(last.count, total), last_real }
}

fn check_order(last: Point, date: time.Date) {
  if date <= last.entry.date() { fail Refusal.not_later(last.entry.date()) }
}

fn add_water(total: Volume, water: Volume) -> Volume {
  CubicMeters(total).checked_add(water) else fail Refusal.too_much_water
}

fn days_between(from: time.Date, to: time.Date) -> Int { Int(to.day_number()) - from.day_number() }
