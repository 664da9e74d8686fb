// One meter's readings and replacements, and the water that they add up to.
import time
import ./amounts { CubicMeters, Volume }

// How many digits a dial has before the point. A Volume can't hold a full turn of a longer one.
pub type Digits = Int where 1 <= it <= 15

// What was written down at one visit to a meter.
pub data Reading {
  date: time.Date,
  dial: Volume,               // At a replacement, this is the old meter's last reading.
  rollover: Digits? = none,   // The dial, which has this many digits, has passed zero.
  new_meter: Volume? = none,  // The meter was replaced by one that showed this.
}

// The reading that the next entry counts from.
pub fn Reading.resumes_at(self) -> Volume {
  claim if @new_meter is some(start) { result == start } else { result == @dial }

  @new_meter else @dial
}

pub type Refusal =
  | not_later(time.Date)
  | unmarked_drop(Volume)
  | needless_rollover(Volume)
  | dial_too_short(Volume)
  | too_much_water

pub fn Refusal.message(self) -> Text {
  match self {
    :not_later(previous) =>
      "the date isn't after {previous}; list a meter's entries in order, one for each day"
    :unmarked_drop(previous) =>
      "the reading is lower than the one before, {previous}; correct it, record a replacement, "
        + "or mark it as in `rollover 5 digits`"
    :needless_rollover(previous) =>
      "the reading is marked as a rollover, but isn't lower than the one before, {previous}"
    :dial_too_short(previous) => "the reading before, {previous}, doesn't fit in so few digits"
    :too_much_water => "the meter's use is too large to add up"
  }
}

fn full_turn(digits: Digits) -> CubicMeters {
  claim result.units == 1000 * Int(10).power(digits)

  CubicMeters(Int(10).pow(digits))
}

// Whether an entry can come after a dial showed `previous`.
spec fn can_follow(previous: Volume, entry: Reading) -> Bool {
  match entry.rollover {
    none => entry.dial >= previous
    some(digits) => entry.dial < previous and previous.units < 1000 * Int(10).power(digits)
  }
}

spec fn liters_since(previous: Volume, entry: Reading) -> Int {
  turn = if entry.rollover is some(digits) { 1000 * Int(10).power(digits) } else { 0 }
  entry.dial.units - previous.units + turn
}

fn water_since(previous: Volume, entry: Reading) -> Volume {
  claim succeeds == can_follow(previous, entry)
  claim if succeeds { result.units == liters_since(previous, entry) }

  digits = entry.rollover else {
    if entry.dial < previous { fail Refusal.unmarked_drop(previous) }
    return entry.dial - previous
  }

  if entry.dial >= previous { fail Refusal.needless_rollover(previous) }
  turn = full_turn(digits)
  if previous >= turn { fail Refusal.dial_too_short(previous) }
  turn - previous + entry.dial
}

// An entry, with all the water that has passed since the meter's first one.
pub data Point { entry: Reading, total: Volume }

spec fn is_next(earlier: Point, later: Point) -> Bool {
  previous = earlier.entry.resumes_at()
  earlier.entry.date < later.entry.date
    and can_follow(previous, later.entry)
    and later.total.units == earlier.total.units + liters_since(previous, later.entry)
}

pub type History { pub readonly points: List<Point> = [] }
  claim every i in 1..@points.size { is_next(@points[i - 1], @points[i]) }

  // A reading that's lower than the one before it is always a marked rollover.
  claim every i in 1..@points.size {
    if @points[i].entry.dial < @points[i - 1].entry.resumes_at() {
      @points[i].entry.rollover is not none
    }
  }

pub fn History.new() -> History { History {} }

pub fn History.add(edit self, entry: Reading) {
  claim if succeeds {
    @points.map(point => point.entry) == (old @points).map(point => point.entry) + [entry]
  }

  last = @points.last() else return @points.push(Point { entry, total: 0 })
  if entry.date <= last.entry.date { fail Refusal.not_later(last.entry.date) }
  water = water_since(last.entry.resumes_at(), entry)
  total = CubicMeters(last.total).checked_add(water) else fail Refusal.too_much_water
  @points.push(Point { entry, total })
}

pub data Period { from: time.Date, to: time.Date } where from < to

// How many days an entry may be from the end of a period that it stands for.
pub type Window = Int where 0 <= it <= 31

// What a meter's use rests on, for the report to show.
pub data Basis {
  days: Period,  // the dates of its starting and ending entries
  entries: List<Reading>,
}

// What a meter measured in a period.
pub data Usage { water: Volume, basis: Basis }

pub type NotRead = no_entry_near(time.Date) | one_entry_for_both(time.Date)

fn days_between(from: time.Date, to: time.Date) -> Int { Int(to.day_number()) - from.day_number() }

spec fn days_off(point: Point, date: time.Date) -> Int {
  max(
    point.entry.date.day_number() - date.day_number(),
    date.day_number() - point.entry.date.day_number(),
  )
}

// Whether this entry is in the window, and is the nearest to the date, or the earlier on a tie.
spec fn History.stands_for(self, at: Int, date: time.Date, window: Int) -> Bool {
  if not 0 <= at < @points.size { return false }
  distance = days_off(@points[at], date)
  distance <= window
    and (every i in 0..at { days_off(@points[i], date) > distance })
    and (every i in at..@points.size { days_off(@points[i], date) >= distance })
}

// Whether the period starts and ends at these two entries.
spec fn History.spans(self, period: Period, window: Int, first: Int, last: Int) -> Bool {
  first != last and @stands_for(first, period.from, window) and @stands_for(last, period.to, window)
}

// Adds up the water from each entry to the next, without looking at the running totals.
spec fn liters_between(points: [Point], first: Int, last: Int) -> Int {
  if not 0 <= first < last < points.size { return 0 }
  liters_between(points, first, last - 1)
    + liters_since(points[last - 1].entry.resumes_at(), points[last].entry)
}

proof fn totals_add_up(history: History, first: Int, last: Int) {
  require 0 <= first <= last < history.points.size
  claim history.points[last].total.units - history.points[first].total.units
    == liters_between(history.points, first, last)
}

fn History.position(self, date: time.Date, window: Window) -> Int {
  claim if succeeds { @stands_for(result, date, window) }
  claim if fails {
    every point in @points { days_off(point, date) > window }
  }

  nearest = @points.find_min_by(point => days_between(date, point.entry.date).abs())
  if nearest is some(at) and days_between(date, @points[at].entry.date).abs() <= window {
    return at
  }

  fail NotRead.no_entry_near(date)
}

// Whether the steps from the period's first day to its last add up to this many liters.
pub spec fn History.shows(self, period: Period, liters: Int) -> Bool {
  any first in 0..@points.size {
    any last in first..@points.size {
      @points[first].entry.date == period.from
        and @points[last].entry.date == period.to
        and liters == liters_between(@points, first, last)
    }
  }
}

// Whether the meter counted this many liters between the entries that stand for the period's ends.
pub spec fn History.counts(self, period: Period, window: Int, liters: Int) -> Bool {
  any first in 0..@points.size {
    any last in 0..@points.size {
      @spans(period, window, first, last) and liters == liters_between(@points, first, last)
    }
  }
}

pub fn History.usage(self, period: Period, window: Window = 0) -> Usage {
  claim succeeds == any first in 0..@points.size {
    any last in 0..@points.size { @spans(period, window, first, last) }
  }

  claim if succeeds { @counts(period, window, result.water.units) }

  first = @position(period.from, window)
  last = @position(period.to, window)
  start = @points[first]
  end = @points[last]
  if first == last { fail NotRead.one_entry_for_both(start.entry.date) }
  proof totals_add_up(self, first, last)
  Usage {
    water: end.total - start.total,
    basis: Basis {
      days: Period { from: start.entry.date, to: end.entry.date },
      entries: @points[first..=last].map(point => point.entry),
    },
  }
}
