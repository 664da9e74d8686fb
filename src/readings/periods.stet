// Picks the entries that stand for a period's ends, and finds the meter's use between them.
part of readings

pub data Period { from: time.Date, to: time.Date } where from < to

// How many days an entry may be from the end of a period that it stands for.
pub type Window = Int where 0 <= it <= 31

// What a meter's use rests on, for the report to show.
pub data Basis {
  days: Period,             // the dates of its starting and ending entries
  entries: List<Entry>,     // from the last real one at or before the start
  counted_earlier: Volume,  // how far the starting count is ahead of the first of those entries
  carried_forward: Volume,  // how far the ending count is ahead of the last
  is_estimated: Bool,       // Either end is unread, or is still working off an estimate.
}

// What a meter measured in a period.
pub data Usage { water: Volume, basis: Basis }

pub type NotRead = no_entry_near(time.Date) | one_entry_for_both(time.Date)

spec fn days_off(point: Point, date: time.Date) -> Int {
  max(point.day() - date.day_number(), date.day_number() - point.day())
}

// Whether this entry is in the window, and is the nearest to the date, or the earlier on a tie.
spec fn History.stands_for(self, at: Int, date: time.Date, window: Int) -> Bool {
  if not 0 <= at < @points.size { return false }
  distance = days_off(@points[at], date)
  distance <= window
    and (every i in 0..at { days_off(@points[i], date) > distance })
    and (every i in at..@points.size { days_off(@points[i], date) >= distance })
}

// Whether the period starts and ends at these two entries.
spec fn History.spans(self, period: Period, window: Int, first: Int, last: Int) -> Bool {
  first != last and @stands_for(first, period.from, window) and @stands_for(last, period.to, window)
}

fn History.position(self, date: time.Date, window: Window) -> Int {
  claim if succeeds { @stands_for(result, date, window) }
  claim if fails {
    every point in @points { days_off(point, date) > window }
  }

  nearest = @points.find_min_by(point => days_between(date, point.entry.date()).abs())
  if nearest is some(at) and days_between(date, @points[at].entry.date()).abs() <= window {
    return at
  }

  fail NotRead.no_entry_near(date)
}

// Whether the steps from the period's first day to its last add up to this many liters.
pub spec fn History.shows(self, period: Period, liters: Int) -> Bool {
  any first in 0..@points.size {
    any last in first..@points.size {
      @points[first].entry.date() == period.from
        and @points[last].entry.date() == period.to
        and liters == liters_between(@points, first, last)
    }
  }
}

// Whether the meter counted this many liters between the entries that stand for the period's ends.
pub spec fn History.counts(self, period: Period, window: Int, liters: Int) -> Bool {
  any first in 0..@points.size {
    any last in 0..@points.size {
      @spans(period, window, first, last)
        and liters == @points[last].count.units - @points[first].count.units
    }
  }
}

pub fn History.usage(self, period: Period, window: Window = 0) -> Usage {
  claim succeeds == any first in 0..@points.size {
    any last in 0..@points.size { @spans(period, window, first, last) }
  }

  claim if succeeds { @counts(period, window, result.water.units) }

  // An estimate never passes for a reading: a use that isn't marked is just what the dials show.
  claim if succeeds and not result.basis.is_estimated {
    @shows(result.basis.days, result.water.units)
  }

  first = @position(period.from, window)
  last = @position(period.to, window)
  start = @points[first]
  end = @points[last]
  if first == last { fail NotRead.one_entry_for_both(start.entry.date()) }
  proof totals_add_up(self, first, last)
  Usage {
    water: end.count - start.count,
    basis: Basis {
      days: Period { from: start.entry.date(), to: end.entry.date() },
      entries: @points[start.last_real..=last].map(point => point.entry),
      counted_earlier: start.count - @points[start.last_real].total,
      carried_forward: end.count - end.total,
      is_estimated: start.is_estimated() or end.is_estimated(),
    },
  }
}
