// What's proved of a meter's history as a whole. The program runs none of this.
part of readings

// No water is counted twice or lost where one period ends and the next begins.
//
// Nothing calls this function, which exists only for its claim. It isn't a `proof fn` because it
// has to catch the failures of `usage`.
pub fn uses_add_up(history: History, earlier: Period, later: Period, window: Window) -> Bool {
  require earlier.to == later.from
  claim succeeds and result

  first = history.usage(earlier, window) catch _ { return true }
  second = history.usage(later, window) catch _ { return true }
  both = history.usage(Period { from: earlier.from, to: later.to }, window)
  first.water + second.water == both.water
}

// Once a real entry has caught up with the estimates, the meter has counted just what its dials
// show.
pub proof fn estimates_are_settled(history: History, at: Int) {
  require 0 <= at < history.points.size, history.points[at].entry is :real(_)
  require every i in 0..at { history.points[i].total <= history.points[at].total }
  claim history.points[at].count.units - history.points[0].count.units
    == liters_between(history.points, 0, at)

  count_was_reached(history, at)
  totals_add_up(history, 0, at)
}

// With no window and no estimates, as on the main meter, a meter counts what its dials show.
pub proof fn counts_real_use(history: History, period: Period, liters: Int) {
  require history.is_always_read(), history.counts(period, 0, liters)
  claim history.shows(period, liters)

  prove every first in 0..history.points.size {
    every last in 0..history.points.size {
      if history.spans(period, 0, first, last) {
        history.shows(period, history.points[last].count.units - history.points[first].count.units)
      }
    }
  } by {
    exact_span_shows(history, period, first, last)
  }
}
