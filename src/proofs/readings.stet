// Lemmas about a meter's totals and counts.
part of readings

// From one real entry to another, the total rises by what the dials show. An unread entry stands
// for the last real one before it.
proof fn totals_add_up(history: History, first: Int, last: Int) {
  require 0 <= first <= last < history.points.size

  spec points = history.points
  claim points[points[last].last_real].total.units - points[points[first].last_real].total.units
    == liters_between(points, first, last)
}

// If a meter was always read, its totals never fall, so each entry's count is its own total.
proof fn no_estimate_to_work_off(history: History, at: Int) {
  require history.is_always_read(), 0 <= at < history.points.size
  claim history.points[at].count == history.points[at].total

  if at > 0 { no_estimate_to_work_off(history, at - 1) }
}

// Each entry is at least a day after the one before.
proof fn days_rise(history: History, first: Int, last: Int) {
  require 0 <= first <= last < history.points.size
  claim history.points[last].day() - history.points[first].day() >= last - first

  if first < last { days_rise(history, first, last - 1) }
}

// On any meter, an entry's count is a total that it or an earlier entry reached.
proof fn count_was_reached(history: History, at: Int) {
  require 0 <= at < history.points.size
  claim any i in 0..=at { history.points[i].total == history.points[at].count }

  if at > 0 { count_was_reached(history, at - 1) }
}

// This is `counts_real_use` for one pair of entries.
proof fn exact_span_shows(history: History, period: Period, first: Int, last: Int) {
  require history.is_always_read(), history.spans(period, 0, first, last)
  claim history.shows(period, history.points[last].count.units - history.points[first].count.units)

  prove first < last

  no_estimate_to_work_off(history, first)
  no_estimate_to_work_off(history, last)
  totals_add_up(history, first, last)
}
