// Lemmas about a meter's totals and counts.
part of readings

proof fn totals_add_up(history: History, first: Int, last: Int) {
  require 0 <= first <= last < history.points.size

  spec points = history.points
  claim points[points[last].last_real].total.units - points[points[first].last_real].total.units
    == liters_between(points, first, last)
}

proof fn counts_are_totals(history: History, at: Int) {
  require history.is_always_read(), 0 <= at < history.points.size
  claim history.points[at].count == history.points[at].total

  if at > 0 { counts_are_totals(history, at - 1) }
}

proof fn days_rise(history: History, first: Int, last: Int) {
  require 0 <= first <= last < history.points.size
  claim history.points[last].day() - history.points[first].day() >= last - first

  if first < last { days_rise(history, first, last - 1) }
}

proof fn count_is_a_total(history: History, at: Int) {
  require 0 <= at < history.points.size
  claim any i in 0..=at { history.points[i].total == history.points[at].count }

  if at > 0 { count_is_a_total(history, at - 1) }
}

proof fn exact_span_shows(history: History, period: Period, first: Int, last: Int) {
  require history.is_always_read(), history.spans(period, 0, first, last)
  claim history.shows(period, history.points[last].count.units - history.points[first].count.units)

  prove first < last

  counts_are_totals(history, first)
  counts_are_totals(history, last)
  totals_add_up(history, first, last)
}
