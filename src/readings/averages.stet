// Estimates an unread meter's use from its own daily average.
part of readings

const days_to_average = 60

// Whether an average that ends at `end` starts here: at the latest real entry that's at least 60
// days before it, or else at the first.
spec fn History.starts_average(self, start: Int, end: Point) -> Bool {
  0 <= start < @points.size
    and (start == 0 or is_long_before(@points[start], end))
    and every i in start + 1..@points.size { not is_long_before(@points[i], end) }
}

spec fn is_long_before(point: Point, end: Point) -> Bool {
  point.entry is :real(_) and end.day() - point.day() >= 60
}

// Whether this is the daily average times the days since the last entry, rounded down to the liter.
spec fn History.averages_to(self, date: time.Date, liters: Int) -> Bool {
  last = @points.last() else return false
  end = @points.get(last.last_real) else return false
  any at, start in @points {
    days = end.day() - start.day()
    exact = (end.total.units - start.total.units) * (date.day_number() - last.day())
    @starts_average(at, end) and liters * days <= exact < (liters + 1) * days
  }
}

// Estimates the use from the last entry until a later date.
fn History.average_use_until(self, date: time.Date) -> Volume {
  require @points.last() is some(latest) and latest.entry.date() < date
  claim if succeeds { @averages_to(date, result.units) }

  last = @points[@points.size - 1]
  if last.last_real == 0 { fail Refusal.nothing_to_average }
  end = @points[last.last_real]

  // There's at most one entry on a day, so this search is short however many of them are unread.
  old_enough = @points[..last.last_real].find_last_where(
    point => days_between(point.entry.date(), end.entry.date()) >= days_to_average
  )
  first = if old_enough is some(at) { @points[at].last_real } else { 0 }
  proof days_rise(self, first, old_enough else 0)
  proof days_rise(self, first, last.last_real)

  prove @starts_average(first, end)
  start = @points[first]
  CubicMeters(end.total - start.total).mul_div(
    days_between(last.entry.date(), date),
    days_between(start.entry.date(), end.entry.date()),
    :floor,
  ) else fail Refusal.too_much_water
}
