fn day(number: Int) -> time.Date { time.Date.of(2026, 1, number) else panic("a day in January") }

fn history_of(entries: [Reading]) -> History {
  var history = History()
  for entry in entries { history.add(entry) }
  history
}

fn water(entries: [Reading], from: Int, to: Int) -> Volume {
  history_of(entries).usage(Period { from: day(from), to: day(to) }).water
}

// The water between a reading on the first day and an entry on the second.
fn water_after(previous: Volume, dial: Volume, rollover: Digits? = none) -> Volume {
  water([Reading { date: day(1), dial: previous }, Reading { date: day(2), dial, rollover }], 1, 2)
}

test "use is the difference between two readings" {
  expect water_after(10.5, 12.125) == 1.625
  expect water_after(7, 7) == 0
}

test "a lower reading is a rollover only if it's marked" {
  expect water_after(99_990, 15) fails :unmarked_drop(_)
  expect water_after(10, 9.999) fails :unmarked_drop(_)
  expect water_after(99_990, 15, rollover: 5) == 25
  expect water_after(9.999, 0, rollover: 1) == 0.001
}

test "a mark that doesn't fit the readings is refused" {
  expect water_after(15, each(15, 16), rollover: 5) fails :needless_rollover(_)
  expect water_after(100_000, 15, rollover: 5) fails :dial_too_short(_)
}

test "a replacement joins the old meter's use to the new one's" {
  entries = [
    Reading { date: day(1), dial: 990 },
    Reading { date: day(2), dial: 5, rollover: 3, new_meter: 400 },
    Reading { date: day(3), dial: 402, new_meter: 0.5 },
    Reading { date: day(9), dial: 1 },
  ]
  expect water(entries, 1, 9) == 17.5
  expect water(entries, 1, 2) == 15
  expect water(entries, 2, 9) == 2.5
  expect water(entries, 1, 4) fails NotRead.no_entry_near(day(4))
}

test "entries have to be in order, one for each day" {
  first = Reading { date: day(2), dial: 1 }
  expect history_of([first, Reading { date: day(each(1, 2)), dial: 2 }]) fails :not_later(_)
}

test "a total that doesn't fit is refused" {
  huge: Volume = 9_000_000_000_000_000
  expect history_of([
    Reading { date: day(1), dial: 0 },
    Reading { date: day(2), dial: huge, new_meter: 0 },
    Reading { date: day(3), dial: huge },
  ]) fails :too_much_water
}

// The days of the entries that stand for a period, on a meter that's read on the 5th, 11th and
// 20th.
fn days_used(from: Int, to: Int, window: Window) -> (Int, Int) {
  history = history_of([5, 11, 20].map(number => Reading { date: day(number), dial: 0 }))
  days = history.usage(Period { from: day(from), to: day(to) }, window).basis.days
  (days.from.day, days.to.day)
}

test "each end takes the nearest entry in the window, and the earlier on a tie" {
  expect days_used(8, 23, 3) == (5, 20)
  expect days_used(9, 16, 31) == (11, 20)
  expect days_used(2, 11, 3) == (5, 11)
  expect days_used(1, 11, 3) fails NotRead.no_entry_near(day(1))
  expect days_used(5, 24, 3) fails NotRead.no_entry_near(day(24))
}

test "one entry can't stand for both ends, even if another is in the window" {
  expect days_used(10, 12, 31) fails NotRead.one_entry_for_both(day(11))
}

type Liters = Int where 0 <= it < 10_000
data Visit { flow: Liters, new_meter: Liters? }

test "a dial that's watched as it turns gives back the water that flowed" (
  start: Liters,
  visits: List<Visit>,
) {
  var date = day(1), shown: Int = start, flowed = 0
  var history = history_of([Reading { date, dial: CubicMeters.units(shown) }])
  for visit in visits {
    date = date.plus_days(1) else panic("a date in range")
    history.add(Reading {
      date,
      dial: CubicMeters.units((shown + visit.flow) % 10_000),
      rollover: if shown + visit.flow >= 10_000 { 1 } else { none },
      new_meter: if visit.new_meter is some(liters) { CubicMeters.units(liters) } else { none },
    })

    shown = visit.new_meter else ((shown + visit.flow) % 10_000)
    flowed += visit.flow
    expect history.usage(Period { from: day(1), to: date }).water.units == flowed
  }
}

// A dial that showed 90 on the first day, and whose use until the second was estimated at 5.
fn estimated_then(dial: Volume, rollover: Digits? = none) -> History {
  var history = history_of([Reading { date: day(1), dial: 90 }])
  history.add_unread(day(2), 5)
  history.add(Reading { date: day(3), dial, rollover })
  history
}

fn History.between(self, from: Int, to: Int) -> Usage {
  @usage(Period { from: day(from), to: day(to) })
}

test "a low estimate is made up at the next reading" {
  history = estimated_then(98)
  expect history.between(1, 2).water == 5 and history.between(2, 3).water == 3
  expect history.between(2, 3).basis.is_estimated and not history.between(1, 3).basis.is_estimated
}

test "a high estimate is worked off, over as many readings as it takes" {
  var history = estimated_then(91)
  history.add(Reading { date: day(4), dial: 93 })
  history.add(Reading { date: day(5), dial: 96 })
  behind = history.between(3, 4)
  expect behind.water == 0 and behind.basis.is_estimated
  expect behind.basis.counted_earlier == 4 and behind.basis.carried_forward == 2
  expect history.between(4, 5).water == 1 and history.between(1, 5).water == 6
}

test "a reading after an estimate is judged against the last real one" {
  expect estimated_then(90) succeeds
  expect estimated_then(89.999) fails :unmarked_drop(_)
  expect estimated_then(91, rollover: 2) fails :needless_rollover(_)
  expect estimated_then(1, rollover: 2).between(1, 3).water == 11
}

test "an unread entry is in date order with the real ones, and has to fit in the total" {
  var history = estimated_then(98)
  expect history.add_unread(day(each(2, 3)), 1) fails :not_later(_)
  history.add_unread(day(5), 9_000_000_000_000_000)
  expect history.add(Reading { date: day(each(4, 5)), dial: 99 }) fails :not_later(_)
  expect history.add_unread(day(6), 9_000_000_000_000_000) fails :too_much_water
}

fn after(days: Int) -> time.Date { day(1).plus_days(days) else panic("a date in range") }

// A meter that showed each of these dials, so many days after January 1.
fn read_after(readings: [(Int, Volume)]) -> History {
  history_of(readings.map(((days, dial)) => Reading { date: after(days), dial }))
}

fn estimate_after(take history: History, days: Int) -> Volume {
  history.add_unread(after(days), none)
  some(:unread(_, estimate)) = history.points.last()?.entry else panic("it was just added")
  estimate
}

test "an average goes back to the latest reading that's 60 days older, or else to the first" {
  expect estimate_after(read_after([(0, 0), (40, 10), (41, 69), (100, 70)]), 110) == 10
  expect estimate_after(read_after([(0, 0), (41, 69), (100, 70)]), 110) == 7
  expect estimate_after(read_after([(0, 0), (10, 1), (20, 40)]), 30) == 20
}

test "only the result of an average is rounded, and always down" {
  expect estimate_after(read_after([(0, 0), (3, 0.002)]), 1003) == 0.666
}

test "an average leaves out earlier estimates, and covers the days since the entry before" {
  var history = read_after([(0, 0), (10, 50)])
  history.add_unread(after(20), 500)
  history.add(Reading { date: after(110), dial: 150 })
  history.add_unread(after(120), 900)
  expect estimate_after(history, 125) == 5
}

test "an average needs two real entries, and has to fit" {
  var history = read_after([(0, 0)])
  history.add_unread(after(10), 5)
  expect estimate_after(history, 20) fails :nothing_to_average
  expect estimate_after(
    read_after([(0, 0), (1, 4_000_000_000_000_000)]),
    each(3, 4),
  ) fails :too_much_water
}
