// A plain model of one meter's windows, estimates and counts, which calls none of the program's
// code. It counts in whole liters, and in days from 2026-02-01.
import time

pub type Liters = Int where 0 <= it <= 3000
pub type WindowDays = Int where 0 <= it <= 31

// An entry, as the outline has it and as a statement prints it.
pub data Record { day: Int, is_real: Bool, total: Int, written: Text, printed: Text }

pub fn cubic(liters: Int) -> Text { "{liters / 1000}.{(liters % 1000).zero_pad(3)}" }

pub fn date_of(day: Int) -> time.Date {
  time.Date.of(2026, 2, 1)?.plus_days(day) else panic("a date in range")
}

// A reading, or a replacement if there's a new dial.
pub fn real(
  day: Int,
  total: Int,
  reading: Int,
  rollover: Int? = none,
  new_dial: Int? = none,
) -> Record {
  date = date_of(day)
  var dial = cubic(reading), printed = "{date} read {cubic(reading)}"
  if rollover is some(digits) {
    dial.add(" rollover {digits} digits")
    printed.add(" after a {digits}-digit rollover")
  }

  var written = "reading {date} {dial}"
  if new_dial is some(start) {
    written = "replaced {date} old {dial} new {cubic(start)}"
    printed.add(", replaced by a meter at {cubic(start)}")
  }

  Record { day, is_real: true, total, written, printed }
}

pub fn unread_line(day: Int, given: Int?) -> Text {
  "unread {date_of(day)}" + if given is some(liters) { " estimate {cubic(liters)}" } else { "" }
}

// Returns none if the entry has to be refused.
pub fn unread(earlier: [Record], day: Int, given: Int?) -> Record? {
  before = try earlier.last()
  estimate = given else try average(earlier, day - before.day)
  Record {
    day,
    is_real: false,
    total: before.total + estimate,
    written: unread_line(day, given),
    printed: "{date_of(day)} not read, use estimated at {cubic(estimate)}",
  }
}

fn average(records: [Record], days: Int) -> Int? {
  readings = records.filter(record => record.is_real)
  if readings.size < 2 { return none }
  last = readings[readings.size - 1]
  first = readings.last_where(record => record.day + 60 <= last.day) else readings[0]
  (last.total - first.total) * days / (last.day - first.day)
}

// What the report says of a meter: its use, its lines on a statement and its notes in the tree.
pub data Account { used: Int = 0, lines: List<Text> = [], notes: List<Text> = [] }

fn nearest(records: [Record], day: Int, window: Int) -> Int? {
  for distance in 0..=window {
    for wanted in [day - distance, day + distance] {
      if records.find_where(record => record.day == wanted) is some(at) { return at }
    }
  }

  none
}

fn count(records: [Record], at: Int) -> Int {
  records[..=at].map(record => record.total).max() else panic("there's an entry")
}

// Returns none if the meter has to be refused.
pub fn account(records: [Record], from: Int, to: Int, window: Int) -> Account? {
  start = try nearest(records, from, window)
  end = try nearest(records, to, window)
  if start == end { return none }

  var first = start
  while not records[first].is_real { first -= 1 }
  var lines: List<Text> = records[first..=end].map(record => record.printed)
  earlier = count(records, start) - records[first].total
  forward = count(records, end) - records[end].total
  if earlier > 0 { lines.push("{cubic(earlier)} counted earlier") }
  if forward > 0 { lines.push("{cubic(forward)} carried forward") }

  var notes = List<Text>()
  if records[start].day != from or records[end].day != to {
    notes.push("{date_of(records[start].day)} to {date_of(records[end].day)}")
  }

  if [start, end].any(at => not records[at].is_real or count(records, at) > records[at].total) {
    notes.push("estimated")
  }

  Account { used: count(records, end) - count(records, start), lines, notes }
}
