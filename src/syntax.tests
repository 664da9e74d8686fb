fn content(line: Str) -> Content { parse_lines(line)[0].content }

test "lines keep their numbers and indents, past comments and blank lines" {
  expect parse_lines("\u{feff}#note\r\nmeter Main # cellar\r\n \r\n\t apartment Flat   #4") == [
    Line { number: 2, indent: "", content: :heading(:meter, "Main") },
    Line { number: 4, indent: "\t ", content: :heading(:apartment, "Flat #4") },
  ]
}

test "readings and replacements" {
  date = time.Date.of(2026, 3, 31) else panic("that's a date")
  expect content("reading 2026-03-31 12.5") == :reading(Reading { date, dial: 12.5 })
  expect content("reading 2026-03-31 12.5 rollover 5 digits")
    == :reading(Reading { date, dial: 12.5, rollover: 5 })
  expect content("replaced 2026-03-31 old 12.5 new 1")
    == :reading(Reading { date, dial: 12.5, new_meter: 1 })
  expect content("replaced 2026-03-31 old 12.5 rollover 4 digits new 1")
    == :reading(Reading { date, dial: 12.5, rollover: 4, new_meter: 1 })
}

test "unread entries" {
  date = time.Date.of(2026, 3, 31) else panic("that's a date")
  expect content("unread 2026-03-31") == :unread(date, none)
  expect content("unread 2026-03-31 estimate 12.5") == :unread(date, 12.5)
}

test "settings" {
  expect content("share equally") == :setting(:share(:equally))
  expect content("share by  use") == :setting(:share(:by_use))
  expect content("share by area") == :setting(:share(:by_area))
  expect content("share owner") == :setting(:share(:owner))
  expect content("tolerance 7.5%") == :setting(:tolerance(7.5))
  expect content("window 0 days") == :setting(:window(0))
    and content("window 31 days") == :setting(:window(31))
  expect content("window 1 {each("day", "days")}") == :setting(:window(1))
  expect content("window 5 day") == :setting(:window(5))
  expect content("area 54.5") == :area(54.5)
}

test "a line that can't be read is refused with its number" {
  line = each(
    "Flat 1",
    "meter",
    "apartment # no name",
    "reading 2026-03-31",
    "reading 2026-02-30 1",
    "reading 2026-03-31 1 200",
    "reading 2026-03-31 -1",
    "reading 2026-03-31 1 rollover",
    "reading 2026-03-31 1 rollover 0 digits",
    "reading 2026-03-31 1 rollover 16 digits",
    "replaced 2026-03-31 old 1",
    "replaced 2026-03-31 new 0 old 1",
    "replaced 2026-03-31 old 1 new x",
    "unread",
    "unread 2026-02-30 estimate 1",
    "unread 2026-03-31 1",
    "unread 2026-03-31 estimate",
    "unread 2026-03-31 estimate -1",
    "unread 2026-03-31 estimate 1 rollover 5 digits",
    "share",
    "share by rooms",
    "tolerance 5",
    "window 5",
    "window days",
    "window 32 days",
    "window -1 days",
    "window +1 day",
    "window 1.5 days",
    "window 1 week",
    "window 5 days late",
    "area 5 4",
  )
  expect parse_lines("\n{line}") fails Mistake { line: 2, .. }
}

test "a line that ends with a lone CR doesn't swallow the next one" {
  line = each("  # moved in\r  apartment Flat 2", "  meter Riser\r    share owner")
  expect parse_lines("meter Main\n{line}\n") fails Mistake {
    line: 2,
    message: "the line has a line break that isn't LF or CR LF",
  }
}

test "a remark doesn't become part of a name" {
  name = each("A #behind on rent", "A #\u{a0}behind on rent", "A\u{a0}# away", "A#", "Flat #4 #x")
  expect parse_lines("meter Main\n  {each("apartment", "meter")} {name}") fails Mistake {
    line: 2,
    message: "a # in a name needs a digit right after it, as in `Flat #4`; remove it, "
      + "or begin a comment by putting an ordinary space on each side of it",
  }
}

test "a setting doesn't become part of a name" {
  setting = each("share owner", "share by area", "tolerance 7.5%", "window 5 days", "window 1 day")
  heading = each("meter Garden", "apartment A", "meter")
  expect parse_lines("meter Main\n  {heading} {setting}{each("", " # mine")}") fails Mistake {
    line: 2,
    message: "the name ends in `{setting}`, which sets nothing here; "
      + "put that on a line of its own under a meter, or change the name",
  }
}

test "any other words on a heading are its name" {
  name = each(
    "Flat #4",
    "Flat#4b",
    "#0",
    "Parking area 2",
    "Timeshare owner",
    "Garden Share Owner",
    "Garden share owner side",
    "Bay window",
    "Bay window 32 days",
    "Low tolerance 5",
  )
  expect content("meter {name}{each("", " #", " # share owner #x")}") == :heading(:meter, name)
}

// What might follow a keyword: names, remarks, settings, and near misses of each.
const phrases = [
  "Garden",
  "Café",
  "2",
  "area 2",
  "#4",
  "No#9",
  "#",
  "##4",
  "#x",
  "A#",
  "#\u{664}",
  "#\u{200b}4",
  "share",
  "owner",
  "by use",
  "share equally",
  "share by use",
  "share by area",
  "share owner",
  "share by rooms",
  "timeshare owner",
  "tolerance",
  "5%",
  "tolerance 0.25%",
  "tolerance 101%",
  "window",
  "1 day",
  "window 0 days",
  "window 31 day",
  "window 32 days",
  "reading 2026-01-01 5",
]

const gaps = [" ", "\t", "  ", "\u{a0}", "\u{3000}"]

type Picks = List<(u8, u8)> where 1 <= it.size <= 4

fn sets_something(line: Str) -> Bool {
  lines = parse_lines(line) catch _ { return false }
  lines.any(parsed => parsed.content is :setting(_))
}

// This asks the parser what a setting is, by giving it each ending as a line of its own.
test "a heading is refused just if its name would swallow a remark or a setting" (
  kind: Kind,
  picks: Picks,
) {
  var typed = ""
  for (phrase, gap) in picks {
    typed.add(phrases[Int(phrase) % phrases.size] + gaps[Int(gap) % gaps.size])
  }

  (name, _) = " {typed.words().list().join(" ")} ".cut_text(" # ")
  seen = unicode.words(name)
  has_remark = name.split('#').list()[1..].any(after => after.get(0) is not some('0'..='9'))
  has_setting =
    List.filled_by(seen.size, at => seen[at..].join(" ")).any(end => sets_something(end))
  if seen.is_empty() or has_remark or has_setting {
    expect parse_lines("\n{kind.name} {typed}") fails Mistake { line: 2, .. }
  } else {
    expect content("{kind.name} {typed}") == :heading(kind, name.trim())
  }
}
