// What each line of an outline says. The outline module puts the lines together.
import time
import unicode
import ./amounts { Area, Volume }
import ./mistake { BadLine, Mistake }
import ./names
import ./readings { Digits, Reading }
import ./settings { MeterSetting }

pub type Kind = meter | apartment

pub type Content =
  | heading(Kind, Text)
  | reading(Reading)
  | unread(time.Date, Volume?)
  | setting(MeterSetting)
  | area(Area)

pub data Line { number: Int, indent: Text, content: Content }

// Leaves out blank lines and comments.
pub fn parse_lines(text: Str) -> List<Line> {
  var lines = List<Line>()
  for index, line in text.lines() {
    number = index + 1
    if has_inner_break(line) {
      fail Mistake { line: number, message: "the line has a line break that isn't LF or CR LF" }
    }

    words = words_before_comment(line)
    if words.is_empty() { continue }
    content = parse_content(words) catch e { fail Mistake { line: number, message: e.message } }
    lines.push(Line { number, indent: line[..line.size - line.trim_start().size], content })
  }

  lines
}

// An editor may show such a line as two, while a comment or a name would swallow the second.
fn has_inner_break(line: Str) -> Bool {
  unicode.trim(line).chars.any(character => {
    character is '\r' | '\u{b}' | '\u{c}' | '\u{85}' | '\u{2028}' | '\u{2029}'
  })
}

// After a line's first word, only a # by itself begins a comment, so that "Flat #4" is a name.
fn words_before_comment(line: Str) -> List<Str> {
  if line.trim_start().starts_with("#") { return [] }
  var words = line.words().list()
  if words.find("#") is some(at) { words.truncate(at) }
  words
}

fn parse_content(words: [Str]) -> Content {
  rest = words[1..]
  match words[0] {
    "meter" => :heading(:meter, names.parse(rest))
    "apartment" => :heading(:apartment, names.parse(rest))
    "reading" => :reading(parse_reading(rest))
    "replaced" => :reading(parse_replacement(rest))
    "unread" => parse_unread(rest)
    "area" => :area(amounts.parse_area(rest.join(" ")) else fail BadLine {
      message: "expected an area above 0 with at most two decimal places, as in `area 54.5`",
    })
    else => :setting(settings.parse(words) else fail BadLine {
      message: "expected meter, apartment, reading, replaced, unread, share, tolerance, window "
        + "or area, but found `{words[0]}`",
    })
  }
}

fn parse_reading(words: [Str]) -> Reading {
  match words {
    [date, dial] => parse_date_and_dial(date, dial)
    [date, dial, "rollover", digits, "digits"] => Reading {
      ..parse_date_and_dial(date, dial),
      rollover: parse_digits(digits),
    }
    else => fail BadLine {
      message: "expected `reading DATE NUMBER` or `reading DATE NUMBER rollover N digits`",
    }
  }
}

fn parse_replacement(words: [Str]) -> Reading {
  match words {
    [date, "old", dial, "new", start] => Reading {
      ..parse_date_and_dial(date, dial),
      new_meter: parse_cubic_meters(start),
    }
    [date, "old", dial, "rollover", digits, "digits", "new", start] => Reading {
      ..parse_date_and_dial(date, dial),
      rollover: parse_digits(digits),
      new_meter: parse_cubic_meters(start),
    }
    else => fail BadLine {
      message: "expected `replaced DATE old NUMBER new NUMBER`, "
        + "with any `rollover N digits` before `new`",
    }
  }
}

fn parse_unread(words: [Str]) -> Content {
  match words {
    [date] => :unread(parse_date(date), none)
    [date, "estimate", water] => :unread(parse_date(date), parse_cubic_meters(water))
    else => fail BadLine { message: "expected `unread DATE` or `unread DATE estimate NUMBER`" }
  }
}

fn parse_date_and_dial(date: Str, dial: Str) -> Reading {
  Reading { date: parse_date(date), dial: parse_cubic_meters(dial) }
}

fn parse_date(word: Str) -> time.Date {
  time.Date.parse(word)
    else fail BadLine { message: "expected a date such as 2026-03-31, but found `{word}`" }
}

fn parse_cubic_meters(word: Str) -> Volume {
  amounts.parse_volume(word) else fail BadLine {
    message: "expected cubic meters with at most three decimal places, but found `{word}`",
  }
}

fn parse_digits(word: Str) -> Digits {
  if word.parse_digits(10) is some(number) and Digits.of(number) is some(digits) { return digits }
  fail BadLine { message: "expected a number of digits from 1 to 15, but found `{word}`" }
}
