import ./mistake { Mistake }
import ./report
import ./sketch

type Spelling = as_it_is | capitals | wide_gaps | no_break_spaces | direction_mark | zero_width_gaps
type Picks = List<(u8, Spelling)> where it.size <= 4

fn Spelling.of_name(self, name: Str) -> Text {
  match self {
    :as_it_is => name
    :capitals => unicode.upper(name)
    :wide_gaps => name.replace(" ", " \t\u{3000}")
    :no_break_spaces => name.replace(" ", "\u{a0}")
    :direction_mark => "\u{200f}{name}"
    :zero_width_gaps => name.replace(" ", " \u{200b} ")
  }
}

// The name on each row of the summary, for a building with these apartments.
fn summary_names(apartments: [Text]) -> List<Text> {
  lines = apartments.map(name => "\n  apartment {name} = 1").join("")
  summary = report.write(sketch.expand("meter Main = 9{lines}")).split_text("\n\n").list()[2]
  summary.lines()[1..].map(row => {
    words = row.words().list()
    words[..words.size - 4].join(" ")
  })
}

// The summary's own names come from the report, so a row that's added later is tried too.
test "a building is billed exactly when a reader could tell its payers apart" (picks: Picks) {
  var taken = summary_names([])
  choices = taken + ["Flat 1", "Flat 11", "Flat 1 1", "Café 1", "Cafe 1", "The owner 1"]
  var apartments = List<Text>()
  for (pick, spelling) in picks {
    name = choices[Int(pick) % choices.size]
    apartments.push(spelling.of_name(name))
    if taken.has(name) {
      line = 3 * apartments.size + 1
      expect summary_names(apartments) fails Mistake { line: blamed, .. } and blamed == line
      return
    }

    taken.push(name)
    expect summary_names(apartments).size == taken.size
  }
}
