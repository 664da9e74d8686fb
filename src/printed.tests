// Helps a test read a report back from its text.

// The lines, with one space between their words.
pub fn unpadded(text: Str) -> List<Text> { text.lines().map(line => line.words().list().join(" ")) }

// The rows of one of the report's tables, without its heading or its padding.
pub fn rows(section: Str) -> List<Text> { copy unpadded(section)[1..] }

// The number that ends a line, in liters or cents.
pub fn last_figure(line: Str) -> Int {
  figure = line.words().last() else panic("the line has words")
  figure.replace(".", "").parse_digits(10) else panic("a share has no sign")
}
