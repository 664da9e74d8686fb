// The names that a reader of the report has to be able to tell apart.
import unicode

// The summary has a row for each of these, below the apartments' rows.
pub const owner = "The owner"
pub const everyone = "In all"

// Two names have the same key if they differ only in case, in spacing or in what can't be seen.
// The key is empty if nothing shows.
pub fn key(name: Str) -> Text {
  // A table drops some characters and replaces others, so this starts from what it would print.
  printed = unicode.format_table([[name]], [])
  var visible = ""
  for character in printed.chars {
    if not unicode.is_default_ignorable(character) { visible.push_char(character) }
  }

  unicode.name_key(unicode.words(visible).join(" "))
}
