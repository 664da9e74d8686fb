// The rules for a meter's or an apartment's name. `parse` checks a name as its line is read, and a
// Register compares the names once the rest of the outline has been accepted.
import unicode
import ./mistake { BadLine }
import ./settings

// The summary has a row for each of these, below the apartments' rows.
pub const owner = "The owner"
pub const everyone = "In all"

// Reads the words after a heading's keyword, which mustn't swallow a remark or a setting.
pub fn parse(words: [Str]) -> Text {
  if words.is_empty() { fail missing() }
  name = words.join(" ")
  if has_stray_hash(name) {
    fail BadLine {
      message: "a # in a name needs a digit right after it, as in `Flat #4`; remove it, "
        + "or begin a comment by putting an ordinary space on each side of it",
    }
  }

  if setting_at_end(name) is some(setting) {
    fail BadLine {
      message: "the name ends in `{setting}`, which sets nothing here; "
        + "put that on a line of its own under a meter, or change the name",
    }
  }

  name
}

fn has_stray_hash(name: Str) -> Bool {
  for at, byte in name.bytes {
    if byte == '#' and name.get(at + 1) is not some('0'..='9') { return true }
  }

  false
}

// A no-break space separates words here too, since the name reads the same with one.
fn setting_at_end(name: Str) -> Text? {
  words = unicode.words(name)
  for size in settings.word_counts {
    ending = words.last_items(size)
    if settings.is_valid(ending) { return ending.join(" ") }
  }

  none
}

fn missing() -> BadLine { BadLine { message: "the name is missing" } }

// The report refers to meters and payers by name alone, so no two may read the same.
pub type Register { reserved: [Text; 2], first_lines: Map<Text, Int> }

pub fn Register.new() -> Register {
  Register { reserved: [key_of(owner), key_of(everyone)], first_lines: Map() }
}

pub fn Register.add(edit self, name: Str, line: Int, is_apartment: Bool) {
  key = key_of(name)
  if key.is_empty() { fail missing() }
  if is_apartment and @reserved.has(key) {
    fail BadLine {
      message: "the report uses the name {name} for itself; give the apartment another",
    }
  }

  first = @first_lines.get_or_insert(key, line)
  if first != line {
    fail BadLine { message: "line {first} already has the name {name}" }
  }
}

// Two names have the same key if they differ only in case, in spacing or in what can't be seen.
// The key is empty if nothing shows.
fn key_of(name: Str) -> Text {
  // A table drops some characters and replaces others, so this starts from what it would print.
  printed = unicode.format_table([[name]], [])
  var visible = ""
  for character in printed.chars {
    if not unicode.is_default_ignorable(character) { visible.push_char(character) }
  }

  unicode.name_key(unicode.words(visible).join(" "))
}
