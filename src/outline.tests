fn shape(block: Block) -> Text {
  if block.children.is_empty() { return block.name }
  inner = block.children.map(child => shape(child)).join(" ")
  "{block.name}({inner})"
}

fn refusal(text: Str) -> Text {
  _ = parse(text) catch e { return "{e.line}: {e.message}" }
  "accepted"
}

test "indentation makes the tree, with spaces or tabs" {
  step = each(" ", "    ", "\t")
  text = "meter M\n>meter A\n>>apartment 1\n>>meter B\n>>>apartment 2\n>apartment 3"
  expect shape(parse(text.replace(">", step))) == "M(A(1 B(2)) 3)"
}

test "a line belongs to the block that it's indented under, even after a child" {
  root = parse("""
    meter Main
      reading 2026-01-01 1
      apartment 1
        area 40
        reading 2026-01-01 5
      reading 2026-02-01 3
      share by area
      tolerance 5%
    """)
  entries = root.history.points.map(point => point.entry)
  expect entries is [:real(first), :real(second)] and first.dial == 1 and second.dial == 3
  expect root.rule == :by_area and root.tolerance == 5
  expect root.children[0].area == 40 and root.children[0].history.points.size == 1
}

test "there's exactly one main meter" {
  expect refusal(each("", "# nothing\n")) == "1: the outline has no meters"
  expect refusal(each("apartment 1", "share owner")).starts_with("1: the outline has to begin")
  expect refusal(each("meter A\nmeter B", " meter A\nshare owner")).starts_with("2: everything")
}

test "indentation that could mean two things is refused" {
  expect refusal(
    each(
      "meter M\n    meter A\n  meter B",
      "meter M\n  share owner\n    meter B",
      "meter M\n meter A\n\tmeter B",
      "meter M\n\tmeter A\n    meter B",
    )
  ).starts_with("3: the indentation")
}

test "a line that would have no effect is refused" {
  expect refusal("meter M\n area 5") == "2: only an apartment has an area"
  expect refusal("meter M\n share owner\n share equally") == "3: the block already has this setting"
  expect refusal("meter M\n window 0 days\n window 1 day")
    == "3: the block already has this setting"
}

// A line of each kind, and what a message would call it.
const samples = [
  ("meter X", "meters"),
  ("apartment X", "apartments"),
  ("reading 2026-02-01 1", "readings"),
  ("replaced 2026-02-01 old 1 new 0", "replacements"),
  ("unread 2026-02-01 estimate 1", "unread entries"),
  ("share owner", "share"),
  ("tolerance 1%", "tolerance"),
  ("window 1 day", "window"),
  ("area 1", "area"),
]

const in_apartment = "meter M\n apartment A\n  reading 2026-01-01 0\n  "

test "an unknown keyword is told all the known ones" {
  keywords = samples.map(((line, _)) => "{line.cut(' ').0}")
  expect refusal("{in_apartment}x")
    == "4: expected {keywords[..keywords.size - 1].join(", ")} or area, but found `x`"
}

test "an apartment accepts just the lines that its refusal lists" {
  message = "an apartment holds only readings, replacements, unread entries and its area"
  (line, called) = each(samples)
  expect refusal(in_apartment + line)
    == if message.contains(called) { "accepted" } else { "4: {message}" }
}

test "a name can't be used twice" {
  expect refusal("meter M\n apartment Flat 1\n meter A\n  apartment flat  1")
    == "4: line 2 already has the name flat 1"
}

test "an unmarked lower reading is refused at its line" {
  expect refusal("meter M\n reading 2026-01-01 9\n reading 2026-02-01 8")
    .starts_with("3: the reading is lower than the one before, 9.000;")
}

test "a rollover mark that doesn't fit is refused at its line, with the reason" {
  start = "meter M\n reading 2026-01-01 150\n reading 2026-02-01"
  expect refusal("{start} 150 rollover 3 digits")
    == "3: the reading is marked as a rollover, but isn't lower than the one before, 150.000"
  expect refusal("{start} 5 rollover 2 digits")
    == "3: the reading before, 150.000, doesn't fit in so few digits"
}

test "an apartment can't have the name of one of the summary's own rows" {
  name = each("The owner", "the owner", "In all")
  expect refusal("meter M\n apartment {name}")
    == "2: the report uses the name {name} for itself; give the apartment another"
  expect refusal("meter M\n meter {name}\n apartment The owner's flat") == "accepted"
}

test "names that differ only in what can't be seen are the same name" {
  name = each("Flat\u{a0}1", "Flat 1\u{200e}", "Fl\u{ad}at \u{200b} 1")
  expect refusal("meter M\n apartment Flat 1\n apartment {name}")
    == "3: line 2 already has the name {name}"
  expect refusal("meter M\n meter A\u{1}\n meter A\u{2}").starts_with("3: line 2 already has")
}

test "a name has to show" {
  expect refusal("meter M\n apartment {each("\u{a0}", "\u{200e}")}") == "2: the name is missing"
}

test "only a meter with no children can be unread, and never the main one" {
  refused = "the main meter, or a meter with children, can't be `unread`"
  entries = "  reading 2026-01-01 0\n  unread 2026-02-01 estimate 1\n  unread 2026-03-01 estimate 1"
  expect refusal("meter M\n {each("meter", "apartment")} A\n{entries}") == "accepted"
  expect refusal("# note\nmeter M\n{entries}") == "4: {refused}"
  expect refusal("meter M\n meter A\n{entries}\n  meter B") == "4: {refused}"
  expect refusal("meter M\n meter A\n  apartment B\n{entries}") == "5: {refused}"
}

test "a first entry can't be unread" {
  expect refusal("meter M\n meter A\n  unread 2026-01-01 estimate 1")
    == "3: a meter's first entry can't be `unread`"
}

test "a setting in a name is reported ahead of an earlier name that's used twice" {
  repeated = """
    meter Main
      reading 2026-01-01 0
      reading 2026-04-01 90
      apartment Flat 1
        reading 2026-01-01 0
        reading 2026-04-01 30
      apartment flat 1
        reading 2026-01-01 0
        reading 2026-04-01 30

    """
  garden = "  meter Garden window 5 days\n    reading 2026-01-01 0\n    reading 2026-04-01 9\n"
  expect refusal(repeated) == "7: line 4 already has the name flat 1"
  expect refusal(repeated + garden).starts_with("10: the name ends in `window 5 days`")
}

test "a name that's left out is reported ahead of a misplaced line, and an invisible one after it" {
  expect refusal("meter M\n area 5\n meter") == "3: the name is missing"
  expect refusal("meter M\n meter \u{200e}\n area 5") == "3: only an apartment has an area"
}

test "an unread entry becomes a mistake at its meter's first child, and no sooner" {
  start = "meter M\n meter A\n  reading 2026-01-01 0\n  unread 2026-02-01 estimate 1\n"
  expect refusal("{start}  area 5\n  meter B") == "5: only an apartment has an area"
  expect refusal("{start}  meter B\n   area 5").starts_with("4: the main meter, or a meter with")
}
