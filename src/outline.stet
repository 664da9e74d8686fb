// Builds the tree of meters from an outline's indented lines.
import ./amounts { Area, Percent }
import ./mistake { Mistake }
import ./names
import ./readings { History, Window }
import ./syntax { Kind, Line, Rule }

// A meter or an apartment as it was written. A setting that it doesn't give is none.
pub type Block {
  pub readonly line: Int,
  pub readonly kind: Kind,
  pub readonly name: Text,
  pub readonly history: History,
  pub readonly rule: Rule? = none,
  pub readonly tolerance: Percent? = none,
  pub readonly window: Window? = none,
  pub readonly area: Area? = none,
  pub readonly children: List<Block> = [],
}
  claim if @kind == :apartment { @children.is_empty() }
  claim @children.is_empty() or @history.is_always_read()

// Returns the main meter's block.
pub fn parse(text: Str) -> Block {
  claim if succeeds { result.history.is_always_read() }

  lines = syntax.parse_lines(text)
  first = lines.first() else fail Mistake { line: 1, message: "the outline has no meters" }
  :heading(:meter, name) = first.content
    else fail mistake_at(first, "the outline has to begin with the main meter, as in `meter Main`")

  var next = 1
  root = parse_block(first, :meter, name, lines, edit next)
  if lines.get(next) is some(extra) {
    fail mistake_at(extra, "everything has to be indented under the one main meter")
  }

  check_names(lines)
  root
}

fn mistake_at(line: Line, message: Str) -> Mistake { Mistake { line: line.number, message } }

// Reads the lines that are indented under a heading, and leaves `next` just past them.
fn parse_block(heading: Line, kind: Kind, name: Str, lines: [Line], edit next: Int) -> Block {
  claim if succeeds and old next == 1 { result.history.is_always_read() }

  var block = Block { line: heading.number, kind, name, history: History() }
  body_start = next
  is_main = body_start == 1      // The main meter's heading is the first line.
  var first_unread: Int? = none  // Its line is refused if a child turns up later.
  while lines.get(next) is some(line) and line.indent.size > heading.indent.size {
    invariant if first_unread is none {
      block.history.is_always_read()
    } else {
      not is_main and block.children.is_empty()
    }

    if line.indent != lines[body_start].indent or not line.indent.starts_with(heading.indent) {
      fail mistake_at(line, "the indentation doesn't line up with the lines above")
    }

    if not belongs_in(kind, line.content) { fail mistake_at(line, misplaced_message(kind)) }
    next += 1
    match line.content {
      :heading(child_kind, child_name) => {
        if first_unread is some(number) { fail has_to_be_read(number) }
        block.children.push(parse_block(line, child_kind, child_name, lines, edit next))
      }
      :reading(reading) => block.history.add(reading) catch e { fail mistake_at(line, e.message()) }
      :unread(date, estimate) => {
        if is_main or not block.children.is_empty() { fail has_to_be_read(line.number) }
        block.history.add_unread(date, estimate) catch e { fail mistake_at(line, e.message()) }
        first_unread = first_unread else line.number
      }
      :share(rule) => set_once(edit block.rule, rule, line)
      :tolerance(percent) => set_once(edit block.tolerance, percent, line)
      :window(days) => set_once(edit block.window, days, line)
      :area(area) => set_once(edit block.area, area, line)
    }
  }

  block
}

fn has_to_be_read(line: Int) -> Mistake {
  Mistake { line, message: "the main meter, or a meter with children, can't be `unread`" }
}

fn belongs_in(kind: Kind, content: syntax.Content) -> Bool {
  match content {
    :reading(_) | :unread(_, _) => true
    :area(_) => kind == :apartment
    :heading(_, _) | :share(_) | :tolerance(_) | :window(_) => kind == :meter
  }
}

table misplaced_message(kind: Kind) -> Str {
  :meter     => "only an apartment has an area"
  :apartment => "an apartment holds only readings, replacements, unread entries and its area"
}

fn set_once<T>(edit setting: T?, take value: T, line: Line) {
  if setting is not none { fail mistake_at(line, "the block already has this setting") }
  setting = value
}

// The report refers to meters and payers by name alone, so no two may read the same.
fn check_names(lines: [Line]) {
  reserved = [names.key(names.owner), names.key(names.everyone)]
  var first_lines = Map<Text, Int>()
  for line in lines {
    :heading(kind, name) = line.content else continue
    key = names.key(name)
    if key.is_empty() { fail mistake_at(line, "the name is missing") }
    if kind == :apartment and reserved.has(key) {
      fail mistake_at(
        line,
        "the report uses the name {name} for itself; give the apartment another",
      )
    }

    first = first_lines.get_or_insert(key, line.number)
    if first != line.number {
      fail mistake_at(line, "line {first} already has the name {name}")
    }
  }
}
