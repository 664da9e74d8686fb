// Builds the tree of meters from an outline's indented lines.
import time
import ./amounts { Area, Percent, Volume }
import ./mistake { Mistake }
import ./names
import ./readings { History, Window }
import ./settings { Rule }
import ./syntax { Kind, Line }

// A meter or an apartment as it was written. A setting that it doesn't give is none.
pub type Block {
  pub readonly line: Int,
  pub readonly kind: Kind,
  pub readonly name: Text,
  pub readonly is_main: Bool = false,
  pub readonly history: History,
  pub readonly rule: Rule? = none,
  pub readonly tolerance: Percent? = none,
  pub readonly window: Window? = none,
  pub readonly area: Area? = none,
  pub readonly children: List<Block> = [],
  first_unread_line: Int? = none,
}
  claim if @kind == :apartment { @children.is_empty() }
  claim every child in @children { not child.is_main }
  claim if @is_main or not @children.is_empty() { @history.is_always_read() }
  claim if @first_unread_line is none { @history.is_always_read() }

// Returns the main meter's block.
pub fn parse(text: Str) -> Block {
  claim if succeeds { result.is_main and result.history.is_always_read() }

  lines = syntax.parse_lines(text)
  first = lines.first() else fail Mistake { line: 1, message: "the outline has no meters" }
  :heading(:meter, name) = first.content
    else fail mistake_at(first, "the outline has to begin with the main meter, as in `meter Main`")

  var root = Block { line: first.number, kind: :meter, name, is_main: true, history: History() }
  var next = 1
  root.read_body(first, lines, edit next)
  if lines.get(next) is some(extra) {
    fail mistake_at(extra, "everything has to be indented under the one main meter")
  }

  check_names(lines)
  root
}

fn mistake_at(line: Line, message: Str) -> Mistake { Mistake { line: line.number, message } }

// Reads the lines that are indented under the block's heading, and leaves `next` just past them.
fn Block.read_body(edit self, heading: Line, lines: [Line], edit next: Int) {
  claim @is_main == old @is_main

  body_start = next
  while lines.get(next) is some(line) and line.indent.size > heading.indent.size {
    if line.indent != lines[body_start].indent or not line.indent.starts_with(heading.indent) {
      fail mistake_at(line, "the indentation doesn't line up with the lines above")
    }

    if not belongs_in(@kind, line.content) { fail mistake_at(line, misplaced_message(@kind)) }
    next += 1
    match line.content {
      :heading(kind, name) => {
        @check_may_have_children()
        var child = Block { line: line.number, kind, name, history: History() }
        child.read_body(line, lines, edit next)
        @children.push(child)
      }
      :reading(reading) => @history.add(reading) catch e { fail mistake_at(line, e.message()) }
      :unread(date, estimate) => @add_unread(line, date, estimate)
      :setting(:share(rule)) => set_once(edit @rule, rule, line)
      :setting(:tolerance(percent)) => set_once(edit @tolerance, percent, line)
      :setting(:window(days)) => set_once(edit @window, days, line)
      :area(area) => set_once(edit @area, area, line)
    }
  }
}

// Only an apartment or a common meter may be unread.
fn Block.add_unread(edit self, line: Line, date: time.Date, estimate: Volume?) {
  if @is_main or not @children.is_empty() { fail has_to_be_read(line.number) }
  @first_unread_line = @first_unread_line else line.number
  @history.add_unread(date, estimate) catch e { fail mistake_at(line, e.message()) }
}

// A meter passes for a common one until its first child turns up, so an unread entry may have been
// accepted too soon.
fn Block.check_may_have_children(self) {
  if @first_unread_line is some(line) { fail has_to_be_read(line) }
}

fn has_to_be_read(line: Int) -> Mistake {
  Mistake { line, message: "the main meter, or a meter with children, can't be `unread`" }
}

fn belongs_in(kind: Kind, content: syntax.Content) -> Bool {
  match content {
    :reading(_) | :unread(_, _) => true
    :area(_) => kind == :apartment
    :heading(_, _) | :setting(_) => kind == :meter
  }
}

table misplaced_message(kind: Kind) -> Str {
  :meter     => "only an apartment has an area"
  :apartment => "an apartment holds only readings, replacements, unread entries and its area"
}

fn set_once<T>(edit setting: T?, take value: T, line: Line) {
  if setting is not none { fail mistake_at(line, "the block already has this setting") }
  setting = value
}

fn check_names(lines: [Line]) {
  var register = names.Register()
  for line in lines {
    :heading(kind, name) = line.content else continue
    register.add(name, line.number, is_apartment: kind == :apartment) catch e {
      fail mistake_at(line, e.message)
    }
  }
}
