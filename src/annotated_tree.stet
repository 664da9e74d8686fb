// Draws the tree of meters, with each one's balance and any flag beside it.
import unicode
import ./amounts { Hundredths, Volume }
import ./balance { Node }
import ./readings { Period }

pub fn draw(root: Node) -> Text {
  var rows: List<List<Text>> = [["Meter", "Measured", "Children", "Unexplained"]]
  period = root.basis.days  // The main meter is always read on the exact days.
  add_rows(edit rows, root, period, "", "")
  unicode.format_table(rows, [:left, :right, :right, :right])
}

// `branch` goes before the node's own name, and `trunk` before the branches of its children.
fn add_rows(edit rows: List<List<Text>>, node: Node, period: Period, branch: Str, trunk: Str) {
  var row: List<Text> = ["{branch}{node.name}", "{node.measured}"]
  if not node.children.is_empty() { row.append(["{node.below}", "{node.unaccounted()}"]) }

  notes = notes_on(node, period)
  if not notes.is_empty() {
    if node.children.is_empty() { row.append(["", ""]) }
    row.push(notes.join(", "))
  }

  rows.push(row)
  for index, child in node.children {
    if index + 1 < node.children.size {
      add_rows(edit rows, child, period, "{trunk}├─ ", "{trunk}│  ")
    } else {
      add_rows(edit rows, child, period, "{trunk}└─ ", "{trunk}   ")
    }
  }
}

fn notes_on(node: Node, period: Period) -> List<Text> {
  var notes = List<Text>()
  if node.kind == :meter and node.children.is_empty() { notes.push("common use") }
  flag = node.flag()
  match flag {
    some(:less_than_children(water)) => notes.push("!! measured {water} less than its children")
    some(:suspicious_loss(water)) => notes.push(loss_note(node, water))
    none => {}
  }

  days = node.basis.days
  if days != period { notes.push("{days.from} to {days.to}") }
  if node.basis.is_estimated { notes.push("estimated") }
  if flag is not none and node.has_estimates_below { notes.push("estimates below") }
  notes
}

fn loss_note(node: Node, loss: Volume) -> Text {
  // This rounds up, so that a loss just over the tolerance doesn't print as equal to it.
  hundredths = loss.units.mul_div(10_000, node.measured.units, :ceiling)
    else panic("a loss is part of what its meter measured")
  lost = percent(Hundredths.units(hundredths))
  "!! suspicious loss: {lost}, tolerance {percent(node.policy.tolerance)}"
}

fn percent(value: Hundredths) -> Text { "{value.text().without_trailing_zeros()}%" }
