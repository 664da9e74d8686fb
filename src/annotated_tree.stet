// Draws the tree of meters, with each one's balance and any flag beside it.
import unicode
import ./amounts { Hundredths, Volume }
import ./balance { Node }

pub fn draw(root: Node) -> Text {
  var rows: List<List<Text>> = [["Meter", "Measured", "Children", "Unexplained"]]
  add_rows(edit rows, root, "", "")
  unicode.format_table(rows, [:left, :right, :right, :right])
}

// `branch` goes before the node's own name, and `trunk` before the branches of its children.
fn add_rows(edit rows: List<List<Text>>, node: Node, branch: Str, trunk: Str) {
  var row: List<Text> = ["{branch}{node.name}", "{node.measured}"]
  if not node.children.is_empty() {
    row.append(["{node.below}", "{node.unaccounted()}"])
  } else if node.kind == :meter {
    row.append(["", "", "common use"])
  }

  match node.flag() {
    some(:less_than_children(water)) => row.push("!! measured {water} less than its children")
    some(:suspicious_loss(water)) => row.push(loss_note(node, water))
    none => {}
  }

  rows.push(row)
  for index, child in node.children {
    if index + 1 < node.children.size {
      add_rows(edit rows, child, "{trunk}├─ ", "{trunk}│  ")
    } else {
      add_rows(edit rows, child, "{trunk}└─ ", "{trunk}   ")
    }
  }
}

fn loss_note(node: Node, loss: Volume) -> Text {
  // This rounds up, so that a loss just over the tolerance doesn't print as equal to it.
  hundredths = loss.units.mul_div(10_000, node.measured.units, :ceiling)
    else panic("a loss is part of what its meter measured")
  lost = percent(Hundredths.units(hundredths))
  "!! suspicious loss: {lost}, tolerance {percent(node.policy.tolerance)}"
}

fn percent(value: Hundredths) -> Text { "{value.text().without_trailing_zeros()}%" }
