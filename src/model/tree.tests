// What the report's tree should say of each of a building's meters.
import ./buildings { Building, two_places }
import ./one_meter { cubic }

// A meter's row in the tree, without its branches.
pub fn row(building: Building, at: Int) -> Text {
  meter = building.meters[at]
  var figures = "m{at} {cubic(meter.measured)}", notes = copy meter.account.notes
  if not building.is_leaf(at) {
    figures.add(" {cubic(building.below(at))} {cubic(building.unaccounted(at))}")
  } else if not meter.is_flat {
    notes.insert(0, "common use")
  }

  if flag(building, at) is some(warning) {
    notes.insert(0, warning)
    if building.has_estimates_below(at) { notes.push("estimates below") }
  }

  if notes.is_empty() { figures } else { "{figures} {notes.join(", ")}" }
}

fn flag(building: Building, at: Int) -> Text? {
  if building.is_leaf(at) { return none }
  measured = building.meters[at].measured
  loss = measured - building.below(at)
  if loss < 0 { return "!! measured {cubic(-loss)} less than its children" }

  tolerance =
    building.path(at).filter_map(above => building.meters[above].plan.tolerance).first() else 1000
  if loss * 10_000 <= tolerance * measured { return none }
  lost = (loss * 10_000).ceil_div(measured)
  "!! suspicious loss: {two_places(lost)}%, tolerance {two_places(tolerance)}%"
}

// The lines that join a meter to those above it.
pub fn branches(building: Building, at: Int) -> Text {
  var drawn = ""
  for step in building.path(at).reversed()[1..] {
    is_last =
      not building.meters[step + 1..].any(later => later.parent == building.meters[step].parent)
    drawn.add(match (step == at, is_last) {
      (true, false) => "├─ "
      (true, true) => "└─ "
      (false, false) => "│  "
      (false, true) => "   "
    })
  }

  drawn
}
