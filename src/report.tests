// Compares the printed report with a plain model, which is written from README.md and calls none of
// the program's code. The model is a flat list of meters, and counts in whole liters.

type Sharing = equally | use | area | owner
type Change = Int where -30 <= it <= 3000
type Small = Int where 1 <= it <= 100

data Plan {
  climb: Bool?,  // Go under the meter before (none), its parent (false) or the main meter (true).
  is_apartment: Bool,
  change: Change,                // how much more it measured than its children
  is_stuck: (Bool, Bool, Bool),  // If all are true, it measured nothing.
  sharing: Sharing?,
  tolerance: Small?,
  area: Small,
}

data Meter { plan: Plan, parent: Int?, is_flat: Bool, measured: Int = 0 }
type Model { meters: List<Meter> }

fn Model.of(first: Plan, others: [Plan]) -> Model {
  var meters: List<Meter> = [Meter { plan: first, parent: none, is_flat: false }]
  for plan in others {
    last = meters.size - 1
    parent = if plan.climb == true {
      0
    } else if plan.climb == false or meters[last].is_flat {
      meters[last].parent else 0
    } else {
      last
    }

    meters.push(Meter { plan, parent, is_flat: plan.is_apartment })
  }

  for at in reverse 0..meters.size {
    plan = meters[at].plan
    below = meters.filter(meter => meter.parent == at).sum(meter => meter.measured)
    if plan.is_stuck != (true, true, true) { meters[at].measured = max(below + plan.change, 0) }
  }

  Model { meters }
}

// The meter and then each one above it.
fn Model.path(self, at: Int) -> List<Int> {
  var path: List<Int> = [at]
  while @meters[path[path.size - 1]].parent is some(parent) { path.push(parent) }
  path
}

fn Model.positions(self) -> List<Int> { List.filled_by(@meters.size, at => Int(at)) }

fn Model.is_leaf(self, at: Int) -> Bool { not @meters.any(meter => meter.parent == at) }

fn Model.below(self, at: Int) -> Int {
  @positions()
    .filter(child => @meters[child].parent == at)
    .sum(child => max(@meters[child].measured, @below(child)))
}

fn cubic(liters: Int) -> Text { "{liters / 1000}.{(liters % 1000).zero_pad(3)}" }

fn Model.outline(self) -> Text {
  var text = ""
  for at, meter in @meters {
    indent = "  ".repeat(@path(at).size - 1)
    var lines: List<Text> = [
      "reading 2026-01-01 7",
      "reading 2026-02-01 {cubic(7000 + meter.measured)}",
    ]
    if meter.is_flat {
      text.add("{indent}apartment m{at}\n")
      lines.push("area {meter.plan.area}")
    } else {
      text.add("{indent}meter m{at}\n")
      if meter.plan.tolerance is some(percent) { lines.push("tolerance {percent}%") }
      match meter.plan.sharing {
        some(:equally) => lines.push("share equally")
        some(:use) => lines.push("share by use")
        some(:area) => lines.push("share by area")
        some(:owner) => lines.push("share owner")
        none => {}
      }
    }

    for line in lines { text.add("{indent}  {line}\n") }
  }

  text
}

// Rounds each part down, and gives the liters that are left to the largest remainders.
fn apportion(liters: Int, weights: [Int]) -> List<Int> {
  whole = weights.sum()
  var parts = weights.map(weight => liters * weight / whole)
  order =
    List.filled_by(weights.size, at => Int(at)).sorted_by(at => -(liters * weights[at] % whole))
  for at in order[..liters - parts.sum()] { parts[at] += 1 }
  parts
}

// How much of each meter's unaccounted water is billed.
fn Model.billed(self) -> List<Int> {
  var billed = List.filled(@meters.size, 0)
  for leaves in [true, false] {
    room = @meters[0].measured - billed.sum()
    found = @positions().map(at => {
      if @is_leaf(at) == leaves { max(@meters[at].measured - @below(at), 0) } else { 0 }
    })

    for at, part in if found.sum() > room { apportion(room, found) } else { copy found } {
      billed[at] += part
    }
  }

  billed
}

// Each meter's weight in sharing the water of the one at `source`.
fn Model.weights(self, source: Int) -> List<Int> {
  if @meters[source].is_flat {
    return @positions().map(at => if at == source { 1 } else { 0 })
  }

  sharing = @path(source).filter_map(at => @meters[at].plan.sharing).first() else Sharing.owner
  flats = @positions().filter(at => @meters[at].is_flat)
  top = @path(source).first_where(above => flats.any(flat => @path(flat).has(above))) else 0
  @positions().map(at => {
    if not flats.has(at) or not @path(at).has(top) { return 0 }
    match sharing {
      :equally => 1
      :use => @meters[at].measured
      :area => @meters[at].plan.area
      :owner => 0
    }
  })
}

fn summary_row(name: Str, liters: [Int]) -> Text {
  "{name} {cubic(liters[0])} {cubic(liters[1])} {cubic(liters[2])} {cubic(liters.sum())}"
}

fn Model.summary(self) -> List<Text> {
  var flats = List.filled(@meters.size, [0; 3]), owner = [0; 3], everyone = [0; 3]
  for source, liters in @billed() {
    column = if @meters[source].is_flat { 0 } else if @is_leaf(source) { 1 } else { 2 }
    everyone[column] += liters
    weights = @weights(source)
    if weights.sum() == 0 {
      owner[column] += liters
    } else {
      for at, part in apportion(liters, weights) { flats[at][column] += part }
    }
  }

  @positions().filter(at => @meters[at].is_flat).map(at => summary_row("m{at}", flats[at]))
    + [summary_row("The owner", owner), summary_row("In all", everyone)]
}

// The rows of one of the report's tables, without its heading or its padding.
fn rows(section: Str) -> List<Text> {
  section.lines()[1..].map(line => line.words().list().join(" "))
}

test "the printed shares and flags match the model" (first: Plan, others: List<Plan>) {
  model = Model.of(first, others)
  sections = write(model.outline()).split_text("\n\n").list()
  expect rows(sections[2]) == model.summary()

  for at, row in rows(sections[1]) {
    measured = model.meters[at].measured
    loss = measured - model.below(at)
    tolerance =
      model.path(at).filter_map(above => model.meters[above].plan.tolerance).first() else 10
    expect row.contains("m{at} {cubic(measured)}")
    expect row.contains("!! measured") == (loss < 0)
    expect row.contains("!! suspicious")
      == (not model.is_leaf(at) and loss * 100 > tolerance * measured)
  }
}

fn last_figure(line: Str) -> Int {
  figure = line.words().last() else panic("the line has words")
  figure.replace(".", "").parse_digits(10) else panic("a share has no sign")
}

test "each statement's lines add up, and the statements add up to the main meter" (
  first: Plan,
  others: List<Plan>,
) {
  model = Model.of(first, others)
  var billed = 0
  for page in write(model.outline()).split_text("\n\n").list()[3..] {
    lines = rows(page)
    total = last_figure(lines.first_where(line => line.starts_with("Total")) else panic("no total"))
    charges =
      lines.filter(line => ["Own", "Common", "Unexplained"].any(word => line.starts_with(word)))
    expect charges.sum(line => last_figure(line)) == total
    billed += total
  }

  expect billed == model.meters[0].measured
}
