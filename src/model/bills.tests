// What a building's summary and statements should say, of the water and of an invoice.
import ./buildings { Building, Sharing }
import ./one_meter { cubic }

// Rounds each part down, and gives the liters that are left to the largest remainders.
fn apportion(liters: Int, weights: [Int]) -> List<Int> {
  whole = weights.sum()
  var parts = weights.map(weight => liters * weight / whole)
  order =
    List.filled_by(weights.size, at => Int(at)).sorted_by(at => -(liters * weights[at] % whole))
  for at in order[..liters - parts.sum()] { parts[at] += 1 }
  parts
}

// How much of each meter's unaccounted water is billed.
fn billed_water(building: Building) -> List<Int> {
  var billed = List.filled(building.meters.size, 0)
  for leaves in [true, false] {
    room = building.meters[0].measured - billed.sum()
    found = building.positions().map(at => {
      if building.is_leaf(at) == leaves { building.unaccounted(at) } else { 0 }
    })

    for at, part in if found.sum() > room { apportion(room, found) } else { copy found } {
      billed[at] += part
    }
  }

  billed
}

fn rule_for(building: Building, source: Int) -> Sharing {
  building.path(source).filter_map(at => building.meters[at].plan.sharing).first()
    else Sharing.owner
}

// The apartments that the meter at `source` serves.
fn served_by(building: Building, source: Int) -> List<Int> {
  flats = building.flats()
  top = building.path(source)
      .first_where(above => flats.any(flat => building.path(flat).has(above)))
    else 0
  flats.filter(flat => building.path(flat).has(top))
}

// Each meter's weight in sharing the water of the one at `source`.
fn weights_for(building: Building, source: Int) -> List<Int> {
  if building.meters[source].is_flat {
    return building.positions().map(at => if at == source { 1 } else { 0 })
  }

  served = served_by(building, source)
  building.positions().map(at => {
    if not served.has(at) { return 0 }
    match rule_for(building, source) {
      :equally => 1
      :use => building.meters[at].measured
      :area => building.meters[at].plan.area
      :owner => 0
    }
  })
}

// These are in the order of the summary's columns, and of a statement's lines.
type Column = own_use | common_use | unexplained

fn column_for(building: Building, source: Int) -> Column {
  if building.meters[source].is_flat { return :own_use }
  if building.is_leaf(source) { :common_use } else { :unexplained }
}

// A row of the summary, with the liters in each Column.
data Row { name: Text, liters: [Int; 3] = [0; 3] }

fn Row.add(edit self, column: Column, liters: Int) { @liters[Int(column)] += liters }

// Each apartment's row, then the owner's, and then everyone's.
fn summary_rows(building: Building) -> List<Row> {
  var meters = building.positions().map(at => Row { name: "m{at}" })
  var owner = Row { name: "The owner" }, everyone = Row { name: "In all" }
  for source, liters in billed_water(building) {
    column = column_for(building, source)
    everyone.add(column, liters)
    weights = weights_for(building, source)
    if weights.sum() == 0 {
      owner.add(column, liters)
    } else {
      for at, part in apportion(liters, weights) { meters[at].add(column, part) }
    }
  }

  building.flats().map(at => meters[at]) + [owner, everyone]
}

pub fn summary(building: Building) -> List<Text> {
  summary_rows(building).map(row => {
    columns = row.liters.map(liters => cubic(liters)).join(" ")
    "{row.name} {columns} {cubic(row.liters.sum())}"
  })
}

// Why a meter's water is on a statement, where the owner's is the one with no `payer`.
fn reason(building: Building, source: Int, payer: Int?) -> Text {
  match rule_for(building, source) {
    :owner => "left to the owner"
    _ if served_by(building, source).is_empty() => "with no apartment to share it"
    _ if payer is none => "with no use in its apartments to share it by"
    :equally => "shared equally"
    :use => "shared by use"
    :area => "shared by area"
  }
}

// The rows of a statement that come after its entries and what they carry.
pub fn statement(building: Building, payer: Int?) -> List<Text> {
  billed = billed_water(building)
  var lines = List<Text>(), total = 0, is_cut = false
  for source in building.positions().sorted_by(at => Int(column_for(building, at))) {
    found = building.unaccounted(source)
    if found == 0 and not building.meters[source].is_flat { continue }
    weights = weights_for(building, source)
    share = match payer {
      none if weights.sum() == 0 => billed[source]
      some(flat) if weights.sum() > 0 and served_by(building, source).has(flat) =>
        apportion(billed[source], weights)[flat]
      else => continue
    }

    cut = if billed[source] < found { " cut to {cubic(billed[source])}" } else { "" }
    estimated = if building.is_estimated(source) { ", estimated" } else { "" }
    below = if building.has_estimates_below(source) { ", estimates below" } else { "" }
    what = match column_for(building, source) {
      :own_use => if cut == "" { "Own use" } else { "Own use: {cubic(found)}{cut}" }
      :common_use =>
        "Common use at m{source}: {cubic(found)}{cut}{estimated}, {reason(building, source, payer)}"
      :unexplained =>
        "Unexplained at m{source}: {cubic(found)}{cut}{below}, {reason(building, source, payer)}"
    }

    lines.push("{what} {cubic(share)}")
    total += share
    if cut != "" { is_cut = true }
  }

  lines.push("Total {cubic(total)}")
  if is_cut {
    lines.push("Amounts were cut because the main meter measured less than its children.")
  }

  lines
}

pub fn money(cents: Int) -> Text { "{cents / 100}.{(cents % 100).zero_pad(2)}" }

// Each apartment's share of an invoice, and then the owner's.
pub fn costs(building: Building, cents: Int) -> List<Int> {
  whole = building.meters[0].measured
  if whole == 0 { return List.filled(building.flats().size, 0) + [cents] }
  exact = summary_rows(building)[..building.flats().size].map(row => i128(cents) * row.liters.sum())
  var shares = exact.map(part => Int((2 * part + whole) / (2 * whole)))

  // Until the owner's share isn't negative, the one that's furthest above its part loses a cent.
  while shares.sum() > cents {
    at = List
        .filled_by(shares.size, at => Int(at))
        .max_by(at => (i128(shares[at]) * whole - exact[at], at))
      else panic("someone has a share")
    shares[at] -= 1
  }

  shares + [cents - shares.sum()]
}
