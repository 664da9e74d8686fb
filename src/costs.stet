// Splits the utility's invoice in proportion to the water on each statement.
import ./amounts { Hundredths, Money, Volume }
import ./billing { Bill, Totals }

pub type Costs {
  pub readonly invoice: Money,
  pub readonly apartments: List<Money>,  // in the order of the bill's statements
  pub readonly owner: Money,
}
  claim @apartments.sum(share => share.units) + @owner.units == @invoice.units

// What one statement says of the invoice.
pub data Cost { invoice: Money, share: Money }

// However the others round, I pay less than a cent from my exact part, and nothing for no water.
pub spec fn Cost.is_fair(self, liters: Int, all_liters: Int) -> Bool {
  if liters == 0 { return @share == 0 }
  amounts.is_in_proportion(@share.units, @invoice.units, liters, all_liters)
}

pub fn Costs.of_apartment(self, at: Int) -> Cost {
  Cost { invoice: @invoice, share: @apartments[at] }
}

pub fn Costs.of_owner(self) -> Cost { Cost { invoice: @invoice, share: @owner } }

// The invoice times `liters` / `all_liters`, to the nearest cent, where half a cent rounds up.
spec fn nearest_cents(invoice: Money, liters: Int, all_liters: Int) -> Int {
  if all_liters <= 0 { 0 } else { (2 * invoice.units * liters + all_liters) / (2 * all_liters) }
}

// Each apartment pays its part to the nearest cent, and the owner pays the rest.
//
// Rounding up can ask for more cents than the invoice has, which would leave the owner a negative
// share. So the cents are handed out while they last, to the largest remainders first.
pub fn split(invoice: Money, bill: Bill) -> Costs {
  spec all_liters = bill.main_use.units
  spec rounded =
    bill.statements.map(statement => nearest_cents(invoice, statement.liters(), all_liters))
  claim result.invoice == invoice and result.apartments.size == bill.statements.size
  claim if rounded.sum() <= invoice.units {
    every at, share in result.apartments { share.units == rounded[at] }
  } else {
    result.owner == 0 and every at, share in result.apartments { share.units <= rounded[at] }
  }

  claim if all_liters == 0 { result.owner == invoice }

  claim every at, share in result.apartments {
    Cost { invoice, share }.is_fair(bill.statements[at].liters(), all_liters)
  }

  parts = bill.statements.map(
    statement => Part.of(invoice, Totals.of(statement.charges).all(), bill.main_use)
  )
  var apartments: List<Money> = parts.map(part => part.rounded_down)
  var owner: Money = invoice - apartments.sum(share => Hundredths(share))
  order = List.filled_by(parts.size, at => Int(at)).sorted_by(at => -parts[at].remainder)
  prove every at, part in parts {
    part.nearest.units == rounded[at] and part.rounded_down <= part.nearest
  }

  for done, at in order {
    invariant every other, share in apartments { share <= parts[other].nearest }
    invariant every other in order[..done] { apartments[other] == parts[other].nearest }

    if owner == 0 { break }
    owner -= parts[at].nearest - apartments[at]
    apartments[at] = parts[at].nearest
  }

  prove if owner > 0 {
    every at in 0..parts.size { apartments[at].units == rounded[at] }
  } by {
    prove every at in 0..parts.size { order.has(at) }
  }

  proof short_of_total(apartments, rounded)
  Costs { invoice, apartments, owner }
}

// If no share is above its limit, they reach the limits' total only when each is at its own.
proof fn short_of_total(shares: [Money], limits: [Int]) {
  require shares.size == limits.size, every at, share in shares { share.units <= limits[at] }
  claim shares.sum(share => share.units) <= limits.sum()
  claim (shares.sum(share => share.units) == limits.sum())
    == every at, share in shares { share.units == limits[at] }

  if shares.size > 0 {
    short_of_total(shares[..shares.size - 1], limits[..limits.size - 1])
  }
}

// An apartment's exact part of the invoice is `rounded_down`, and `remainder` / the main meter's
// liters of one more cent.
data Part { rounded_down: Money, nearest: Money, remainder: Int }

fn Part.of(invoice: Money, water: Volume, main_use: Volume) -> Part {
  claim result.nearest.units == nearest_cents(invoice, water.units, main_use.units)

  if main_use == 0 { return Part { rounded_down: 0, nearest: 0, remainder: 0 } }
  Part {
    rounded_down: Hundredths(invoice).mul_div(water.units, main_use.units, :floor)
      else panic("a part is at most the whole"),
    nearest: Hundredths(invoice).mul_div(water.units, main_use.units, :half_up)
      else panic("a part is at most the whole"),
    remainder: Int(i128(invoice.units) * water.units % main_use.units),
  }
}
