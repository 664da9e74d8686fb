// Splits the utility's invoice in proportion to the water on each statement.
import ./amounts { Hundredths, Money, Volume }
import ./billing { Bill }

pub type Costs {
  pub readonly invoice: Money,
  pub readonly apartments: List<Money>,  // in the order of the bill's statements
  pub readonly owner: Money,
}

// What one statement says of the invoice.
pub data Cost { invoice: Money, share: Money }

pub fn Costs.of_apartment(self, at: Int) -> Cost {
  Cost { invoice: @invoice, share: @apartments[at] }
}

pub fn Costs.of_owner(self) -> Cost { Cost { invoice: @invoice, share: @owner } }

// Each apartment pays its part to the nearest cent, and the owner pays the rest.
//
// Rounding up can ask for more cents than the invoice has, which would leave the owner a negative
// share. So the cents are handed out while they last, to the largest remainders first.
pub fn split(invoice: Money, bill: Bill) -> Costs {
  parts = bill.statements.map(statement => Part.of(invoice, statement.total(), bill.main_use))
  var apartments: List<Money> = parts.map(part => part.rounded_down)
  var owner: Money = invoice - apartments.sum(share => Hundredths(share))
  order = List.filled_by(parts.size, at => Int(at)).sorted_by(at => -parts[at].remainder)
  for at in order {
    if owner == 0 { break }
    owner -= parts[at].nearest - apartments[at]
    apartments[at] = parts[at].nearest
  }

  Costs { invoice, apartments, owner }
}

// An apartment's exact part of the invoice is `rounded_down`, and `remainder` / the main meter's
// liters of one more cent.
data Part { rounded_down: Money, nearest: Money, remainder: Int }

fn Part.of(invoice: Money, water: Volume, main_use: Volume) -> Part {
  if main_use == 0 { return Part { rounded_down: 0, nearest: 0, remainder: 0 } }
  Part {
    rounded_down: Hundredths(invoice).mul_div(water.units, main_use.units, :floor)
      else panic("a part is at most the whole"),
    nearest: Hundredths(invoice).mul_div(water.units, main_use.units, :half_up)
      else panic("a part is at most the whole"),
    remainder: Int(i128(invoice.units) * water.units % main_use.units),
  }
}
