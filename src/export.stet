// Writes a whole distribution as CSV. No cell holds outside text, so none needs quoting.

import big { Nat }
import ./distribution { Distribution, costs_fit }
import ./policy { Money }

// The chance to about 16 digits, and then exactly, as a weight out of a total.
fn chance_cells(weight: Nat, total: Nat) -> Text {
  chance = weight.to_integer().divide_to_float(total.to_integer())
    else panic("a chance is between 0 and 1")
  "{chance},{weight},{total}"
}

// Writes the year's losses before any insurance.
pub fn write_losses<E>(losses: Distribution, add: fn([u8]) fails E) {
  add("loss,chance,weight,out_of\n")
  for outcome in losses.outcomes {
    add("{outcome.kept},{chance_cells(outcome.weight, losses.total)}\n")
  }
}

// Writes what the company pays under one quote.
pub fn write_costs<E>(losses: Distribution, premium: Money, add: fn([u8]) fails E) {
  proved require costs_fit(losses, premium)

  add("kept,cost,cover_runs_out,chance,weight,out_of\n")
  for outcome in losses.outcomes {
    chance = chance_cells(outcome.weight, losses.total)
    add("{outcome.kept},{premium + outcome.kept},{outcome.is_exhausted},{chance}\n")
  }
}
