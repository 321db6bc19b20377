// Writes a whole distribution as CSV. No cell holds outside text, so none needs quoting.

import big { Nat }
import ./distribution { Distribution, Outcome, costs_fit }
import ./policy { Money }

// The digits of the `chance` column are whatever the libraries give.
spec fn written_odds(weight: Nat, total: Nat) -> [u8] {
  chance = weight.to_integer().divide_to_float(total.to_integer()) else return []
  "{chance},".bytes + decimal(weight.value()) + ",".bytes + decimal(total.value())
}

spec fn loss_line(outcome: Outcome, total: Nat) -> [u8] {
  decimal(outcome.kept) + ",".bytes + written_odds(outcome.weight, total) + "\n".bytes
}

spec fn cost_line(outcome: Outcome, total: Nat, premium: Int) -> [u8] {
  spec runs_out = if outcome.is_exhausted { ",true,".bytes } else { ",false,".bytes }
  decimal(outcome.kept)
    + ",".bytes
    + decimal(premium + outcome.kept)
    + runs_out
    + written_odds(outcome.weight, total)
    + "\n".bytes
}

pub spec fn losses_csv(losses: Distribution) -> [u8] {
  "loss,chance,weight,out_of\n".bytes
    + losses.outcomes.flat_map(outcome => loss_line(outcome, losses.total))
}

pub spec fn costs_csv(losses: Distribution, premium: Int) -> [u8] {
  "kept,cost,cover_runs_out,chance,weight,out_of\n".bytes
    + losses.outcomes.flat_map(outcome => cost_line(outcome, losses.total, premium))
}

// The chance to about 16 digits, and then exactly, as a weight out of a total.
fn chance_cells(weight: Nat, total: Nat) -> Text {
  claim result == written_odds(weight, total)

  chance = weight.to_integer().divide_to_float(total.to_integer())
    else panic("a chance is between 0 and 1")
  "{chance},{weight.decimal()},{total.decimal()}"
}

// Writes the year's losses before any insurance.
pub fn write_losses<E>(losses: Distribution, add: fn([u8]) fails E) {
  add("loss,chance,weight,out_of\n")
  for outcome in losses.outcomes {
    add("{outcome.kept},{chance_cells(outcome.weight, losses.total)}\n")
  }
}

// Writes what the company pays under one quote.
pub fn write_costs<E>(losses: Distribution, premium: Money, add: fn([u8]) fails E) {
  proved require costs_fit(losses, premium)

  add("kept,cost,cover_runs_out,chance,weight,out_of\n")
  for outcome in losses.outcomes {
    chance = chance_cells(outcome.weight, losses.total)
    add("{outcome.kept},{premium + outcome.kept},{outcome.is_exhausted},{chance}\n")
  }
}
