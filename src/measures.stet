// What a quote costs the company: its premium, plus the losses that the company keeps.

import big { Nat }
import ./distribution { Distribution }
import ./fraction { Fraction }
import ./policy { Money }

// The N of a 1-in-N year.
pub type ReturnPeriod = Int where it >= 2

pub data Measures {
  expected_cost: Fraction,
  bad_year_cost: Money,
  worst_year_cost: Money,
  exhaustion_chance: Fraction,
}

fn expected_cost(losses: Distribution, premium: Money) -> Fraction {
  var numerator = Nat.zero()
  for outcome in losses.outcomes {
    numerator = numerator.add(outcome.weight.mul(Nat.from_u64(u64(premium + outcome.kept))))
  }

  Fraction { numerator, denominator: losses.total }
}

fn exhaustion_chance(losses: Distribution) -> Fraction {
  var numerator = Nat.zero()
  for outcome in losses.outcomes {
    if outcome.is_exhausted { numerator = numerator.add(outcome.weight) }
  }

  Fraction { numerator, denominator: losses.total }
}

// Returns the lowest amount that's exceeded with a chance of at most 1 in `one_in`.
fn kept_in_bad_year(losses: Distribution, one_in: ReturnPeriod) -> Money {
  period = Nat.from_u64(u64(one_in))
  var tail = Nat.zero()
  for outcome in reverse losses.outcomes {
    tail = tail.add(outcome.weight)
    if tail.mul(period).compare(losses.total) > 0 { return outcome.kept }
  }

  panic("all the outcomes together are more likely than a bad year")
}

pub fn Measures.new(losses: Distribution, premium: Money, one_in: ReturnPeriod) -> Measures {
  worst = losses.outcomes.last() else panic("a year has some outcome")
  Measures {
    expected_cost: expected_cost(losses, premium),
    bad_year_cost: premium + kept_in_bad_year(losses, one_in),
    worst_year_cost: premium + worst.kept,
    exhaustion_chance: exhaustion_chance(losses),
  }
}
