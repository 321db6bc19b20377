// What a quote costs the company: its premium, plus the losses that the company keeps.

import big { Nat }
import ./distribution { Distribution, Outcome, costs_fit, over_outcomes }
import ./fraction { Fraction }
import ./policy { Money }
import ./risk { ReturnPeriod }

pub data Measures {
  expected_cost: Fraction,
  bad_year_cost: Money,
  worst_year_cost: Money,
  exhaustion_chance: Fraction,
}

pub fn average_cost(losses: Distribution, premium: Money) -> Fraction {
  proved require costs_fit(losses, premium)
  claim result.denominator == losses.total
  claim result.numerator.value()
    == premium * losses.total.value() + over_outcomes(:amount_kept, losses.outcomes)

  var numerator = Nat.zero()
  for at, outcome in losses.outcomes {
    invariant numerator.value()
      == premium * over_outcomes(:any_year, losses.outcomes[..at])
        + over_outcomes(:amount_kept, losses.outcomes[..at])

    numerator = numerator.add(outcome.weight.mul(Nat.from_u64(u64(premium + outcome.kept))))
  }

  Fraction { numerator, denominator: losses.total }
}

pub fn chance_of_exhaustion(losses: Distribution) -> Fraction {
  claim result.denominator == losses.total
  claim result.numerator.value() == over_outcomes(:exhausts_cover, losses.outcomes)

  var numerator = Nat.zero()
  for outcome in losses.outcomes {
    if outcome.is_exhausted { numerator = numerator.add(outcome.weight) }
  }

  Fraction { numerator, denominator: losses.total }
}

// In a sorted list, only later outcomes can keep more than one does, and none of those keeps less.
proof fn tail_at(outcomes: [Outcome], at: Int) {
  require 0 <= at < outcomes.size

  spec kept = outcomes[at].kept

  require every outcome in outcomes[..at + 1] { outcome.kept <= kept }
  require every outcome in outcomes[at..] { outcome.kept >= kept }

  claim every amount: Money {
    spec worse = over_outcomes(:keeps_more_than(amount), outcomes)
    if amount >= kept {
      worse <= over_outcomes(:any_year, outcomes[at + 1..])
    } else {
      worse >= over_outcomes(:any_year, outcomes[at..])
    }
  }
}

// Returns the lowest amount that's exceeded with a chance of at most 1 in `one_in`.
fn kept_in_bad_year(losses: Distribution, one_in: ReturnPeriod) -> Money {
  claim every amount: Money {
    spec is_rare =
      over_outcomes(:keeps_more_than(amount), losses.outcomes) * one_in <= losses.total.value()
    is_rare == (amount >= result)
  }

  claim any outcome in losses.outcomes { outcome.kept == result }

  period = Nat.from_u64(u64(one_in))
  var tail = Nat.zero()
  for at, outcome in reverse losses.outcomes {
    invariant tail.value() == over_outcomes(:any_year, losses.outcomes[at..])
    invariant tail.value() * one_in <= losses.total.value()

    tail = tail.add(outcome.weight)
    if tail.mul(period).compare(losses.total) > 0 {
      proof tail_at(losses.outcomes, at)
      return outcome.kept
    }
  }

  never  // All the outcomes together are more likely than a bad year.
}

// Returns the lowest amount that's never exceeded.
fn kept_in_worst_year(losses: Distribution) -> Money {
  claim every amount: Money {
    (over_outcomes(:keeps_more_than(amount), losses.outcomes) == 0) == (amount >= result)
  }

  worst = losses.outcomes.last() else never
  worst.kept
}

pub fn Measures.new(losses: Distribution, premium: Money, one_in: ReturnPeriod) -> Measures {
  proved require costs_fit(losses, premium)

  Measures {
    expected_cost: average_cost(losses, premium),
    bad_year_cost: premium + kept_in_bad_year(losses, one_in),
    worst_year_cost: premium + kept_in_worst_year(losses),
    exhaustion_chance: chance_of_exhaustion(losses),
  }
}
