// Builds the exact distribution of the losses that the company keeps in a year.
//
// A chance is a whole-number weight out of a total, so nothing is rounded.

part proofs/distribution

import big { Nat }
import ./countdown { View, finished_years }
import ./definition {
  Question, answer, largest_loss, over_count, over_sequences, over_years, per_claim_payment,
}
import ./policy { Money, Policy }
import ./risk { Risk }

// A way for the year to end, and its weight.
pub data Outcome { kept: Money, is_exhausted: Bool, weight: Nat }

// In order of the amount kept, and for the same amount, with the cover lasting first.
spec fn comes_before(a: Outcome, b: Outcome) -> Bool {
  a.kept < b.kept or (a.kept == b.kept and not a.is_exhausted and b.is_exhausted)
}

// Each way that a year can end has exactly one outcome, and nothing else has any.
pub type Distribution { pub readonly outcomes: List<Outcome>, pub readonly total: Nat }
  claim @total.value() == over_outcomes(:any_year, @outcomes)
  claim every i in 0..@outcomes.size {
    every j in i + 1..@outcomes.size { comes_before(@outcomes[i], @outcomes[j]) }
  }
  claim every outcome in @outcomes { outcome.weight.value() > 0 }
  claim @total.value() > 0

// True if every outcome's cost, with this premium, fits in 64 bits.
pub spec fn costs_fit(losses: Distribution, premium: Int) -> Bool {
  every outcome in losses.outcomes { premium + outcome.kept <= Int.max_value() }
}

pub spec fn over_outcomes(question: Question, outcomes: [Outcome]) -> Int {
  outcomes.sum(
    outcome => outcome.weight.value() * answer(question, outcome.kept, outcome.is_exhausted)
  )
}

// True if the outcomes answer every question as a list of every possible year does.
pub spec fn is_distribution_of(losses: Distribution, risk: Risk, policy: Policy) -> Bool {
  every question: Question {
    over_outcomes(question, losses.outcomes) == over_years(question, risk, policy)
  }
}

pub fn Distribution.new(risk: Risk, policy: Policy) -> Distribution {
  proved require largest_loss(risk) <= Int.max_value()
  claim every outcome in result.outcomes { outcome.kept <= largest_loss(risk) }
  claim is_distribution_of(result, risk, policy)

  // The harm that must never happen: someone looks up an outcome, and sees only part of its chance.
  claim every outcome in result.outcomes {
    outcome.weight.value()
      == over_years(:ends_with(outcome.kept, outcome.is_exhausted), risk, policy)
  }

  years = finished_years(risk, policy)
  var outcomes = List<Outcome>(), total = Nat.zero()
  for at in 0..years.size {
    invariant total.value() == over_outcomes(:any_year, outcomes)
    invariant outcomes.size == at
    invariant every i in 0..at {
      outcomes[i].kept == years.key_at(i).kept
        and outcomes[i].is_exhausted == (years.key_at(i).cover_left == 0)
    }

    invariant every outcome in outcomes { outcome.weight.value() > 0 }
    invariant every outcome in outcomes { outcome.kept <= largest_loss(risk) }
    invariant every question: Question {
      over_outcomes(question, outcomes)
        == View { question, risk, policy }.sum_ahead(years.entry_list()[..at], 0)
    }

    progress = years.key_at(at)
    weight = years.value_at(at)
    total = total.add(weight)
    outcomes.push(Outcome { kept: progress.kept, is_exhausted: progress.cover_left == 0, weight })
  }

  spec unsorted = outcomes
  prove outcomes.all_distinct(outcome => (outcome.kept, outcome.is_exhausted))
  outcomes.sort_by(outcome => (outcome.kept, outcome.is_exhausted))
  proof permutation_distinct(outcomes, unsorted, outcome => (outcome.kept, outcome.is_exhausted))
  proof each_has_its_whole_weight(outcomes)
  proof some_year_happens(risk, policy)
  Distribution { outcomes, total }
}
