// Builds the exact distribution of the losses that the company keeps in a year.
//
// A chance is a whole-number weight out of a total, so nothing is rounded. Weights are big
// integers, because each further claim multiplies the total by the sum of the size odds.

import big { Nat }
import ./policy { Money, Policy }
import ./risk { ClaimCount, Odds, Risk, SizeOdds }

// A way for the year to end, and its weight.
pub data Outcome { kept: Money, is_exhausted: Bool, weight: Nat }

// The outcomes are in order of the amount kept.
pub type Distribution { pub readonly outcomes: List<Outcome>, pub readonly total: Nat }

// All that matters about the claims so far. Years with equal progress are counted together.
type Progress { kept: Money, cover_left: Money }

type Years = Map<Progress, Nat>

fn to_weight(odds: Odds) -> Nat { Nat.from_u64(u64(odds)) }

fn add_weight(edit years: Years, progress: Progress, weight: Nat) {
  edit sum = years.get_or_insert(progress, Nat.zero())
  sum = sum.add(weight)
}

// `reach` is the most cover that the claims still to come could use. Every amount above it ends the
// same way, so one stands for them all, which lets far more years be counted together. It has to
// stay above `reach`, or the cover would seem to run out.
fn cover_that_matters(cover_left: Money, reach: Money) -> Money {
  if cover_left > reach { reach + 1 } else { cover_left }
}

// Returns the years after each has had one more claim, of every possible size. `reach` is the most
// cover that the claims after this one could use.
fn with_next_claim(years: Years, sizes: [SizeOdds], policy: Policy, reach: Money) -> Years {
  var next = Years()
  for row in sizes {
    odds = to_weight(row.odds)
    for progress, weight in years {
      shares = policy.divide(row.size, progress.cover_left)
      kept = progress.kept + shares.company
      cover_left = cover_that_matters(progress.cover_left - shares.insurer, reach)
      add_weight(edit next, Progress { kept, cover_left }, weight.mul(odds))
    }
  }

  next
}

fn odds_of_count(risk: Risk, claims: ClaimCount) -> Nat {
  var sum = Nat.zero()
  for row in risk.claim_counts {
    if row.claims == claims { sum = sum.add(to_weight(row.odds)) }
  }

  sum
}

fn sum_of_odds(sizes: [SizeOdds]) -> Nat {
  var sum = Nat.zero()
  for row in sizes { sum = sum.add(to_weight(row.odds)) }
  sum
}

// Counts down the claims that are still to come. A year with n claims joins when n are left, so
// that years of every length share their remaining steps. `scale` makes up for the steps that it
// missed, each of which multiplied the other years' weights by the sum of the size odds.
fn finished_years(risk: Risk, policy: Policy) -> Years {
  size_odds = sum_of_odds(risk.claim_sizes)
  most_owed = policy.owed(risk.largest_claim())
  start = Progress { kept: 0, cover_left: policy.annual_limit }
  var years = Years(), scale = Nat.from_u64(1), claims_left = risk.most_claims()
  loop {
    odds = odds_of_count(risk, claims_left)
    if not odds.is_zero() { add_weight(edit years, start, odds.mul(scale)) }
    if claims_left == 0 { return years }

    claims_left -= 1
    years = with_next_claim(years, risk.claim_sizes, policy, claims_left * most_owed)
    scale = scale.mul(size_odds)
  }
}

pub fn Distribution.new(risk: Risk, policy: Policy) -> Distribution {
  var outcomes = List<Outcome>(), total = Nat.zero()
  for progress, weight in finished_years(risk, policy) {
    total = total.add(weight)
    outcomes.push(Outcome { kept: progress.kept, is_exhausted: progress.cover_left == 0, weight })
  }

  outcomes.sort_by(outcome => (outcome.kept, outcome.is_exhausted))
  Distribution { outcomes, total }
}
