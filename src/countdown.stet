// Works out how a year of one risk's claims can end, by adding its claims one at a time.
//
// Weights are big integers, because each further claim multiplies their total by the sum of the
// size odds.

part proofs/countdown

import big { Nat }
import ./definition {
  Question, answer, largest_loss, largest_size, longest_year, over_count, over_sequences,
  over_years, per_claim_payment,
}
import ./policy { Money, Policy }
import ./risk { ClaimCount, CountOdds, Odds, Risk, SizeOdds }

// All that matters about the claims so far. Years with equal progress are counted together.
pub data Progress { kept: Money, cover_left: Money }

pub type Years = Map<Progress, Nat>

fn to_weight(odds: Odds) -> Nat { Nat.from_u64(u64(odds)) }

fn add_weight(edit years: Years, progress: Progress, weight: Nat) {
  claim every view: View, claims: Int {
    view.sum_ahead(years.entry_list(), claims)
      == view.sum_ahead((old years).entry_list(), claims)
        + weight.value() * view.ahead(claims, progress.kept, progress.cover_left)
  }

  claim every claims: Int {
    if are_tidy(old years, claims) and is_tidy(progress, weight, claims) { are_tidy(years, claims) }
  }

  claim every most: Int {
    if keep_at_most(old years, most) and progress.kept <= most { keep_at_most(years, most) }
  }

  edit sum = years.get_or_insert(progress, Nat.zero())
  sum = sum.add(weight)
}

// The most cover that the claims still to come could use.
fn cover_in_reach(risk: Risk, policy: Policy, claims_left: ClaimCount) -> Money {
  proved require can_count_down(risk, claims_left)

  claims_left * policy.owed(risk.largest_claim())
}

// Every amount of cover above `reach` ends the same way, so one stands for them all, which lets far
// more years be counted together. It has to stay above `reach`, or the cover would seem to run out.
// With no claims to come it's 0 or 1, so years that end the same way have equal progress.
fn cover_that_matters(cover_left: Money, reach: Money) -> Money {
  if cover_left > reach { reach + 1 } else { cover_left }
}

// The progress of a year that will have this many claims, before the first of them.
fn starting_progress(risk: Risk, policy: Policy, claims: ClaimCount) -> Progress {
  proved require can_count_down(risk, claims)
  claim every question: Question {
    spec view = View { question, risk, policy }
    view.ahead(claims, result.kept, result.cover_left) == view.ahead(claims, 0, policy.annual_limit)
  } by {
    merging_is_safe(risk, policy, claims, 0, policy.annual_limit)
  }

  reach = cover_in_reach(risk, policy, claims)
  Progress { kept: 0, cover_left: cover_that_matters(policy.annual_limit, reach) }
}

// Adds each of `years` to `next`, after a claim of one size. `claims_left` more are still to come,
// and can use at most `reach` of the cover.
fn add_claim(
  edit next: Years,
  years: Years,
  row: SizeOdds,
  risk: Risk,
  policy: Policy,
  claims_left: ClaimCount,
  reach: Money,
) {
  proved require are_tidy(years, claims_left + 1), are_tidy(next, claims_left)
  proved require can_count_down(risk, claims_left + 1)
  proved require reach == cover_in_reach(risk, policy, claims_left)
  proved require row.size <= largest_size(risk.claim_sizes)
  proved require keep_at_most(years, loss_so_far(risk, claims_left + 1))
  proved require keep_at_most(next, loss_so_far(risk, claims_left))
  claim are_tidy(next, claims_left), keep_at_most(next, loss_so_far(risk, claims_left))
  claim have_joined(next, old next, years.entry_list(), row, risk, policy, claims_left)

  odds = to_weight(row.odds)
  for at in 0..years.size {
    invariant have_joined(next, old next, years.entry_list()[..at], row, risk, policy, claims_left)

    progress = years.key_at(at)
    shares = policy.divide(row.size, progress.cover_left)
    kept = progress.kept + shares.company
    cover_left = cover_that_matters(progress.cover_left - shares.insurer, reach)
    proof merging_is_safe(risk, policy, claims_left, kept, progress.cover_left - shares.insurer)
    add_weight(edit next, Progress { kept, cover_left }, years.value_at(at).mul(odds))
  }
}

// Returns the years after each has had one more claim, of every possible size.
fn with_next_claim(years: Years, risk: Risk, policy: Policy, claims_left: ClaimCount) -> Years {
  proved require are_tidy(years, claims_left + 1)
  proved require can_count_down(risk, claims_left + 1)
  proved require keep_at_most(years, loss_so_far(risk, claims_left + 1))
  claim are_tidy(result, claims_left), keep_at_most(result, loss_so_far(risk, claims_left))
  claim every question: Question {
    outlook(question, risk, policy, result, claims_left)
      == outlook(question, risk, policy, years, claims_left + 1)
  } by {
    sizes_can_go_first(View { question, risk, policy }, years.entry_list(), claims_left)
  }

  reach = cover_in_reach(risk, policy, claims_left)
  var next = Years()
  for at, row in risk.claim_sizes {
    invariant holds_sizes(next, years, risk.claim_sizes[..at], risk, policy, claims_left)

    add_claim(edit next, years, row, risk, policy, claims_left, reach)
  }

  next
}

// Adds up the odds of each number of claims that a year can have.
fn odds_by_count(counts: [CountOdds]) -> Map<ClaimCount, Nat> {
  claim holds_counts(result, counts)

  var sums = Map<ClaimCount, Nat>()
  for at, row in counts {
    invariant holds_counts(sums, counts[..at])

    edit sum = sums.get_or_insert(row.claims, Nat.zero())
    sum = sum.add(to_weight(row.odds))
  }

  sums
}

fn sum_of_odds(sizes: [SizeOdds]) -> Nat {
  claim result.value() == sizes.sum(row => row.odds)

  var sum = Nat.zero()
  for row in sizes { sum = sum.add(to_weight(row.odds)) }
  sum
}

// Counts down the claims that are still to come. A year with n claims joins when n are left, so
// that years of every length share their remaining steps. `scale` makes up for the steps that it
// missed, each of which multiplied the other years' weights by the sum of the size odds.
pub fn finished_years(risk: Risk, policy: Policy) -> Years {
  proved require largest_loss(risk) <= Int.max_value()
  claim are_tidy(result, 0), keep_at_most(result, largest_loss(risk))
  claim every question: Question {
    outlook(question, risk, policy, result, 0) == over_years(question, risk, policy)
  }

  count_odds = odds_by_count(risk.claim_counts)
  size_odds = sum_of_odds(risk.claim_sizes)
  var years = Years(), scale = Nat.from_u64(1), claims_left = risk.most_claims()
  loop {
    invariant 0 <= claims_left <= risk.most_claims()
    invariant are_tidy(years, claims_left) and scale.value() > 0
    invariant keep_at_most(years, loss_so_far(risk, claims_left))
    invariant scale.value() == big.power(size_odds.value(), risk.most_claims() - claims_left)
    invariant every question: Question {
      outlook(question, risk, policy, years, claims_left)
        == over_longer_years(question, risk, policy, claims_left)
    }

    if count_odds.get(claims_left) is some(odds) {
      add_weight(edit years, starting_progress(risk, policy, claims_left), odds.mul(scale))
    }

    proof years_join(risk, policy, claims_left)
    if claims_left == 0 { return years }

    claims_left -= 1
    years = with_next_claim(years, risk, policy, claims_left)
    scale = scale.mul(size_odds)
  }
}
