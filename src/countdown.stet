// Works out how a year of one kind's claims can end, by adding its claims one at a time.
//
// Weights are big integers, because each further claim multiplies their total by the sum of the
// size odds.

part proofs/countdown

import big { Nat }
import ./definition {
  Question, Year, sum_of_pieces, before_any_claim, years_are_within_bounds, largest_loss,
  largest_size, longest_year, per_claim_payment, possible_years, sequences, years_with_count,
}
import ./distribution { Sequel }
import ./insurance { InsuredKind }
import ./policy { Money, Policy }
import ./risk { ClaimCount, CountOdds, Odds, Risk, SizeOdds }

// A way for the year to end under the kind's own terms, and its weight. `is_exhausted` means that
// the kind's annual limit has been paid, even if it's 0.
pub data Ending { kept: Money, paid: Money, is_exhausted: Bool, weight: Nat }

// Whether endings have to say what the insurer paid. With `only_at_limit`, `paid` is 0 unless the
// limit ran out, which lets far more years be counted together.
pub type Payments = exact | only_at_limit

// All that matters about the claims so far. Years with equal progress are counted together.
type Progress { kept: Money, cover_left: Money }

type Years = Map<Progress, Nat>

fn to_weight(odds: Odds) -> Nat { Nat.from_u64(u64(odds)) }

fn add_weight(edit years: Years, progress: Progress, weight: Nat) {
  claim every view: View, claims: Int {
    view.sum_ahead(years.entry_list(), claims)
      == view.sum_ahead((old years).entry_list(), claims)
        + weight.value() * view.ahead(claims, progress.kept, progress.cover_left)
  }

  claim every limit: Int {
    if are_tidy(old years, limit) and is_tidy(progress, weight, limit) { are_tidy(years, limit) }
  }

  claim every most: Int {
    if keep_at_most(old years, most) and progress.kept <= most { keep_at_most(years, most) }
  }

  edit sum = years.get_or_insert(progress, Nat.zero())
  sum = sum.add(weight)
}

// The most that the per-claim terms could allow for this many claims.
pub fn most_owed(kind: InsuredKind, claims: ClaimCount) -> Money {
  proved require can_count_down(kind.risk, claims)

  claims * kind.policy.owed(kind.risk.largest_claim())
}

// Amounts of cover have to be told apart up to this one. Unless payments are exact, that's the most
// that the claims still to come could use.
fn cover_in_reach(kind: InsuredKind, payments: Payments, claims_left: ClaimCount) -> Money {
  proved require can_count_down(kind.risk, claims_left)

  match payments {
    :exact => kind.policy.annual_limit
    :only_at_limit => most_owed(kind, claims_left)
  }
}

// Every amount of cover above `reach` ends the same way, so one stands for them all, which lets far
// more years be counted together. It has to stay above `reach`, or the cover would seem to run out.
fn cover_that_matters(cover_left: Money, reach: Money) -> Money {
  if cover_left > reach { reach + 1 } else { cover_left }
}

// The progress of a year that will have this many claims, before the first of them.
fn starting_progress(kind: InsuredKind, payments: Payments, claims: ClaimCount) -> Progress {
  proved require can_count_down(kind.risk, claims)
  claim every sequel: Sequel {
    spec view = View { sequel, kind, payments }
    view.ahead(claims, result.kept, result.cover_left)
      == view.ahead(claims, 0, kind.policy.annual_limit)
  } by {
    merging_is_safe(kind, payments, claims, 0, kind.policy.annual_limit)
  }

  reach = cover_in_reach(kind, payments, claims)
  Progress { kept: 0, cover_left: cover_that_matters(kind.policy.annual_limit, reach) }
}

// Adds each of `years` to `next`, after a claim of one size. `claims_left` more are still to come,
// and amounts of cover above `reach` needn't be told apart.
fn add_claim(
  edit next: Years,
  years: Years,
  row: SizeOdds,
  kind: InsuredKind,
  payments: Payments,
  claims_left: ClaimCount,
  reach: Money,
) {
  proved require are_tidy(years, kind.policy.annual_limit), are_tidy(next, kind.policy.annual_limit)
  proved require can_count_down(kind.risk, claims_left + 1)
  proved require reach == cover_in_reach(kind, payments, claims_left)
  proved require row.size <= largest_size(kind.risk.claim_sizes)
  proved require keep_at_most(years, loss_so_far(kind.risk, claims_left + 1))
  proved require keep_at_most(next, loss_so_far(kind.risk, claims_left))
  claim are_tidy(next, kind.policy.annual_limit)
  claim keep_at_most(next, loss_so_far(kind.risk, claims_left))
  claim have_joined(next, old next, years.entry_list(), row, kind, payments, claims_left)

  odds = to_weight(row.odds)
  for at in 0..years.size {
    invariant have_joined(
      next,
      old next,
      years.entry_list()[..at],
      row,
      kind,
      payments,
      claims_left,
    )

    progress = years.key_at(at)
    shares = kind.policy.divide(row.size, progress.cover_left)
    kept = progress.kept + shares.company
    cover_left = cover_that_matters(progress.cover_left - shares.insurer, reach)
    proof merging_is_safe(kind, payments, claims_left, kept, progress.cover_left - shares.insurer)
    add_weight(edit next, Progress { kept, cover_left }, years.value_at(at).mul(odds))
  }
}

// Returns the years after each has had one more claim, of every possible size.
fn with_next_claim(
  years: Years,
  kind: InsuredKind,
  payments: Payments,
  claims_left: ClaimCount,
) -> Years {
  proved require are_tidy(years, kind.policy.annual_limit)
  proved require can_count_down(kind.risk, claims_left + 1)
  proved require keep_at_most(years, loss_so_far(kind.risk, claims_left + 1))
  claim are_tidy(result, kind.policy.annual_limit)
  claim keep_at_most(result, loss_so_far(kind.risk, claims_left))
  claim every sequel: Sequel {
    outlook(sequel, kind, payments, result, claims_left)
      == outlook(sequel, kind, payments, years, claims_left + 1)
  } by {
    sizes_can_go_first(View { sequel, kind, payments }, years.entry_list(), claims_left)
  }

  reach = cover_in_reach(kind, payments, claims_left)
  var next = Years()
  for at, row in kind.risk.claim_sizes {
    invariant holds_sizes(next, years, kind.risk.claim_sizes[..at], kind, payments, claims_left)

    add_claim(edit next, years, row, kind, payments, claims_left, reach)
  }

  next
}

// Adds up the odds of each number of claims that a year can have.
fn odds_by_count(counts: [CountOdds]) -> Map<ClaimCount, Nat> {
  claim holds_counts(result, counts)

  var sums = Map<ClaimCount, Nat>()
  for at, row in counts {
    invariant holds_counts(sums, counts[..at])

    edit sum = sums.get_or_insert(row.claims, Nat.zero())
    sum = sum.add(to_weight(row.odds))
  }

  sums
}

fn sum_of_odds(sizes: [SizeOdds]) -> Nat {
  claim result.value() == sizes.sum(row => row.odds)

  var sum = Nat.zero()
  for row in sizes { sum = sum.add(to_weight(row.odds)) }
  sum
}

// Counts down the claims that are still to come. A year with n claims joins when n are left, so
// that years of every length share their remaining steps. `scale` makes up for the steps that it
// missed, each of which multiplied the other years' weights by the sum of the size odds.
fn finished_years(kind: InsuredKind, payments: Payments) -> Years {
  proved require largest_loss(kind.risk) <= Int.max_value()
  claim are_tidy(result, kind.policy.annual_limit)
  claim every sequel: Sequel {
    outlook(sequel, kind, payments, result, 0)
      == over_listed(sequel, kind, payments, possible_years(kind.risk))
  } by {
    every_year_is_listed(sequel, kind, payments)
  }

  risk = kind.risk
  count_odds = odds_by_count(risk.claim_counts)
  size_odds = sum_of_odds(risk.claim_sizes)
  var years = Years(), scale = Nat.from_u64(1), claims_left = risk.most_claims()
  loop {
    invariant 0 <= claims_left <= risk.most_claims()
    invariant are_tidy(years, kind.policy.annual_limit) and scale.value() > 0
    invariant keep_at_most(years, loss_so_far(risk, claims_left))
    invariant scale.value() == big.power(size_odds.value(), risk.most_claims() - claims_left)
    invariant every sequel: Sequel {
      outlook(sequel, kind, payments, years, claims_left)
        == over_longer_years(sequel, kind, payments, claims_left)
    }

    if count_odds.get(claims_left) is some(odds) {
      add_weight(edit years, starting_progress(kind, payments, claims_left), odds.mul(scale))
    }

    proof years_join(kind, payments, claims_left)
    if claims_left == 0 { return years }

    claims_left -= 1
    years = with_next_claim(years, kind, payments, claims_left)
    scale = scale.mul(size_odds)
  }
}

// What an ending says was paid, when this much really was.
pub spec fn reported(paid: Int, policy: Policy, payments: Payments) -> Int {
  if payments is :exact or paid == policy.annual_limit { paid } else { 0 }
}

spec fn weighted_answer(sequel: Sequel, kind: InsuredKind, payments: Payments, year: Year) -> Int {
  paid = year.payment(kind.policy)
  is_exhausted = paid == kind.policy.annual_limit
  year.weight
    * sequel.after(year.loss() - paid, reported(paid, kind.policy, payments), is_exhausted)
}

// Adds up what the rest of the year makes of each of these years of the kind.
pub spec fn over_listed(
  sequel: Sequel,
  kind: InsuredKind,
  payments: Payments,
  years: [Year],
) -> Int {
  years.sum(year => weighted_answer(sequel, kind, payments, year))
}

pub spec fn over_endings(sequel: Sequel, endings: [Ending]) -> Int {
  endings.sum(
    ending => ending.weight.value() * sequel.after(ending.kept, ending.paid, ending.is_exhausted)
  )
}

// True if, whatever the other kinds do, these endings give the same answers as the kind's years.
pub spec fn stand_for_every_year(endings: [Ending], kind: InsuredKind, payments: Payments) -> Bool {
  every sequel: Sequel {
    over_endings(sequel, endings) == over_listed(sequel, kind, payments, possible_years(kind.risk))
  }
}

pub fn endings(kind: InsuredKind, payments: Payments) -> List<Ending> {
  proved require largest_loss(kind.risk) <= Int.max_value()
  claim every ending in result { ending.weight.value() > 0 }
  claim every ending in result { ending.kept + ending.paid <= largest_loss(kind.risk) }
  claim stand_for_every_year(result, kind, payments)

  listed = finished_years(kind, payments).map((progress, weight) => {
    is_exhausted = progress.cover_left == 0
    is_known = is_exhausted or payments is :exact
    paid = if is_known { kind.policy.annual_limit - progress.cover_left } else { 0 }
    Ending { kept: progress.kept, paid, is_exhausted, weight }
  })

  proof endings_are_within_bounds(kind, payments, listed)
  listed
}
