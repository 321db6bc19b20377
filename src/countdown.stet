// Works out how a year of one kind's claims can end, under the kind's own terms. distribution.stet
// says how those endings are used, and countdown_specs.stet what's promised of them.
//
// `endings_after` is the whole method. It lays the years out in layers, by their claims to come. It
// then takes the largest sizes first (largest_first.stet), for as long as that seems worth it, and
// counts down the remaining claims one at a time. Both leave the layers' answers unchanged, so it
// doesn't matter where one hands over to the other.
//
// Weights are big integers, because each further claim multiplies their total by the sum of the
// size odds.

part countdown_specs, largest_first, proofs/countdown, proofs/largest_first

import big { Nat }
import parallel
import ./definition {
  Question, Year, sum_of_pieces, before_any_claim, years_are_within_bounds, largest_loss,
  largest_size, longest_year, per_claim_payment, possible_years, sequences, years_with_count,
}
import ./insurance { InsuredKind }
import ./policy { ClaimCount, Money, Policy }
import ./risk { CountOdds, Odds, Risk, SizeOdds }
import ./sequel { Sequel }

// A way for the year to end under the kind's own terms, and its weight. `is_at_limit` means that
// the kind's annual limit has been paid, even if it's 0.
pub data Ending { kept: Money, paid: Money, is_at_limit: Bool, weight: Nat }

// An ending only says what the insurer paid if at most this much of the kind's limit is left.
// Otherwise `paid` is 0, which lets far more years be counted together.
pub type Horizon = Money

// A rough amount of work. It only chooses between ways of getting the same answer.
pub type Steps = F64

// All that matters about the claims so far. Years with equal progress are counted together.
// `cover_left` is what remains of the kind's own annual limit.
pub data Progress { kept: Money, cover_left: Money }

// The weight of the years with each progress.
type Years = Map<Progress, Nat>

// Years, by how many claims they still have to come.
type Layers = Map<ClaimCount, Years>

// Some claims of one size, which multiply a year's weight by `odds`.
data Batch { size: Money, claims: ClaimCount, odds: Nat }

fn to_weight(odds: Odds) -> Nat { Nat.from_u64(u64(odds)) }

fn add_progress(edit years: Years, progress: Progress, weight: Nat) {
  claim every view: View, claims: Int {
    view.sum_ahead(years.entry_list(), claims)
      == view.sum_ahead((old years).entry_list(), claims)
        + weight.value() * view.ahead(claims, progress.kept, progress.cover_left)
  }

  claim every limit: Int, to_come: Int {
    if are_possible_with_room(old years, limit, to_come)
        and is_possible_with_room(progress, weight, limit, to_come) {
      are_possible_with_room(years, limit, to_come)
    }
  }

  edit sum = years.get_or_insert(progress, Nat.zero())
  sum = sum.add(weight)
}

// The most that the per-claim terms could allow for this many claims.
pub fn most_owed(kind: InsuredKind, claims: ClaimCount) -> Money {
  proved require can_count_down(kind, claims)

  claims * kind.policy.owed(kind.risk.largest_claim())
}

// Amounts of cover have to be told apart up to this one, which is the most that the claims still to
// come could bring within the horizon.
fn cover_in_reach(kind: InsuredKind, horizon: Horizon, claims_left: ClaimCount) -> Money {
  proved require can_count_down(kind, claims_left)

  Money(min(i128(most_owed(kind, claims_left)) + horizon, i128(kind.policy.annual_limit)))
}

// Every amount of cover above `reach` ends the same way, so one stands for them all, which lets far
// more years be counted together. It has to stay above `reach`, or the cover would seem to run out.
fn cover_that_matters(cover_left: Money, reach: Money) -> Money {
  if cover_left > reach { reach + 1 } else { cover_left }
}

// Adds each of `years` to `next`, after a batch of claims. `claims_left` more are still to come,
// and amounts of cover above `reach` needn't be told apart.
fn add_batch(
  edit next: Years,
  years: Years,
  batch: Batch,
  kind: InsuredKind,
  horizon: Horizon,
  claims_left: ClaimCount,
  reach: Money,
) {
  spec to_come = loss_to_come(kind, claims_left)

  proved require batch.odds.value() > 0, can_go_on(next, kind, claims_left)
  proved require are_possible_with_room(
    years,
    kind.policy.annual_limit,
    batch.claims * batch.size + to_come,
  )
  proved require can_count_down(kind, claims_left)
  proved require reach == cover_in_reach(kind, horizon, claims_left)
  claim can_go_on(next, kind, claims_left)
  claim holds_batch(next, old next, years.entry_list(), batch, kind, horizon, claims_left)

  for at in 0..years.size {
    invariant can_go_on(next, kind, claims_left)
    invariant holds_batch(
      next,
      old next,
      years.entry_list()[..at],
      batch,
      kind,
      horizon,
      claims_left,
    )

    progress = years.key_at(at)
    shares = kind.policy.divide(batch.size, progress.cover_left, batch.claims)
    kept = progress.kept + shares.company
    cover_left = cover_that_matters(progress.cover_left - shares.insurer, reach)
    proof cover_out_of_reach_can_merge(
      kind,
      horizon,
      claims_left,
      kept,
      progress.cover_left - shares.insurer,
    )
    add_progress(edit next, Progress { kept, cover_left }, years.value_at(at).mul(batch.odds))
  }
}

// Adds each of `years` to `next`, after one more claim of every possible size.
fn add_next_claim(
  edit next: Years,
  years: Years,
  kind: InsuredKind,
  horizon: Horizon,
  claims_left: ClaimCount,
) {
  proved require can_count_down(kind, claims_left)
  proved require can_go_on(years, kind, claims_left + 1), can_go_on(next, kind, claims_left)
  claim can_go_on(next, kind, claims_left)
  claim every sequel: Sequel {
    spec view = View { sequel, kind, horizon }
    view.outlook(next, claims_left)
      == view.outlook(old next, claims_left) + view.outlook(years, claims_left + 1)
  } by {
    sizes_can_go_first(View { sequel, kind, horizon }, years.entry_list(), claims_left)
  }

  reach = cover_in_reach(kind, horizon, claims_left)
  sizes = kind.risk.claim_sizes
  for at, row in sizes {
    invariant holds_sizes(next, old next, years, sizes[..at], kind, horizon, claims_left)

    batch = Batch { size: row.size, claims: 1, odds: to_weight(row.odds) }
    add_batch(edit next, years, batch, kind, horizon, claims_left, reach)
  }
}

// Adds up the odds of each number of claims that a year can have.
fn odds_by_count(counts: [CountOdds]) -> Map<ClaimCount, Nat> {
  claim holds_counts(result, counts)

  var sums = Map<ClaimCount, Nat>()
  for at, row in counts {
    invariant holds_counts(sums, counts[..at])

    edit sum = sums.get_or_insert(row.claims, Nat.zero())
    sum = sum.add(to_weight(row.odds))
  }

  sums
}

fn sum_of_odds(sizes: [SizeOdds]) -> Nat {
  claim result.value() == sizes.sum(row => row.odds)

  var sum = Nat.zero()
  for row in sizes { sum = sum.add(to_weight(row.odds)) }
  sum
}

// Gives each of `starts` each number of claims that a year can have. Every claim will multiply a
// year's weight by the sum of the size odds, so `scale` makes up for those that a shorter one
// lacks.
fn starting_layers(starts: Years, kind: InsuredKind, horizon: Horizon) -> Layers {
  spec most = longest_year(kind.risk.claim_counts)

  proved require can_count_down(kind, most), can_go_on(starts, kind, most)
  claim can_all_go_on(result, kind, most)
  claim every sequel: Sequel {
    spec view = View { sequel, kind, horizon }
    view.sum_of_layers(result.entry_list()) == view.over_longer_years(starts, -1)
  }

  risk = kind.risk
  count_odds = odds_by_count(risk.claim_counts)
  size_odds = sum_of_odds(risk.claim_sizes)
  var layers = Layers(), scale = Nat.from_u64(1), claims = risk.most_claims()
  loop {
    invariant 0 <= claims <= most and can_all_go_on(layers, kind, most)
    invariant every longer, _ in layers { longer > claims }
    invariant scale.value() == big.power(size_odds.value(), most - claims) and scale.value() > 0
    invariant every sequel: Sequel {
      spec view = View { sequel, kind, horizon }
      view.sum_of_layers(layers.entry_list()) == view.over_longer_years(starts, claims)
    }

    proof years_join(starts, kind, horizon, claims)
    if count_odds.get(claims) is some(odds) {
      // A batch of no claims loses nothing. It's added for what else a batch does: it multiplies
      // each weight by these odds, and merges the amounts of cover that are out of reach.
      var layer = Years()
      no_claims = Batch { size: 0, claims: 0, odds: odds.mul(scale) }
      reach = cover_in_reach(kind, horizon, claims)
      add_batch(edit layer, starts, no_claims, kind, horizon, claims, reach)
      layers[claims] = layer
    }

    if claims == 0 { return layers }

    claims -= 1
    scale = scale.mul(size_odds)
  }
}

// Counts down the claims that are still to come. A layer joins when its number are left, so that
// years of every length share their remaining steps. Gives up once it's set to go over the budget.
fn count_down(take layers: Layers, kind: InsuredKind, horizon: Horizon, budget: Steps?) -> Years? {
  spec most = longest_year(kind.risk.claim_counts)

  proved require can_count_down(kind, most), can_all_go_on(layers, kind, most)
  claim result is not none or budget is not none
  claim if result is some(years) { can_go_on(years, kind, 0) }
  claim if result is some(years) {
    every sequel: Sequel {
      spec view = View { sequel, kind, horizon }
      view.outlook(years, 0) == view.sum_of_layers((old layers).entry_list())
    }
  }

  var claims_left = kind.risk.most_claims(), steps = 0.0
  var years = layers.swap_remove(claims_left) else Years()
  while claims_left > 0 {
    invariant 0 <= claims_left <= most and can_go_on(years, kind, claims_left)
    invariant can_all_go_on(layers, kind, claims_left - 1)
    invariant every sequel: Sequel {
      spec view = View { sequel, kind, horizon }
      view.outlook(years, claims_left) + view.sum_of_layers(layers.entry_list())
        == view.sum_of_layers((old layers).entry_list())
    }

    steps_each = F64(years.size) * F64(kind.risk.claim_sizes.size)
    if budget is some(most_steps) and steps + steps_each * F64(claims_left) > most_steps {
      return none
    }

    steps += steps_each
    claims_left -= 1
    var next = layers.swap_remove(claims_left) else Years()
    add_next_claim(edit next, years, kind, horizon, claims_left)
    years = next
  }

  years
}

fn to_endings(finished: Years, kind: InsuredKind, horizon: Horizon) -> List<Ending> {
  proved require can_go_on(finished, kind, 0)
  claim can_happen(result, kind)
  claim every sequel: Sequel {
    over_endings(sequel, result) == View { sequel, kind, horizon }.outlook(finished, 0)
  }

  finished.map((progress, weight) => {
    is_known = progress.cover_left <= horizon
    paid = if is_known { kind.policy.annual_limit - progress.cover_left } else { 0 }
    Ending { kept: progress.kept, paid, is_at_limit: progress.cover_left == 0, weight }
  })
}

// Returns how the starts end after a year of the kind, or none if that would go over the budget. A
// start is the progress before the kind's first claim, with its weight. One with less cover than
// the kind's limit counts as having been paid the difference.
pub fn endings_after(
  starts: [MapEntry<Progress, Nat>],
  kind: InsuredKind,
  horizon: Horizon,
  budget: Steps?,
) -> List<Ending>? {
  proved require largest_loss(kind.risk) <= Int.max_value(),
    can_start(starts, kind, Int.max_value())
  claim result is not none or budget is not none
  claim if result is some(endings) { can_happen(endings, kind) }
  claim if result is some(endings) { stand_for_starts(endings, starts, kind, horizon) }

  var years = Years()
  for start in starts { add_progress(edit years, start.key, start.value) }

  proof every_start_is_listed(years, starts, kind, horizon)
  var layers = starting_layers(years, kind, horizon), rest = kind
  take_largest_sizes(edit layers, edit rest, horizon, budget)
  finished = try count_down(layers, rest, horizon, budget)
  to_endings(finished, rest, horizon)
}

// Returns how a year of the kind can end, from nothing kept and all of its cover left.
pub fn endings(kind: InsuredKind, horizon: Horizon) -> List<Ending> {
  proved require largest_loss(kind.risk) <= Int.max_value()
  claim every ending in result { ending.weight.value() > 0 }
  claim every ending in result { ending.kept + ending.paid <= largest_loss(kind.risk) }
  claim stand_for_every_year(result, kind, horizon)

  fresh = Progress { kept: 0, cover_left: kind.policy.annual_limit }
  starts = [MapEntry { key: fresh, value: Nat.from_u64(1) }]
  listed = endings_after(starts, kind, horizon, none) else never
  proof endings_are_within_bounds(kind, horizon, listed)
  listed
}
