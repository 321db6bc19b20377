// Builds the exact distribution of the losses that the company keeps in a year.
//
// A chance is a whole-number weight out of a total, so nothing is rounded. There are far too many
// years to list, so those that must go on in the same way are counted together.
//
// The kinds of loss join the year one at a time, and take turns at the quote's annual limit. Three
// methods share the work of a turn:
// 1. Taking the largest sizes first (largest_first.stet) settles how many of the kind's claims have
//    each of those sizes. It stops when it no longer seems worth it, maybe before taking any.
// 2. Counting down (countdown.stet) adds the claims that remain, one at a time. That gives the
//    kind's endings, which are the ways that its year can end under its own terms.
// 3. Pairing (this file) combines each year so far with each ending, under the quote's limit.
//
// Pairing takes a step for every pair, so with several kinds it can be the slow part. Where that
// looks likely, `add_group` first tries to avoid it, by running the first two methods again with a
// group of the years so far as their starts. Every route is proved to give the same answer, so the
// budgets that choose between them only change the time.

part proofs/distribution

import big { Nat }
import ./countdown {
  Ending, Horizon, Progress, Steps, View, most_owed, over_endings, stand_for_every_year,
  starts_stay_within_bounds,
}
import ./definition {
  Question, Totals, Year, answer, largest_loss, largest_owed, largest_total, nothing_yet,
  over_kinds, over_years, possible_years, some_year_happens, years_are_within_bounds,
}
import ./insurance { Insurance, InsuredKind }
import ./policy { Money }
import ./risk { Risk }
import ./sequel { Sequel, with_kinds_to_come }

// A way for the year to end, and its weight. `is_exhausted` means that the cover has run out: the
// insurer has paid the quote's whole annual limit, or the whole of a kind's that's above 0.
pub data Outcome { kept: Money, is_exhausted: Bool, weight: Nat }

// In order of the amount kept, and for the same amount, with the cover lasting first.
spec fn comes_before(a: Outcome, b: Outcome) -> Bool {
  a.kept < b.kept or (a.kept == b.kept and not a.is_exhausted and b.is_exhausted)
}

// Each way that a year can end has exactly one outcome, and nothing else has any.
pub type Distribution { pub readonly outcomes: List<Outcome>, pub readonly total: Nat }
  claim @total.value() == over_outcomes(:any_year, @outcomes)
  claim every i in 0..@outcomes.size {
    every j in i + 1..@outcomes.size { comes_before(@outcomes[i], @outcomes[j]) }
  }
  claim every outcome in @outcomes { outcome.weight.value() > 0 }
  claim @total.value() > 0

// True if every outcome's cost, with this premium, fits in 64 bits.
pub spec fn costs_fit(losses: Distribution, premium: Int) -> Bool {
  every outcome in losses.outcomes { premium + outcome.kept <= Int.max_value() }
}

// All that matters about the kinds so far. Years with equal standing are counted together.
type Standing { kept: Money, quote_cover_left: Money, is_exhausted: Bool }

// The weight of the years with each standing.
type Standings = Map<Standing, Nat>

fn add_standing(
  edit years: Standings,
  standing: Standing,
  weight: Nat,
  later: ProofOnly<[InsuredKind]>,
) {
  claim every question: Question {
    over_standings(question, later, years.entry_list())
      == over_standings(question, later, (old years).entry_list())
        + weight.value() * standing.with_kinds_to_come(question, later)
  }

  edit sum = years.get_or_insert(standing, Nat.zero())
  sum = sum.add(weight)
}

// With this much of the quote's limit left, some is sure to remain after the kind has been paid.
// Added up over the kinds still to come, it's an amount that can stand for all greater ones. With
// none to come that's 0, so years that end the same way have equal standing.
fn ample_cover(kind: InsuredKind) -> i128 {
  proved require largest_loss(kind.risk) <= Int.max_value()
  claim result == ample_for(kind)

  i128(min(most_owed(kind, kind.risk.most_claims()), kind.policy.annual_limit)) + 1
}

// What a kind pays short of its own limit only matters if it could help to reach the quote's, so
// it doesn't while ample cover is left for the later kinds. With one kind it never does.
fn Standing.horizon(self, kind: InsuredKind, ample_later: i128) -> Horizon {
  proved require 0 <= ample_later < 1 << 64
  claim is_far_enough(result, self, kind, ample_later)

  limit = i128(kind.policy.annual_limit)
  Horizon(min(max(limit + ample_later - @quote_cover_left, 0), limit))
}

fn widest_horizon(years: Standings, kind: InsuredKind, ample_later: i128) -> Horizon {
  proved require 0 <= ample_later < 1 << 64
  claim every standing, _ in years { is_far_enough(result, standing, kind, ample_later) }

  var widest: Horizon = 0
  for standing, _ in years { widest = max(widest, standing.horizon(kind, ample_later)) }
  widest
}

// Applies what's left of the quote's limit to a year of one more kind.
fn Standing.paired_with(self, ending: Ending, ample_later: i128) -> Standing {
  proved require @kept_when_paired(ending) <= Int.max_value(), ample_later >= 0

  // Whatever part of the kind's loss isn't kept is within both the kind's terms and the quote's
  // limit.
  claim {
    spec insurer = ending.kept + ending.paid - (result.kept - @kept)
    0 <= insurer <= min(ending.paid, @quote_cover_left)
      and result.quote_cover_left <= @quote_cover_left - insurer
  }

  paid = min(ending.paid, @quote_cover_left)

  // A kind's limit of 0 isn't cover, so it can't run out.
  is_spent = ending.is_at_limit and ending.paid > 0
  Standing {
    kept: @kept + ending.kept + (ending.paid - paid),
    quote_cover_left: Money(min(i128(@quote_cover_left - paid), ample_later)),
    is_exhausted: @is_exhausted or is_spent or paid == @quote_cover_left,
  }
}

// Adds the years with one standing to `next`, after each of the endings of one more kind.
fn add_endings(
  edit next: Standings,
  standing: Standing,
  weight: Nat,
  endings: [Ending],
  ample_later: i128,
  later: ProofOnly<[InsuredKind]>,
  most_kept: ProofOnly<Int>,
) {
  proved require ample_later == ample_for_all(later), weight.value() > 0
  proved require are_possible_up_to(next, most_kept, ample_later)
  proved require every ending in endings {
    ending.weight.value() > 0 and standing.kept_when_paired(ending) <= most_kept
  }

  claim are_possible_up_to(next, most_kept, ample_later)
  claim holds_endings(next, old next, standing, weight, endings, later)

  for at, ending in endings {
    invariant are_possible_up_to(next, most_kept, ample_later)
    invariant holds_endings(next, old next, standing, weight, endings[..at], later)

    proof ample_cover_can_merge(standing, ending, ample_later, later)
    add_standing(
      edit next,
      standing.paired_with(ending, ample_later),
      weight.mul(ending.weight),
      later,
    )
  }
}

// The years that share a base can go through a kind's countdown together. The base has what the
// countdown doesn't follow, and the start has the rest.
fn Standing.base(self, kind: InsuredKind) -> Standing {
  Standing {
    kept: 0,
    quote_cover_left: max(@quote_cover_left, kind.policy.annual_limit),
    is_exhausted: @is_exhausted,
  }
}

fn Standing.start(self, weight: Nat, kind: InsuredKind) -> MapEntry<Progress, Nat> {
  cover_left = min(@quote_cover_left, kind.policy.annual_limit)
  MapEntry { key: Progress { kept: @kept, cover_left }, value: weight }
}

type Groups = Map<Standing, List<MapEntry<Standing, Nat>>>

fn by_base(years: Standings, kind: InsuredKind) -> Groups {
  claim are_groups_of(result, years.entry_list(), kind)

  var groups = Groups()
  for at in 0..years.size {
    invariant are_groups_of(groups, years.entry_list()[..at], kind)

    year = MapEntry { key: years.key_at(at), value: years.value_at(at) }
    groups.get_or_insert(year.key.base(kind), []).push(year)
  }

  groups
}

// Adds a group of years to `next`, by pairing each with every ending of the first of these kinds.
fn pair_group(
  edit next: Standings,
  group: [MapEntry<Standing, Nat>],
  kinds: [InsuredKind],
  endings: [Ending],
  ample_later: i128,
  most_kept: ProofOnly<Int>,
) {
  proved require can_take_a_turn(next, kinds, ample_later, most_kept)
  proved require every year in group { stays_within(year, kinds[0], most_kept) }
  proved require every year in group { are_endings_for(endings, year.key, kinds) }
  claim are_possible_up_to(next, most_kept, ample_later)
  claim has_moved_on(next, old next, group, kinds)

  spec later = kinds[1..]
  for at, year in group {
    invariant are_possible_up_to(next, most_kept, ample_later)

    // The years so far have been paired with every ending.
    invariant has_moved_on(next, old next, group[..at], kinds)

    add_endings(edit next, year.key, year.value, endings, ample_later, proof_only(later), most_kept)
  }
}

// Adds a group of years to `next`, by counting the first of these kinds down from all of them at
// once. Returns false, having added nothing, if that would go over the budget.
fn count_group_down(
  edit next: Standings,
  base: Standing,
  group: [MapEntry<Standing, Nat>],
  kinds: [InsuredKind],
  budget: Steps,
  ample_later: i128,
  most_kept: ProofOnly<Int>,
) -> Bool {
  proved require can_take_a_turn(next, kinds, ample_later, most_kept)
  proved require is_group(group, base, kinds[0], most_kept)
  claim are_possible_up_to(next, most_kept, ample_later)
  claim if result { has_moved_on(next, old next, group, kinds) } else { identical(next, old next) }

  kind = kinds[0]
  spec later = kinds[1..]
  starts = group.map(year => year.key.start(year.value, kind))
  horizon = base.horizon(kind, ample_later)
  joint = countdown.endings_after(starts, kind, horizon, budget) else return false
  proof starts_stay_within_bounds(joint, starts, kind, horizon, most_kept)
  proof starts_are_enough(starts, group, base, kinds, horizon)

  // The joint endings already carry the weights of the group's years.
  add_endings(edit next, base, Nat.from_u64(1), joint, ample_later, proof_only(later), most_kept)
  true
}

// A countdown may spend this share of the steps that pairing would take, so that little is lost if
// it gives up. The number was found by timing, and changes no answer.
const countdown_share = 0.25

// Returns the steps that a group's countdown may take, or none if it isn't worth trying, because a
// single year's claims would use up that year's part of them.
fn countdown_budget(risk: Risk, ending_count: Size, group_size: Size) -> Steps? {
  budget_each = F64(ending_count) * countdown_share
  fewest_steps = F64(risk.most_claims()) * F64(risk.claim_sizes.size)
  if fewest_steps < budget_each { budget_each * F64(group_size) } else { none }
}

// Adds a group of years with this base to `next`, after a year of the first of these kinds.
//
// Pairing takes a known number of steps. Counting down takes far fewer if many of the years reach
// the same totals, and otherwise more. So that's tried first, on a budget.
fn add_group(
  edit next: Standings,
  base: Standing,
  group: [MapEntry<Standing, Nat>],
  kinds: [InsuredKind],
  endings: [Ending],
  ample_later: i128,
  most_kept: ProofOnly<Int>,
) {
  proved require can_take_a_turn(next, kinds, ample_later, most_kept)
  proved require is_group(group, base, kinds[0], most_kept)
  proved require every year in group { are_endings_for(endings, year.key, kinds) }
  claim are_possible_up_to(next, most_kept, ample_later)
  claim has_moved_on(next, old next, group, kinds)

  if countdown_budget(kinds[0].risk, endings.size, group.size) is some(budget) {
    if count_group_down(edit next, base, group, kinds, budget, ample_later, most_kept) { return }
  }

  pair_group(edit next, group, kinds, endings, ample_later, most_kept)
}

// Returns the years after each has met every possible year of the kind at this position.
fn with_kind(years: Standings, kinds: [InsuredKind], at: Size, ample_later: i128) -> Standings {
  proved require at < kinds.size, largest_total(kinds) <= Int.max_value()
  proved require ample_later == ample_for_all(kinds[at + 1..]), ample_later < 1 << 64
  proved require are_possible_up_to(years, largest_total(kinds[..at]), Int.max_value())
  claim are_possible_up_to(result, largest_total(kinds[..at + 1]), ample_later)
  claim every question: Question {
    over_standings(question, kinds[at + 1..], result.entry_list())
      == over_standings(question, kinds[at..], years.entry_list())
  }

  spec most_kept = largest_total(kinds[..at + 1])
  prove most_kept <= largest_total(kinds)
  kind = kinds[at]
  horizon = widest_horizon(years, kind, ample_later)
  endings = countdown.endings(kind, horizon)
  prove every year in years.entry_list() { are_endings_for(endings, year.key, kinds[at..]) } by {
    horizon_is_enough(year.key, kinds[at..], horizon)
  }

  groups = by_base(years, kind)
  var next = Standings()
  for done in 0..groups.size {
    invariant every question: Question {
      over_standings(question, kinds[at + 1..], next.entry_list())
        == over_groups(question, kinds[at..], groups.entry_list()[..done])
    }

    add_group(
      edit next,
      groups.key_at(done),
      groups.value_at(done),
      kinds[at..],
      endings,
      ample_later,
      proof_only(most_kept),
    )
  }

  next
}

fn finished_years(insurance: Insurance) -> Standings {
  proved require largest_total(insurance.kinds) <= Int.max_value()
  claim are_possible_up_to(result, largest_total(insurance.kinds), 0)
  claim every question: Question {
    over_standings(question, [], result.entry_list()) == over_years(question, insurance)
  }

  limit = insurance.annual_limit
  kinds = insurance.kinds.map(kind => kind.within(limit))
  proof higher_limits_are_idle(insurance.kinds, kinds, limit)
  proof amounts_are_bounded(kinds)
  var ample: i128 = 0
  for at, kind in kinds {
    invariant ample == ample_for_all(kinds[..at])

    ample += ample_cover(kind)
  }

  start = Standing {
    kept: 0,
    quote_cover_left: Money(min(i128(limit), ample)),
    is_exhausted: limit == 0,
  }

  var years = Standings()
  years[start] = Nat.from_u64(1)
  prove every question: Question {
    over_standings(question, kinds, years.entry_list()) == over_years(question, insurance)
  } by {
    quote_limit_can_wait(question, kinds, limit, nothing_yet())
    if limit > ample {
      ample_cover_is_irrelevant(question, kinds, 0, limit, ample, limit == 0)
    }
  }

  for at, kind in kinds {
    invariant ample == ample_for_all(kinds[at..])
    invariant are_possible_up_to(years, largest_total(kinds[..at]), ample)
    invariant every question: Question {
      over_standings(question, kinds[at..], years.entry_list()) == over_years(question, insurance)
    }

    ample -= ample_cover(kind)
    years = with_kind(years, kinds, at, ample)
  }

  years
}

pub spec fn over_outcomes(question: Question, outcomes: [Outcome]) -> Int {
  outcomes.sum(
    outcome => outcome.weight.value() * answer(question, outcome.kept, outcome.is_exhausted)
  )
}

// True if the outcomes answer every question as a list of every possible year does.
pub spec fn is_distribution_of(losses: Distribution, insurance: Insurance) -> Bool {
  every question: Question {
    over_outcomes(question, losses.outcomes) == over_years(question, insurance)
  }
}

pub fn Distribution.new(insurance: Insurance) -> Distribution {
  proved require largest_total(insurance.kinds) <= Int.max_value()
  claim every outcome in result.outcomes { outcome.kept <= largest_total(insurance.kinds) }
  claim is_distribution_of(result, insurance)

  // The harm that must never happen: someone looks up an outcome, and sees only part of its chance.
  claim every outcome in result.outcomes {
    outcome.weight.value() == over_years(:ends_with(outcome.kept, outcome.is_exhausted), insurance)
  }

  years = finished_years(insurance)
  var outcomes = List<Outcome>(), total = Nat.zero()
  for at in 0..years.size {
    invariant total.value() == over_outcomes(:any_year, outcomes)
    invariant outcomes.size == at
    invariant every i in 0..at {
      outcomes[i].kept == years.key_at(i).kept
        and outcomes[i].is_exhausted == years.key_at(i).is_exhausted
    }

    invariant every outcome in outcomes { outcome.weight.value() > 0 }
    invariant every outcome in outcomes { outcome.kept <= largest_total(insurance.kinds) }
    invariant every question: Question {
      over_outcomes(question, outcomes) == over_standings(question, [], years.entry_list()[..at])
    }

    standing = years.key_at(at)
    weight = years.value_at(at)
    total = total.add(weight)
    outcomes.push(Outcome { kept: standing.kept, is_exhausted: standing.is_exhausted, weight })
  }

  spec unsorted = outcomes
  prove outcomes.all_distinct(outcome => (outcome.kept, outcome.is_exhausted))
  outcomes.sort_by(outcome => (outcome.kept, outcome.is_exhausted))
  proof permutation_distinct(outcomes, unsorted, outcome => (outcome.kept, outcome.is_exhausted))
  proof each_has_its_whole_weight(outcomes)
  proof some_year_happens(insurance.kinds, insurance.annual_limit, nothing_yet())
  Distribution { outcomes, total }
}
