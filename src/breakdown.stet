// Works out where a quote's expected cost comes from.

part proofs/breakdown

import big { Nat }
import parallel
import ./definition {
  Totals, Year, before_any_claim, longest_year, nothing_yet, over_kinds, own_answer,
  per_claim_payment, possible_years, sequences, sum_of_pieces, years_are_within_bounds,
  years_with_count, largest_loss, largest_total, over_own_years, over_years, amounts_fit,
  stated_terms, unlimited, weighted_beyond,
}
import ./distribution { Distribution, costs_fit, is_distribution_of }
import ./fraction { Fraction }
import ./insurance { Insurance, InsuredKind }
import ./measures { average_cost, chance_of_exhaustion }
import ./plan { Plan, Quote }
import ./policy { Policy, no_limit, uninsured }
import ./risk { Odds, Risk, SizeOdds }

// One kind, under its own terms alone. The chance is that its annual limit runs out, or the quote's
// if the plan lists no kinds. If that limit is 0, there's none to run out.
pub data KindFigures {
  expected_loss: Fraction,
  expected_kept: Fraction,
  exhaustion_chance: Fraction?,
}

// `beyond_limit` is the expected amount that's kept only because of the quote's annual limit.
pub data Breakdown { kinds: List<KindFigures>, beyond_limit: Fraction, expected_cost: Fraction }

spec fn has_exact_kept(figures: KindFigures, kind: InsuredKind) -> Bool {
  figures.expected_kept.numerator.value() == over_own_years(:amount_kept, kind)
    and figures.expected_kept.denominator.value() == over_own_years(:any_year, kind)
}

spec fn has_exact_loss(figures: KindFigures, kind: InsuredKind) -> Bool {
  figures.expected_loss.numerator.value() * over_own_years(:any_year, kind)
    == over_own_years(:amount_lost, kind) * figures.expected_loss.denominator.value()
}

spec fn has_exact_chance(figures: KindFigures, limit: Int, weight: Int, total: Int) -> Bool {
  match figures.exhaustion_chance {
    some(chance) =>
      limit > 0 and chance.numerator.value() == weight and chance.denominator.value() == total
    none => limit == 0
  }
}

// True if these are the figures that a list of the kind's years would give.
pub spec fn is_exact_for(figures: KindFigures, kind: InsuredKind) -> Bool {
  spec limit = kind.policy.annual_limit
  has_exact_loss(figures, kind)
    and has_exact_kept(figures, kind)
    and has_exact_chance(
      figures,
      limit,
      over_own_years(:reaches_limit, kind),
      over_own_years(:any_year, kind),
    )
}

// The same for an insurance with just one kind, but with the chance that its cover runs out. That's
// what the row of a plain plan shows.
pub spec fn is_exact_alone(figures: KindFigures, insurance: Insurance) -> Bool {
  spec limit = insurance.annual_limit
  insurance.kinds.size == 1
    and has_exact_loss(figures, insurance.kinds[0])
    and has_exact_kept(figures, insurance.kinds[0])
    and has_exact_chance(
      figures,
      limit,
      over_years(:exhausts_cover, insurance),
      over_years(:any_year, insurance),
    )
}

pub spec fn is_right_breakdown(breakdown: Breakdown, plan: Plan, quote: Quote) -> Bool {
  spec insurance = stated_terms(plan, quote)
  spec total = over_years(:any_year, insurance)
  breakdown.kinds.size == insurance.kinds.size
    and every at, figures in breakdown.kinds {
      match plan.form {
        :with_kinds => is_exact_for(figures, insurance.kinds[at])
        :plain => is_exact_alone(figures, insurance)
      }
    }
    and breakdown.beyond_limit.numerator.value()
      == weighted_beyond(insurance.kinds, insurance.annual_limit, 0)
    and breakdown.beyond_limit.denominator.value() == total
    and breakdown.expected_cost.numerator.value()
      == quote.premium * total + over_years(:amount_kept, insurance)
    and breakdown.expected_cost.denominator.value() == total
}

// The average of a table's values, each given with its odds.
fn average(rows: [(u64, Odds)]) -> Fraction {
  proved require rows.sum(row => row.1) > 0
  claim result.numerator.value() == rows.sum(row => row.0 * row.1)
  claim result.denominator.value() == rows.sum(row => row.1)

  var numerator = Nat.zero(), denominator = Nat.zero()
  for (value, odds) in rows {
    weight = Nat.from_u64(u64(odds))
    numerator = numerator.add(weight.mul(Nat.from_u64(value)))
    denominator = denominator.add(weight)
  }

  Fraction { numerator, denominator }
}

// What a year keeps on average under the policy's per-claim terms alone. This needs no
// distribution, which without an annual limit or without insurance can be far larger than the
// quote's.
fn average_kept(risk: Risk, policy: Policy) -> Fraction {
  claim result.numerator.value() * weight_of(possible_years(risk))
    == kept_of(possible_years(risk), policy) * result.denominator.value()

  proof averages_multiply(risk, policy)
  claims = average(risk.claim_counts.map(row => (u64(row.claims), row.odds)))
  kept_each =
    average(risk.claim_sizes.map(row => (u64(row.size - policy.owed(row.size)), row.odds)))
  prove kept_each.numerator.value() == weighted_sizes(risk.claim_sizes, policy)
  prove kept_each.denominator.value() == size_odds(risk.claim_sizes)
  prove claims.numerator.value() == risk.claim_counts.sum(row => row.claims * row.odds)
  prove claims.denominator.value() == risk.claim_counts.sum(row => row.odds)
  claims.times(kept_each)
}

// With no insurance the whole of every loss is kept, so what's kept is the loss.
fn average_loss(kind: InsuredKind) -> Fraction {
  claim result.numerator.value() * over_own_years(:any_year, kind)
    == over_own_years(:amount_lost, kind) * result.denominator.value()

  proof uninsured_keeps_the_loss(kind)
  average_kept(kind.risk, uninsured)
}

// True if there's just one kind, and the annual limit is either its own or the only one.
spec fn has_one_limit(alone: Insurance) -> Bool {
  alone.kinds.size == 1
    and (alone.kinds[0].policy.annual_limit == alone.annual_limit
      or alone.kinds[0].policy.annual_limit == unlimited())
}

// What a kind keeps on average under its own terms, given the distribution that it has alone.
fn average_own_kept(alone: Insurance, losses: Distribution) -> Fraction {
  proved require has_one_limit(alone), is_distribution_of(losses, alone)
  proved require largest_total(alone.kinds) <= Int.max_value(), costs_fit(losses, 0)
  claim result.numerator.value() == over_own_years(:amount_kept, alone.kinds[0])
  claim result.denominator.value() == over_own_years(:any_year, alone.kinds[0])

  kind = alone.kinds[0]
  if kind.policy.annual_limit != no_limit {
    proof alone_has_its_own_years(kind)
    return average_cost(losses, 0)
  }

  // Any limit in the distribution is the quote's, which this figure has to leave out.
  proof uninsured_keeps_the_loss(kind)
  proof only_per_claim_terms_apply(alone)
  kept = average_kept(kind.risk, kind.policy)
  prove losses.total.value() == over_own_years(:any_year, kind)
  prove kept.numerator.value() * losses.total.value()
    == over_own_years(:amount_kept, kind) * kept.denominator.value()
  kept.out_of(losses.total)
}

// `alone` has just the row's kind, under the annual limit whose running out the row shows.
fn KindFigures.new(alone: Insurance, losses: Distribution) -> KindFigures {
  proved require has_one_limit(alone), is_distribution_of(losses, alone)
  proved require largest_total(alone.kinds) <= Int.max_value(), costs_fit(losses, 0)
  claim is_exact_alone(result, alone)

  KindFigures {
    expected_loss: average_loss(alone.kinds[0]),
    expected_kept: average_own_kept(alone, losses),
    exhaustion_chance: if alone.annual_limit == 0 { none } else { chance_of_exhaustion(losses) },
  }
}

fn listed_kind_figures(kind: InsuredKind) -> KindFigures {
  proved require largest_loss(kind.risk) <= Int.max_value()
  claim is_exact_for(result, kind)

  proof alone_has_its_own_years(kind)
  alone = kind.alone()
  KindFigures(alone, Distribution(alone))
}

spec data Ratio { numerator: Int, denominator: Int }

// The sum of the kinds' expected kept, over the product of their denominators.
spec fn sum_of_kept(kinds: [KindFigures]) -> Ratio {
  first = kinds.first() else return Ratio { numerator: 0, denominator: 1 }
  kept = first.expected_kept
  rest = sum_of_kept(kinds[1..])
  Ratio {
    numerator: kept.numerator.value() * rest.denominator
      + rest.numerator * kept.denominator.value(),
    denominator: kept.denominator.value() * rest.denominator,
  }
}

fn kept_by_kinds(kinds: [KindFigures]) -> Fraction {
  claim result.numerator.value() == sum_of_kept(kinds).numerator
  claim result.denominator.value() == sum_of_kept(kinds).denominator

  var sum = Fraction { numerator: Nat.zero(), denominator: Nat.from_u64(1) }
  for at, kind in reverse kinds {
    // `sum` is the sum for the kinds from here on.
    invariant sum.numerator.value() == sum_of_kept(kinds[at..]).numerator
    invariant sum.denominator.value() == sum_of_kept(kinds[at..]).denominator

    sum = kind.expected_kept.plus(sum)
  }

  sum
}

fn difference(larger: Nat, smaller: Nat) -> Nat {
  proved require smaller.value() <= larger.value()
  claim result.value() == larger.value() - smaller.value()

  larger.checked_sub(smaller) else never
}

pub fn Breakdown.new(plan: Plan, quote: Quote) -> Breakdown {
  proved require amounts_fit(plan), plan.quotes.has(quote)
  claim is_right_breakdown(result, plan, quote)

  // The harm that must never happen: part of the cost is left unexplained, or is counted twice.
  claim {
    spec kept = sum_of_kept(result.kinds)
    result.beyond_limit.denominator.value() == kept.denominator
      and result.expected_cost.denominator.value() == kept.denominator
      and kept.numerator + result.beyond_limit.numerator.value() + quote.premium * kept.denominator
        == result.expected_cost.numerator.value()
  }

  // Nor may the quote's limit seem to cost more or less than lifting it would save.
  claim {
    spec terms = stated_terms(plan, quote)
    result.beyond_limit.numerator.value()
      == over_years(:amount_kept, terms)
        - over_kinds(:amount_kept, terms.kinds, unlimited(), nothing_yet())
  }

  insurance = plan.insurance(quote)
  prove every kind in insurance.kinds { largest_loss(kind.risk) <= largest_total(insurance.kinds) }
  losses = Distribution(insurance)
  kinds: List<KindFigures> = match plan.form {
    :with_kinds => parallel.map(insurance.kinds, kind => listed_kind_figures(kind))
    :plain => [KindFigures(insurance, losses)]  // Its only kind is alone already.
  }

  proof parts_add_up(kinds, insurance.kinds, insurance.annual_limit, nothing_yet())
  proof lifted_limit_keeps_the_parts(kinds, insurance)

  // Both are out of the product of the kinds' totals, and the quote's limit only adds to what's
  // kept.
  beyond = difference(average_cost(losses, 0).numerator, kept_by_kinds(kinds).numerator)
  Breakdown {
    kinds,
    beyond_limit: Fraction { numerator: beyond, denominator: losses.total },
    expected_cost: average_cost(losses, quote.premium),
  }
}
