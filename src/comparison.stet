// Measures every quote in a plan, and chooses the one to recommend.

import big { Nat }
import parallel
import ./definition { amounts_fit, largest_stated_loss, under_quote }
import ./distribution { Distribution }
import ./fraction { Fraction, is_at_most }
import ./measures { Measures }
import ./plan { Plan, Quote }
import ./policy { Money }

pub data Assessment { quote: Quote, measures: Measures }

// The position of the current insurer's quote, and the saving that a change has to beat.
pub data Renewal { current: Size, margin: Money }

// The assessments are in the plan's order, and `cheapest` is the position of the best one within
// the risk limit. If there's a `staying`, its current quote is recommended instead.
pub type Comparison {
  pub readonly assessments: List<Assessment>,
  pub readonly cheapest: Size?,
  pub readonly staying: Renewal?,
}
  claim if @cheapest is some(at) { at < @assessments.size }
  claim if @staying is some(renewal) { renewal.current < @assessments.size }

pub fn Comparison.recommended(self) -> Size? { @staying?.current else @cheapest }

pub fn Assessment.is_within(self, risk_limit: Money) -> Bool {
  @measures.bad_year_cost <= risk_limit
}

// Between equal expected costs, the milder bad year is better.
fn is_better(a: Measures, b: Measures) -> Bool {
  if a.expected_cost.is_less_than(b.expected_cost) { return true }
  not b.expected_cost.is_less_than(a.expected_cost) and a.bad_year_cost < b.bad_year_cost
}

// True if the choice is within the limit and nothing within it is cheaper, or if there's no choice
// and nothing is within it.
pub spec fn is_right_choice(choice: Size?, assessments: [Assessment], risk_limit: Int) -> Bool {
  at = choice else return every other in assessments { other.measures.bad_year_cost > risk_limit }
  at < assessments.size
    and assessments[at].measures.bad_year_cost <= risk_limit
    and every other in assessments {
      other.measures.bad_year_cost > risk_limit
        or is_at_most(assessments[at].measures.expected_cost, other.measures.expected_cost)
    }
}

// True if each other quote that's within the limit, and as cheap as the choice, has a harsher bad
// year, or else the same one and comes later.
pub spec fn wins_ties(choice: Size?, assessments: [Assessment], risk_limit: Int) -> Bool {
  at = choice else return true
  at < assessments.size and every other_at, other in assessments {
    spec chosen = assessments[at].measures
    spec rival = other.measures
    if rival.bad_year_cost <= risk_limit and is_at_most(rival.expected_cost, chosen.expected_cost) {
      chosen.bad_year_cost < rival.bad_year_cost
        or (chosen.bad_year_cost == rival.bad_year_cost and at <= other_at)
    }
  }
}

// Returns the position of the best quote within the risk limit, or of the first if several tie.
fn find_cheapest(assessments: [Assessment], risk_limit: Money) -> Size? {
  claim is_right_choice(result, assessments, risk_limit)
  claim wins_ties(result, assessments, risk_limit)

  var best: Size? = none
  for at, assessment in assessments {
    invariant is_right_choice(best, assessments[..at], risk_limit)
    invariant wins_ties(best, assessments[..at], risk_limit)

    if not assessment.is_within(risk_limit) { continue }
    if best is some(leader) and not is_better(assessment.measures, assessments[leader].measures) {
      continue
    }

    best = at
  }

  best
}

// True if `cost` is above `other` by no more than the margin.
spec fn is_within_margin(cost: Fraction, other: Fraction, margin: Int) -> Bool {
  cost.numerator.value() * other.denominator.value()
    <= (other.numerator.value() + margin * other.denominator.value()) * cost.denominator.value()
}

// True if the current quote is within the limit, and the cheapest is another that saves no more
// than the margin.
pub spec fn calls_for_staying(renewal: Renewal, comparison: Comparison, risk_limit: Int) -> Bool {
  at = comparison.cheapest else return false
  if renewal.current >= comparison.assessments.size { return false }
  spec current = comparison.assessments[renewal.current].measures
  spec cheapest = comparison.assessments[at].measures
  renewal.current != at
    and current.bad_year_cost <= risk_limit
    and is_within_margin(current.expected_cost, cheapest.expected_cost, renewal.margin)
}

// True if the comparison stays on just these terms when they call for it, and otherwise doesn't.
pub spec fn follows_renewal(comparison: Comparison, renewal: Renewal?, risk_limit: Int) -> Bool {
  if renewal is some(given) and calls_for_staying(given, comparison, risk_limit) {
    comparison.staying == renewal and comparison.recommended() == given.current
  } else {
    comparison.staying is none and comparison.recommended() == comparison.cheapest
  }
}

// True if the current quote should be recommended in place of the one at `cheapest`.
fn should_stay(
  assessments: [Assessment],
  cheapest: Size,
  renewal: Renewal,
  risk_limit: Money,
) -> Bool {
  proved require cheapest < assessments.size and renewal.current < assessments.size

  current = assessments[renewal.current]
  if renewal.current == cheapest or not current.is_within(risk_limit) { return false }

  margin = Fraction { numerator: Nat.from_u64(u64(renewal.margin)), denominator: Nat.from_u64(1) }
  cost_of_changing = assessments[cheapest].measures.expected_cost.plus(margin)
  not cost_of_changing.is_less_than(current.measures.expected_cost)
}

// True if the chance that this quote costs more than `cost` is at most 1 in the plan's N.
pub spec fn is_rarely_exceeded(cost: Money, plan: Plan, quote: Quote) -> Bool {
  spec worse_years = under_quote(:keeps_more_than(cost - quote.premium), plan, quote)
  cost >= quote.premium
    and worse_years * plan.bad_year_one_in <= under_quote(:any_year, plan, quote)
}

// True if no year that can happen costs more than `cost` under this quote.
pub spec fn is_never_exceeded(cost: Money, plan: Plan, quote: Quote) -> Bool {
  cost >= quote.premium and under_quote(:keeps_more_than(cost - quote.premium), plan, quote) == 0
}

// True if, over every possible year, `quote` costs on average at most `margin` more than `other`.
spec fn costs_at_most_more(margin: Int, plan: Plan, quote: Quote, other: Quote) -> Bool {
  spec total = under_quote(:any_year, plan, quote)
  spec other_total = under_quote(:any_year, plan, other)
  (quote.premium * total + under_quote(:amount_kept, plan, quote)) * other_total
    <= ((other.premium + margin) * other_total + under_quote(:amount_kept, plan, other)) * total
}

// True if these are the figures that a list of every possible year would give.
pub spec fn is_exact(measures: Measures, plan: Plan, quote: Quote) -> Bool {
  spec total = under_quote(:any_year, plan, quote)
  measures.expected_cost.denominator.value() == total
    and measures.expected_cost.numerator.value()
      == quote.premium * total + under_quote(:amount_kept, plan, quote)
    and measures.exhaustion_chance.denominator.value() == total
    and measures.exhaustion_chance.numerator.value() == under_quote(:exhausts_cover, plan, quote)
    and every cost: Money {
      is_rarely_exceeded(cost, plan, quote) == (cost >= measures.bad_year_cost)
    }
    and every cost: Money {
      is_never_exceeded(cost, plan, quote) == (cost >= measures.worst_year_cost)
    }
}

// True if each of the plan's quotes has its exact figures, the right one is found the cheapest,
// and it's only passed over for a current quote that calls for staying.
pub spec fn is_right_comparison(comparison: Comparison, plan: Plan) -> Bool {
  is_right_choice(comparison.cheapest, comparison.assessments, plan.risk_limit)
    and wins_ties(comparison.cheapest, comparison.assessments, plan.risk_limit)
    and follows_renewal(comparison, comparison.staying, plan.risk_limit)
    and comparison.assessments.size == plan.quotes.size
    and every at, assessment in comparison.assessments {
      assessment.quote == plan.quotes[at] and is_exact(assessment.measures, plan, plan.quotes[at])
    }
}

fn assess(plan: Plan, quote: Quote) -> Assessment {
  proved require quote.policies.size == plan.kinds.size
  proved require quote.premium + largest_stated_loss(plan.kinds) <= Int.max_value()
  claim result.quote == quote and is_exact(result.measures, plan, quote)

  losses = Distribution(plan.insurance(quote))
  Assessment { quote, measures: Measures(losses, quote.premium, plan.bad_year_one_in) }
}

pub fn Comparison.new(plan: Plan, renewal: Renewal?) -> Comparison {
  proved require amounts_fit(plan)
  proved require if renewal is some(given) { given.current < plan.quotes.size }
  claim is_right_comparison(result, plan)
  claim follows_renewal(result, renewal, plan.risk_limit)

  // The harm that must never happen: the company is advised to run more risk than it allows.
  claim if result.recommended() is some(at) {
    is_rarely_exceeded(plan.risk_limit, plan, plan.quotes[at])
  }

  // Nor may staying cost it more than the margin, against any quote that it could safely take.
  claim if result.recommended() is some(at) {
    every other in plan.quotes {
      if is_rarely_exceeded(plan.risk_limit, plan, other) {
        costs_at_most_more(renewal?.margin else 0, plan, plan.quotes[at], other)
      }
    }
  }

  assessments = parallel.map(plan.quotes, quote => assess(plan, quote))
  cheapest = find_cheapest(assessments, plan.risk_limit)
  stays = cheapest is some(at)
    and renewal is some(given)
    and should_stay(assessments, at, given, plan.risk_limit)
  Comparison { assessments, cheapest, staying: if stays { renewal } else { none } }
}
