// Measures every quote in a plan, and chooses the one to recommend.

import parallel
import ./distribution { Distribution }
import ./fraction { is_at_most }
import ./measures { Measures }
import ./plan { Plan, Quote }
import ./policy { Money }

pub data Assessment { quote: Quote, measures: Measures }

// The assessments are in the plan's order, and `recommended` is a position among them.
pub data Comparison { assessments: List<Assessment>, recommended: Size? }

pub fn Assessment.is_within(self, risk_limit: Money) -> Bool {
  @measures.bad_year_cost <= risk_limit
}

// Between equal expected costs, the milder bad year is better.
fn is_better(a: Measures, b: Measures) -> Bool {
  if a.expected_cost.is_less_than(b.expected_cost) { return true }
  not b.expected_cost.is_less_than(a.expected_cost) and a.bad_year_cost < b.bad_year_cost
}

// True if the choice is within the limit and nothing within it is cheaper, or if there's no choice
// and nothing is within it.
pub spec fn is_right_choice(choice: Size?, assessments: [Assessment], risk_limit: Int) -> Bool {
  at = choice else return every other in assessments { other.measures.bad_year_cost > risk_limit }
  at < assessments.size
    and assessments[at].measures.bad_year_cost <= risk_limit
    and every other in assessments {
      other.measures.bad_year_cost > risk_limit
        or is_at_most(assessments[at].measures.expected_cost, other.measures.expected_cost)
    }
}

// Returns the position of the best quote within the risk limit, or of the first if several tie.
fn recommend(assessments: [Assessment], risk_limit: Money) -> Size? {
  claim is_right_choice(result, assessments, risk_limit)

  var best: Size? = none
  for at, assessment in assessments {
    invariant is_right_choice(best, assessments[..at], risk_limit)

    if not assessment.is_within(risk_limit) { continue }
    if best is some(leader) and not is_better(assessment.measures, assessments[leader].measures) {
      continue
    }

    best = at
  }

  best
}

fn assess(plan: Plan, quote: Quote) -> Assessment {
  losses = Distribution(plan.risk(), quote.policy())
  Assessment { quote, measures: Measures(losses, quote.premium, plan.bad_year_one_in) }
}

pub fn Comparison.new(plan: Plan) -> Comparison {
  claim is_right_choice(result.recommended, result.assessments, plan.risk_limit)

  assessments = parallel.map(plan.quotes, quote => assess(plan, quote))
  Comparison { recommended: recommend(assessments, plan.risk_limit), assessments }
}
