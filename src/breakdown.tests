import ./model {
  Amount, SharedLimit, SmallKinds, all_years, equals, insurance_of, risk_of, whole_years,
}
import ./plans { cover, listed_kind, plan_with_kinds, quote_with_cover }

// Breaks down the one quote of a plan that lists these kinds.
fn breakdown_of(insurance: Insurance, premium: Int) -> Breakdown {
  var kinds = List<Text>(), covers = List<Text>()
  for at, kind in insurance.kinds {
    terms = kind.policy
    kinds.push(listed_kind("K{at}", kind.risk))
    covers.push(cover("K{at}", terms.deductible, terms.claim_limit, terms.annual_limit))
  }

  quote = quote_with_cover("Q", premium, insurance.annual_limit, covers)
  plan = Plan.parse(plan_with_kinds(kinds, [quote]))
  Breakdown(plan, plan.quotes[0])
}

test "agrees with a list of every possible year" (
  kinds: SmallKinds,
  limit: SharedLimit,
  premium: Amount,
) {
  insurance = insurance_of(kinds, limit)
  breakdown = breakdown_of(insurance, premium)
  expect breakdown.kinds.size == kinds.size
  for at, kind in insurance.kinds {
    figures = breakdown.kinds[at]
    years = all_years(kind.risk)
    total = years.sum(year => year.weight)
    expect equals(figures.expected_loss, years.sum(year => year.weight * year.claims.sum()), total)
    expect equals(
      figures.expected_kept,
      years.sum(year => year.weight * year.kept(kind.policy)),
      total,
    )

    if kind.policy.annual_limit == 0 {
      expect figures.exhaustion_chance is none
    } else {
      spent = years.filter(year => year.paid_by_insurer(kind.policy) == kind.policy.annual_limit)
      expect figures.exhaustion_chance is some(chance)
        and equals(chance, spent.sum(year => year.weight), total)
    }
  }

  wholes = whole_years(insurance.kinds)
  whole_total = wholes.sum(year => year.weight)
  beyond = wholes.sum(year => year.weight * max(year.owed - limit, 0))
  expect equals(breakdown.beyond_limit, beyond, whole_total)
  costs = wholes.sum(year => year.weight * (premium + year.kept(limit)))
  expect equals(breakdown.expected_cost, costs, whole_total)
}

test "a kind's figures ignore the quote's limit" {
  risk = risk_of([(0, 1), (1, 1)], [(100, 1)])
  kind = InsuredKind { risk, policy: Policy { deductible: 10, claim_limit: 500, annual_limit: 80 } }
  breakdown = breakdown_of(Insurance { kinds: [kind], annual_limit: 0 }, premium: 7)
  expect equals(breakdown.kinds[0].expected_kept, 10, 1)
  expect breakdown.kinds[0].exhaustion_chance is some(chance) and equals(chance, 1, 2)
  expect equals(breakdown.beyond_limit, 40, 1)
  expect equals(breakdown.expected_cost, 57, 1)
}
