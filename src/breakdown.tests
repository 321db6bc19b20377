import ./model {
  Amount, SharedLimit, SmallKinds, all_years, equals, insurance_of, risk_of, whole_years,
}
import ./policy { Policy }

test "agrees with a list of every possible year" (
  kinds: SmallKinds,
  limit: SharedLimit,
  premium: Amount,
) {
  insurance = insurance_of(kinds, limit)
  breakdown = Breakdown(insurance, premium, lists_kinds: true)
  expect breakdown.kinds.size == kinds.size
  for at, kind in insurance.kinds {
    figures = breakdown.kinds[at]
    years = all_years(kind.risk)
    total = years.sum(year => year.weight)
    expect equals(figures.expected_loss, years.sum(year => year.weight * year.claims.sum()), total)
    expect equals(
      figures.expected_kept,
      years.sum(year => year.weight * year.kept(kind.policy)),
      total,
    )

    if kind.policy.annual_limit == 0 {
      expect figures.exhaustion_chance is none
    } else {
      spent = years.filter(year => year.paid_by_insurer(kind.policy) == kind.policy.annual_limit)
      expect figures.exhaustion_chance is some(chance)
        and equals(chance, spent.sum(year => year.weight), total)
    }
  }

  wholes = whole_years(insurance.kinds)
  whole_total = wholes.sum(year => year.weight)
  beyond = wholes.sum(year => year.weight * max(year.owed - limit, 0))
  expect equals(breakdown.beyond_limit, beyond, whole_total)
  costs = wholes.sum(year => year.weight * (premium + year.kept(limit)))
  expect equals(breakdown.expected_cost, costs, whole_total)
}

test "a kind's figures ignore the quote's limit" {
  risk = risk_of([(0, 1), (1, 1)], [(100, 1)])
  kind = InsuredKind { risk, policy: Policy { deductible: 10, claim_limit: 500, annual_limit: 80 } }
  breakdown = Breakdown(Insurance { kinds: [kind], annual_limit: 0 }, 7, lists_kinds: true)
  expect equals(breakdown.kinds[0].expected_kept, 10, 1)
  expect breakdown.kinds[0].exhaustion_chance is some(chance) and equals(chance, 1, 2)
  expect equals(breakdown.beyond_limit, 40, 1)
  expect equals(breakdown.expected_cost, 57, 1)
}
