import ./model { Amount, ShortPeriod, Tables, Terms, all_years, equals, risk_of, without_kinds }
import ./policy { Policy }

test "a year of up to two claims, worked by hand" {
  risk = risk_of([(0, 1), (1, 2), (2, 1)], [(10, 3), (100, 1)])
  losses =
    Distribution(without_kinds(risk, Policy { deductible: 20, claim_limit: 50, annual_limit: 70 }))
  measures = Measures(losses, 5, 10)
  expect equals(measures.expected_cost, 5 * 64 + 240 + 180 + 400 + 360 + 130, 64)
  expect measures.bad_year_cost == 65
  expect measures.worst_year_cost == 135
  expect equals(measures.exhaustion_chance, 1, 64)
}

test "a loss with a chance of exactly 1 in N is beyond the 1-in-N year" {
  risk = risk_of([(0, 99), (1, 1)], [(1000, 1)])
  losses =
    Distribution(without_kinds(risk, Policy { deductible: 0, claim_limit: 0, annual_limit: 0 }))
  expect Measures(losses, 0, 100).bad_year_cost == 0
  expect Measures(losses, 0, 101).bad_year_cost == 1000
  expect Measures(losses, 0, Int.max_value()).bad_year_cost == 1000
}

test "agrees with a list of every possible year" (
  tables: Tables,
  terms: Terms,
  premium: Amount,
  one_in: ShortPeriod,
) {
  policy = terms.policy()
  measures = Measures(Distribution(without_kinds(tables.risk(), policy)), premium, one_in)
  years = all_years(tables.risk())
  total = years.sum(year => year.weight)

  weighted_costs = years.sum(year => year.weight * (premium + year.kept(policy)))
  expect equals(measures.expected_cost, weighted_costs, total)

  exhausted = years.filter(year => year.paid_by_insurer(policy) == policy.annual_limit)
  expect equals(measures.exhaustion_chance, exhausted.sum(year => year.weight), total)
  expect years.map(year => premium + year.kept(policy)).max() == measures.worst_year_cost

  var cost = 0
  loop {
    worse = years.filter(year => premium + year.kept(policy) > cost)
    if worse.sum(year => year.weight) * one_in <= total { break }
    cost += 1
  }

  expect measures.bad_year_cost == cost
}
