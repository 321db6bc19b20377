import ./model { Tables, Terms, all_years, risk_of }

fn small(weight: Nat) -> Int {
  Int(weight.to_u64() else panic("this test's weights are small"))
}

test "a year of up to two claims, worked by hand" {
  risk = risk_of([(0, 1), (1, 2), (2, 1)], [(10, 3), (100, 1)])
  losses = Distribution(risk, Policy { deductible: 20, claim_limit: 50, annual_limit: 70 })
  expect small(losses.total) == 64
  expect losses.outcomes.map(each => (each.kept, each.is_exhausted, small(each.weight))) == [
    (0, false, 16),
    (10, false, 24),
    (20, false, 9),
    (50, false, 8),
    (60, false, 6),
    (130, true, 1),
  ]
}

test "agrees with a list of every possible year" (tables: Tables, terms: Terms) {
  risk = tables.risk()
  policy = terms.policy()
  losses = Distribution(risk, policy)

  var expected = Map<(Money, Bool), Int>()
  for year in all_years(risk) {
    ending = (Money(year.kept(policy)), year.paid_by_insurer(policy) == policy.annual_limit)
    expected.get_or_insert(ending, 0) += year.weight
  }

  endings = losses.outcomes.map(outcome => (outcome.kept, outcome.is_exhausted))
  expect endings == expected.keys().sorted()

  total = expected.values().sum()
  for at, outcome in losses.outcomes {
    expect small(outcome.weight) * total == expected[endings[at]] * small(losses.total)
  }
}

test "a chance of 1 in 10^400 isn't lost" {
  risk = risk_of([(100, 1)], [(0, 9999), (7, 1)])
  losses = Distribution(risk, Policy { deductible: 0, claim_limit: 7, annual_limit: 699 })
  expect losses.total == Nat.from_u64(10).pow(400)
  expect losses.outcomes.last() == Outcome { kept: 1, is_exhausted: true, weight: Nat.from_u64(1) }
}
