import ./model {
  Amount, SharedLimit, SmallKinds, SmallOdds, Tables, Terms, all_years, insurance_of, risk_of,
  whole_years, without_kinds,
}
import ./policy { Policy }

fn small(weight: Nat) -> Int {
  Int(weight.to_u64() else panic("this test's weights are small"))
}

test "a year of up to two claims, worked by hand" {
  risk = risk_of([(0, 1), (1, 2), (2, 1)], [(10, 3), (100, 1)])
  losses =
    Distribution(without_kinds(risk, Policy { deductible: 20, claim_limit: 50, annual_limit: 70 }))
  expect small(losses.total) == 64
  expect losses.outcomes.map(each => (each.kept, each.is_exhausted, small(each.weight))) == [
    (0, false, 16),
    (10, false, 24),
    (20, false, 9),
    (50, false, 8),
    (60, false, 6),
    (130, true, 1),
  ]
}

test "agrees with a list of every possible year" (tables: Tables, terms: Terms) {
  risk = tables.risk()
  policy = terms.policy()
  losses = Distribution(without_kinds(risk, policy))

  // It makes no difference if the kind has that same limit as its own.
  expect Distribution(InsuredKind { risk, policy }.alone()) == losses

  var expected = Map<(Money, Bool), Int>()
  for year in all_years(risk) {
    ending = (Money(year.kept(policy)), year.paid_by_insurer(policy) == policy.annual_limit)
    expected.get_or_insert(ending, 0) += year.weight
  }

  endings = losses.outcomes.map(outcome => (outcome.kept, outcome.is_exhausted))
  expect endings == expected.keys().sorted()

  total = expected.values().sum()
  for at, outcome in losses.outcomes {
    expect small(outcome.weight) * total == expected[endings[at]] * small(losses.total)
  }
}

test "a chance of 1 in 10^400 isn't lost" {
  risk = risk_of([(100, 1)], [(0, 9999), (7, 1)])
  losses =
    Distribution(without_kinds(risk, Policy { deductible: 0, claim_limit: 7, annual_limit: 699 }))
  expect losses.total == Nat.from_u64(10).pow(400)
  expect losses.outcomes.last() == Outcome { kept: 1, is_exhausted: true, weight: Nat.from_u64(1) }
}

fn rows(insurance: Insurance) -> List<(Int, Bool, Int)> {
  Distribution(insurance).outcomes
    .map(each => (Int(each.kept), each.is_exhausted, small(each.weight)))
}

// In half of all years, there's one claim of 100.
fn even_chance(annual_limit: Int) -> InsuredKind {
  risk = risk_of([(0, 1), (1, 1)], [(100, 1)])
  InsuredKind { risk, policy: Policy { deductible: 10, claim_limit: 500, annual_limit } }
}

test "the quote's limit caps the sum of what the kinds' own terms pay" {
  kinds = [even_chance(500), even_chance(500)]
  expect rows(Insurance { kinds, annual_limit: 181 })
    == [(0, false, 1), (10, false, 2), (20, false, 1)]
  expect rows(Insurance { kinds, annual_limit: 180 })
    == [(0, false, 1), (10, false, 2), (20, true, 1)]
  expect rows(Insurance { kinds, annual_limit: 90 })
    == [(0, false, 1), (10, true, 2), (110, true, 1)]
}

test "a kind's limit can run out unless it's 0, and a quote's limit of 0 always does" {
  kinds = [even_chance(0), even_chance(60)]
  expect rows(Insurance { kinds, annual_limit: 500 })
    == [(0, false, 1), (40, true, 1), (100, false, 1), (140, true, 1)]
  expect rows(Insurance { kinds, annual_limit: 0 })
    == [(0, true, 1), (100, true, 2), (200, true, 1)]
}

test "several kinds agree with a list of every possible year, in any order" (
  kinds: SmallKinds,
  limit: SharedLimit,
) {
  var weights = Map<(Int, Bool), Int>()
  for year in whole_years(insurance_of(kinds, limit).kinds) {
    weights.get_or_insert((year.kept(limit), year.runs_out(limit)), 0) += year.weight
  }

  expected = weights.map(((kept, runs_out), weight) => (kept, runs_out, weight)).sorted()
  for order in [kinds, kinds.reversed(), kinds[1..] + kinds[..1]] {
    expect rows(insurance_of(order, limit)) == expected
  }
}

type SomeYears = List<(Amount, SharedLimit, Bool, SmallOdds)> where it.size <= 6

// Plans that are small enough to list are nearly always paired, so this tries both ways on each.
test "counting a kind down from a group of years is the same as pairing them with its endings" (
  drawn: SomeYears,
  tables: Tables,
  terms: Terms,
  ample_later: SharedLimit,
) {
  kind = InsuredKind { risk: tables.risk(), policy: terms.policy() }
  var years = Standings()
  for (kept, quote_cover_left, is_exhausted, weight) in drawn {
    years[Standing { kept, quote_cover_left, is_exhausted }] = Nat.from_u64(u64(weight))
  }

  every_ending = countdown.endings(kind, kind.policy.annual_limit)
  var paired = Standings(), counted = Standings()
  pair_group(edit paired, years.entry_list(), [kind], every_ending, ample_later, proof_only(0))
  for base, group in by_base(years, kind) {
    budget = F64.infinity()
    expect count_group_down(edit counted, base, group, [kind], budget, ample_later, proof_only(0))
  }

  expect counted == paired
}
