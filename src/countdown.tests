import ./model { Amount, Tables, Terms, risk_of }

fn one_start(kind: InsuredKind) -> Years {
  Map.of_pairs([(Progress { kept: 0, cover_left: kind.policy.annual_limit }, Nat.from_u64(1))])
}

test "the years end the same way, whichever size is taken first" (
  tables: Tables,
  terms: Terms,
  horizon: Amount,
) {
  kind = InsuredKind { risk: tables.risk(), policy: terms.policy() }
  if kind.risk.claim_sizes.size == 1 { return }

  layers = starting_layers(one_start(kind), kind, horizon)
  for at in 0..kind.risk.claim_sizes.size {
    var taken = copy layers, rest = copy kind
    take_size(edit taken, edit rest, at, horizon)
    expect count_down(taken, rest, horizon, none) == count_down(layers, kind, horizon, none)
  }
}

test "a countdown gives up if it would go over its budget" {
  risk = risk_of([(50, 1)], [(1, 1), (100, 1), (10_000, 1)])
  kind = InsuredKind {
    risk,
    policy: Policy { deductible: 0, claim_limit: each(0, 50), annual_limit: 0 },
  }

  start = MapEntry { key: Progress { kept: 7, cover_left: 0 }, value: Nat.from_u64(1) }
  expect endings_after([start], kind, 0, 1000.0) is none
  expect endings_after([start], kind, 0, 1e6)?.size == 51 * 52 / 2
}
