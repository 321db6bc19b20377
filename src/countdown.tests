import ./model { Amount, Tables, Terms }

fn one_start(kind: InsuredKind) -> Years {
  Map.of_pairs([(Progress { kept: 0, cover_left: kind.policy.annual_limit }, Nat.from_u64(1))])
}

test "the years end the same way, whichever size is taken first" (
  tables: Tables,
  terms: Terms,
  horizon: Amount,
) {
  kind = InsuredKind { risk: tables.risk(), policy: terms.policy() }
  if kind.risk.claim_sizes.size == 1 { return }

  layers = starting_layers(one_start(kind), kind, horizon)
  for at, row in kind.risk.claim_sizes {
    var rest = copy kind
    rest.risk.claim_sizes.remove(at)
    expect count_down(with_size(layers, row, rest, horizon), rest, horizon)
      == count_down(layers, kind, horizon)
  }
}
