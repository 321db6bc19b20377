// Takes the largest sizes out of the countdown, by settling first how many claims have each of
// them. That gives the same years in far fewer steps, for two reasons:
// - A year's cover has to be told apart for as long as the claims to come could use it up. Once
//   only small claims are to come, they seldom could.
// - Large claims alone reach few totals, so the many that small ones add are only carried at the
//   end.
part of countdown

// In the result, `[n][m]` is the weight of the ways for all but m of n claims to have a size with
// these odds. It's built as Pascal's triangle is.
fn ways_triangle(odds: Odds, most_claims: ClaimCount) -> List<List<Nat>> {
  claim result.size == most_claims + 1 and is_ways_triangle(result, odds)

  weight = to_weight(odds)
  var triangle = List<List<Nat>>(), row: List<Nat> = [Nat.from_u64(1)]
  for claims in 0..most_claims {
    invariant triangle.size == claims
      and is_ways_triangle(triangle, odds)
      and is_ways_row(row, odds, claims)

    next = List.filled_by(row.size + 1, others => {
      last_has_it = if others < row.size { row[others].mul(weight) } else { Nat.zero() }
      if others > 0 { last_has_it.add(row[others - 1]) } else { last_has_it }
    })

    triangle.push(row)
    row = next
  }

  triangle.push(row)
  triangle
}

// Returns the years in which all but `claims_left` of the claims to come turn out to have this
// row's size. `rest` is the kind with only its other sizes.
fn layer_after(
  layers: Layers,
  row: SizeOdds,
  triangle: [List<Nat>],
  rest: InsuredKind,
  horizon: Horizon,
  claims_left: ClaimCount,
) -> Years {
  reach = cover_in_reach(rest, horizon, claims_left)
  var next = Years()
  for at in 0..layers.size {
    claims = layers.key_at(at)
    if claims < claims_left { continue }

    batch = Batch {
      size: row.size,
      claims: claims - claims_left,
      odds: triangle[claims][claims_left],
    }

    add_batch(edit next, layers.value_at(at), batch, rest, horizon, claims_left, reach)
  }

  next
}

// Returns the layers once each year has had all its claims of this row's size.
fn with_size(layers: Layers, row: SizeOdds, rest: InsuredKind, horizon: Horizon) -> Layers {
  triangle = ways_triangle(row.odds, rest.risk.most_claims())
  listed = parallel.filled_by(triangle.size, claims_left => {
    layer_after(layers, row, triangle, rest, horizon, claims_left)
  })

  var next = Layers()
  for claims_left, years in take listed { next[claims_left] = years }
  next
}

// About how many steps `with_size` takes.
fn steps_for_size(layers: Layers, risk: Risk) -> Steps {
  layer_count = F64(risk.most_claims()) + 1.0
  var steps = layer_count * (layer_count + F64(risk.claim_sizes.size))
  for claims, years in layers { steps += (F64(claims) + 1.0) * F64(years.size) }
  steps
}

// How many steps may go to the largest sizes, of the `size_count` that the kind began with. Beyond
// an instant's worth, it's a few times the fewest that the countdown could have taken, so that a
// plan which gains nothing loses little. These numbers were found by timing, and change no answer.
fn steps_allowed(layers: Layers, size_count: Size) -> Steps {
  var unfinished = 0.0
  for claims, years in layers {
    if claims > 0 { unfinished += F64(years.size) }
  }

  1e6 + 8.0 * unfinished * F64(size_count)
}

// Gives the years their claims of the largest sizes that the insurer pays for, for as long as that
// seems worth it, and returns the kind with the sizes that are left.
fn take_largest_sizes(
  edit layers: Layers,
  kind: InsuredKind,
  horizon: Horizon,
  budget: Steps?,
) -> InsuredKind {
  var rest = kind, steps = 0.0
  while rest.risk.claim_sizes.size > 1 and most_owed(rest, 1) > 0 {
    steps += steps_for_size(layers, rest.risk)
    if steps > steps_allowed(layers, kind.risk.claim_sizes.size) { break }
    if budget is some(most) and steps > most { break }

    at = rest.risk.claim_sizes.find_max_by(row => row.size) else never
    row = rest.risk.claim_sizes.remove(at)
    layers = with_size(layers, row, rest, horizon)
  }

  rest
}
