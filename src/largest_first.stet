// Takes the largest sizes out of the countdown, by settling first how many claims have each of
// them. That gives the same years in far fewer steps, for two reasons:
// - A year's cover has to be told apart for as long as the claims to come could use it up. Once
//   only small claims are to come, they seldom could.
// - Large claims alone reach few totals, so the many that small ones add are only carried at the
//   end.
part of countdown

// In the result, `[n][m]` is the weight of the ways for all but m of n claims to have a size with
// these odds. It's built as Pascal's triangle is.
fn ways_triangle(odds: Odds, most_claims: ClaimCount) -> List<List<Nat>> {
  claim result.size == most_claims + 1 and is_ways_triangle(result, odds)

  weight = to_weight(odds)
  var triangle = List<List<Nat>>(), row: List<Nat> = [Nat.from_u64(1)]
  for claims in 0..most_claims {
    invariant triangle.size == claims
      and is_ways_triangle(triangle, odds)
      and is_ways_row(row, odds, claims)

    next = List.filled_by(row.size + 1, others => {
      last_has_it = if others < row.size { row[others].mul(weight) } else { Nat.zero() }
      if others > 0 { last_has_it.add(row[others - 1]) } else { last_has_it }
    })

    triangle.push(row)
    row = next
  }

  triangle.push(row)
  triangle
}

// Returns the years in which all but `claims_left` of the claims to come turn out to have this
// row's size. `rest` is the kind with only its other sizes.
fn layer_after(
  layers: Layers,
  row: SizeOdds,
  triangle: [List<Nat>],
  rest: InsuredKind,
  horizon: Horizon,
  claims_left: ClaimCount,
) -> Years {
  proved require is_ways_triangle(triangle, row.odds), can_count_down(rest, claims_left)
  proved require have_room_for(layers, row, rest, triangle.size - 1)
  claim can_go_on(result, rest, claims_left)
  claim is_gathered(result, layers.entry_list(), row, rest, horizon, claims_left)

  reach = cover_in_reach(rest, horizon, claims_left)
  var next = Years()
  for at in 0..layers.size {
    invariant is_gathered(next, layers.entry_list()[..at], row, rest, horizon, claims_left)

    claims = layers.key_at(at)
    if claims < claims_left { continue }

    batch = Batch {
      size: row.size,
      claims: claims - claims_left,
      odds: triangle[claims][claims_left],
    }

    add_batch(edit next, layers.value_at(at), batch, rest, horizon, claims_left, reach)
  }

  next
}

// Gives each year all its claims of the size at this position, and removes that size from the kind.
fn take_size(edit layers: Layers, edit kind: InsuredKind, at: Size, horizon: Horizon) {
  proved require at < kind.risk.claim_sizes.size,
    kind.risk.claim_sizes.size > 1,
    are_ready(layers, kind)
  claim are_ready(layers, kind)
  claim end_alike(layers, kind, old layers, old kind, horizon)

  row = kind.risk.claim_sizes.remove(at)
  proof fewer_sizes_need_less_room(layers, old kind, at, row, kind)
  triangle = ways_triangle(row.odds, kind.risk.most_claims())
  listed = parallel.filled_by(triangle.size, claims_left => {
    layer_after(layers, row, triangle, kind, horizon, claims_left)
  })

  spec gathered = listed
  proof one_size_can_go_first(gathered, layers, old kind, at, row, kind, horizon)
  layers = by_claims_left(listed)
}

fn by_claims_left(take listed: List<Years>) -> Layers {
  claim every claims, years in result {
    claims < (old listed).size and identical(years, (old listed)[claims])
  }

  claim every view: View {
    view.sum_of_layers(result.entry_list()) == view.sum_of_listed(old listed, (old listed).size)
  }

  var layers = Layers()
  for claims_left, years in take listed {
    invariant every claims, layer in layers {
      claims < claims_left and identical(layer, (old listed)[claims])
    }

    invariant every view: View {
      view.sum_of_layers(layers.entry_list()) == view.sum_of_listed(old listed, claims_left)
    }

    layers[claims_left] = years
  }

  layers
}

// About how many steps `take_size` takes.
fn steps_for_size(layers: Layers, risk: Risk) -> Steps {
  layer_count = F64(risk.most_claims()) + 1.0
  var steps = layer_count * (layer_count + F64(risk.claim_sizes.size))
  for claims, years in layers { steps += (F64(claims) + 1.0) * F64(years.size) }
  steps
}

// These numbers were found by timing, and change no answer. This many steps take an instant, so
// they're always allowed.
const instant_steps = 200_000.0

// Beyond those, the largest sizes may take a few times the fewest steps that the countdown could
// have taken, so that a plan which gains nothing loses little.
const usual_multiple = 2.0

// There's more to gain while cover could run out in more than this share of the unfinished years.
const notable_share_in_reach = 1.0 / 32.0
const multiple_while_in_reach = 8.0

// How many steps may go to the largest sizes, of the `size_count` that the kind began with.
fn steps_allowed(layers: Layers, kind: InsuredKind, horizon: Horizon, size_count: Size) -> Steps {
  proved require are_ready(layers, kind)

  if most_owed(kind, 1) == 0 or kind.policy.annual_limit == 0 { return 0.0 }
  var unfinished = 0.0, in_reach = 0.0
  for claims, years in layers {
    if claims == 0 { continue }
    reach = cover_in_reach(kind, horizon, claims)
    unfinished += F64(years.size)
    in_reach += F64(years.count((progress, _) => 0 < progress.cover_left <= reach))
  }

  could_run_out = in_reach > unfinished * notable_share_in_reach
  multiple = if could_run_out { multiple_while_in_reach } else { usual_multiple }
  instant_steps + multiple * unfinished * F64(size_count)
}

// Takes the largest sizes that the insurer pays for, for as long as that seems worth it.
fn take_largest_sizes(
  edit layers: Layers,
  edit kind: InsuredKind,
  horizon: Horizon,
  budget: Steps?,
) {
  proved require are_ready(layers, kind)
  claim are_ready(layers, kind)
  claim end_alike(layers, kind, old layers, old kind, horizon)

  size_count = kind.risk.claim_sizes.size
  var steps = 0.0
  while kind.risk.claim_sizes.size > 1 {
    steps += steps_for_size(layers, kind.risk)
    if steps > steps_allowed(layers, kind, horizon, size_count) { break }
    if budget is some(most) and steps > most { break }

    largest = kind.risk.claim_sizes.find_max_by(row => row.size) else never
    take_size(edit layers, edit kind, largest, horizon)
  }
}
