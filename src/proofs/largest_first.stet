// Why the claims of one size can all be taken before the others.
part of countdown

// The weight of the ways for all but `others` of these claims to have a size with these odds.
spec fn ways(odds: Int, claims: Int, others: Int) -> Int {
  decreases claims
  claim others >= 0 or result == 0
  claim others <= max(claims, 0) or result == 0
  claim if odds > 0 and 0 <= others <= claims { result > 0 }
  claim if odds > 0 { result >= 0 }

  if claims <= 0 {
    return if others == 0 { 1 } else { 0 }
  }

  odds * ways(odds, claims - 1, others) + ways(odds, claims - 1, others - 1)
}

spec fn is_ways_row(row: [Nat], odds: Int, claims: Int) -> Bool {
  row.size == claims + 1
    and every others, weight in row { weight.value() == ways(odds, claims, others) }
}

spec fn is_ways_triangle(triangle: [List<Nat>], odds: Int) -> Bool {
  every claims, row in triangle { is_ways_row(row, odds, claims) }
}

spec fn are_ready(layers: Layers, kind: InsuredKind) -> Bool {
  spec most = longest_year(kind.risk.claim_counts)
  can_count_down(kind, most) and can_all_go_on(layers, kind, most)
}

// True if the two sets of layers give the same answers, each with claims of its own kind's sizes.
spec fn end_alike(
  a: Layers,
  of_a: InsuredKind,
  b: Layers,
  of_b: InsuredKind,
  horizon: Horizon,
) -> Bool {
  of_a.policy == of_b.policy and every sequel: Sequel {
    View { sequel, kind: of_a, horizon }.sum_of_layers(a.entry_list())
      == View { sequel, kind: of_b, horizon }.sum_of_layers(b.entry_list())
  }
}

// True if `rest` is the kind without the row at this position.
spec fn is_rest_of(rest: InsuredKind, kind: InsuredKind, at: Int, row: SizeOdds) -> Bool {
  0 <= at < kind.risk.claim_sizes.size
    and row == kind.risk.claim_sizes[at]
    and rest.policy == kind.policy
    and rest.risk.claim_counts == kind.risk.claim_counts
    and rest.risk.claim_sizes == kind.risk.claim_sizes.without(at)
}

// True if the years' losses fit in 64 bits, however their claims are split between the row and the
// rest.
spec fn have_room_for(layers: Layers, row: SizeOdds, rest: InsuredKind, most_claims: Int) -> Bool {
  spec largest = max(row.size, largest_size(rest.risk.claim_sizes))
  every claims, years in layers {
    claims <= most_claims
      and are_possible_with_room(years, rest.policy.annual_limit, claims * largest)
  }
}

proof fn fewer_sizes_need_less_room(
  layers: Layers,
  kind: InsuredKind,
  at: Int,
  row: SizeOdds,
  rest: InsuredKind,
) {
  require is_rest_of(rest, kind, at, row), are_ready(layers, kind)

  spec most = longest_year(kind.risk.claim_counts)
  claim have_room_for(layers, row, rest, most)
  claim every claims in 0..most + 1 { can_count_down(rest, claims) }
}

// What a year adds if all but `others` of its claims have this row's size, and those have the
// view's.
spec fn View.split(
  self,
  row: SizeOdds,
  claims: Int,
  others: Int,
  kept: Int,
  cover_left: Int,
) -> Int {
  ways(row.odds, claims, others) * @after_batch(row.size, claims - others, others, kept, cover_left)
}

// The sum of those, for each number of others below `count`.
spec fn View.splits(
  self,
  row: SizeOdds,
  claims: Int,
  count: Int,
  kept: Int,
  cover_left: Int,
) -> Int {
  range_list(0, count).sum(others => @split(row, claims, others, kept, cover_left))
}

// What's kept and left after one claim, taken together so that lemmas can pass them on.
spec fn View.kept_after(self, row: SizeOdds, kept: Int, cover_left: Int) -> Int {
  kept + row.size - min(per_claim_payment(@kind.policy, row.size), cover_left)
}

spec fn View.left_after(self, row: SizeOdds, cover_left: Int) -> Int {
  cover_left - min(per_claim_payment(@kind.policy, row.size), cover_left)
}

// A claim of another size can come before a batch just as well as after it.
proof fn batch_can_wait(
  view: View,
  size: Int,
  count: Int,
  others: Int,
  kept: Int,
  cover_left: Int,
) {
  require count >= 0, others > 0, cover_left >= 0

  spec sizes = view.kind.risk.claim_sizes
  claim view.after_batch(size, count, others, kept, cover_left) == sizes.sum(other => {
    other.odds * view.after_batch(
      size,
      count,
      others - 1,
      view.kept_after(other, kept, cover_left),
      view.left_after(other, cover_left),
    )
  })
}

// The first of the claims has either this row's size or one of the others.
proof fn split_by_first_claim(
  view: View,
  row: SizeOdds,
  claims: Int,
  others: Int,
  kept: Int,
  cover_left: Int,
) {
  require claims >= 0, others >= 0, cover_left >= 0

  spec sizes = view.kind.risk.claim_sizes
  spec own = view.split(
    row,
    claims,
    others,
    view.kept_after(row, kept, cover_left),
    view.left_after(row, cover_left),
  )
  spec rest = sizes.sum(other => {
    other.odds * view.split(
      row,
      claims,
      others - 1,
      view.kept_after(other, kept, cover_left),
      view.left_after(other, cover_left),
    )
  })

  claim view.split(row, claims + 1, others, kept, cover_left) == row.odds * own + rest

  spec count = claims + 1 - others
  spec whole = view.after_batch(row.size, count, others, kept, cover_left)

  prove rest == ways(row.odds, claims, others - 1) * whole by {
    sum_scaled(
      sizes,
      ways(row.odds, claims, others - 1),
      other => other.odds * view.after_batch(
        row.size,
        count,
        others - 1,
        view.kept_after(other, kept, cover_left),
        view.left_after(other, cover_left),
      ),
      other => other.odds * view.split(
        row,
        claims,
        others - 1,
        view.kept_after(other, kept, cover_left),
        view.left_after(other, cover_left),
      ),
    )
    if 0 < others <= claims + 1 {
      batch_can_wait(view, row.size, count, others, kept, cover_left)
    }
  }
}

proof fn splits_by_first_claim(
  view: View,
  row: SizeOdds,
  claims: Int,
  count: Int,
  kept: Int,
  cover_left: Int,
) {
  decreases count
  require claims >= 0, count >= 0, cover_left >= 0

  spec sizes = view.kind.risk.claim_sizes
  spec own = view.splits(
    row,
    claims,
    count,
    view.kept_after(row, kept, cover_left),
    view.left_after(row, cover_left),
  )
  spec rest = sizes.sum(other => {
    other.odds * view.splits(
      row,
      claims,
      count - 1,
      view.kept_after(other, kept, cover_left),
      view.left_after(other, cover_left),
    )
  })

  claim view.splits(row, claims + 1, count, kept, cover_left) == row.odds * own + rest

  if count > 0 {
    splits_by_first_claim(view, row, claims, count - 1, kept, cover_left)
    split_by_first_claim(view, row, claims, count - 1, kept, cover_left)
    prove every other in sizes {
      spec k = view.kept_after(other, kept, cover_left)
      spec left = view.left_after(other, cover_left)
      other.odds * view.splits(row, claims, count - 1, k, left)
        == other.odds * view.splits(row, claims, count - 2, k, left)
          + other.odds * view.split(row, claims, count - 2, k, left)
    } by {
      one_more_split(
        view,
        row,
        claims,
        count - 2,
        view.kept_after(other, kept, cover_left),
        view.left_after(other, cover_left),
      )
    }

    one_more_split(view, row, claims + 1, count - 1, kept, cover_left)
    one_more_split(
      view,
      row,
      claims,
      count - 1,
      view.kept_after(row, kept, cover_left),
      view.left_after(row, cover_left),
    )
  }
}

proof fn one_more_split(
  view: View,
  row: SizeOdds,
  claims: Int,
  count: Int,
  kept: Int,
  cover_left: Int,
) {
  claim view.splits(row, claims, count + 1, kept, cover_left)
    == view.splits(row, claims, count, kept, cover_left)
      + view.split(row, claims, count, kept, cover_left)
}

// The binomial theorem, for claims of one size and of the rest.
proof fn splits_make_the_whole(
  view: View,
  at: Int,
  row: SizeOdds,
  rest: InsuredKind,
  claims: Int,
  count: Int,
  kept: Int,
  cover_left: Int,
) {
  decreases claims
  require is_rest_of(rest, view.kind, at, row), 0 <= claims < count, cover_left >= 0

  spec sizes = view.kind.risk.claim_sizes
  spec others = View { ..view, kind: rest }
  claim view.ahead(claims, kept, cover_left) == others.splits(row, claims, count, kept, cover_left)

  if claims == 0 {
    sum_differs_at(
      range_list(0, count),
      0,
      left => others.split(row, 0, left, kept, cover_left),
      _ => 0,
    )
  } else {
    splits_by_first_claim(others, row, claims - 1, count, kept, cover_left)
    splits_make_the_whole(
      view,
      at,
      row,
      rest,
      claims - 1,
      count,
      others.kept_after(row, kept, cover_left),
      others.left_after(row, cover_left),
    )
    prove every other in rest.risk.claim_sizes {
      view.after_batch(other.size, 1, claims - 1, kept, cover_left) == others.splits(
        row,
        claims - 1,
        count - 1,
        others.kept_after(other, kept, cover_left),
        others.left_after(other, cover_left),
      )
    } by {
      splits_make_the_whole(
        view,
        at,
        row,
        rest,
        claims - 1,
        count - 1,
        others.kept_after(other, kept, cover_left),
        others.left_after(other, cover_left),
      )
    }

    sum_without(
      sizes,
      at,
      first => first.odds * view.after_batch(first.size, 1, claims - 1, kept, cover_left),
    )
    prove view.ahead(claims, kept, cover_left) == sizes.sum(
      first => first.odds * view.after_batch(first.size, 1, claims - 1, kept, cover_left)
    )
  }
}

// `split`, for a whole layer.
spec fn View.layer_split(
  self,
  row: SizeOdds,
  layer: MapEntry<ClaimCount, Years>,
  others: Int,
) -> Int {
  ways(row.odds, layer.key, others)
    * @sum_after(layer.value.entry_list(), row.size, layer.key - others, others)
}

// True if `years` holds those of the layers in which all but `others` of the claims have this row's
// size.
spec fn is_gathered(
  years: Years,
  layers: [MapEntry<ClaimCount, Years>],
  row: SizeOdds,
  rest: InsuredKind,
  horizon: Horizon,
  others: Int,
) -> Bool {
  every sequel: Sequel {
    spec view = View { sequel, kind: rest, horizon }
    view.outlook(years, others) == layers.sum(layer => view.layer_split(row, layer, others))
  }
}

proof fn layer_splits_make_the_whole(
  view: View,
  at: Int,
  row: SizeOdds,
  rest: InsuredKind,
  layer: MapEntry<ClaimCount, Years>,
  count: Int,
) {
  require is_rest_of(rest, view.kind, at, row), layer.key < count

  spec others = View { ..view, kind: rest }
  claim view.outlook(layer.value, layer.key)
    == range_list(0, count).sum(left => others.layer_split(row, layer, left))

  spec years = layer.value.entry_list()
  prove every year in years {
    year.value.value() * view.ahead(layer.key, year.key.kept, year.key.cover_left)
      == range_list(0, count).sum(left => others.year_split(row, layer.key, year, left))
  } by {
    splits_make_the_whole(view, at, row, rest, layer.key, count, year.key.kept, year.key.cover_left)
    sum_scaled(
      range_list(0, count),
      year.value.value(),
      left => others.split(row, layer.key, left, year.key.kept, year.key.cover_left),
      left => others.year_split(row, layer.key, year, left),
    )
  }

  prove every left in range_list(0, count) {
    others.layer_split(row, layer, left)
      == years.sum(year => others.year_split(row, layer.key, year, left))
  } by {
    sum_scaled(
      years,
      ways(row.odds, layer.key, left),
      year => year.value.value()
        * others.after_batch(row.size, layer.key - left, left, year.key.kept, year.key.cover_left),
      year => others.year_split(row, layer.key, year, left),
    )
  }

  sum_by_rows_or_columns(
    years,
    range_list(0, count),
    (year, left) => others.year_split(row, layer.key, year, left),
    year => year.value.value() * view.ahead(layer.key, year.key.kept, year.key.cover_left),
    left => others.layer_split(row, layer, left),
  )
}

spec fn View.year_split(
  self,
  row: SizeOdds,
  claims: Int,
  year: MapEntry<Progress, Nat>,
  others: Int,
) -> Int {
  year.value.value() * @split(row, claims, others, year.key.kept, year.key.cover_left)
}

// `sum_of_layers`, for the first of a list of layers that's indexed by their claims to come.
spec fn View.sum_of_listed(self, listed: [Years], count: Int) -> Int {
  range_list(0, count).sum(claims => @listed_outlook(listed, claims))
}

spec fn View.listed_outlook(self, listed: [Years], claims: Int) -> Int {
  if 0 <= claims < listed.size { @outlook(listed[claims], claims) } else { 0 }
}

proof fn one_size_can_go_first(
  listed: [Years],
  layers: Layers,
  kind: InsuredKind,
  at: Int,
  row: SizeOdds,
  rest: InsuredKind,
  horizon: Horizon,
) {
  require is_rest_of(rest, kind, at, row), every claims, _ in layers { claims < listed.size }

  require every others, years in listed {
    is_gathered(years, layers.entry_list(), row, rest, horizon, others)
  }

  claim every sequel: Sequel {
    View { sequel, kind: rest, horizon }.sum_of_listed(listed, listed.size)
      == View { sequel, kind, horizon }.sum_of_layers(layers.entry_list())
  } by {
    spec view = View { sequel, kind, horizon }
    spec others = View { sequel, kind: rest, horizon }
    prove every layer in layers.entry_list() {
      view.outlook(layer.value, layer.key)
        == range_list(0, listed.size).sum(left => others.layer_split(row, layer, left))
    } by {
      layer_splits_make_the_whole(view, at, row, rest, layer, listed.size)
    }

    sum_by_rows_or_columns(
      layers.entry_list(),
      range_list(0, listed.size),
      (layer, left) => others.layer_split(row, layer, left),
      layer => view.outlook(layer.value, layer.key),
      left => others.listed_outlook(listed, left),
    )
  }
}
