// Why the years that are counted together give the same answers as a list of every sequence.
part of countdown

// Adds up the answers for every way that a year can go on, with `claims` still to come.
spec fn View.ahead(self, claims: Int, kept: Int, cover_left: Int) -> Int {
  decreases claims

  if claims <= 0 {
    paid = reported(@kind.policy.annual_limit - cover_left, @kind.policy, @horizon)
    return @sequel.after(kept, paid, cover_left == 0)
  }

  @kind.risk.claim_sizes.sum(row => {
    paid = min(per_claim_payment(@kind.policy, row.size), cover_left)
    row.odds * @ahead(claims - 1, kept + row.size - paid, cover_left - paid)
  })
}

// The same, if `count` claims of this size come before those.
spec fn View.after_batch(
  self,
  size: Int,
  count: Int,
  claims: Int,
  kept: Int,
  cover_left: Int,
) -> Int {
  paid = min(count * per_claim_payment(@kind.policy, size), cover_left)
  @ahead(claims, kept + count * size - paid, cover_left - paid)
}

spec fn View.sum_ahead(self, years: [MapEntry<Progress, Nat>], claims: Int) -> Int {
  years.sum(year => year.value.value() * @ahead(claims, year.key.kept, year.key.cover_left))
}

spec fn View.sum_after(
  self,
  years: [MapEntry<Progress, Nat>],
  size: Int,
  count: Int,
  claims: Int,
) -> Int {
  years.sum(
    year => year.value.value()
      * @after_batch(size, count, claims, year.key.kept, year.key.cover_left)
  )
}

// What these years will add to the answer, once each has had this many more claims.
spec fn View.outlook(self, years: Years, claims: Int) -> Int {
  @sum_ahead(years.entry_list(), claims)
}

spec fn View.sum_of_layers(self, layers: [MapEntry<ClaimCount, Years>]) -> Int {
  layers.sum(layer => @outlook(layer.value, layer.key))
}

// What these years will add to the answer, over the rows with more than this many claims.
spec fn View.over_longer_years(self, years: Years, claims: Int) -> Int {
  @kind.risk.claim_counts.sum(row => if row.claims > claims {
    before_any_claim(@kind.risk, row).weight * @outlook(years, row.claims)
  } else {
    0
  })
}

spec fn holds_starts(years: Years, starts: [MapEntry<Progress, Nat>]) -> Bool {
  every view: View, claims: Int {
    view.outlook(years, claims) == view.sum_ahead(starts, claims)
  }
}

// True if `next` holds `before`, and also each of `years` after the batch.
spec fn holds_batch(
  next: Years,
  before: Years,
  years: [MapEntry<Progress, Nat>],
  batch: Batch,
  kind: InsuredKind,
  horizon: Horizon,
  claims: Int,
) -> Bool {
  every sequel: Sequel {
    spec view = View { sequel, kind, horizon }
    spec added = batch.odds.value() * view.sum_after(years, batch.size, batch.claims, claims)
    view.outlook(next, claims) == view.outlook(before, claims) + added
  }
}

// True if `next` holds `before`, and also each of `years` after a claim of each of these sizes.
spec fn holds_sizes(
  next: Years,
  before: Years,
  years: Years,
  sizes: [SizeOdds],
  kind: InsuredKind,
  horizon: Horizon,
  claims: Int,
) -> Bool {
  every sequel: Sequel {
    spec view = View { sequel, kind, horizon }
    spec added =
      sizes.sum(row => row.odds * view.sum_after(years.entry_list(), row.size, 1, claims))
    view.outlook(next, claims) == view.outlook(before, claims) + added
  }
}

// True if `sums` has the whole odds of each number of claims in these rows, and of no other.
spec fn holds_counts(sums: Map<ClaimCount, Nat>, counts: [CountOdds]) -> Bool {
  every claims: ClaimCount {
    spec odds = counts.sum(row => if row.claims == claims { row.odds } else { 0 })
    if sums.get(claims) is some(sum) { sum.value() == odds and odds > 0 } else { odds == 0 }
  }
}

// Using up the cover claim by claim is the same as applying the annual limit at year's end.
proof fn kind_limit_can_wait(view: View, kept: Int, cover: Int, start: Year, claims: Int) {
  decreases claims

  spec sizes = view.kind.risk.claim_sizes
  spec paid = min(start.owed(view.kind.policy), cover)
  spec kept_so_far = kept + start.loss() - paid
  claim view.over_listed(kept, cover, sequences(start, sizes, claims))
    == start.weight * view.ahead(claims, kept_so_far, cover - paid)

  if claims > 0 {
    prove every row in sizes {
      view.over_listed(kept, cover, sequences(start.with_claim(row), sizes, claims - 1))
        == start.weight
          * (row.odds * view.after_batch(row.size, 1, claims - 1, kept_so_far, cover - paid))
    } by {
      kind_limit_can_wait(view, kept, cover, start.with_claim(row), claims - 1)
    }

    sum_of_pieces(
      sizes,
      row => sequences(start.with_claim(row), sizes, claims - 1),
      year => year.weight * view.answer(kept, cover, year),
    )
    sum_scaled(
      sizes,
      start.weight,
      row => row.odds * view.after_batch(row.size, 1, claims - 1, kept_so_far, cover - paid),
      row => view.over_listed(kept, cover, sequences(start.with_claim(row), sizes, claims - 1)),
    )
  }
}

// What one start adds if its year has one row's number of claims.
spec fn View.start_cell(self, row: CountOdds, start: MapEntry<Progress, Nat>) -> Int {
  before_any_claim(@kind.risk, row).weight * start.value.value()
    * @ahead(row.claims, start.key.kept, start.key.cover_left)
}

proof fn every_year_is_listed(view: View, start: MapEntry<Progress, Nat>) {
  spec risk = view.kind.risk
  claim start.value.value() * view.over_every_year(start.key.kept, start.key.cover_left)
    == risk.claim_counts.sum(row => view.start_cell(row, start))

  prove every row in risk.claim_counts {
    view.start_cell(row, start)
      == start.value.value()
        * view.over_listed(start.key.kept, start.key.cover_left, years_with_count(risk, row))
  } by {
    kind_limit_can_wait(
      view,
      start.key.kept,
      start.key.cover_left,
      before_any_claim(risk, row),
      row.claims,
    )
  }

  sum_of_pieces(
    risk.claim_counts,
    row => years_with_count(risk, row),
    year => year.weight * view.answer(start.key.kept, start.key.cover_left, year),
  )
  sum_scaled(
    risk.claim_counts,
    start.value.value(),
    row => view.over_listed(start.key.kept, start.key.cover_left, years_with_count(risk, row)),
    row => view.start_cell(row, start),
  )
}

// Taking each number of claims across all the starts is the same as listing each start's years.
proof fn every_start_is_listed(
  years: Years,
  starts: [MapEntry<Progress, Nat>],
  kind: InsuredKind,
  horizon: Horizon,
) {
  require holds_starts(years, starts)

  spec counts = kind.risk.claim_counts
  claim every sequel: Sequel {
    spec view = View { sequel, kind, horizon }
    view.over_longer_years(years, -1) == view.over_starts(starts)
  } by {
    spec view = View { sequel, kind, horizon }
    prove every start in starts {
      start.value.value() * view.over_every_year(start.key.kept, start.key.cover_left)
        == counts.sum(row => view.start_cell(row, start))
    } by {
      every_year_is_listed(view, start)
    }

    prove every row in counts {
      before_any_claim(kind.risk, row).weight * view.outlook(years, row.claims)
        == starts.sum(start => view.start_cell(row, start))
    } by {
      sum_scaled(
        starts,
        before_any_claim(kind.risk, row).weight,
        start => start.value.value() * view.ahead(row.claims, start.key.kept, start.key.cover_left),
        start => view.start_cell(row, start),
      )
    }

    sum_by_rows_or_columns(
      counts,
      starts,
      (row, start) => view.start_cell(row, start),
      row => before_any_claim(kind.risk, row).weight * view.outlook(years, row.claims),
      start => start.value.value() * view.over_every_year(start.key.kept, start.key.cover_left),
    )
  }
}

// Any two amounts of cover that the remaining claims can't bring within the horizon lead to the
// same answers.
proof fn cover_out_of_reach_is_irrelevant(
  view: View,
  claims: Int,
  kept: Int,
  most_each: Int,
  a: Int,
  b: Int,
) {
  decreases claims
  require claims >= 0, most_each >= 0, min(a, b) > claims * most_each + view.horizon
  require every row in view.kind.risk.claim_sizes {
    per_claim_payment(view.kind.policy, row.size) <= most_each
  }

  claim view.ahead(claims, kept, a) == view.ahead(claims, kept, b)

  if claims > 0 {
    prove every row in view.kind.risk.claim_sizes {
      view.after_batch(row.size, 1, claims - 1, kept, a)
        == view.after_batch(row.size, 1, claims - 1, kept, b)
    } by {
      spec paid = per_claim_payment(view.kind.policy, row.size)
      cover_out_of_reach_is_irrelevant(
        view,
        claims - 1,
        kept + row.size - paid,
        most_each,
        a - paid,
        b - paid,
      )
    }
  }
}

// So one amount of cover can stand for all those that are out of reach.
proof fn cover_out_of_reach_can_merge(
  kind: InsuredKind,
  horizon: Horizon,
  claims: Int,
  kept: Int,
  cover_left: Int,
) {
  require claims >= 0, cover_left <= kind.policy.annual_limit

  spec most_each = per_claim_payment(kind.policy, kind.risk.largest_claim())
  spec merged = min(cover_left, claims * most_each + horizon + 1)
  claim every sequel: Sequel {
    spec view = View { sequel, kind, horizon }
    view.ahead(claims, kept, merged) == view.ahead(claims, kept, cover_left)
  } by {
    if merged < cover_left {
      cover_out_of_reach_is_irrelevant(
        View { sequel, kind, horizon },
        claims,
        kept,
        most_each,
        merged,
        cover_left,
      )
    }
  }
}

// What one year adds if its next claim has one row's size.
spec fn View.cell(self, row: SizeOdds, year: MapEntry<Progress, Nat>, claims: Int) -> Int {
  row.odds * year.value.value()
    * @after_batch(row.size, 1, claims, year.key.kept, year.key.cover_left)
}

// Taking each size across all the years is the same as taking each year across all the sizes.
proof fn sizes_can_go_first(view: View, years: [MapEntry<Progress, Nat>], claims: Int) {
  require claims >= 0
  claim view.kind.risk.claim_sizes.sum(row => row.odds * view.sum_after(years, row.size, 1, claims))
    == view.sum_ahead(years, claims + 1)

  spec sizes = view.kind.risk.claim_sizes
  prove every row in sizes {
    row.odds * view.sum_after(years, row.size, 1, claims)
      == years.sum(year => view.cell(row, year, claims))
  } by {
    sum_scaled(
      years,
      row.odds,
      year => year.value.value()
        * view.after_batch(row.size, 1, claims, year.key.kept, year.key.cover_left),
      year => view.cell(row, year, claims),
    )
  }

  prove every year in years {
    year.value.value() * view.ahead(claims + 1, year.key.kept, year.key.cover_left)
      == sizes.sum(row => view.cell(row, year, claims))
  } by {
    sum_scaled(
      sizes,
      year.value.value(),
      row => row.odds * view.after_batch(row.size, 1, claims, year.key.kept, year.key.cover_left),
      row => view.cell(row, year, claims),
    )
  }

  sum_by_rows_or_columns(
    sizes,
    years,
    (row, year) => view.cell(row, year, claims),
    row => row.odds * view.sum_after(years, row.size, 1, claims),
    year => year.value.value() * view.ahead(claims + 1, year.key.kept, year.key.cover_left),
  )
}

// What the rows with exactly this many claims add.
proof fn years_join(starts: Years, kind: InsuredKind, horizon: Horizon, claims: Int) {
  spec risk = kind.risk
  spec scale =
    big.power(risk.claim_sizes.sum(size => size.odds), longest_year(risk.claim_counts) - claims)
  spec odds = risk.claim_counts.sum(row => if row.claims == claims { row.odds } else { 0 })
  claim every sequel: Sequel {
    spec view = View { sequel, kind, horizon }
    view.over_longer_years(starts, claims - 1)
      == view.over_longer_years(starts, claims)
        + odds * scale * view.sum_after(starts.entry_list(), 0, 0, claims)
  } by {
    spec view = View { sequel, kind, horizon }
    prove view.sum_after(starts.entry_list(), 0, 0, claims) == view.outlook(starts, claims)
    sum_scaled(
      risk.claim_counts,
      scale * view.outlook(starts, claims),
      row => if row.claims == claims { row.odds } else { 0 },
      row => if row.claims == claims {
        before_any_claim(risk, row).weight * view.outlook(starts, row.claims)
      } else {
        0
      },
    )
  }
}

// True if years with this progress can happen under this annual limit, and have room in 64 bits for
// the loss that's still to come.
spec fn is_possible_with_room(progress: Progress, weight: Nat, limit: Int, to_come: Int) -> Bool {
  weight.value() > 0 and progress.cover_left <= limit and progress.kept + to_come <= Int.max_value()
}

spec fn are_possible_with_room(years: Years, limit: Int, to_come: Int) -> Bool {
  every progress, weight in years { is_possible_with_room(progress, weight, limit, to_come) }
}

// The most that this many claims can lose.
spec fn loss_to_come(kind: InsuredKind, claims: Int) -> Int {
  claims * largest_size(kind.risk.claim_sizes)
}

spec fn can_count_down(kind: InsuredKind, claims: Int) -> Bool {
  loss_to_come(kind, claims) <= Int.max_value()
}

spec fn can_go_on(years: Years, kind: InsuredKind, claims: Int) -> Bool {
  are_possible_with_room(years, kind.policy.annual_limit, loss_to_come(kind, claims))
}

spec fn can_all_go_on(layers: Layers, kind: InsuredKind, most_claims: Int) -> Bool {
  every claims, years in layers { claims <= most_claims and can_go_on(years, kind, claims) }
}

// An ending that lost more than any year can would count towards the odds of doing so, which are 0.
proof fn endings_are_within_bounds(kind: InsuredKind, horizon: Horizon, endings: [Ending]) {
  require largest_loss(kind.risk) <= Int.max_value()
  require every ending in endings { ending.weight.value() > 0 }
  require stand_for_every_year(endings, kind, horizon)
  claim every ending in endings { ending.kept + ending.paid <= largest_loss(kind.risk) }

  spec question = Question.keeps_more_than(largest_loss(kind.risk))
  spec sequel = Sequel { question, later: [], kept: 0, quote_cover_left: 0, is_exhausted: true }
  years_are_within_bounds(kind)
  prove View { sequel, kind, horizon }.over_every_year(0, kind.policy.annual_limit) == 0
  prove over_endings(sequel, endings) == 0
}

// In the same way, no ending keeps more than its starts could.
pub proof fn starts_stay_within_bounds(
  endings: [Ending],
  starts: [MapEntry<Progress, Nat>],
  kind: InsuredKind,
  horizon: Horizon,
  most_kept: Int,
) {
  require can_start(starts, kind, most_kept), most_kept <= Int.max_value(), most_kept >= 0
  require can_happen(endings, kind), stand_for_starts(endings, starts, kind, horizon)
  claim every ending in endings { ending.kept <= most_kept }

  spec question = Question.keeps_more_than(most_kept)
  spec sequel = Sequel {
    question,
    later: [],
    kept: 0,
    quote_cover_left: kind.policy.annual_limit,
    is_exhausted: true,
  }

  spec view = View { sequel, kind, horizon }
  years_are_within_bounds(kind)
  prove every start in starts {
    view.over_every_year(start.key.kept, start.key.cover_left) == 0
  } by {
    prove every year in possible_years(kind.risk) {
      view.answer(start.key.kept, start.key.cover_left, year) == 0
    }
  }

  prove over_endings(sequel, endings) == 0
}
