// Why the years that are counted together give the same answers as a list of every sequence.
part of countdown

// One question about one policy.
pub data View { question: Question, risk: Risk, policy: Policy }

// Adds up the answers for every way that a year can go on, with `claims` still to come.
spec fn View.ahead(self, claims: Int, kept: Int, cover_left: Int) -> Int {
  decreases claims

  if claims <= 0 { return answer(@question, kept, cover_left == 0) }
  @risk.claim_sizes.sum(row => {
    paid = min(per_claim_payment(@policy, row.size), cover_left)
    row.odds * @ahead(claims - 1, kept + row.size - paid, cover_left - paid)
  })
}

// The same, if a claim of this size comes before those.
spec fn View.after(self, size: Int, claims: Int, kept: Int, cover_left: Int) -> Int {
  paid = min(per_claim_payment(@policy, size), cover_left)
  @ahead(claims, kept + size - paid, cover_left - paid)
}

pub spec fn View.sum_ahead(self, years: [MapEntry<Progress, Nat>], claims: Int) -> Int {
  years.sum(year => year.value.value() * @ahead(claims, year.key.kept, year.key.cover_left))
}

spec fn View.sum_after(self, years: [MapEntry<Progress, Nat>], size: Int, claims: Int) -> Int {
  years.sum(year => year.value.value() * @after(size, claims, year.key.kept, year.key.cover_left))
}

// What these years will add to the answer, once each has had this many more claims.
spec fn outlook(question: Question, risk: Risk, policy: Policy, years: Years, claims: Int) -> Int {
  View { question, risk, policy }.sum_ahead(years.entry_list(), claims)
}

// True if `next` holds `before`, and also each of `years` after a claim of this row's size.
spec fn have_joined(
  next: Years,
  before: Years,
  years: [MapEntry<Progress, Nat>],
  row: SizeOdds,
  risk: Risk,
  policy: Policy,
  claims: Int,
) -> Bool {
  every question: Question {
    spec added = row.odds * View { question, risk, policy }.sum_after(years, row.size, claims)
    outlook(question, risk, policy, next, claims)
      == outlook(question, risk, policy, before, claims) + added
  }
}

// True if `next` holds each of `years` after a claim of each of these sizes.
spec fn holds_sizes(
  next: Years,
  years: Years,
  sizes: [SizeOdds],
  risk: Risk,
  policy: Policy,
  claims: Int,
) -> Bool {
  every question: Question {
    spec view = View { question, risk, policy }
    outlook(question, risk, policy, next, claims)
      == sizes.sum(row => row.odds * view.sum_after(years.entry_list(), row.size, claims))
  }
}

// True if `sums` has the whole odds of each number of claims in these rows, and of no other.
spec fn holds_counts(sums: Map<ClaimCount, Nat>, counts: [CountOdds]) -> Bool {
  every claims: ClaimCount {
    spec odds = counts.sum(row => if row.claims == claims { row.odds } else { 0 })
    if sums.get(claims) is some(sum) { sum.value() == odds and odds > 0 } else { odds == 0 }
  }
}

// The part of `over_years` that comes from years with more than this many claims.
spec fn over_longer_years(question: Question, risk: Risk, policy: Policy, claims: Int) -> Int {
  risk.claim_counts.sum(row => if row.claims > claims {
    over_count(question, risk, policy, row)
  } else {
    0
  })
}

// Using up the cover claim by claim is the same as applying the annual limit at year's end.
proof fn limit_can_wait(view: View, claims: Int, loss: Int, owed: Int) {
  decreases claims

  spec sizes = view.risk.claim_sizes
  spec paid = min(owed, view.policy.annual_limit)
  spec cover_left = view.policy.annual_limit - paid
  claim over_sequences(view.question, sizes, view.policy, claims, loss, owed)
    == view.ahead(claims, loss - paid, cover_left)

  if claims > 0 {
    prove every row in sizes {
      spec next_owed = owed + per_claim_payment(view.policy, row.size)
      over_sequences(view.question, sizes, view.policy, claims - 1, loss + row.size, next_owed)
        == view.after(row.size, claims - 1, loss - paid, cover_left)
    } by {
      limit_can_wait(
        view,
        claims - 1,
        loss + row.size,
        owed + per_claim_payment(view.policy, row.size),
      )
    }
  }
}

// Any two amounts of cover that the remaining claims can't use up lead to the same answers.
proof fn spare_cover_is_irrelevant(
  view: View,
  claims: Int,
  kept: Int,
  most_owed: Int,
  a: Int,
  b: Int,
) {
  decreases claims
  require claims >= 0, most_owed >= 0, a > claims * most_owed, b > claims * most_owed
  require every row in view.risk.claim_sizes {
    per_claim_payment(view.policy, row.size) <= most_owed
  }

  claim view.ahead(claims, kept, a) == view.ahead(claims, kept, b)

  if claims > 0 {
    prove every row in view.risk.claim_sizes {
      view.after(row.size, claims - 1, kept, a) == view.after(row.size, claims - 1, kept, b)
    } by {
      spec paid = per_claim_payment(view.policy, row.size)
      spare_cover_is_irrelevant(
        view,
        claims - 1,
        kept + row.size - paid,
        most_owed,
        a - paid,
        b - paid,
      )
    }
  }
}

// So one amount of cover can stand for all those that are out of reach.
proof fn merging_is_safe(risk: Risk, policy: Policy, claims: Int, kept: Int, cover_left: Int) {
  require claims >= 0

  spec most_owed = per_claim_payment(policy, risk.largest_claim())
  spec merged = min(cover_left, claims * most_owed + 1)
  claim every question: Question {
    spec view = View { question, risk, policy }
    view.ahead(claims, kept, merged) == view.ahead(claims, kept, cover_left)
  } by {
    if merged < cover_left {
      spare_cover_is_irrelevant(
        View { question, risk, policy },
        claims,
        kept,
        most_owed,
        merged,
        cover_left,
      )
    }
  }
}

// What one year adds if its next claim has one row's size.
spec fn View.cell(self, row: SizeOdds, year: MapEntry<Progress, Nat>, claims: Int) -> Int {
  row.odds * year.value.value() * @after(row.size, claims, year.key.kept, year.key.cover_left)
}

// Taking each size across all the years is the same as taking each year across all the sizes.
proof fn sizes_can_go_first(view: View, years: [MapEntry<Progress, Nat>], claims: Int) {
  require claims >= 0
  claim view.risk.claim_sizes.sum(row => row.odds * view.sum_after(years, row.size, claims))
    == view.sum_ahead(years, claims + 1)

  spec sizes = view.risk.claim_sizes
  prove every row in sizes {
    row.odds * view.sum_after(years, row.size, claims)
      == years.sum(year => view.cell(row, year, claims))
  } by {
    sum_scaled(
      years,
      row.odds,
      year => year.value.value() * view.after(row.size, claims, year.key.kept, year.key.cover_left),
      year => view.cell(row, year, claims),
    )
  }

  prove every year in years {
    year.value.value() * view.ahead(claims + 1, year.key.kept, year.key.cover_left)
      == sizes.sum(row => view.cell(row, year, claims))
  } by {
    sum_scaled(
      sizes,
      year.value.value(),
      row => row.odds * view.after(row.size, claims, year.key.kept, year.key.cover_left),
      row => view.cell(row, year, claims),
    )
  }

  sum_by_rows_or_columns(
    sizes,
    years,
    (row, year) => view.cell(row, year, claims),
    row => row.odds * view.sum_after(years, row.size, claims),
    year => year.value.value() * view.ahead(claims + 1, year.key.kept, year.key.cover_left),
  )
}

// What the years with exactly this many claims add.
proof fn years_join(risk: Risk, policy: Policy, claims: Int) {
  spec scale = big.power(risk.claim_sizes.sum(size => size.odds), risk.most_claims() - claims)
  spec odds = risk.claim_counts.sum(row => if row.claims == claims { row.odds } else { 0 })
  claim every question: Question {
    spec added =
      odds * scale * View { question, risk, policy }.ahead(claims, 0, policy.annual_limit)
    over_longer_years(question, risk, policy, claims - 1)
      == over_longer_years(question, risk, policy, claims) + added
  } by {
    spec view = View { question, risk, policy }
    limit_can_wait(view, claims, 0, 0)
    sum_scaled(
      risk.claim_counts,
      scale * view.ahead(claims, 0, policy.annual_limit),
      row => if row.claims == claims { row.odds } else { 0 },
      row => if row.claims == claims { over_count(question, risk, policy, row) } else { 0 },
    )
  }
}

// True if years with this progress can happen, and once no claims are left, their cover is just 0
// or 1. That makes each entry of the finished years a different outcome.
spec fn is_tidy(progress: Progress, weight: Nat, claims_left: Int) -> Bool {
  weight.value() > 0 and (claims_left > 0 or progress.cover_left <= 1)
}

spec fn are_tidy(years: Years, claims_left: Int) -> Bool {
  every progress, weight in years { is_tidy(progress, weight, claims_left) }
}

// True if a year can have this many claims still to come, and its losses fit in 64 bits.
spec fn can_count_down(risk: Risk, claims_left: Int) -> Bool {
  claims_left <= longest_year(risk.claim_counts) and largest_loss(risk) <= Int.max_value()
}

// The most that a year can have lost while this many claims are still to come.
spec fn loss_so_far(risk: Risk, claims_left: Int) -> Int {
  (longest_year(risk.claim_counts) - claims_left) * largest_size(risk.claim_sizes)
}

spec fn keep_at_most(years: Years, most: Int) -> Bool {
  every progress, _ in years { progress.kept <= most }
}
