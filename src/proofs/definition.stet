// Facts about the definition itself.
part of definition

pub proof fn sum_of_pieces<T: Exact>(rows: [T], piece: fn(T) -> [Year], f: fn(Year) -> Int) {
  claim rows.flat_map(piece).sum(f) == rows.sum(row => piece(row).sum(f))
}

spec fn is_sequence_of(year: Year, sizes: [SizeOdds], claims: Int) -> Bool {
  year.weight > 0
    and year.claims.size == claims
    and every size in year.claims { 0 <= size <= largest_size(sizes) }
}

proof fn sequences_can_happen(start: Year, sizes: [SizeOdds], claims: Int) {
  decreases claims
  require claims >= 0, sizes.size > 0, is_sequence_of(start, sizes, start.claims.size)
  claim sequences(start, sizes, claims).size > 0
  claim every year in sequences(start, sizes, claims) {
    is_sequence_of(year, sizes, start.claims.size + claims)
  }

  if claims > 0 {
    prove every row in sizes {
      spec rest = sequences(start.with_claim(row), sizes, claims - 1)
      rest.size > 0
        and every year in rest { is_sequence_of(year, sizes, start.claims.size + claims) }
    } by {
      sequences_can_happen(start.with_claim(row), sizes, claims - 1)
    }
  }
}

// The most that the per-claim terms can allow in a year.
pub spec fn largest_owed(kind: InsuredKind) -> Int {
  longest_year(kind.risk.claim_counts)
    * per_claim_payment(kind.policy, largest_size(kind.risk.claim_sizes))
}

pub spec fn is_within_bounds(year: Year, kind: InsuredKind) -> Bool {
  year.weight > 0
    and 0 <= year.owed(kind.policy) <= year.loss() <= largest_loss(kind.risk)
    and year.owed(kind.policy) <= largest_owed(kind)
}

proof fn sequence_is_within_bounds(year: Year, kind: InsuredKind) {
  require is_sequence_of(year, kind.risk.claim_sizes, year.claims.size)
  require year.claims.size <= longest_year(kind.risk.claim_counts)
  claim is_within_bounds(year, kind)
}

pub proof fn years_are_within_bounds(kind: InsuredKind) {
  claim possible_years(kind.risk).size > 0
  claim every year in possible_years(kind.risk) { is_within_bounds(year, kind) }

  prove every row in kind.risk.claim_counts {
    spec years = years_with_count(kind.risk, row)
    years.size > 0 and every year in years { is_within_bounds(year, kind) }
  } by {
    sequences_can_happen(before_any_claim(kind.risk, row), kind.risk.claim_sizes, row.claims)
    prove every year in years_with_count(kind.risk, row) { is_within_bounds(year, kind) } by {
      sequence_is_within_bounds(year, kind)
    }
  }
}

// The total that chances are out of is never 0, so a claim about them can't hold for that reason.
pub proof fn some_year_happens(kinds: [InsuredKind], limit: Int, so_far: Totals) {
  decreases kinds.size
  claim over_kinds(:any_year, kinds, limit, so_far) > 0

  if not kinds.is_empty() {
    years_are_within_bounds(kinds[0])
    prove every year in possible_years(kinds[0].risk) {
      year.weight * over_kinds(:any_year, kinds[1..], limit, so_far.plus(year, kinds[0].policy)) > 0
    } by {
      some_year_happens(kinds[1..], limit, so_far.plus(year, kinds[0].policy))
    }
  }
}

// `unpaid` is the same losses with nothing paid for them.
proof fn kinds_keep_less(
  kinds: [InsuredKind],
  limit: Money,
  so_far: Totals,
  bare: [InsuredKind],
  bare_limit: Money,
  unpaid: Totals,
  amount: Money,
) {
  decreases kinds.size
  require is_uninsured(bare, kinds), so_far.owed >= 0, unpaid.owed == 0, unpaid.loss == so_far.loss

  spec keeps_more = Question.keeps_more_than(amount)
  spec keeps_the_rest = Question.keeps_more_than(amount - limit)
  claim over_kinds(keeps_more, kinds, limit, so_far)
    <= over_kinds(keeps_more, bare, bare_limit, unpaid)
  claim over_kinds(keeps_more, bare, bare_limit, unpaid)
    <= over_kinds(keeps_the_rest, kinds, limit, so_far)

  if not kinds.is_empty() {
    years_are_within_bounds(kinds[0])
    prove every year in possible_years(kinds[0].risk) {
      spec next = so_far.plus(year, kinds[0].policy)
      spec loses_more =
        over_kinds(keeps_more, bare[1..], bare_limit, unpaid.plus(year, bare[0].policy))
      year.weight * over_kinds(keeps_more, kinds[1..], limit, next) <= year.weight * loses_more
        and year.weight * loses_more
          <= year.weight * over_kinds(keeps_the_rest, kinds[1..], limit, next)
    } by {
      spec next = so_far.plus(year, kinds[0].policy)
      kinds_keep_less(
        kinds[1..],
        limit,
        next,
        bare[1..],
        bare_limit,
        unpaid.plus(year, bare[0].policy),
        amount,
      )
    }
  }
}

// `over_kinds` when the first two kinds have these years.
spec fn over_pair(
  question: Question,
  a: InsuredKind,
  of_a: Year,
  b: InsuredKind,
  of_b: Year,
  rest: [InsuredKind],
  limit: Int,
  so_far: Totals,
) -> Int {
  of_a.weight * of_b.weight
    * over_kinds(question, rest, limit, so_far.plus(of_a, a.policy).plus(of_b, b.policy))
}

proof fn take_a_pair(
  question: Question,
  a: InsuredKind,
  of_a: Year,
  b: InsuredKind,
  rest: [InsuredKind],
  limit: Int,
  so_far: Totals,
) {
  spec next = so_far.plus(of_a, a.policy)
  claim of_a.weight * over_kinds(question, [b] + rest, limit, next) == possible_years(b.risk)
    .sum(of_b => over_pair(question, a, of_a, b, of_b, rest, limit, so_far))

  sum_scaled(
    possible_years(b.risk),
    of_a.weight,
    of_b => of_b.weight * over_kinds(question, rest, limit, next.plus(of_b, b.policy)),
    of_b => over_pair(question, a, of_a, b, of_b, rest, limit, so_far),
  )
}

proof fn first_two_can_swap(
  question: Question,
  a: InsuredKind,
  b: InsuredKind,
  rest: [InsuredKind],
  limit: Int,
  so_far: Totals,
) {
  claim over_kinds(question, [a] + ([b] + rest), limit, so_far)
    == over_kinds(question, [b] + ([a] + rest), limit, so_far)

  prove every of_a in possible_years(a.risk) {
    of_a.weight * over_kinds(question, [b] + rest, limit, so_far.plus(of_a, a.policy))
      == possible_years(b.risk)
        .sum(of_b => over_pair(question, a, of_a, b, of_b, rest, limit, so_far))
  } by {
    take_a_pair(question, a, of_a, b, rest, limit, so_far)
  }

  prove every of_b in possible_years(b.risk) {
    of_b.weight * over_kinds(question, [a] + rest, limit, so_far.plus(of_b, b.policy))
      == possible_years(a.risk)
        .sum(of_a => over_pair(question, a, of_a, b, of_b, rest, limit, so_far))
  } by {
    take_a_pair(question, b, of_b, a, rest, limit, so_far)
    prove every of_a in possible_years(a.risk) {
      over_pair(question, a, of_a, b, of_b, rest, limit, so_far)
        == over_pair(question, b, of_b, a, of_a, rest, limit, so_far)
    }
  }

  sum_by_rows_or_columns(
    possible_years(a.risk),
    possible_years(b.risk),
    (of_a, of_b) => over_pair(question, a, of_a, b, of_b, rest, limit, so_far),
    of_a => of_a.weight * over_kinds(question, [b] + rest, limit, so_far.plus(of_a, a.policy)),
    of_b => of_b.weight * over_kinds(question, [a] + rest, limit, so_far.plus(of_b, b.policy)),
  )
}

proof fn any_kind_can_go_first(
  question: Question,
  kinds: [InsuredKind],
  at: Int,
  limit: Int,
  so_far: Totals,
) {
  decreases at
  require 0 <= at < kinds.size
  claim over_kinds(question, kinds, limit, so_far)
    == over_kinds(question, [kinds[at]] + kinds.without(at), limit, so_far)

  if at > 0 {
    spec rest = kinds[1..].without(at - 1)
    prove every year in possible_years(kinds[0].risk) {
      spec next = so_far.plus(year, kinds[0].policy)
      over_kinds(question, kinds[1..], limit, next)
        == over_kinds(question, [kinds[at]] + rest, limit, next)
    } by {
      any_kind_can_go_first(question, kinds[1..], at - 1, limit, so_far.plus(year, kinds[0].policy))
    }

    first_two_can_swap(question, kinds[0], kinds[at], rest, limit, so_far)
  }
}

proof fn any_order_will_do(
  question: Question,
  a: [InsuredKind],
  b: [InsuredKind],
  limit: Int,
  so_far: Totals,
) {
  decreases a.size
  require is_permutation(a, b)
  claim over_kinds(question, a, limit, so_far) == over_kinds(question, b, limit, so_far)

  if not a.is_empty() {
    if b.find(a[0]) is some(at) {
      any_kind_can_go_first(question, b, at, limit, so_far)
      prove ([b[at]] + b.without(at))[1..] == b.without(at)
      prove every year in possible_years(a[0].risk) {
        spec next = so_far.plus(year, a[0].policy)
        over_kinds(question, a[1..], limit, next)
          == over_kinds(question, b.without(at), limit, next)
      } by {
        any_order_will_do(question, a[1..], b.without(at), limit, so_far.plus(year, a[0].policy))
      }
    }
  }
}
