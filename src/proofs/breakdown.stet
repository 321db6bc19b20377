// Why averages can be worked out a table or a kind at a time, and still add up to the whole.
part of breakdown

spec fn weight_of(years: [Year]) -> Int { years.sum(year => year.weight) }

spec fn kept_of_year(year: Year, policy: Policy) -> Int { year.loss() - year.owed(policy) }

// What's kept of these years under the policy's per-claim terms alone.
spec fn kept_of(years: [Year], policy: Policy) -> Int {
  years.sum(year => year.weight * kept_of_year(year, policy))
}

spec fn kept_of_claim(row: SizeOdds, policy: Policy) -> Int {
  row.size - per_claim_payment(policy, row.size)
}

spec fn size_odds(sizes: [SizeOdds]) -> Int { sizes.sum(row => row.odds) }

spec fn weighted_sizes(sizes: [SizeOdds], policy: Policy) -> Int {
  sizes.sum(row => kept_of_claim(row, policy) * row.odds)
}

proof fn split_by_next_claim(start: Year, sizes: [SizeOdds], claims: Int, policy: Policy) {
  require claims > 0

  spec years = sequences(start, sizes, claims)
  claim weight_of(years)
    == sizes.sum(row => weight_of(sequences(start.with_claim(row), sizes, claims - 1)))
  claim kept_of(years, policy)
    == sizes.sum(row => kept_of(sequences(start.with_claim(row), sizes, claims - 1), policy))

  sum_of_pieces(
    sizes,
    row => sequences(start.with_claim(row), sizes, claims - 1),
    year => year.weight,
  )
  sum_of_pieces(
    sizes,
    row => sequences(start.with_claim(row), sizes, claims - 1),
    year => year.weight * kept_of_year(year, policy),
  )
}

// Each further claim multiplies the weight by the sum of the odds, and adds the average kept.
proof fn each_claim_adds_the_average(start: Year, sizes: [SizeOdds], claims: Int, policy: Policy) {
  decreases claims
  require claims >= 0

  spec odds = size_odds(sizes)
  spec weighted = weighted_sizes(sizes, policy)
  spec years = sequences(start, sizes, claims)
  claim weight_of(years) == start.weight * big.power(odds, claims)
  claim odds * kept_of(years, policy)
    == start.weight * big.power(odds, claims)
      * (kept_of_year(start, policy) * odds + claims * weighted)

  if claims > 0 {
    spec scale = start.weight * big.power(odds, claims - 1)
    spec base = scale * (kept_of_year(start, policy) * odds + (claims - 1) * weighted)
    prove every row in sizes {
      spec rest = sequences(start.with_claim(row), sizes, claims - 1)
      weight_of(rest) == scale * row.odds
        and odds * kept_of(rest, policy)
          == base * row.odds + scale * odds * (kept_of_claim(row, policy) * row.odds)
    } by {
      each_claim_adds_the_average(start.with_claim(row), sizes, claims - 1, policy)
      prove kept_of_year(start.with_claim(row), policy)
        == kept_of_year(start, policy) + kept_of_claim(row, policy)
    }

    split_by_next_claim(start, sizes, claims, policy)
    sum_scaled(
      sizes,
      scale,
      row => row.odds,
      row => weight_of(sequences(start.with_claim(row), sizes, claims - 1)),
    )
    sum_scaled(
      sizes,
      odds,
      row => kept_of(sequences(start.with_claim(row), sizes, claims - 1), policy),
      row => base * row.odds + scale * odds * (kept_of_claim(row, policy) * row.odds),
    )
    sum_of_multiples(
      sizes,
      base,
      row => row.odds,
      scale * odds,
      row => kept_of_claim(row, policy) * row.odds,
    )
    prove odds * kept_of(years, policy) == base * odds + scale * odds * weighted
  }
}

proof fn sum_of_multiples<T: Exact>(xs: [T], a: Int, f: fn(T) -> Int, b: Int, g: fn(T) -> Int) {
  claim xs.sum(x => a * f(x) + b * g(x)) == a * xs.sum(f) + b * xs.sum(g)
}

proof fn powers_multiply(base: Int, m: Int, n: Int) {
  require m >= 0, n >= 0
  claim big.power(base, m) * big.power(base, n) == big.power(base, m + n)
}

// A year keeps the average number of claims times the average that's kept of each.
proof fn averages_multiply(risk: Risk, policy: Policy) {
  spec counts = risk.claim_counts
  spec sizes = risk.claim_sizes
  claim counts.sum(row => row.claims * row.odds) * weighted_sizes(sizes, policy)
      * weight_of(possible_years(risk))
    == kept_of(possible_years(risk), policy) * (counts.sum(row => row.odds) * size_odds(sizes))

  spec odds = size_odds(sizes)
  spec scale = big.power(odds, longest_year(counts))
  prove every row in counts {
    spec years = years_with_count(risk, row)
    weight_of(years) == scale * row.odds
      and odds * kept_of(years, policy)
        == scale * weighted_sizes(sizes, policy) * (row.claims * row.odds)
  } by {
    each_claim_adds_the_average(before_any_claim(risk, row), sizes, row.claims, policy)
    powers_multiply(odds, longest_year(counts) - row.claims, row.claims)
    prove before_any_claim(risk, row).weight * big.power(odds, row.claims) == scale * row.odds
  }

  sum_of_pieces(counts, row => years_with_count(risk, row), year => year.weight)
  sum_of_pieces(
    counts,
    row => years_with_count(risk, row),
    year => year.weight * kept_of_year(year, policy),
  )
  sum_scaled(counts, scale, row => row.odds, row => weight_of(years_with_count(risk, row)))
  sum_scaled(
    counts,
    odds,
    row => kept_of(years_with_count(risk, row), policy),
    row => odds * kept_of(years_with_count(risk, row), policy),
  )
  sum_scaled(
    counts,
    scale * weighted_sizes(sizes, policy),
    row => row.claims * row.odds,
    row => odds * kept_of(years_with_count(risk, row), policy),
  )
  prove weight_of(possible_years(risk)) == scale * counts.sum(row => row.odds)
  prove odds * kept_of(possible_years(risk), policy)
    == scale * weighted_sizes(sizes, policy) * counts.sum(row => row.claims * row.odds)
}

proof fn uninsured_keeps_the_loss(kind: InsuredKind) {
  claim weight_of(possible_years(kind.risk)) == over_own_years(:any_year, kind)
  claim kept_of(possible_years(kind.risk), uninsured) == over_own_years(:amount_lost, kind)
}

proof fn only_per_claim_terms_apply(insurance: Insurance) {
  require insurance.kinds.size == 1, insurance.kinds[0].policy.annual_limit == unlimited()
  require largest_total(insurance.kinds) <= Int.max_value()

  spec kind = insurance.kinds[0]
  claim over_years(:any_year, insurance) == over_own_years(:any_year, kind)
  claim kept_of(possible_years(kind.risk), kind.policy) == over_own_years(:amount_kept, kind)

  years_are_within_bounds(kind)
}

// A kind that's alone under its own limit has just its own years.
proof fn alone_has_its_own_years(kind: InsuredKind) {
  claim over_years(:any_year, kind.alone()) == over_own_years(:any_year, kind)
  claim over_years(:amount_kept, kind.alone()) == over_own_years(:amount_kept, kind)
  claim over_years(:exhausts_cover, kind.alone()) == over_own_years(:reaches_limit, kind)

  prove every year in possible_years(kind.risk) {
    spec totals = nothing_yet().plus(year, kind.policy)
    spec limit = kind.policy.annual_limit
    over_kinds(:any_year, [], limit, totals) == 1
      and over_kinds(:amount_kept, [], limit, totals) == own_answer(:amount_kept, year, kind.policy)
      and over_kinds(:exhausts_cover, [], limit, totals)
        == own_answer(:reaches_limit, year, kind.policy)
  }
}

// What the company keeps is what each kind's own terms leave, and what's beyond the quote's limit.
proof fn parts_add_up(figures: [KindFigures], kinds: [InsuredKind], limit: Int, so_far: Totals) {
  decreases kinds.size
  require figures.size == kinds.size
  require every at in 0..kinds.size { has_exact_kept(figures[at], kinds[at]) }

  spec kept = sum_of_kept(figures)
  claim over_kinds(:any_year, kinds, limit, so_far) == kept.denominator
  claim weighted_beyond(kinds, limit, so_far.owed) >= 0
  claim over_kinds(:amount_kept, kinds, limit, so_far)
    == (so_far.loss - so_far.owed) * kept.denominator
      + kept.numerator
      + weighted_beyond(kinds, limit, so_far.owed)

  if not kinds.is_empty() {
    spec policy = kinds[0].policy
    spec years = possible_years(kinds[0].risk)
    spec rest = sum_of_kept(figures[1..])
    spec base = (so_far.loss - so_far.owed) * rest.denominator + rest.numerator
    years_are_within_bounds(kinds[0])
    prove every year in years {
      spec next = so_far.plus(year, policy)
      spec beyond =
        year.weight * weighted_beyond(kinds[1..], limit, so_far.owed + year.payment(policy))
      year.weight * over_kinds(:any_year, kinds[1..], limit, next) == rest.denominator * year.weight
        and beyond >= 0
        and year.weight * over_kinds(:amount_kept, kinds[1..], limit, next)
          == base * year.weight
            + rest.denominator * (year.weight * own_answer(:amount_kept, year, policy))
            + beyond
    } by {
      parts_add_up(figures[1..], kinds[1..], limit, so_far.plus(year, policy))
    }

    sum_scaled(
      years,
      rest.denominator,
      year => year.weight,
      year => year.weight * over_kinds(:any_year, kinds[1..], limit, so_far.plus(year, policy)),
    )
    sum_of_multiples(
      years,
      base,
      year => year.weight,
      rest.denominator,
      year => year.weight * own_answer(:amount_kept, year, policy),
    )
    prove over_own_years(:any_year, kinds[0]) == weight_of(years)
    prove over_kinds(:amount_kept, kinds, limit, so_far)
      == base * weight_of(years)
        + rest.denominator * over_own_years(:amount_kept, kinds[0])
        + weighted_beyond(kinds, limit, so_far.owed)
  }
}

// No year's payments go beyond a limit that's at least the largest loss.
proof fn nothing_is_beyond(kinds: [InsuredKind], limit: Int, owed: Int) {
  decreases kinds.size
  require owed + largest_total(kinds) <= limit
  claim weighted_beyond(kinds, limit, owed) == 0

  if not kinds.is_empty() {
    years_are_within_bounds(kinds[0])
    prove every year in possible_years(kinds[0].risk) {
      weighted_beyond(kinds[1..], limit, owed + year.payment(kinds[0].policy)) == 0
    } by {
      nothing_is_beyond(kinds[1..], limit, owed + year.payment(kinds[0].policy))
    }
  }
}

// So with the quote's limit lifted, just the kinds' own parts are kept.
proof fn lifted_limit_keeps_the_parts(figures: [KindFigures], insurance: Insurance) {
  spec kinds = insurance.kinds

  require figures.size == kinds.size, largest_total(kinds) <= Int.max_value()
  require every at in 0..kinds.size { has_exact_kept(figures[at], kinds[at]) }

  claim over_kinds(:amount_kept, kinds, unlimited(), nothing_yet())
    == sum_of_kept(figures).numerator

  parts_add_up(figures, kinds, unlimited(), nothing_yet())
  nothing_is_beyond(kinds, unlimited(), 0)
}
