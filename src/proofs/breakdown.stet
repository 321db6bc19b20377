// Why averages can be worked out a table or a kind at a time, and still add up to the whole.
part of breakdown

spec fn weight_of(years: [Year]) -> Int { years.sum(year => year.weight) }

spec fn loss_of(years: [Year]) -> Int { years.sum(year => year.weight * year.loss()) }

spec fn size_odds(sizes: [SizeOdds]) -> Int { sizes.sum(row => row.odds) }

spec fn weighted_sizes(sizes: [SizeOdds]) -> Int { sizes.sum(row => row.size * row.odds) }

proof fn split_by_next_claim(start: Year, sizes: [SizeOdds], claims: Int) {
  require claims > 0

  spec years = sequences(start, sizes, claims)
  claim weight_of(years)
    == sizes.sum(row => weight_of(sequences(start.with_claim(row), sizes, claims - 1)))
  claim loss_of(years)
    == sizes.sum(row => loss_of(sequences(start.with_claim(row), sizes, claims - 1)))

  sum_of_pieces(
    sizes,
    row => sequences(start.with_claim(row), sizes, claims - 1),
    year => year.weight,
  )
  sum_of_pieces(
    sizes,
    row => sequences(start.with_claim(row), sizes, claims - 1),
    year => year.weight * year.loss(),
  )
}

// Each further claim multiplies the weight by the sum of the odds, and adds the average size.
proof fn each_claim_adds_the_average(start: Year, sizes: [SizeOdds], claims: Int) {
  decreases claims
  require claims >= 0

  spec odds = size_odds(sizes)
  spec weighted = weighted_sizes(sizes)
  spec years = sequences(start, sizes, claims)
  claim weight_of(years) == start.weight * big.power(odds, claims)
  claim odds * loss_of(years)
    == start.weight * big.power(odds, claims) * (start.loss() * odds + claims * weighted)

  if claims > 0 {
    spec scale = start.weight * big.power(odds, claims - 1)
    spec base = scale * (start.loss() * odds + (claims - 1) * weighted)
    prove every row in sizes {
      spec rest = sequences(start.with_claim(row), sizes, claims - 1)
      weight_of(rest) == scale * row.odds
        and odds * loss_of(rest) == base * row.odds + scale * odds * (row.size * row.odds)
    } by {
      each_claim_adds_the_average(start.with_claim(row), sizes, claims - 1)
      prove start.with_claim(row).loss() == start.loss() + row.size
    }

    split_by_next_claim(start, sizes, claims)
    sum_scaled(
      sizes,
      scale,
      row => row.odds,
      row => weight_of(sequences(start.with_claim(row), sizes, claims - 1)),
    )
    sum_scaled(
      sizes,
      odds,
      row => loss_of(sequences(start.with_claim(row), sizes, claims - 1)),
      row => base * row.odds + scale * odds * (row.size * row.odds),
    )
    sum_of_multiples(sizes, base, row => row.odds, scale * odds, row => row.size * row.odds)
    prove odds * loss_of(years) == base * odds + scale * odds * weighted
  }
}

proof fn sum_of_multiples<T: Exact>(xs: [T], a: Int, f: fn(T) -> Int, b: Int, g: fn(T) -> Int) {
  claim xs.sum(x => a * f(x) + b * g(x)) == a * xs.sum(f) + b * xs.sum(g)
}

proof fn powers_multiply(base: Int, m: Int, n: Int) {
  require m >= 0, n >= 0
  claim big.power(base, m) * big.power(base, n) == big.power(base, m + n)
}

// The average loss is the average number of claims times their average size.
proof fn averages_multiply(risk: Risk) {
  spec counts = risk.claim_counts
  spec sizes = risk.claim_sizes
  claim counts.sum(row => row.claims * row.odds) * weighted_sizes(sizes)
      * weight_of(possible_years(risk))
    == loss_of(possible_years(risk)) * (counts.sum(row => row.odds) * size_odds(sizes))

  spec odds = size_odds(sizes)
  spec scale = big.power(odds, longest_year(counts))
  prove every row in counts {
    spec years = years_with_count(risk, row)
    weight_of(years) == scale * row.odds
      and odds * loss_of(years) == scale * weighted_sizes(sizes) * (row.claims * row.odds)
  } by {
    each_claim_adds_the_average(before_any_claim(risk, row), sizes, row.claims)
    powers_multiply(odds, longest_year(counts) - row.claims, row.claims)
    prove before_any_claim(risk, row).weight * big.power(odds, row.claims) == scale * row.odds
  }

  sum_of_pieces(counts, row => years_with_count(risk, row), year => year.weight)
  sum_of_pieces(counts, row => years_with_count(risk, row), year => year.weight * year.loss())
  sum_scaled(counts, scale, row => row.odds, row => weight_of(years_with_count(risk, row)))
  sum_scaled(
    counts,
    odds,
    row => loss_of(years_with_count(risk, row)),
    row => odds * loss_of(years_with_count(risk, row)),
  )
  sum_scaled(
    counts,
    scale * weighted_sizes(sizes),
    row => row.claims * row.odds,
    row => odds * loss_of(years_with_count(risk, row)),
  )
  prove weight_of(possible_years(risk)) == scale * counts.sum(row => row.odds)
  prove odds * loss_of(possible_years(risk))
    == scale * weighted_sizes(sizes) * counts.sum(row => row.claims * row.odds)
}

// A kind that's alone under its own limit has just its own years.
proof fn alone_has_its_own_years(kind: InsuredKind) {
  claim over_years(:any_year, kind.alone()) == over_own_years(:any_year, kind)
  claim over_years(:amount_kept, kind.alone()) == over_own_years(:amount_kept, kind)
  claim over_years(:exhausts_cover, kind.alone()) == over_own_years(:reaches_limit, kind)

  prove every year in possible_years(kind.risk) {
    spec totals = nothing_yet().plus(year, kind.policy)
    spec limit = kind.policy.annual_limit
    over_kinds(:any_year, [], limit, totals) == 1
      and over_kinds(:amount_kept, [], limit, totals) == own_answer(:amount_kept, year, kind.policy)
      and over_kinds(:exhausts_cover, [], limit, totals)
        == own_answer(:reaches_limit, year, kind.policy)
  }
}

// What the company keeps is what each kind's own terms leave, and what's beyond the quote's limit.
proof fn parts_add_up(figures: [KindFigures], kinds: [InsuredKind], limit: Int, so_far: Totals) {
  decreases kinds.size
  require figures.size == kinds.size
  require every at in 0..kinds.size { has_exact_kept(figures[at], kinds[at]) }

  spec kept = sum_of_kept(figures)
  claim over_kinds(:any_year, kinds, limit, so_far) == kept.denominator
  claim weighted_beyond(kinds, limit, so_far.owed) >= 0
  claim over_kinds(:amount_kept, kinds, limit, so_far)
    == (so_far.loss - so_far.owed) * kept.denominator
      + kept.numerator
      + weighted_beyond(kinds, limit, so_far.owed)

  if not kinds.is_empty() {
    spec policy = kinds[0].policy
    spec years = possible_years(kinds[0].risk)
    spec rest = sum_of_kept(figures[1..])
    spec base = (so_far.loss - so_far.owed) * rest.denominator + rest.numerator
    years_are_within_bounds(kinds[0])
    prove every year in years {
      spec next = so_far.plus(year, policy)
      spec beyond =
        year.weight * weighted_beyond(kinds[1..], limit, so_far.owed + year.payment(policy))
      year.weight * over_kinds(:any_year, kinds[1..], limit, next) == rest.denominator * year.weight
        and beyond >= 0
        and year.weight * over_kinds(:amount_kept, kinds[1..], limit, next)
          == base * year.weight
            + rest.denominator * (year.weight * own_answer(:amount_kept, year, policy))
            + beyond
    } by {
      parts_add_up(figures[1..], kinds[1..], limit, so_far.plus(year, policy))
    }

    sum_scaled(
      years,
      rest.denominator,
      year => year.weight,
      year => year.weight * over_kinds(:any_year, kinds[1..], limit, so_far.plus(year, policy)),
    )
    sum_of_multiples(
      years,
      base,
      year => year.weight,
      rest.denominator,
      year => year.weight * own_answer(:amount_kept, year, policy),
    )
    prove over_own_years(:any_year, kinds[0]) == weight_of(years)
    prove over_kinds(:amount_kept, kinds, limit, so_far)
      == base * weight_of(years)
        + rest.denominator * over_own_years(:amount_kept, kinds[0])
        + weighted_beyond(kinds, limit, so_far.owed)
  }
}
