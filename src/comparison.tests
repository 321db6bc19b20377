import ./model { LowLimit, Offers, ShortPeriod, Tables, all_years, risk_of }
import ./plan { PlainPlan, PlainQuote }
import ./risk { Risk }

fn quote_of(premium: Int, deductible: Int, claim_limit: Int, annual_limit: Int) -> PlainQuote {
  PlainQuote { name: "any", premium, deductible, claim_limit, annual_limit }
}

fn choice(
  risk: Risk,
  one_in: Int,
  risk_limit: Int,
  quotes: [PlainQuote],
  renewal: Renewal? = none,
) -> Size? {
  written = PlainPlan {
    claim_counts: risk.claim_counts,
    claim_sizes: risk.claim_sizes,
    bad_year_one_in: one_in,
    risk_limit,
    quotes,
  }

  Comparison(written.plan(), renewal).recommended()
}

// One year in ten has a loss of 1,000.
fn rare_loss() -> Risk { risk_of([(0, 9), (1, 1)], [(1000, 1)]) }

test "a lower average doesn't excuse breaking the risk limit" {
  quotes = [quote_of(0, 0, 0, 0), quote_of(150, 0, 1000, 1000)]
  expect choice(rare_loss(), 100, 1000, quotes) == 0
  expect choice(rare_loss(), 100, 999, quotes) == 1
  expect choice(rare_loss(), 100, 150, quotes) == 1
  expect choice(rare_loss(), 100, 149, quotes) is none
}

test "a tie goes to the milder bad year, and then to the first listed" {
  uninsured = quote_of(0, 0, 0, 0)
  insured = quote_of(100, 0, 1000, 1000)
  expect choice(rare_loss(), 100, 1000, [uninsured, insured, insured]) == 1
  expect choice(rare_loss(), 100, 1000, [insured, uninsured]) == 0
}

test "a difference that's too small to print still decides" {
  risk = risk_of([(0, Int.max_value()), (1, 1)], [(10, 1)])
  expect choice(risk, 100, 50, [quote_of(5, 1, 10, 10), quote_of(5, 0, 10, 10)]) == 1
}

test "a change has to save more than the margin" {
  quotes = [quote_of(0, 0, 0, 0), quote_of(150, 0, 1000, 1000)]
  expect choice(rare_loss(), 100, 1000, quotes, Renewal { current: 1, margin: 49 }) == 0
  expect choice(rare_loss(), 100, 1000, quotes, Renewal { current: 1, margin: 50 }) == 1
  expect choice(rare_loss(), 100, 1000, quotes, Renewal { current: 0, margin: 50 }) == 0
}

test "the current quote wins a tie, even with a harsher bad year or a later place" {
  insured = quote_of(100, 0, 1000, 1000)
  quotes = [insured, insured, quote_of(0, 0, 0, 0)]
  current = each(0..3)
  expect choice(rare_loss(), 100, 1000, quotes, Renewal { current, margin: 0 }) == current
}

test "a saving that beats the margin by too little to print still decides" {
  risk = risk_of([(0, Int.max_value()), (1, 1)], [(10, 1)])
  quotes = [quote_of(8, 1, 10, 10), quote_of(5, 0, 10, 10)]
  expect choice(risk, 100, 50, quotes, Renewal { current: 0, margin: 3 }) == 1
  expect choice(risk, 100, 50, quotes, Renewal { current: 0, margin: 4 }) == 0
}

test "no margin excuses a current quote that breaks the risk limit" {
  // The current quote is cheaper than the other on average, as cheap, or dearer.
  quotes = [quote_of(each(0, 50, 60), 0, 0, 0), quote_of(150, 0, 1000, 1000)]
  renewal = Renewal { current: 0, margin: each(0, 10, Int.max_value()) }
  expect choice(rare_loss(), 100, 999, quotes, renewal) == 1
  expect choice(rare_loss(), 100, 149, quotes, renewal) is none
}

test "the largest margin is exact beside the largest costs" {
  most = Int.max_value()
  no_loss = risk_of([(0, 1)], [(0, 1)])
  quotes = [quote_of(each(0, 1), 0, 0, 0), quote_of(most, 0, 0, 0)]
  expect choice(no_loss, 100, most, quotes, Renewal { current: 1, margin: most }) == 1
  expect choice(no_loss, 100, most, quotes, Renewal { current: 1, margin: most - 2 }) == 0
}

test "agrees with a list of every possible year" (
  tables: Tables,
  offers: Offers,
  one_in: ShortPeriod,
  risk_limit: LowLimit,
) {
  quotes = offers.map(((premium, terms)) => {
    quote_of(premium, terms.deductible, terms.claim_limit, terms.annual_limit)
  })

  years = all_years(tables.risk())
  total = years.sum(year => year.weight)
  var safe_costs = Map<Int, Int>()
  for at, (premium, terms) in offers {
    too_costly = years.filter(year => premium + year.kept(terms.policy()) > risk_limit)
    if too_costly.sum(year => year.weight) * one_in <= total {
      safe_costs[at] = years.sum(year => year.weight * (premium + year.kept(terms.policy())))
    }
  }

  if choice(tables.risk(), one_in, risk_limit, quotes) is some(chosen) {
    expect safe_costs.has(chosen) and safe_costs.values().min() == safe_costs[chosen]
  } else {
    expect safe_costs.is_empty()
  }
}
