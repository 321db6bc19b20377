// The report that `compare` prints, and its exit code.

import server/scenarios { CommandResult, run_command }
import ../main { expect_output, with_tool }
import ../model { risk_of }
import ../plans {
  cover, fire_and_theft_plan, listed_kind, plain_plan, plain_quote, plan_with_kinds,
  quote_with_cover, three_kinds, warehouse, warehouse_with_risk_limit,
}

pub const warehouse_report = """
  Each cost is the premium plus the losses that the company keeps.
  Risk limit: a 1-in-100 bad year may cost at most 125,000.

  Quote  Premium  Expected cost  Bad-year cost  Worst year  Cover runs out  Risk limit
  Alder   14,000      31,108.24        218,000   1,664,000           0.37%  over by 93,000
  Birch   27,000      37,385.06         83,000   1,527,000           0.17%  within
  Cedar   42,000      43,713.99         48,000   1,242,000           0.01%  within

  Recommended: Birch, the cheapest on average within the risk limit.

  """

test "compares the quotes in a file or on standard input" with scenarios {
  with_tool(() => {
    expect run_command("compare plan.json") == CommandResult { stdout: warehouse_report }
    expect run_command("compare -", input: warehouse) == CommandResult { stdout: warehouse_report }
  })
}

test "if no quote is within the limit, it says so and exits with 1" with scenarios {
  with_tool(() => {
    run = run_command("compare -", input: warehouse_with_risk_limit(47_999))
    expect run.exit_code == 1
    expect run.stdout.ends_with(
      "over by 1\n\nNo quote is within the risk limit, so none is recommended.\n"
    )
  })
}

test "a bad year that costs exactly the limit is marked as within it" with scenarios {
  with_tool(() => {
    at_limit = run_command("compare -", input: warehouse_with_risk_limit(83_000))
    expect at_limit.stdout.contains("0.17%  within\n")
    expect at_limit.stdout.contains("\nRecommended: Birch,")

    just_over = run_command("compare -", input: warehouse_with_risk_limit(82_999))
    expect just_over.stdout.contains("0.17%  over by 1\n")
    expect just_over.stdout.contains("\nRecommended: Cedar,")
  })
}

test "a ruinous year with a chance of 1 in N doesn't count against the risk limit" with scenarios {
  quotes = [
    plain_quote("Full", 10_000, deductible: 0, claim_limit: 1_000_000, annual_limit: 1_000_000),
    plain_quote("None", 0, deductible: 0, claim_limit: 0, annual_limit: 0),
    plain_quote("Bare", 0, deductible: 0, claim_limit: 0, annual_limit: 0),
  ]

  risk = risk_of([(0, 99), (1, 1)], [(1_000_000, 1)])
  expected = """
    Each cost is the premium plus the losses that the company keeps.
    Risk limit: a 1-in-100 bad year may cost at most 10,000.

    Quote  Premium  Expected cost  Bad-year cost  Worst year  Cover runs out  Risk limit
    Full    10,000      10,000.00         10,000      10,000           1.00%  within
    None         0      10,000.00              0   1,000,000            100%  within
    Bare         0      10,000.00              0   1,000,000            100%  within

    Recommended: None, the cheapest on average within the risk limit.

    """
  expect_output("compare -", plain_plan(risk, quotes, risk_limit: 10_000, one_in: 100), expected)
}

test "compares quotes over all the kinds together" with scenarios {
  expected = """
    Each cost is the premium plus the losses that the company keeps.
    Risk limit: a 1-in-100 bad year may cost at most 100,000.

    Quote  Premium  Expected cost  Bad-year cost  Worst year  Cover runs out  Risk limit
    Alder   14,000      27,656.66        211,000   2,234,000           0.55%  over by 111,000
    Birch   22,000      30,361.25        116,000   2,142,000           1.84%  over by 16,000
    Cedar   33,000      36,093.72         46,000   1,753,000           0.05%  within

    Recommended: Cedar, the cheapest on average within the risk limit.

    """
  expect_output("compare -", three_kinds, expected)
}

test "a shared limit can run out, and a kind that isn't covered can't" with scenarios {
  input = fire_and_theft_plan([
    quote_with_cover("Shared", 50, 320, [
      cover("Fire", 50, 300, 1000),
      cover("Theft", 10, 100, 1000),
    ]),
    quote_with_cover("Fire only", 20, 1000, [cover("Fire", 0, 300, 1000), cover("Theft", 0, 0, 0)]),
  ])

  expected = """
    Each cost is the premium plus the losses that the company keeps.
    Risk limit: a 1-in-10 bad year may cost at most 250.

    Quote      Premium  Expected cost  Bad-year cost  Worst year  Cover runs out  Risk limit
    Shared          50         106.25            250         310           6.25%  within
    Fire only       20          85.00            220         300              0%  within

    Recommended: Fire only, the cheapest on average within the risk limit.

    """
  expect_output("compare -", input, expected)
}

test "compares quotes over three kinds with many claims, whose limits can all run out"
    with scenarios {
  sizes = [(1000, 30), (2000, 25), (5000, 18), (10_000, 12), (25_000, 7), (50_000, 4)]

  // More claims are steadily less likely, down to odds of 1 for the most.
  kinds = [("Theft", 8), ("Fire", 6), ("Flood", 5)].map(((name, most)) => {
    counts = List.filled_by(most + 1, claims => (Int(claims), most + 1 - claims))
    listed_kind(name, risk_of(counts, sizes))
  })

  ash = quote_with_cover("Ash", 30_000, 150_000, [
    cover("Theft", 1000, 20_000, 60_000),
    cover("Fire", 2000, 50_000, 100_000),
    cover("Flood", 5000, 25_000, 50_000),
  ])
  elm = quote_with_cover("Elm", 38_000, 200_000, [
    cover("Flood", 1000, 50_000, 150_000),
    cover("Theft", 2000, 50_000, 150_000),
    cover("Fire", 1000, 40_000, 150_000),
  ])

  input = plan_with_kinds(kinds, [ash, elm], risk_limit: 150_000, one_in: 200)
  expected = """
    Each cost is the premium plus the losses that the company keeps.
    Risk limit: a 1-in-200 bad year may cost at most 150,000.

    Quote  Premium  Expected cost  Bad-year cost  Worst year  Cover runs out  Risk limit
    Ash     30,000      46,509.65        106,000     830,000           1.68%  within
    Elm     38,000      46,926.37         65,000     788,000           0.06%  within

    Recommended: Ash, the cheapest on average within the risk limit.

    """
  expect_output("compare -", input, expected)
}
