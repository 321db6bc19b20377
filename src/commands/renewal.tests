// `compare` with `--current` and `--margin`.

import server/scenarios { run_command }
import ../main { expect_output, with_tool }
import ../model { risk_of }
import ../plans {
  cover, even_odds_plan, listed_kind, plan_with_kinds, quote_with_cover, warehouse_with_risk_limit,
}
import ./compare { warehouse_report }

test "stays with the current quote if a change saves no more than the margin" with scenarios {
  expected = warehouse_report.replace(
    "Birch, the cheapest on average within the risk limit.",
    "Cedar, the current quote, since changing to Birch saves no more than 7,000.",
  )

  name = each("cedar", "' CEDAR '")
  expect_output("compare plan.json --current {name} --margin 7000", "", expected)
}

test "the report is as usual if a change is worth it, or there's none to make" with scenarios {
  options =
    each("--current Cedar --margin 6000", "--current Cedar", "--current Birch --margin 7000")
  expect_output("compare plan.json {options}", "", warehouse_report)
}

test "a current quote that breaks the risk limit changes nothing" with scenarios {
  // Alder is over the limit and the cheapest. At 47,999 every quote is over it.
  options = "--current Alder --margin {each(0, 7000, 999_999, Int.max_value())}"
  expect_output("compare plan.json {options}", "", warehouse_report)

  input = warehouse_with_risk_limit(47_999)
  with_tool(() => {
    run = run_command("compare - {options}", input: input)
    expect run.exit_code == 1 and run == run_command("compare -", input: input)
  })
}

test "a saving of exactly the margin isn't enough" with scenarios {
  input = even_odds_plan([("Ash", 100, 40), ("Elm", 140, 10), ("Oak", 130, 20)])
  expected = """
    Each cost is the premium plus the losses that the company keeps.
    Risk limit: a 1-in-10 bad year may cost at most 500.

    Quote  Premium  Expected cost  Bad-year cost  Worst year  Cover runs out  Risk limit
    Ash        100         120.00            140         140              0%  within
    Elm        140         145.00            150         150              0%  within
    Oak        130         140.00            150         150              0%  within

    Recommended: Elm, the current quote, since changing to Ash saves no more than 25.

    """
  expect_output("compare - --current Elm --margin 25", input, expected)
}

test "with no margin, we stay on a tie" with scenarios {
  input = even_odds_plan([("Ash", 110, 20), ("Elm", 100, 40)])
  expected = """
    Each cost is the premium plus the losses that the company keeps.
    Risk limit: a 1-in-10 bad year may cost at most 500.

    Quote  Premium  Expected cost  Bad-year cost  Worst year  Cover runs out  Risk limit
    Ash        110         120.00            130         130              0%  within
    Elm        100         120.00            140         140              0%  within

    Recommended: Elm, the current quote, since changing to Ash saves no more than 0.

    """
  expect_output("compare - --current Elm", input, expected)
}

test "the saving is judged on exact costs, in a plan with kinds too" with scenarios {
  ash = quote_with_cover("Ash", 50, 2000, [
    cover("Fire", 0, 1000, 1000),
    cover("Theft", 10, 1000, 1000),
  ])
  elm = quote_with_cover("Elm", 75, 2000, [
    cover("Fire", 1, 1000, 1000),
    cover("Theft", 10, 1000, 1000),
  ])
  fire = listed_kind("Fire", risk_of([(0, 999), (1, 1)], [(500, 1)]))
  theft = listed_kind("Theft", risk_of([(0, 1), (1, 1)], [(40, 1)]))
  input = plan_with_kinds([fire, theft], [ash, elm], risk_limit: 500)

  // Changing saves 25.001.
  above = """
    Each cost is the premium plus the losses that the company keeps.
    Risk limit: a 1-in-10 bad year may cost at most 500.

    Quote  Premium  Expected cost  Bad-year cost  Worst year  Cover runs out  Risk limit
    Ash         50          55.00             60          60              0%  within
    Elm         75          80.00             85          86              0%  within

    """
  change = "Recommended: Ash, the cheapest on average within the risk limit."
  expect_output("compare - --current Elm --margin 25", input, "{above}\n{change}\n")

  stay = "Recommended: Elm, the current quote, since changing to Ash saves no more than 26."
  expect_output("compare - --current Elm --margin 26", input, "{above}\n{stay}\n")
}

test "the margin may be the largest amount that a plan may give" with scenarios {
  with_tool(() => {
    run = run_command("compare plan.json --current Cedar --margin 9223372036854775807")
    expect run.exit_code == 0
    expect run.stdout.ends_with("Birch saves no more than 9,223,372,036,854,775,807.\n")
  })
}
