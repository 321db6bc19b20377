// The table that `breakdown` prints.

import server/scenarios { run_command }
import ../main { expect_output, with_tool }
import ../model { risk_of }
import ../plans {
  ash_plan, cover, listed_kind, plain_plan, plain_quote, plan_with_kinds, quote_with_cover,
  small_plan, three_kinds,
}

test "breaks a quote's cost down by kind, in the plan's order and spelling" with scenarios {
  expected = """
    Kind   Expected loss  Expected kept  Limit runs out
    Fire          100.00          43.75              0%
    Theft          40.00          15.00          50.00%

    Kept beyond the quote's annual limit: 1.88
    Premium: 50
    Expected cost: 110.63

    """
  expect_output("breakdown - --quote {each("Ash", "ASH")}", ash_plan(), expected)
}

test "a breakdown marks a kind with no cover, and exits with 0 over the risk limit" with scenarios {
  expected = """
    Kind   Expected loss  Expected kept  Limit runs out
    Theft       7,920.00       5,287.67           0.55%
    Fire        9,030.00       3,315.90          <0.01%
    Flood       5,053.00       5,053.00        no cover

    Kept beyond the quote's annual limit: 0.09
    Premium: 14,000
    Expected cost: 27,656.66

    """
  expect_output("breakdown - --quote Alder", three_kinds, expected)
}

test "a plan without kinds is broken down as one kind" with scenarios {
  (limit, runs_out, beyond, cost) =
    each((650, "  10.94%", "8.59", "241.09"), (0, "no cover", "187.50", "420.00"))
  elm = plain_quote("Elm", premium: 120, deductible: 50, claim_limit: 600, annual_limit: limit)
  input = plain_plan(risk_of([(0, 1), (1, 2), (2, 1)], [(100, 3), (900, 1)]), [elm])
  expected = """
    Kind  Expected loss  Expected kept  Limit runs out
    All          300.00         112.50        {runs_out}

    Kept beyond the quote's annual limit: {beyond}
    Premium: 120
    Expected cost: {cost}

    """
  expect_output("breakdown - --quote Elm", input, expected)
}

test "without kinds, the breakdown shows what the annual limit costs" with scenarios {
  expected = """
    Kind  Expected loss  Expected kept  Limit runs out
    All       28,215.00      16,929.00           0.37%

    Kept beyond the quote's annual limit: 179.24
    Premium: 14,000
    Expected cost: 31,108.24

    """
  expect_output("breakdown plan.json --quote Alder", "", expected)
}

test "a single kind that's listed keeps its own annual limit in its row" with scenarios {
  (own_limit, row, beyond) = each(
    (320, "22.50          12.50%", "0.00"),
    (400, "12.50          12.50%", "10.00"),
    (Int.max_value(), " 0.00              0%", "22.50"),
  )
  all = listed_kind("All", risk_of([(0, 1), (1, 1)], [(100, 3), (500, 1)]))
  ash = quote_with_cover("Ash", 50, 320, [cover("All", 0, 500, own_limit)])
  input = plan_with_kinds([all], [ash], risk_limit: 250)
  expected = """
    Kind  Expected loss  Expected kept  Limit runs out
    All          100.00          {row}

    Kept beyond the quote's annual limit: {beyond}
    Premium: 50
    Expected cost: 72.50

    """
  expect_output("breakdown - --quote Ash", input, expected)
}

test "an annual limit of 0 is no cover, and one that's never reached is 0%" with scenarios {
  with_tool(() => {
    no_limit = run_command("breakdown - --quote Ash", input: small_plan(annual_limit: 0))
    expect no_limit.stdout.contains("\nAll           32.50          20.00        no cover\n")

    no_payment = run_command("breakdown - --quote Ash", input: small_plan(claim_limit: 0))
    expect no_payment.stdout.contains("\nAll           32.50          32.50              0%\n")
  })
}
