// These tests run the real main on a simulated machine.
import json
import server/scenarios { CommandResult, run_command }
import ./model { risk_of }
import ./plan { Quote }

const warehouse: Str = embed "../examples/warehouse.json"

const warehouse_report = """
  Each cost is the premium plus the losses that the company keeps.
  Risk limit: a 1-in-100 bad year may cost at most 125,000.

  Quote  Premium  Expected cost  Bad-year cost  Worst year  Cover runs out  Risk limit
  Alder   14,000      31,108.24        218,000   1,664,000           0.37%  over by 93,000
  Birch   27,000      37,385.06         83,000   1,527,000           0.17%  within
  Cedar   42,000      43,713.99         48,000   1,242,000           0.01%  within

  Recommended: Birch, the cheapest on average within the risk limit.

  """

fn with_tool(scene: fn()) {
  files: [(Str, [u8])] = [("plan.json", warehouse)]
  scenarios.run(main, autostart: false, files: files, scene)
}

test "compares the quotes in a file or on standard input" with scenarios {
  with_tool(() => {
    expect run_command("compare plan.json") == CommandResult { stdout: warehouse_report }
    expect run_command("compare -", input: warehouse) == CommandResult { stdout: warehouse_report }
  })
}

test "if no quote is within the limit, it says so and exits with 1" with scenarios {
  with_tool(() => {
    run = run_command("compare -", input: warehouse.replace("125000", "47999"))
    expect run.exit_code == 1
    expect run.stdout.ends_with(
      "over by 1\n\nNo quote is within the risk limit, so none is recommended.\n"
    )
  })
}

test "a bad year that costs exactly the limit is marked as within it" with scenarios {
  with_tool(() => {
    at_limit = run_command("compare -", input: warehouse.replace("125000", "83000"))
    expect at_limit.stdout.contains("0.17%  within\n")
    expect at_limit.stdout.contains("\nRecommended: Birch,")

    just_over = run_command("compare -", input: warehouse.replace("125000", "82999"))
    expect just_over.stdout.contains("0.17%  over by 1\n")
    expect just_over.stdout.contains("\nRecommended: Cedar,")
  })
}

test "bad input exits with 2 and prints no report" with scenarios {
  with_tool(() => {
    expect run_command("compare nope")
      == CommandResult { exit_code: 2, stderr: "losses: \"nope\": no such file or folder\n" }
    expect run_command("compare -", input: `{}`)
      == CommandResult { exit_code: 2, stderr: "losses: \"claim_counts\": is needed\n" }
    expect run_command(each("", "compare", "guess plan.json")).exit_code == 2
  })
}

const small_plan = """
  \{
    "claim_counts": [\{"claims": 0, "odds": 1}, \{"claims": 1, "odds": 2}, \{"claims": 2, "odds": 1}],
    "claim_sizes": [\{"size": 100, "odds": 1}, \{"size": 10, "odds": 3}],
    "bad_year_one_in": 10,
    "risk_limit": 100,
    "quotes": [\{"name": "Ash", "premium": 5, "deductible": 20, "claim_limit": 50, "annual_limit": 70}]
  }
  """

test "prints the distribution of the year's losses" with scenarios {
  expected = """
    loss,chance,weight,out_of
    0,0.25,16,64
    10,0.375,24,64
    20,0.140625,9,64
    100,0.125,8,64
    110,0.09375,6,64
    200,0.015625,1,64

    """
  with_tool(() => {
    expect run_command("distribution -", input: small_plan) == CommandResult { stdout: expected }
  })
}

test "prints the distribution of a quote's cost" with scenarios {
  expected = """
    kept,cost,cover_runs_out,chance,weight,out_of
    0,5,false,0.25,16,64
    10,15,false,0.375,24,64
    20,25,false,0.140625,9,64
    50,55,false,0.125,8,64
    60,65,false,0.09375,6,64
    130,135,true,0.015625,1,64

    """
  with_tool(() => {
    expect run_command("distribution - --quote ash", input: small_plan)
      == CommandResult { stdout: expected }
    expect run_command("distribution - --quote Oak", input: small_plan)
      == CommandResult { exit_code: 2, stderr: "losses: no quote is named Oak\n" }
  })
}

// Takes each table as pairs of a value and its odds.
fn plan_text(counts: [(Int, Int)], sizes: [(Int, Int)], quotes: [Quote]) -> Text {
  risk = risk_of(counts, sizes)
  json.encode(Plan {
    claim_counts: risk.claim_counts,
    claim_sizes: risk.claim_sizes,
    bad_year_one_in: 10,
    risk_limit: 200,
    quotes,
  })
}

fn expect_output(command: Str, input: Str, stdout: Str) {
  with_tool(() => {
    expect run_command(command, input: input) == CommandResult { stdout }
  })
}

test "years with no claim share a row with years whose claim is paid in full" with scenarios {
  full = Quote { name: "Full", premium: 50, deductible: 0, claim_limit: 500, annual_limit: 2000 }
  input = plan_text([(0, 1), (1, 3)], [(100, 4), (900, 1)], [full])
  costs = """
    kept,cost,cover_runs_out,chance,weight,out_of
    0,50,false,0.85,17,20
    400,450,false,0.15,3,20

    """
  expect_output("distribution - --quote Full", input, costs)
}

test "a cost that's certain has the only row" with scenarios {
  whole = Quote {
    name: "Whole",
    premium: 150,
    deductible: 0,
    claim_limit: 1000,
    annual_limit: 1000,
  }

  input = plan_text([(0, 1), (1, 2), (2, 1)], [(100, 1)], [whole])
  costs = """
    kept,cost,cover_runs_out,chance,weight,out_of
    0,150,false,1,4,4

    """
  expect_output("distribution - --quote Whole", input, costs)
}

test "years with no claim share a row with years whose claims have a size of 0" with scenarios {
  ash = Quote { name: "Ash", premium: 30, deductible: 20, claim_limit: 500, annual_limit: 1000 }
  input = plan_text([(0, 2), (1, 2), (2, 1)], [(0, 1), (100, 1)], [ash])
  losses = """
    loss,chance,weight,out_of
    0,0.65,13,20
    100,0.3,6,20
    200,0.05,1,20

    """
  expect_output("distribution -", input, losses)

  costs = """
    kept,cost,cover_runs_out,chance,weight,out_of
    0,30,false,0.65,13,20
    20,50,false,0.3,6,20
    40,70,false,0.05,1,20

    """
  expect_output("distribution - --quote Ash", input, costs)
}

test "a cost has one row where the cover lasts, and then one where it runs out" with scenarios {
  tight = Quote { name: "Tight", premium: 120, deductible: 0, claim_limit: 200, annual_limit: 300 }
  oak = Quote { name: "Oak", premium: 80, deductible: 50, claim_limit: 200, annual_limit: 300 }
  input = plan_text([(0, 1), (1, 2), (2, 1)], [(100, 3), (200, 1)], [tight, oak])
  comparison = """
    Each cost is the premium plus the losses that the company keeps.
    Risk limit: a 1-in-10 bad year may cost at most 200.

    Quote  Premium  Expected cost  Bad-year cost  Worst year  Cover runs out  Risk limit
    Tight      120         121.56            120         220          10.94%  within
    Oak         80         130.00            180         180           1.56%  within

    Recommended: Tight, the cheapest on average within the risk limit.

    """
  expect_output("compare -", input, comparison)

  costs = """
    kept,cost,cover_runs_out,chance,weight,out_of
    0,120,false,0.890625,57,64
    0,120,true,0.09375,6,64
    100,220,true,0.015625,1,64

    """
  expect_output("distribution - --quote Tight", input, costs)
}
