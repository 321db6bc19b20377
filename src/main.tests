// These tests run the real main on a simulated machine.
import server/scenarios { CommandResult, run_command }

const warehouse: Str = embed "../examples/warehouse.json"

const warehouse_report = """
  Each cost is the premium plus the losses that the company keeps.
  Risk limit: a 1-in-100 bad year may cost at most 125,000.

  Quote  Premium  Expected cost  Bad-year cost  Worst year  Cover runs out  Risk limit
  Alder   14,000      31,108.24        218,000   1,664,000           0.37%  over by 93,000
  Birch   27,000      37,385.06         83,000   1,527,000           0.17%  within
  Cedar   42,000      43,713.99         48,000   1,242,000           0.01%  within

  Recommended: Birch, the cheapest on average within the risk limit.

  """

fn with_tool(scene: fn()) {
  files: [(Str, [u8])] = [("plan.json", warehouse)]
  scenarios.run(main, autostart: false, files: files, scene)
}

test "compares the quotes in a file or on standard input" with scenarios {
  with_tool(() => {
    expect run_command("compare plan.json") == CommandResult { stdout: warehouse_report }
    expect run_command("compare -", input: warehouse) == CommandResult { stdout: warehouse_report }
  })
}

test "if no quote is within the limit, it says so and exits with 1" with scenarios {
  with_tool(() => {
    run = run_command("compare -", input: warehouse.replace("125000", "47999"))
    expect run.exit_code == 1
    expect run.stdout.ends_with(
      "over by 1\n\nNo quote is within the risk limit, so none is recommended.\n"
    )
  })
}

test "bad input exits with 2 and prints no report" with scenarios {
  with_tool(() => {
    expect run_command("compare nope")
      == CommandResult { exit_code: 2, stderr: "losses: \"nope\": no such file or folder\n" }
    expect run_command("compare -", input: `{}`)
      == CommandResult { exit_code: 2, stderr: "losses: \"claim_counts\": is needed\n" }
    expect run_command(each("", "compare", "guess plan.json")).exit_code == 2
  })
}

const small_plan = """
  \{
    "claim_counts": [\{"claims": 0, "odds": 1}, \{"claims": 1, "odds": 2}, \{"claims": 2, "odds": 1}],
    "claim_sizes": [\{"size": 100, "odds": 1}, \{"size": 10, "odds": 3}],
    "bad_year_one_in": 10,
    "risk_limit": 100,
    "quotes": [\{"name": "Ash", "premium": 5, "deductible": 20, "claim_limit": 50, "annual_limit": 70}]
  }
  """

test "prints the distribution of the year's losses" with scenarios {
  expected = """
    loss,chance,weight,out_of
    0,0.25,16,64
    10,0.375,24,64
    20,0.140625,9,64
    100,0.125,8,64
    110,0.09375,6,64
    200,0.015625,1,64

    """
  with_tool(() => {
    expect run_command("distribution -", input: small_plan) == CommandResult { stdout: expected }
  })
}

test "prints the distribution of a quote's cost" with scenarios {
  expected = """
    kept,cost,cover_runs_out,chance,weight,out_of
    0,5,false,0.25,16,64
    10,15,false,0.375,24,64
    20,25,false,0.140625,9,64
    50,55,false,0.125,8,64
    60,65,false,0.09375,6,64
    130,135,true,0.015625,1,64

    """
  with_tool(() => {
    expect run_command("distribution - --quote ash", input: small_plan)
      == CommandResult { stdout: expected }
    expect run_command("distribution - --quote Oak", input: small_plan)
      == CommandResult { exit_code: 2, stderr: "losses: no quote is named Oak\n" }
  })
}
