// These tests run the real main on a simulated machine.
import server/scenarios { CommandResult, run_command }

const warehouse: Str = embed "../examples/warehouse.json"

const warehouse_report = """
  Each cost is the premium plus the losses that the company keeps.
  Risk limit: a 1-in-100 bad year may cost at most 125,000.

  Quote  Premium  Expected cost  Bad-year cost  Worst year  Cover runs out  Risk limit
  Alder   14,000      31,108.24        218,000   1,664,000           0.37%  over by 93,000
  Birch   27,000      37,385.06         83,000   1,527,000           0.17%  within
  Cedar   42,000      43,713.99         48,000   1,242,000           0.01%  within

  Recommended: Birch, the cheapest on average within the risk limit.

  """

fn with_tool(scene: fn()) {
  files: [(Str, [u8])] = [("plan.json", warehouse)]
  scenarios.run(main, autostart: false, files: files, scene)
}

test "compares the quotes in a file or on standard input" with scenarios {
  with_tool(() => {
    expect run_command("compare plan.json") == CommandResult { stdout: warehouse_report }
    expect run_command("compare -", input: warehouse) == CommandResult { stdout: warehouse_report }
  })
}

test "if no quote is within the limit, it says so and exits with 1" with scenarios {
  with_tool(() => {
    run = run_command("compare -", input: warehouse.replace("125000", "47999"))
    expect run.exit_code == 1
    expect run.stdout.ends_with(
      "over by 1\n\nNo quote is within the risk limit, so none is recommended.\n"
    )
  })
}

test "bad input exits with 2 and prints no report" with scenarios {
  with_tool(() => {
    expect run_command("compare nope")
      == CommandResult { exit_code: 2, stderr: "losses: \"nope\": no such file or folder\n" }
    expect run_command("compare -", input: `{}`)
      == CommandResult { exit_code: 2, stderr: "losses: \"claim_counts\": is needed\n" }
    expect run_command(each("", "compare", "guess plan.json")).exit_code == 2
  })
}
