// Command lines and plans that exit with 2. plan.tests has each way that a plan can be wrong.

import server/scenarios { CommandResult, run_command }
import ../main { with_tool }
import ../model { risk_of }
import ../plans {
  cover, even_odds_plan, fire_and_theft_plan, plain_plan, plain_quote, quote_with_cover,
}

test "bad input exits with 2 and prints no report" with scenarios {
  with_tool(() => {
    expect run_command("compare nope")
      == CommandResult { exit_code: 2, stderr: "losses: \"nope\": no such file or folder\n" }
    expect run_command("compare -", input: `{}`)
      == CommandResult { exit_code: 2, stderr: "losses: \"claim_counts\": is needed\n" }
    expect run_command(each("", "compare", "guess plan.json")).exit_code == 2
    expect run_command("guess")
      == CommandResult { exit_code: 2, stderr: "losses: unknown command guess (see --help)\n" }
  })
}

test "a cover that leaves out a kind exits with 2" with scenarios {
  input = fire_and_theft_plan([quote_with_cover("Ash", 50, 320, [cover("Fire", 50, 300, 1000)])])
  message = `quote "Ash" doesn't list "Theft" in its cover (give zeros if it isn't covered)`
  with_tool(() => {
    expect run_command("compare -", input: input)
      == CommandResult { exit_code: 2, stderr: "losses: {message}\n" }
  })
}

test "a premium that leaves no room for the largest loss exits with 2" with scenarios {
  input = plain_plan(risk_of([(0, 1), (2, 1)], [(500, 1)]), [
    plain_quote("Ash", 5, deductible: 0, claim_limit: 0, annual_limit: 0),
    plain_quote("Elm", Int.max_value() - 999, deductible: 0, claim_limit: 500, annual_limit: 1000),
  ])

  message = "the worst year's losses and a premium add up to more than 9,223,372,036,854,775,807"
  with_tool(() => {
    expect run_command("compare -", input: input)
      == CommandResult { exit_code: 2, stderr: "losses: {message}\n" }
  })
}

test "a breakdown needs the name of a quote" with scenarios {
  name = each("Oak", "Ceder")
  known = `"Alder", "Birch", "Cedar"`
  with_tool(() => {
    expect run_command("breakdown plan.json --quote {name}") == CommandResult {
      exit_code: 2,
      stderr: "losses: no quote is named {name} (the plan has {known})\n",
    }

    expect run_command("breakdown plan.json")
      == CommandResult { exit_code: 2, stderr: "losses: --quote is needed (see --help)\n" }
  })
}

test "a bad --current or --margin exits with 2 and prints no report" with scenarios {
  (options, message) = each(
    ("--current Yew --margin 5", `no quote is named Yew (the plan has "Ash", "Elm")`),
    ("--margin 5", "--margin needs --current (see --help)"),
    ("--margin 0", "--margin needs --current (see --help)"),
    ("--current", "--current needs a value after it: NAME (see --help)"),
    ("--current Elm --margin -1", "--margin must be at least 0 (see --help)"),
    ("--current Elm --margin 1.5", "--margin has to be an integer (see --help)"),
    ("--current Elm --margin 7,000", "--margin has to be an integer (see --help)"),
    ("--current Elm --margin 9223372036854775808", "--margin is out of range (see --help)"),
  )

  input = even_odds_plan([("Ash", 110, 20), ("Elm", 100, 40)])
  with_tool(() => {
    expect run_command("compare - {options}", input: input)
      == CommandResult { exit_code: 2, stderr: "losses: {message}\n" }
  })
}

test "only compare takes --current and --margin" with scenarios {
  command = each("distribution", "breakdown")
  (option, value) = each(("--current", "Cedar"), ("--margin", "5"))
  with_tool(() => {
    expect run_command("{command} plan.json --quote Cedar {option} {value}")
      == CommandResult { exit_code: 2, stderr: "losses: unknown option {option} (see --help)\n" }
  })
}
