// How the commands find, print and complain of names.

import server/scenarios { CommandResult, run_command }
import ../main { expect_output, with_tool }
import ../plans { even_odds_plan, small_plan, warehouse }

test "--quote ignores case and outer spaces, and no other difference" with scenarios {
  input = small_plan(name: " Ash Ltd ")
  with_tool(() => {
    found = run_command("distribution - --quote '{each("Ash Ltd", "ASH LTD  ")}'", input: input)
    expect found.exit_code == 0 and found.stdout.ends_with("\n130,135,true,0.015625,1,64\n")

    missed = run_command("distribution - --quote '{each("Ash", "AshLtd", "")}'", input: input)
    expect missed.exit_code == 2 and missed.stdout == ""
  })
}

test "--quote finds a name that was pasted with characters that can't be seen" with scenarios {
  input = small_plan(name: each(`Ash Ltd\u200b`, `Ash\u00a0Ltd`))
  with_tool(() => {
    found = run_command("distribution - --quote 'Ash Ltd'", input: input)
    expect found.exit_code == 0 and found.stdout.ends_with("\n130,135,true,0.015625,1,64\n")
  })
}

test "a Turkish name is found across case, and prints as the plan spells it" with scenarios {
  input = warehouse.replace("Birch", "İpek").replace("Cedar", "Işık")
  expected = """
    Each cost is the premium plus the losses that the company keeps.
    Risk limit: a 1-in-100 bad year may cost at most 125,000.

    Quote  Premium  Expected cost  Bad-year cost  Worst year  Cover runs out  Risk limit
    Alder   14,000      31,108.24        218,000   1,664,000           0.37%  over by 93,000
    İpek    27,000      37,385.06         83,000   1,527,000           0.17%  within
    Işık    42,000      43,713.99         48,000   1,242,000           0.01%  within

    Recommended: Işık, the current quote, since changing to İpek saves no more than 7,000.

    """
  expect_output("compare - --current IŞIK --margin 7000", input, expected)
  with_tool(() => {
    run = run_command("breakdown - --quote ipek", input: input)
    expect run.exit_code == 0 and run.stdout.ends_with("Expected cost: 37,385.06\n")
  })
}

test "a straight apostrophe finds a curly one, which still prints" with scenarios {
  expected = """
    Each cost is the premium plus the losses that the company keeps.
    Risk limit: a 1-in-100 bad year may cost at most 125,000.

    Quote    Premium  Expected cost  Bad-year cost  Worst year  Cover runs out  Risk limit
    Alder     14,000      31,108.24        218,000   1,664,000           0.37%  over by 93,000
    Lloyd’s   27,000      37,385.06         83,000   1,527,000           0.17%  within
    Cedar     42,000      43,713.99         48,000   1,242,000           0.01%  within

    Recommended: Lloyd’s, the cheapest on average within the risk limit.

    """
  expect_output(`compare - --current "Lloyd's"`, warehouse.replace("Birch", "Lloyd’s"), expected)
}

test "two quotes that differ only in case, an apostrophe and a dot exit with 2" with scenarios {
  input = even_odds_plan([("Lloyd's İzmir", 100, 40), ("LLOYD’S IZMIR", 110, 20)])
  with_tool(() => {
    expect run_command("compare -", input: input)
      == CommandResult { exit_code: 2, stderr: "losses: two quotes are named \"LLOYD’S IZMIR\"\n" }
  })
}

test "a name that isn't found gets the first ten quotes in order, and a count of the rest"
    with scenarios {
  names: List<Str> = ["Z", "Lloyd’s", "Işık", "a, b", "E", "F", "G", "H", "J", "K", "L", "M"]
  first_ten = `"Z", "Lloyd’s", "Işık", "a, b", "E", "F", "G", "H", "J", "K"`
  (count, rest) = each((10, ""), (11, " and 1 more"), (12, " and 2 more"))
  command = each("compare - --current", "distribution - --quote", "breakdown - --quote")
  input = even_odds_plan(names[..count].map(name => (name, 100, 40)))
  with_tool(() => {
    expect run_command("{command} Yew", input: input) == CommandResult {
      exit_code: 2,
      stderr: "losses: no quote is named Yew (the plan has {first_ten}{rest})\n",
    }
  })
}

test "a name that ends in a direction mark exits with 2, and gives its code" with scenarios {
  message = `"quotes[1].name": can't be blank or hold control characters, but has U+200E`
  with_tool(() => {
    expect run_command("compare -", input: warehouse.replace("Birch", `Birch\u200e`))
      == CommandResult { exit_code: 2, stderr: "losses: {message}\n" }
  })
}
