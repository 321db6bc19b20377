// These tests run the real main on a simulated machine.
import server/scenarios { CommandResult, run_command }
import ./model {
  Amount, LowLimit, Offers, SharedLimit, ShortPeriod, SmallKind, SmallKinds, Tables, Year,
  all_years, insurance_of, risk_of, whole_years,
}
import ./plans {
  ash_plan, cover, even_odds_plan, fire_and_theft_plan, listed_kind, plain_plan, plain_quote,
  plan_with_kinds, quote_with_cover, small_plan, three_kinds, warehouse, warehouse_with_risk_limit,
}
import ./policy { Policy }

const warehouse_report = """
  Each cost is the premium plus the losses that the company keeps.
  Risk limit: a 1-in-100 bad year may cost at most 125,000.

  Quote  Premium  Expected cost  Bad-year cost  Worst year  Cover runs out  Risk limit
  Alder   14,000      31,108.24        218,000   1,664,000           0.37%  over by 93,000
  Birch   27,000      37,385.06         83,000   1,527,000           0.17%  within
  Cedar   42,000      43,713.99         48,000   1,242,000           0.01%  within

  Recommended: Birch, the cheapest on average within the risk limit.

  """

fn with_tool(scene: fn()) {
  files: [(Str, [u8])] = [("plan.json", warehouse)]
  scenarios.run(main, autostart: false, files: files, scene)
}

test "compares the quotes in a file or on standard input" with scenarios {
  with_tool(() => {
    expect run_command("compare plan.json") == CommandResult { stdout: warehouse_report }
    expect run_command("compare -", input: warehouse) == CommandResult { stdout: warehouse_report }
  })
}

test "if no quote is within the limit, it says so and exits with 1" with scenarios {
  with_tool(() => {
    run = run_command("compare -", input: warehouse_with_risk_limit(47_999))
    expect run.exit_code == 1
    expect run.stdout.ends_with(
      "over by 1\n\nNo quote is within the risk limit, so none is recommended.\n"
    )
  })
}

test "a bad year that costs exactly the limit is marked as within it" with scenarios {
  with_tool(() => {
    at_limit = run_command("compare -", input: warehouse_with_risk_limit(83_000))
    expect at_limit.stdout.contains("0.17%  within\n")
    expect at_limit.stdout.contains("\nRecommended: Birch,")

    just_over = run_command("compare -", input: warehouse_with_risk_limit(82_999))
    expect just_over.stdout.contains("0.17%  over by 1\n")
    expect just_over.stdout.contains("\nRecommended: Cedar,")
  })
}

test "bad input exits with 2 and prints no report" with scenarios {
  with_tool(() => {
    expect run_command("compare nope")
      == CommandResult { exit_code: 2, stderr: "losses: \"nope\": no such file or folder\n" }
    expect run_command("compare -", input: `{}`)
      == CommandResult { exit_code: 2, stderr: "losses: \"claim_counts\": is needed\n" }
    expect run_command(each("", "compare", "guess plan.json")).exit_code == 2
    expect run_command("guess")
      == CommandResult { exit_code: 2, stderr: "losses: unknown command guess (see --help)\n" }
  })
}

test "--help prints the usage of the program or of a command" with scenarios {
  expected = """
    usage: losses compare [options] PLAN
    show each quote's costs, and recommend one
      --current NAME   the current insurer's quote, to stay with if it's within the risk limit
      --margin AMOUNT  the average saving that a change has to beat, by default 0 (at least 0)
      -h, --help

    """
  with_tool(() => {
    expect run_command("compare --help") == CommandResult { stdout: expected }
    run = run_command("--help")
    expect run.exit_code == 0 and run.stdout.starts_with("usage: losses COMMAND\n")
  })
}

test "prints the distribution of the year's losses" with scenarios {
  expected = """
    loss,chance,weight,out_of
    0,0.25,16,64
    10,0.375,24,64
    20,0.140625,9,64
    100,0.125,8,64
    110,0.09375,6,64
    200,0.015625,1,64

    """
  with_tool(() => {
    expect run_command("distribution -", input: small_plan()) == CommandResult { stdout: expected }
  })
}

test "prints the distribution of a quote's cost" with scenarios {
  expected = """
    kept,cost,cover_runs_out,chance,weight,out_of
    0,5,false,0.25,16,64
    10,15,false,0.375,24,64
    20,25,false,0.140625,9,64
    50,55,false,0.125,8,64
    60,65,false,0.09375,6,64
    130,135,true,0.015625,1,64

    """
  with_tool(() => {
    expect run_command("distribution - --quote ash", input: small_plan())
      == CommandResult { stdout: expected }
    expect run_command("distribution - --quote Oak", input: small_plan()) == CommandResult {
      exit_code: 2,
      stderr: "losses: no quote is named Oak (the plan has \"Ash\")\n",
    }
  })
}

fn expect_output(command: Str, input: Str, stdout: Str) {
  with_tool(() => {
    expect run_command(command, input: input) == CommandResult { stdout }
  })
}

test "years with no claim share a row with years whose claim is paid in full" with scenarios {
  full = plain_quote("Full", premium: 50, deductible: 0, claim_limit: 500, annual_limit: 2000)
  input = plain_plan(risk_of([(0, 1), (1, 3)], [(100, 4), (900, 1)]), [full])
  costs = """
    kept,cost,cover_runs_out,chance,weight,out_of
    0,50,false,0.85,17,20
    400,450,false,0.15,3,20

    """
  expect_output("distribution - --quote Full", input, costs)
}

test "a cost that's certain has the only row" with scenarios {
  whole = plain_quote("Whole", premium: 150, deductible: 0, claim_limit: 1000, annual_limit: 1000)
  input = plain_plan(risk_of([(0, 1), (1, 2), (2, 1)], [(100, 1)]), [whole])
  costs = """
    kept,cost,cover_runs_out,chance,weight,out_of
    0,150,false,1,4,4

    """
  expect_output("distribution - --quote Whole", input, costs)
}

test "years with no claim share a row with years whose claims have a size of 0" with scenarios {
  ash = plain_quote("Ash", premium: 30, deductible: 20, claim_limit: 500, annual_limit: 1000)
  input = plain_plan(risk_of([(0, 2), (1, 2), (2, 1)], [(0, 1), (100, 1)]), [ash])
  losses = """
    loss,chance,weight,out_of
    0,0.65,13,20
    100,0.3,6,20
    200,0.05,1,20

    """
  expect_output("distribution -", input, losses)

  costs = """
    kept,cost,cover_runs_out,chance,weight,out_of
    0,30,false,0.65,13,20
    20,50,false,0.3,6,20
    40,70,false,0.05,1,20

    """
  expect_output("distribution - --quote Ash", input, costs)
}

test "a cost has one row where the cover lasts, and then one where it runs out" with scenarios {
  tight = plain_quote("Tight", premium: 120, deductible: 0, claim_limit: 200, annual_limit: 300)
  oak = plain_quote("Oak", premium: 80, deductible: 50, claim_limit: 200, annual_limit: 300)
  input = plain_plan(risk_of([(0, 1), (1, 2), (2, 1)], [(100, 3), (200, 1)]), [tight, oak])
  comparison = """
    Each cost is the premium plus the losses that the company keeps.
    Risk limit: a 1-in-10 bad year may cost at most 200.

    Quote  Premium  Expected cost  Bad-year cost  Worst year  Cover runs out  Risk limit
    Tight      120         121.56            120         220          10.94%  within
    Oak         80         130.00            180         180           1.56%  within

    Recommended: Tight, the cheapest on average within the risk limit.

    """
  expect_output("compare -", input, comparison)

  costs = """
    kept,cost,cover_runs_out,chance,weight,out_of
    0,120,false,0.890625,57,64
    0,120,true,0.09375,6,64
    100,220,true,0.015625,1,64

    """
  expect_output("distribution - --quote Tight", input, costs)
}

test "--quote ignores case and outer spaces, and no other difference" with scenarios {
  input = small_plan(name: " Ash Ltd ")
  with_tool(() => {
    found = run_command("distribution - --quote '{each("Ash Ltd", "ASH LTD  ")}'", input: input)
    expect found.exit_code == 0 and found.stdout.ends_with("\n130,135,true,0.015625,1,64\n")

    missed = run_command("distribution - --quote '{each("Ash", "AshLtd", "")}'", input: input)
    expect missed.exit_code == 2 and missed.stdout == ""
  })
}

test "--quote finds a name that was pasted with characters that can't be seen" with scenarios {
  input = small_plan(name: each(`Ash Ltd\u200b`, `Ash\u00a0Ltd`))
  with_tool(() => {
    found = run_command("distribution - --quote 'Ash Ltd'", input: input)
    expect found.exit_code == 0 and found.stdout.ends_with("\n130,135,true,0.015625,1,64\n")
  })
}

test "a chance that's too small for its column still has its exact weight" with scenarios {
  ash = plain_quote("Ash", premium: 0, deductible: 0, claim_limit: 0, annual_limit: 0)
  input = plain_plan(risk_of([(100, 1)], [(0, 9999), (7, 1)]), [ash])
  with_tool(() => {
    expect run_command("distribution -", input: input).stdout
      .ends_with("\n700,0,1,1{"0".repeat(400)}\n")
  })
}

// A plan whose quotes are named Q0, Q1 and so on.
data Sample { tables: Tables, offers: Offers, one_in: ShortPeriod, risk_limit: LowLimit }

fn Sample.text(self) -> Text {
  var quotes = List<Text>()
  for at, (premium, terms) in @offers {
    quotes.push(
      plain_quote("Q{at}", premium, terms.deductible, terms.claim_limit, terms.annual_limit)
    )
  }

  plain_plan(@tables.risk(), quotes, @risk_limit, @one_in)
}

fn Year.runs_out(self, policy: Policy) -> Bool { @paid_by_insurer(policy) == policy.annual_limit }

// Expects a row for each key, in order, with its share of the weights. A key's `label` is the
// cells before the chance.
fn expect_rows<K: Key + Ordered + Copy>(
  run: CommandResult,
  weights: Map<K, Int>,
  label: fn(K) -> Text,
) {
  expect run.exit_code == 0 and run.stderr == ""
  rows = run.stdout.lines()[1..]
  keys = weights.keys().sorted()
  total = weights.values().sum()
  expect rows.size == keys.size
  for at, key in keys {
    cells = rows[at].strip_prefix("{label(key)},") else panic("{rows[at]} isn't for {label(key)}")
    [chance, weight, out_of] = cells.split(',').list() else panic("{cells} isn't three cells")
    expect chance.to_float() == F64(weights[key]) / F64(total)
    expect weight.to_int() is some(part)
      and out_of.to_int() is some(whole)
      and whole > 0
      and part * total == weights[key] * whole
  }
}

test "the CSV agrees with a list of every possible year" (sample: Sample) with scenarios {
  years = all_years(sample.tables.risk())
  with_tool(() => {
    var losses = Map<Int, Int>()
    for year in years { losses.get_or_insert(year.claims.sum(), 0) += year.weight }
    expect_rows(run_command("distribution -", input: sample.text()), losses, loss => "{loss}")

    for at, (premium, terms) in sample.offers {
      policy = terms.policy()
      var endings = Map<(Int, Bool), Int>()
      for year in years {
        endings.get_or_insert((year.kept(policy), year.runs_out(policy)), 0) += year.weight
      }

      run = run_command("distribution - --quote Q{at}", input: sample.text())
      expect_rows(run, endings, ((kept, runs_out)) => "{kept},{premium + kept},{runs_out}")
    }
  })
}

fn two_places(numerator: Int, denominator: Int) -> Text {
  hundredths = (200 * numerator + denominator) / (2 * denominator)
  "{hundredths / 100}.{(hundredths % 100).zero_pad(2)}"
}

fn percentage(weight: Int, total: Int) -> Text {
  if weight == 0 { return "0%" }
  if weight == total { return "100%" }
  match two_places(100 * weight, total) {
    "0.00" => "<0.01%"
    "100.00" => ">99.99%"
    percent => "{percent}%"
  }
}

// Takes the weighted cost, the bad-year cost and the position of each quote within the limit.
fn staying_verdict(ranks: [(Int, Int, Int)], total: Int, current: Int, margin: Int) -> Text? {
  (lowest, _, usual) = try ranks.min()
  (weighted, _, _) = try ranks.first_where(((_, _, at)) => at == current)
  if usual == current or weighted - lowest > margin * total { return none }
  "Recommended: Q{current}, the current quote, since changing to Q{usual} saves no more than {margin}."
}

test "the report agrees with a list of every possible year" (sample: Sample, margin: Amount)
    with scenarios {
  years = all_years(sample.tables.risk())
  total = years.sum(year => year.weight)
  var rows = List<Text>(), ranks = List<(Int, Int, Int)>()
  for at, (premium, terms) in sample.offers {
    policy = terms.policy()
    costs = years.map(year => (premium + year.kept(policy), year.weight))
    weighted = costs.sum(((cost, weight)) => cost * weight)
    worst = costs.map(((cost, _)) => cost).max() else panic("there's some year")
    var bad = 0
    while costs.sum(((cost, weight)) => if cost > bad { weight } else { 0 }) * sample.one_in
        > total {
      bad += 1
    }

    is_within = bad <= sample.risk_limit
    if is_within { ranks.push((weighted, bad, at)) }
    standing = if is_within { "within" } else { "over by {bad - sample.risk_limit}" }
    exhausted = years.filter(year => year.runs_out(policy)).sum(year => year.weight)
    average = two_places(weighted, total)
    rows.push("Q{at} {premium} {average} {bad} {worst} {percentage(exhausted, total)} {standing}")
  }

  verdict = match ranks.min() {
    some((_, _, at)) => "Recommended: Q{at}, the cheapest on average within the risk limit."
    none => "No quote is within the risk limit, so none is recommended."
  }

  with_tool(() => {
    run = run_command("compare -", input: sample.text())
    expect run.exit_code == if ranks.is_empty() { 1 } else { 0 }
    lines = run.stdout.lines().map(line => line.words().list().join(" "))
    expect lines[4..] == rows + ["", verdict]

    // Whichever quote is the current one, only the last line may differ.
    for current in 0..sample.offers.size {
      last_line = staying_verdict(ranks, total, current, margin) else verdict
      expect run_command("compare - --current Q{current} --margin {margin}", input: sample.text())
        == CommandResult { ..run, stdout: run.stdout.replace(verdict, last_line) }
    }
  })
}

test "without kinds, what's kept beyond the limit is what lifting it would save" (sample: Sample)
    with scenarios {
  years = all_years(sample.tables.risk())
  total = years.sum(year => year.weight)
  loss = two_places(years.sum(year => year.weight * year.claims.sum()), total)
  with_tool(() => {
    for at, (premium, terms) in sample.offers {
      policy = terms.policy()
      kept = years.sum(year => year.weight * year.kept(policy))
      lifted = Policy { ..policy, annual_limit: 1_000_000 }
      kept_if_lifted = years.sum(year => year.weight * year.kept(lifted))
      exhausted = years.filter(year => year.runs_out(policy)).sum(year => year.weight)
      runs_out = if policy.annual_limit == 0 { "no cover" } else { percentage(exhausted, total) }

      run = run_command("breakdown - --quote Q{at}", input: sample.text())
      expect run.stdout.lines()[1..].map(line => line.words().list().join(" ")) == [
        "All {loss} {two_places(kept_if_lifted, total)} {runs_out}",
        "",
        "Kept beyond the quote's annual limit: {two_places(kept - kept_if_lifted, total)}",
        "Premium: {premium}",
        "Expected cost: {two_places(premium * total + kept, total)}",
      ]
    }
  })
}

test "compares quotes over all the kinds together" with scenarios {
  expected = """
    Each cost is the premium plus the losses that the company keeps.
    Risk limit: a 1-in-100 bad year may cost at most 100,000.

    Quote  Premium  Expected cost  Bad-year cost  Worst year  Cover runs out  Risk limit
    Alder   14,000      27,656.66        211,000   2,234,000           0.55%  over by 111,000
    Birch   22,000      30,361.25        116,000   2,142,000           1.84%  over by 16,000
    Cedar   33,000      36,093.72         46,000   1,753,000           0.05%  within

    Recommended: Cedar, the cheapest on average within the risk limit.

    """
  expect_output("compare -", three_kinds, expected)
}

test "prints the distributions of all the kinds together" with scenarios {
  losses = """
    loss,chance,weight,out_of
    0,0.25,4,16
    80,0.25,4,16
    100,0.1875,3,16
    180,0.1875,3,16
    500,0.0625,1,16
    580,0.0625,1,16

    """
  expect_output("distribution -", ash_plan(), losses)

  costs = """
    kept,cost,cover_runs_out,chance,weight,out_of
    0,50,false,0.25,4,16
    30,80,true,0.25,4,16
    50,100,false,0.1875,3,16
    80,130,true,0.1875,3,16
    200,250,false,0.0625,1,16
    260,310,true,0.0625,1,16

    """
  expect_output("distribution - --quote Ash", ash_plan(), costs)
}

test "a shared limit can run out, and a kind that isn't covered can't" with scenarios {
  input = fire_and_theft_plan([
    quote_with_cover("Shared", 50, 320, [
      cover("Fire", 50, 300, 1000),
      cover("Theft", 10, 100, 1000),
    ]),
    quote_with_cover("Fire only", 20, 1000, [cover("Fire", 0, 300, 1000), cover("Theft", 0, 0, 0)]),
  ])

  expected = """
    Each cost is the premium plus the losses that the company keeps.
    Risk limit: a 1-in-10 bad year may cost at most 250.

    Quote      Premium  Expected cost  Bad-year cost  Worst year  Cover runs out  Risk limit
    Shared          50         106.25            250         310           6.25%  within
    Fire only       20          85.00            220         300              0%  within

    Recommended: Fire only, the cheapest on average within the risk limit.

    """
  expect_output("compare -", input, expected)
}

test "a cover that leaves out a kind exits with 2" with scenarios {
  input = fire_and_theft_plan([quote_with_cover("Ash", 50, 320, [cover("Fire", 50, 300, 1000)])])
  message = `quote "Ash" doesn't list "Theft" in its cover (give zeros if it isn't covered)`
  with_tool(() => {
    expect run_command("compare -", input: input)
      == CommandResult { exit_code: 2, stderr: "losses: {message}\n" }
  })
}

test "breaks a quote's cost down by kind, in the plan's order and spelling" with scenarios {
  expected = """
    Kind   Expected loss  Expected kept  Limit runs out
    Fire          100.00          43.75              0%
    Theft          40.00          15.00          50.00%

    Kept beyond the quote's annual limit: 1.88
    Premium: 50
    Expected cost: 110.63

    """
  expect_output("breakdown - --quote {each("Ash", "ASH")}", ash_plan(), expected)
}

test "a breakdown marks a kind with no cover, and exits with 0 over the risk limit" with scenarios {
  expected = """
    Kind   Expected loss  Expected kept  Limit runs out
    Theft       7,920.00       5,287.67           0.55%
    Fire        9,030.00       3,315.90          <0.01%
    Flood       5,053.00       5,053.00        no cover

    Kept beyond the quote's annual limit: 0.09
    Premium: 14,000
    Expected cost: 27,656.66

    """
  expect_output("breakdown - --quote Alder", three_kinds, expected)
}

test "a plan without kinds is broken down as one kind" with scenarios {
  (limit, runs_out, beyond, cost) =
    each((650, "  10.94%", "8.59", "241.09"), (0, "no cover", "187.50", "420.00"))
  elm = plain_quote("Elm", premium: 120, deductible: 50, claim_limit: 600, annual_limit: limit)
  input = plain_plan(risk_of([(0, 1), (1, 2), (2, 1)], [(100, 3), (900, 1)]), [elm])
  expected = """
    Kind  Expected loss  Expected kept  Limit runs out
    All          300.00         112.50        {runs_out}

    Kept beyond the quote's annual limit: {beyond}
    Premium: 120
    Expected cost: {cost}

    """
  expect_output("breakdown - --quote Elm", input, expected)
}

test "without kinds, the breakdown shows what the annual limit costs" with scenarios {
  expected = """
    Kind  Expected loss  Expected kept  Limit runs out
    All       28,215.00      16,929.00           0.37%

    Kept beyond the quote's annual limit: 179.24
    Premium: 14,000
    Expected cost: 31,108.24

    """
  expect_output("breakdown plan.json --quote Alder", "", expected)
}

test "a single kind that's listed keeps its own annual limit in its row" with scenarios {
  (own_limit, row, beyond) = each(
    (320, "22.50          12.50%", "0.00"),
    (Int.max_value(), " 0.00              0%", "22.50"),
  )
  all = listed_kind("All", risk_of([(0, 1), (1, 1)], [(100, 3), (500, 1)]))
  ash = quote_with_cover("Ash", 50, 320, [cover("All", 0, 500, own_limit)])
  input = plan_with_kinds([all], [ash], risk_limit: 250)
  expected = """
    Kind  Expected loss  Expected kept  Limit runs out
    All          100.00          {row}

    Kept beyond the quote's annual limit: {beyond}
    Premium: 50
    Expected cost: 72.50

    """
  expect_output("breakdown - --quote Ash", input, expected)
}

test "an annual limit of 0 is no cover, and one that's never reached is 0%" with scenarios {
  with_tool(() => {
    no_limit = run_command("breakdown - --quote Ash", input: small_plan(annual_limit: 0))
    expect no_limit.stdout.contains("\nAll           32.50          20.00        no cover\n")

    no_payment = run_command("breakdown - --quote Ash", input: small_plan(claim_limit: 0))
    expect no_payment.stdout.contains("\nAll           32.50          32.50              0%\n")
  })
}

test "a breakdown needs the name of a quote" with scenarios {
  name = each("Oak", "Ceder")
  known = `"Alder", "Birch", "Cedar"`
  with_tool(() => {
    expect run_command("breakdown plan.json --quote {name}") == CommandResult {
      exit_code: 2,
      stderr: "losses: no quote is named {name} (the plan has {known})\n",
    }

    expect run_command("breakdown plan.json")
      == CommandResult { exit_code: 2, stderr: "losses: --quote is needed (see --help)\n" }
  })
}

test "a plan with kinds agrees with a list of every possible year, however it's ordered" (
  kinds: SmallKinds,
  limit: SharedLimit,
  are_kinds_reversed: Bool,
  is_cover_reversed: Bool,
) with scenarios {
  var listed = List<Text>(), covers = List<Text>()
  for at, kind in kinds {
    listed.push(listed_kind("K{at}", kind.risk()))
    covers.push(
      cover("k{at}", kind.terms.deductible, kind.terms.claim_limit, kind.terms.annual_limit)
    )
  }

  if are_kinds_reversed { listed.reverse() }
  if is_cover_reversed { covers.reverse() }
  input = plan_with_kinds(listed, [quote_with_cover("Q", 5, limit, covers)], risk_limit: 100)

  years = whole_years(insurance_of(kinds, limit).kinds)
  var losses = Map<Int, Int>(), endings = Map<(Int, Bool), Int>()
  for year in years {
    losses.get_or_insert(year.loss, 0) += year.weight
    endings.get_or_insert((year.kept(limit), year.runs_out(limit)), 0) += year.weight
  }

  total = years.sum(year => year.weight)
  beyond = two_places(years.sum(year => year.weight * max(year.owed - limit, 0)), total)
  cost = two_places(years.sum(year => year.weight * (5 + year.kept(limit))), total)
  with_tool(() => {
    expect_rows(run_command("distribution -", input: input), losses, loss => "{loss}")
    run = run_command("distribution - --quote Q", input: input)
    expect_rows(run, endings, ((kept, runs_out)) => "{kept},{5 + kept},{runs_out}")

    expect run_command("compare -", input: input).stdout.lines()[4].words().get(2) == cost
    expect run_command("breakdown - --quote Q", input: input).stdout
      .ends_with("annual limit: {beyond}\nPremium: 5\nExpected cost: {cost}\n")
  })
}

test "stays with the current quote if a change saves no more than the margin" with scenarios {
  expected = warehouse_report.replace(
    "Birch, the cheapest on average within the risk limit.",
    "Cedar, the current quote, since changing to Birch saves no more than 7,000.",
  )

  name = each("cedar", "' CEDAR '")
  expect_output("compare plan.json --current {name} --margin 7000", "", expected)
}

test "the report is as usual if a change is worth it, or there's none to make" with scenarios {
  options =
    each("--current Cedar --margin 6000", "--current Cedar", "--current Birch --margin 7000")
  expect_output("compare plan.json {options}", "", warehouse_report)
}

test "a current quote that breaks the risk limit changes nothing" with scenarios {
  // Alder is over the limit and the cheapest. At 47,999 every quote is over it.
  options = "--current Alder --margin {each(0, 7000, Int.max_value())}"
  expect_output("compare plan.json {options}", "", warehouse_report)

  input = warehouse_with_risk_limit(47_999)
  with_tool(() => {
    run = run_command("compare - {options}", input: input)
    expect run.exit_code == 1 and run == run_command("compare -", input: input)
  })
}

test "a saving of exactly the margin isn't enough" with scenarios {
  input = even_odds_plan([("Ash", 100, 40), ("Elm", 140, 10), ("Oak", 130, 20)])
  expected = """
    Each cost is the premium plus the losses that the company keeps.
    Risk limit: a 1-in-10 bad year may cost at most 500.

    Quote  Premium  Expected cost  Bad-year cost  Worst year  Cover runs out  Risk limit
    Ash        100         120.00            140         140              0%  within
    Elm        140         145.00            150         150              0%  within
    Oak        130         140.00            150         150              0%  within

    Recommended: Elm, the current quote, since changing to Ash saves no more than 25.

    """
  expect_output("compare - --current Elm --margin 25", input, expected)
}

test "with no margin, we stay on a tie" with scenarios {
  input = even_odds_plan([("Ash", 110, 20), ("Elm", 100, 40)])
  expected = """
    Each cost is the premium plus the losses that the company keeps.
    Risk limit: a 1-in-10 bad year may cost at most 500.

    Quote  Premium  Expected cost  Bad-year cost  Worst year  Cover runs out  Risk limit
    Ash        110         120.00            130         130              0%  within
    Elm        100         120.00            140         140              0%  within

    Recommended: Elm, the current quote, since changing to Ash saves no more than 0.

    """
  expect_output("compare - --current Elm", input, expected)
}

test "the saving is judged on exact costs, in a plan with kinds too" with scenarios {
  ash = quote_with_cover("Ash", 50, 2000, [
    cover("Fire", 0, 1000, 1000),
    cover("Theft", 10, 1000, 1000),
  ])
  elm = quote_with_cover("Elm", 75, 2000, [
    cover("Fire", 1, 1000, 1000),
    cover("Theft", 10, 1000, 1000),
  ])
  fire = listed_kind("Fire", risk_of([(0, 999), (1, 1)], [(500, 1)]))
  theft = listed_kind("Theft", risk_of([(0, 1), (1, 1)], [(40, 1)]))
  input = plan_with_kinds([fire, theft], [ash, elm], risk_limit: 500)

  // Changing saves 25.001.
  above = """
    Each cost is the premium plus the losses that the company keeps.
    Risk limit: a 1-in-10 bad year may cost at most 500.

    Quote  Premium  Expected cost  Bad-year cost  Worst year  Cover runs out  Risk limit
    Ash         50          55.00             60          60              0%  within
    Elm         75          80.00             85          86              0%  within

    """
  change = "Recommended: Ash, the cheapest on average within the risk limit."
  expect_output("compare - --current Elm --margin 25", input, "{above}\n{change}\n")

  stay = "Recommended: Elm, the current quote, since changing to Ash saves no more than 26."
  expect_output("compare - --current Elm --margin 26", input, "{above}\n{stay}\n")
}

test "the margin may be the largest amount that a plan may give" with scenarios {
  with_tool(() => {
    run = run_command("compare plan.json --current Cedar --margin 9223372036854775807")
    expect run.exit_code == 0
    expect run.stdout.ends_with("Birch saves no more than 9,223,372,036,854,775,807.\n")
  })
}

test "a bad --current or --margin exits with 2 and prints no report" with scenarios {
  (options, message) = each(
    ("--current Yew --margin 5", `no quote is named Yew (the plan has "Ash", "Elm")`),
    ("--margin 5", "--margin needs --current (see --help)"),
    ("--margin 0", "--margin needs --current (see --help)"),
    ("--current", "--current needs a value after it: NAME (see --help)"),
    ("--current Elm --margin -1", "--margin must be at least 0 (see --help)"),
    ("--current Elm --margin 1.5", "--margin has to be an integer (see --help)"),
    ("--current Elm --margin 7,000", "--margin has to be an integer (see --help)"),
    ("--current Elm --margin 9223372036854775808", "--margin is out of range (see --help)"),
  )

  input = even_odds_plan([("Ash", 110, 20), ("Elm", 100, 40)])
  with_tool(() => {
    expect run_command("compare - {options}", input: input)
      == CommandResult { exit_code: 2, stderr: "losses: {message}\n" }
  })
}

test "only compare takes --current and --margin" with scenarios {
  command = each("distribution", "breakdown")
  (option, value) = each(("--current", "Cedar"), ("--margin", "5"))
  with_tool(() => {
    expect run_command("{command} plan.json --quote Cedar {option} {value}")
      == CommandResult { exit_code: 2, stderr: "losses: unknown option {option} (see --help)\n" }
  })
}

test "a Turkish name is found across case, and prints as the plan spells it" with scenarios {
  input = warehouse.replace("Birch", "İpek").replace("Cedar", "Işık")
  expected = """
    Each cost is the premium plus the losses that the company keeps.
    Risk limit: a 1-in-100 bad year may cost at most 125,000.

    Quote  Premium  Expected cost  Bad-year cost  Worst year  Cover runs out  Risk limit
    Alder   14,000      31,108.24        218,000   1,664,000           0.37%  over by 93,000
    İpek    27,000      37,385.06         83,000   1,527,000           0.17%  within
    Işık    42,000      43,713.99         48,000   1,242,000           0.01%  within

    Recommended: Işık, the current quote, since changing to İpek saves no more than 7,000.

    """
  expect_output("compare - --current IŞIK --margin 7000", input, expected)
  with_tool(() => {
    run = run_command("breakdown - --quote ipek", input: input)
    expect run.exit_code == 0 and run.stdout.ends_with("Expected cost: 37,385.06\n")
  })
}

test "a straight apostrophe finds a curly one, which still prints" with scenarios {
  expected = """
    Each cost is the premium plus the losses that the company keeps.
    Risk limit: a 1-in-100 bad year may cost at most 125,000.

    Quote    Premium  Expected cost  Bad-year cost  Worst year  Cover runs out  Risk limit
    Alder     14,000      31,108.24        218,000   1,664,000           0.37%  over by 93,000
    Lloyd’s   27,000      37,385.06         83,000   1,527,000           0.17%  within
    Cedar     42,000      43,713.99         48,000   1,242,000           0.01%  within

    Recommended: Lloyd’s, the cheapest on average within the risk limit.

    """
  expect_output(`compare - --current "Lloyd's"`, warehouse.replace("Birch", "Lloyd’s"), expected)
}

test "a name that isn't found gets the first ten quotes in order, and a count of the rest"
    with scenarios {
  names: List<Str> = ["Z", "Lloyd’s", "Işık", "a, b", "E", "F", "G", "H", "J", "K", "L", "M"]
  first_ten = `"Z", "Lloyd’s", "Işık", "a, b", "E", "F", "G", "H", "J", "K"`
  (count, rest) = each((10, ""), (11, " and 1 more"), (12, " and 2 more"))
  command = each("compare - --current", "distribution - --quote", "breakdown - --quote")
  input = even_odds_plan(names[..count].map(name => (name, 100, 40)))
  with_tool(() => {
    expect run_command("{command} Yew", input: input) == CommandResult {
      exit_code: 2,
      stderr: "losses: no quote is named Yew (the plan has {first_ten}{rest})\n",
    }
  })
}

test "a name that ends in a direction mark exits with 2, and gives its code" with scenarios {
  message = `"quotes[1].name": can't be blank or hold control characters, but has U+200E`
  with_tool(() => {
    expect run_command("compare -", input: warehouse.replace("Birch", `Birch\u200e`))
      == CommandResult { exit_code: 2, stderr: "losses: {message}\n" }
  })
}
