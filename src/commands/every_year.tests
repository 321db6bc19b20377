// Runs the commands on generated plans, and compares what they print with the slow model.

import server/scenarios { CommandResult, run_command }
import ../main { with_tool }
import ../model {
  Amount, LowLimit, Offers, SharedLimit, ShortPeriod, SmallKinds, Tables, Year, all_years,
  insurance_of, whole_years,
}
import ../plans { cover, listed_kind, plain_plan, plain_quote, plan_with_kinds, quote_with_cover }
import ../policy { Policy }

// A plan whose quotes are named Q0, Q1 and so on.
data Sample { tables: Tables, offers: Offers, one_in: ShortPeriod, risk_limit: LowLimit }

fn Sample.text(self) -> Text {
  var quotes = List<Text>()
  for at, (premium, terms) in @offers {
    quotes.push(
      plain_quote("Q{at}", premium, terms.deductible, terms.claim_limit, terms.annual_limit)
    )
  }

  plain_plan(@tables.risk(), quotes, @risk_limit, @one_in)
}

fn Year.runs_out(self, policy: Policy) -> Bool { @paid_by_insurer(policy) == policy.annual_limit }

// Expects a row for each key, in order, with its share of the weights. A key's `label` is the
// cells before the chance.
fn expect_rows<K: Key + Ordered + Copy>(
  run: CommandResult,
  weights: Map<K, Int>,
  label: fn(K) -> Text,
) {
  expect run.exit_code == 0 and run.stderr == ""
  rows = run.stdout.lines()[1..]
  keys = weights.keys().sorted()
  total = weights.values().sum()
  expect rows.size == keys.size
  for at, key in keys {
    cells = rows[at].strip_prefix("{label(key)},") else panic("{rows[at]} isn't for {label(key)}")
    [chance, weight, out_of] = cells.split(',').list() else panic("{cells} isn't three cells")
    expect chance.to_float() == F64(weights[key]) / F64(total)
    expect weight.to_int() is some(part)
      and out_of.to_int() is some(whole)
      and whole > 0
      and part * total == weights[key] * whole
  }
}

fn two_places(numerator: Int, denominator: Int) -> Text {
  hundredths = (200 * numerator + denominator) / (2 * denominator)
  "{hundredths / 100}.{(hundredths % 100).zero_pad(2)}"
}

fn percentage(weight: Int, total: Int) -> Text {
  if weight == 0 { return "0%" }
  if weight == total { return "100%" }
  match two_places(100 * weight, total) {
    "0.00" => "<0.01%"
    "100.00" => ">99.99%"
    percent => "{percent}%"
  }
}

// Takes the weighted cost, the bad-year cost and the position of each quote within the limit.
fn staying_verdict(ranks: [(Int, Int, Int)], total: Int, current: Int, margin: Int) -> Text? {
  (lowest, _, usual) = try ranks.min()
  (weighted, _, _) = try ranks.first_where(((_, _, at)) => at == current)
  if usual == current or weighted - lowest > margin * total { return none }
  "Recommended: Q{current}, the current quote, since changing to Q{usual} saves no more than {margin}."
}

test "the CSV agrees with a list of every possible year" (sample: Sample) with scenarios {
  years = all_years(sample.tables.risk())
  with_tool(() => {
    var losses = Map<Int, Int>()
    for year in years { losses.get_or_insert(year.claims.sum(), 0) += year.weight }
    expect_rows(run_command("distribution -", input: sample.text()), losses, loss => "{loss}")

    for at, (premium, terms) in sample.offers {
      policy = terms.policy()
      var endings = Map<(Int, Bool), Int>()
      for year in years {
        endings.get_or_insert((year.kept(policy), year.runs_out(policy)), 0) += year.weight
      }

      run = run_command("distribution - --quote Q{at}", input: sample.text())
      expect_rows(run, endings, ((kept, runs_out)) => "{kept},{premium + kept},{runs_out}")
    }
  })
}

test "the report agrees with a list of every possible year" (sample: Sample, margin: Amount)
    with scenarios {
  years = all_years(sample.tables.risk())
  total = years.sum(year => year.weight)
  var rows = List<Text>(), ranks = List<(Int, Int, Int)>()
  for at, (premium, terms) in sample.offers {
    policy = terms.policy()
    costs = years.map(year => (premium + year.kept(policy), year.weight))
    weighted = costs.sum(((cost, weight)) => cost * weight)
    worst = costs.map(((cost, _)) => cost).max() else panic("there's some year")
    var bad = 0
    while costs.sum(((cost, weight)) => if cost > bad { weight } else { 0 }) * sample.one_in
        > total {
      bad += 1
    }

    is_within = bad <= sample.risk_limit
    if is_within { ranks.push((weighted, bad, at)) }
    standing = if is_within { "within" } else { "over by {bad - sample.risk_limit}" }
    exhausted = years.filter(year => year.runs_out(policy)).sum(year => year.weight)
    average = two_places(weighted, total)
    rows.push("Q{at} {premium} {average} {bad} {worst} {percentage(exhausted, total)} {standing}")
  }

  verdict = match ranks.min() {
    some((_, _, at)) => "Recommended: Q{at}, the cheapest on average within the risk limit."
    none => "No quote is within the risk limit, so none is recommended."
  }

  with_tool(() => {
    run = run_command("compare -", input: sample.text())
    expect run.exit_code == if ranks.is_empty() { 1 } else { 0 }
    lines = run.stdout.lines().map(line => line.words().list().join(" "))
    expect lines[4..] == rows + ["", verdict]

    // Whichever quote is the current one, only the last line may differ.
    for current in 0..sample.offers.size {
      last_line = staying_verdict(ranks, total, current, margin) else verdict
      expect run_command("compare - --current Q{current} --margin {margin}", input: sample.text())
        == CommandResult { ..run, stdout: run.stdout.replace(verdict, last_line) }
    }
  })
}

test "without kinds, what's kept beyond the limit is what lifting it would save" (sample: Sample)
    with scenarios {
  years = all_years(sample.tables.risk())
  total = years.sum(year => year.weight)
  loss = two_places(years.sum(year => year.weight * year.claims.sum()), total)
  with_tool(() => {
    for at, (premium, terms) in sample.offers {
      policy = terms.policy()
      kept = years.sum(year => year.weight * year.kept(policy))
      lifted = Policy { ..policy, annual_limit: 1_000_000 }
      kept_if_lifted = years.sum(year => year.weight * year.kept(lifted))
      exhausted = years.filter(year => year.runs_out(policy)).sum(year => year.weight)
      runs_out = if policy.annual_limit == 0 { "no cover" } else { percentage(exhausted, total) }

      run = run_command("breakdown - --quote Q{at}", input: sample.text())
      expect run.stdout.lines()[1..].map(line => line.words().list().join(" ")) == [
        "All {loss} {two_places(kept_if_lifted, total)} {runs_out}",
        "",
        "Kept beyond the quote's annual limit: {two_places(kept - kept_if_lifted, total)}",
        "Premium: {premium}",
        "Expected cost: {two_places(premium * total + kept, total)}",
      ]
    }
  })
}

test "a plan with kinds agrees with a list of every possible year, however it's ordered" (
  kinds: SmallKinds,
  limit: SharedLimit,
  are_kinds_reversed: Bool,
  is_cover_reversed: Bool,
) with scenarios {
  var listed = List<Text>(), covers = List<Text>()
  for at, kind in kinds {
    listed.push(listed_kind("K{at}", kind.risk()))
    covers.push(
      cover("k{at}", kind.terms.deductible, kind.terms.claim_limit, kind.terms.annual_limit)
    )
  }

  if are_kinds_reversed { listed.reverse() }
  if is_cover_reversed { covers.reverse() }
  input = plan_with_kinds(listed, [quote_with_cover("Q", 5, limit, covers)], risk_limit: 100)

  years = whole_years(insurance_of(kinds, limit).kinds)
  var losses = Map<Int, Int>(), endings = Map<(Int, Bool), Int>()
  for year in years {
    losses.get_or_insert(year.loss, 0) += year.weight
    endings.get_or_insert((year.kept(limit), year.runs_out(limit)), 0) += year.weight
  }

  total = years.sum(year => year.weight)
  beyond = two_places(years.sum(year => year.weight * max(year.owed - limit, 0)), total)
  cost = two_places(years.sum(year => year.weight * (5 + year.kept(limit))), total)
  with_tool(() => {
    expect_rows(run_command("distribution -", input: input), losses, loss => "{loss}")
    run = run_command("distribution - --quote Q", input: input)
    expect_rows(run, endings, ((kept, runs_out)) => "{kept},{5 + kept},{runs_out}")

    expect run_command("compare -", input: input).stdout.lines()[4].words().get(2) == cost
    expect run_command("breakdown - --quote Q", input: input).stdout
      .ends_with("annual limit: {beyond}\nPremium: 5\nExpected cost: {cost}\n")
  })
}
