// Writes plans for tests. It spells out the JSON, so that the program's own names for the fields
// play no part. A name goes in as it's given, so it may use JSON's escapes.

import ./model { risk_of }
import ./risk { Risk }

pub const warehouse: Str = embed "../examples/warehouse.json"
pub const three_kinds: Str = embed "../examples/kinds.json"

fn odds_fields(risk: Risk) -> Text {
  counts = risk.claim_counts.map(row => "\{\"claims\": {row.claims}, \"odds\": {row.odds}}")
  sizes = risk.claim_sizes.map(row => "\{\"size\": {row.size}, \"odds\": {row.odds}}")
  "\"claim_counts\": [{counts.join(", ")}], \"claim_sizes\": [{sizes.join(", ")}]"
}

fn terms_fields(deductible: Int, claim_limit: Int, annual_limit: Int) -> Text {
  "\"deductible\": {deductible}, \"claim_limit\": {claim_limit}, \"annual_limit\": {annual_limit}"
}

// Adds the fields that both forms of plan have.
fn whole_plan(odds: Str, quotes: [Text], risk_limit: Int, one_in: Int) -> Text {
  """
    \{{odds},
      "bad_year_one_in": {one_in}, "risk_limit": {risk_limit}, "quotes": [{quotes.join(", ")}]}
    """
}

pub fn plain_plan(risk: Risk, quotes: [Text], risk_limit: Int = 200, one_in: Int = 10) -> Text {
  whole_plan(odds_fields(risk), quotes, risk_limit, one_in)
}

pub fn plain_quote(
  name: Str,
  premium: Int,
  deductible: Int,
  claim_limit: Int,
  annual_limit: Int,
) -> Text {
  terms = terms_fields(deductible, claim_limit, annual_limit)
  "\{\"name\": \"{name}\", \"premium\": {premium}, {terms}}"
}

pub fn plan_with_kinds(
  kinds: [Text],
  quotes: [Text],
  risk_limit: Int = 200,
  one_in: Int = 10,
) -> Text {
  whole_plan("\"kinds\": [{kinds.join(", ")}]", quotes, risk_limit, one_in)
}

pub fn listed_kind(name: Str, risk: Risk) -> Text { "\{\"name\": \"{name}\", {odds_fields(risk)}}" }

pub fn quote_with_cover(name: Str, premium: Int, annual_limit: Int, covers: [Text]) -> Text {
  """
    \{"name": "{name}", "premium": {premium}, "annual_limit": {annual_limit},
      "cover": [{covers.join(", ")}]}
    """
}

pub fn cover(kind: Str, deductible: Int, claim_limit: Int, annual_limit: Int) -> Text {
  "\{\"kind\": \"{kind}\", {terms_fields(deductible, claim_limit, annual_limit)}}"
}

// Changes one field's value in a plan that's already written.
pub fn with_value(source: Str, field: Str, from: Int, to: Str) -> Text {
  written = "\"{field}\": {from}"
  expect source.count(written) == 1
  source.replace(written, "\"{field}\": {to}")
}

pub fn warehouse_with_risk_limit(limit: Int) -> Text {
  with_value(warehouse, "risk_limit", 125_000, "{limit}")
}

// A year has up to two claims, of 10 or 100, under one quote.
pub fn small_plan(name: Str = "Ash", claim_limit: Int = 50, annual_limit: Int = 70) -> Text {
  risk = risk_of([(0, 1), (1, 2), (2, 1)], [(100, 1), (10, 3)])
  quote = plain_quote(name, 5, 20, claim_limit, annual_limit)
  plain_plan(risk, [quote], risk_limit: 100)
}

// Takes each quote as its name, premium and deductible. Half of all years have a loss of 200.
pub fn even_odds_plan(quotes: [(Str, Int, Int)]) -> Text {
  written = quotes.map(((name, premium, deductible)) => {
    plain_quote(name, premium, deductible, claim_limit: 1000, annual_limit: 1000)
  })

  plain_plan(risk_of([(0, 1), (1, 1)], [(200, 1)]), written, risk_limit: 500)
}

// The kinds of README.md's short example.
pub fn fire_and_theft_plan(quotes: [Text]) -> Text {
  fire = listed_kind("Fire", risk_of([(0, 1), (1, 1)], [(100, 3), (500, 1)]))
  theft = listed_kind("Theft", risk_of([(0, 1), (2, 1)], [(40, 1)]))
  plan_with_kinds([fire, theft], quotes, risk_limit: 250)
}

// With that example's quote, whose cover has another order and spelling than the kinds.
pub fn ash_plan() -> Text {
  covers = [cover("theft", 10, 100, 50), cover("Fire", 50, 300, 1000)]
  fire_and_theft_plan([quote_with_cover("Ash", 50, 320, covers)])
}
