const sample = """
  \{
    "claim_counts": [\{"claims": 0, "odds": 3}, \{"claims": 2, "odds": 1}],
    "claim_sizes": [\{"size": 500, "odds": 7}],
    "bad_year_one_in": 100,
    "risk_limit": 900,
    "quotes": [
      \{"name": "Ash", "premium": 40, "deductible": 10, "claim_limit": 200, "annual_limit": 300},
      \{"name": "Elm", "premium": 0, "deductible": 0, "claim_limit": 0, "annual_limit": 0}
    ]
  }
  """

// Returns the complaint about the sample after one replacement in it.
fn complaint(from: Str, to: Str) -> Text {
  _ = Plan.parse(sample.replace(from, to)) catch e { return e.message }
  "accepted"
}

test "reads the odds, the risk limit and the quotes" {
  plan = Plan.parse(sample)
  expect plan.kinds.map(kind => kind.name) == ["All"]
  expect plan.kinds[0].claim_counts.map(row => (row.claims, row.odds)) == [(0, 3), (2, 1)]
  expect plan.kinds[0].claim_sizes.map(row => (row.size, row.odds)) == [(500, 7)]
  expect plan.bad_year_one_in == 100 and plan.risk_limit == 900
  expect plan.quotes.map(quote => quote.premium) == [40, 0]
  expect plan.quotes[0].annual_limit == 300
  expect plan.quotes[0].policies == [Policy { deductible: 10, claim_limit: 200, annual_limit: 300 }]
}

test "a number that makes no sense is refused, with its place" {
  expect complaint("500", "-1") == `"claim_sizes[0].size": must be at least 0`
  expect complaint("500", "500.5") == `"claim_sizes[0].size": must be a whole number`
  expect complaint("500", "99999999999999999999") == `"claim_sizes[0].size": is out of range`
  expect complaint(": 7", ": 0") == `"claim_sizes[0].odds": must be at least 1`
  expect complaint(": 2,", ": -2,") == `"claim_counts[1].claims": must be at least 0`
  expect complaint("100", "1") == `"bad_year_one_in": must be at least 2`
}

test "a missing, misspelled or repeated term is refused" {
  expect complaint(`, "annual_limit": 300`, "") == `"quotes[0].annual_limit": is needed`
  expect complaint("deductible", "deductable")
    == `"quotes[0]": line 7: deductable isn't allowed here. Did you mean deductible?`
  expect complaint(": 40", `: 40, "premium": 4`) == `"quotes[0].premium": appears twice`
}

test "an empty table and broken JSON are refused" {
  expect complaint(`{"size": 500, "odds": 7}`, "") == `"claim_sizes": needs at least one row`
  expect complaint("900,", "900") == "must be JSON, but has a syntax error at line 6, column 3"
}

test "each quote needs a printable name of its own" {
  expect complaint("Elm", each("", " ", `E\nlm`))
    == `"quotes[1].name": can't be blank or hold control characters`
  expect complaint("Elm", "ASH") == `two quotes are named "ASH"`
  expect complaint("Elm", " Ash ") == `two quotes are named " Ash "`
}

test "the worst year's cost has to fit in 64 bits" {
  expect complaint(": 40", ": {Int.max_value() - 1000}") == "accepted"
  expect complaint(": 40", ": {Int.max_value() - 999}")
    == "the worst year's losses and a premium add up to more than 9,223,372,036,854,775,807"
}

test "every quote's premium has to fit, and so does the loss itself" {
  too_large = "the worst year's losses and a premium add up to more than 9,223,372,036,854,775,807"
  expect complaint(`"premium": 0`, "\"premium\": {Int.max_value() - 1000}") == "accepted"
  expect complaint(`"premium": 0`, "\"premium\": {Int.max_value() - 999}") == too_large
  expect complaint("500", "{Int.max_value()}") == too_large
  expect complaint(": 2,", ": {Int.max_value()},") == too_large
}

test "a plan needs a count and a quote" {
  expect complaint(`{"claims": 0, "odds": 3}, {"claims": 2, "odds": 1}`, "")
    == `"claim_counts": needs at least one row`
  expect complaint(sample.cut_text(`"quotes":`).1 else "", "[]}")
    == `"quotes": needs at least one quote`
}

test "a name that shows as nothing is blank" {
  expect complaint("Elm", each(`\u200b`, `\u3164`, ` \ufeff `))
    == `"quotes[1].name": can't be blank or hold control characters`
}

test "a character that can't be seen doesn't give a quote a name of its own" {
  expect complaint("Elm", `Ash\u200b`) == "two quotes are named \"Ash\u{200b}\""
}

// Parts of a name, as JSON writes them and as a reader sees them, in lower case.
table Piece        | written: Str   | seen: Str {
  small            | "a"            | "a"
  capital          | "A"            | "a"
  accented         | `\u00e1`       | "á"
  accented_in_two  | `A\u0301`      | "á"
  space            | " "            | " "
  no_break_space   | `\u00a0`       | " "
  narrow_space     | `\u202f`       | " "
  zero_width_space | `\u200b`       | ""
  non_joiner       | `\u200c`       | ""
  soft_hyphen      | `\u00ad`       | ""
  byte_order_mark  | `\ufeff`       | ""
  filler           | `\u3164`       | ""
  tag              | `\udb40\udc41` | ""
}

type Spelling = List<Piece> where it.size <= 4

fn written(name: [Piece]) -> Text { name.map(piece => piece.written).join("") }

fn seen(name: [Piece]) -> Text { name.map(piece => piece.seen).join("").trim() }

test "names are accepted and found by what a reader sees" (first: Spelling, second: Spelling) {
  source = sample.replace("Elm", written(second)).replace("Ash", written(first))
  if seen(first) == "" or seen(second) == "" or seen(first) == seen(second) {
    expect Plan.parse(source) fails InvalidPlan { .. }
    return
  }

  plan = Plan.parse(source)
  for at, name in [seen(first), seen(second)] {
    expect plan.find_quote(name) == plan.quotes[at]
    expect plan.find_quote(plan.quotes[at].name) == plan.quotes[at]
  }
}
