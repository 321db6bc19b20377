import ./plans { with_value }

pub const plain = """
  \{
    "claim_counts": [\{"claims": 0, "odds": 3}, \{"claims": 2, "odds": 1}],
    "claim_sizes": [\{"size": 500, "odds": 7}],
    "bad_year_one_in": 100,
    "risk_limit": 900,
    "quotes": [
      \{"name": "Ash", "premium": 40, "deductible": 10, "claim_limit": 200, "annual_limit": 300},
      \{"name": "Elm", "premium": 0, "deductible": 0, "claim_limit": 0, "annual_limit": 0}
    ]
  }
  """

pub const with_kinds = """
  \{
    "kinds": [
      \{"name": "Fire", "claim_counts": [\{"claims": 1, "odds": 2}], "claim_sizes": [\{"size": 500, "odds": 3}]},
      \{"name": "Theft", "claim_counts": [\{"claims": 4, "odds": 5}], "claim_sizes": [\{"size": 25, "odds": 6}]}
    ],
    "bad_year_one_in": 100,
    "risk_limit": 900,
    "quotes": [\{"name": "Ash", "premium": 40, "annual_limit": 320, "cover": [
      \{"kind": " THEFT", "deductible": 10, "claim_limit": 20, "annual_limit": 30},
      \{"kind": "Fire", "deductible": 50, "claim_limit": 60, "annual_limit": 70}
    ]}]
  }
  """

pub fn complaint(source: Str) -> Text {
  _ = Plan.parse(source) catch e { return e.message }
  "accepted"
}

test "reads the odds, the risk limit and the quotes" {
  plan = Plan.parse(plain)
  expect plan.kinds.map(kind => kind.name) == ["All"]
  expect plan.kinds[0].claim_counts.map(row => (row.claims, row.odds)) == [(0, 3), (2, 1)]
  expect plan.kinds[0].claim_sizes.map(row => (row.size, row.odds)) == [(500, 7)]
  expect plan.bad_year_one_in == 100 and plan.risk_limit == 900
  expect plan.quotes.map(quote => quote.premium) == [40, 0]
  expect plan.quotes[0].annual_limit == 300
  expect plan.quotes[0].policies
    == [Policy { deductible: 10, claim_limit: 200, annual_limit: Int.max_value() }]
}

test "reads kinds, and puts each quote's cover in their order" {
  plan = Plan.parse(with_kinds)
  expect plan.kinds.map(kind => kind.name) == ["Fire", "Theft"]
  expect plan.kinds[1].claim_counts.map(row => (row.claims, row.odds)) == [(4, 5)]
  expect plan.kinds[1].claim_sizes.map(row => (row.size, row.odds)) == [(25, 6)]
  expect plan.bad_year_one_in == 100 and plan.risk_limit == 900
  expect plan.quotes[0].premium == 40 and plan.quotes[0].annual_limit == 320
  expect plan.quotes[0].policies == [
    Policy { deductible: 50, claim_limit: 60, annual_limit: 70 },
    Policy { deductible: 10, claim_limit: 20, annual_limit: 30 },
  ]
}

test "a number that makes no sense is refused, with its place" {
  expect complaint(with_value(plain, "size", 500, "-1"))
    == `"claim_sizes[0].size": must be at least 0`
  expect complaint(with_value(plain, "size", 500, "500.5"))
    == `"claim_sizes[0].size": must be a whole number`
  expect complaint(with_value(plain, "size", 500, "99999999999999999999"))
    == `"claim_sizes[0].size": is out of range`
  expect complaint(with_value(plain, "odds", 7, "0")) == `"claim_sizes[0].odds": must be at least 1`
  expect complaint(with_value(plain, "claims", 2, "-2"))
    == `"claim_counts[1].claims": must be at least 0`
  expect complaint(with_value(plain, "bad_year_one_in", 100, "1"))
    == `"bad_year_one_in": must be at least 2`
}

test "a missing, misspelled or repeated term is refused" {
  expect complaint(plain.replace(`, "annual_limit": 300`, ""))
    == `"quotes[0].annual_limit": is needed`
  expect complaint(plain.replace("deductible", "deductable"))
    == `"quotes[0]": line 7: deductable isn't allowed here. Did you mean deductible?`
  expect complaint(with_value(plain, "premium", 40, `40, "premium": 4`))
    == `"quotes[0].premium": appears twice`
}

test "an empty table and broken JSON are refused" {
  expect complaint(plain.replace(`{"size": 500, "odds": 7}`, ""))
    == `"claim_sizes": needs at least one row`
  expect complaint(plain.replace(`"risk_limit": 900,`, `"risk_limit": 900`))
    == "must be JSON, but has a syntax error at line 6, column 3"
}

test "a plan needs a count and a quote" {
  expect complaint(plain.replace(`{"claims": 0, "odds": 3}, {"claims": 2, "odds": 1}`, ""))
    == `"claim_counts": needs at least one row`
  expect complaint(plain.cut_text(`"quotes":`).0 + `"quotes": []}`)
    == `"quotes": needs at least one quote`
}

test "a plan with kinds needs every field, and at least one kind" {
  expect complaint(with_kinds.replace(`"name": "Theft", `, "")) == `"kinds[1].name": is needed`
  expect complaint(with_kinds.replace(`"annual_limit": 320, `, ""))
    == `"quotes[0].annual_limit": is needed`
  expect complaint(with_kinds.replace(`, "annual_limit": 70`, ""))
    == `"quotes[0].cover[1].annual_limit": is needed`
  expect complaint(with_kinds.cut_text(`, "cover":`).0 + "}]}") == `"quotes[0].cover": is needed`
  expect complaint(with_kinds.replace(with_kinds.cut_text(`"bad_year`).0, `{"kinds": [], `))
    == `"kinds": needs at least one kind`
}

test "broken JSON in a plan with kinds is reported as that" {
  expect complaint(with_kinds.replace(`"risk_limit": 900,`, `"risk_limit": 900`))
    == "must be JSON, but has a syntax error at line 8, column 3"
  expect complaint(with_value(with_kinds, "premium", 40, `40, "premium": 4`))
    == `"quotes[0].premium": appears twice`
}

test "a mix of the two forms is refused" {
  expect complaint(with_kinds.replace(`"risk_limit"`, `"claim_sizes": [], "risk_limit"`))
    == "line 7: the name at column 3 isn't allowed here"
  expect complaint(with_kinds.replace(`"premium"`, `"deductible": 0, "premium"`))
    == `"quotes[0]": line 8: the name at column 30 isn't allowed here`
  expect complaint(plain.replace(`"premium": 40`, `"cover": [], "premium": 40`))
    == `"quotes[0]": line 7: the name at column 21 isn't allowed here`
  expect complaint(plain.replace(`"risk_limit"`, `"kinds": [], "risk_limit"`))
    == "line 2: the name at column 3 isn't allowed here"
}

test "a cover with a missing, repeated or unknown kind is refused, by quote and kind" {
  expect complaint(with_kinds.replace(" THEFT", "Flood"))
    == `quote "Ash" covers "Flood", which isn't one of the kinds`
  expect complaint(with_kinds.replace(" THEFT", "fire")) == `quote "Ash" covers "Fire" twice`
  theft = `{"kind": " THEFT", "deductible": 10, "claim_limit": 20, "annual_limit": 30},`
  expect complaint(with_kinds.replace(theft, ""))
    == `quote "Ash" doesn't list "Theft" in its cover (give zeros if it isn't covered)`
  expect complaint(with_kinds.cut_text(`"cover":`).0 + `"cover": []}]}`)
    == `quote "Ash" doesn't list "Fire" in its cover (give zeros if it isn't covered)`
}

const too_large =
  "the worst year's losses and a premium add up to more than 9,223,372,036,854,775,807"

test "the worst year's cost has to fit in 64 bits" {
  expect complaint(with_value(plain, "premium", 40, "{Int.max_value() - 1000}")) == "accepted"
  expect complaint(with_value(plain, "premium", 40, "{Int.max_value() - 999}")) == too_large
}

test "every quote's premium has to fit, and so does the loss itself" {
  expect complaint(with_value(plain, "premium", 0, "{Int.max_value() - 1000}")) == "accepted"
  expect complaint(with_value(plain, "premium", 0, "{Int.max_value() - 999}")) == too_large
  expect complaint(with_value(plain, "size", 500, "{Int.max_value()}")) == too_large
  expect complaint(with_value(plain, "claims", 2, "{Int.max_value()}")) == too_large
}

test "the sum of the kinds' largest losses has to fit in 64 bits" {
  expect complaint(with_value(with_kinds, "premium", 40, "{Int.max_value() - 600}")) == "accepted"
  expect complaint(with_value(with_kinds, "premium", 40, "{Int.max_value() - 599}")) == too_large
  expect complaint(with_value(with_kinds, "size", 500, "{Int.max_value() - 139}")) == too_large
}
