#!/bin/sh
# Runs plans with two kinds that each have ten round sizes and many claims.
set -e
. "$(dirname "$0")/helpers.sh"

seconds_allowed=10

usual=$(terms 10000 500000 3000000)
lower=$(terms 5000 250000 2000000)

# Takes Theft's risk and terms, and then Fire's.
two_kinds() {
  cat <<END
{"kinds": [{"name": "Theft", $1}, {"name": "Fire", $3}],
 "bad_year_one_in": 100, "risk_limit": 10000000,
 "quotes": [{"name": "B", "premium": 300000, "annual_limit": 3000000,
             "cover": [{"kind": "Theft", $2}, {"kind": "Fire", $4}]}]}
END
}

# Takes the most claims that each of two like kinds has, and gives the same risk as one kind.
as_one_kind() {
  cat <<END
{$(risk $(( 2 * $1 )) '1 + (n < most - n ? n : most - n)' "$round_sizes"),
 "bad_year_one_in": 100, "risk_limit": 10000000, "quotes": [{"name": "B", "premium": 300000, $usual}]}
END
}

ten=$(risk 10 1 "$round_sizes")
two_kinds "$ten" "$usual" "$ten" "$usual" > ten.json
as_one_kind 10 > one.json
run compare ten.json > out
run compare one.json > expected
cmp out expected
expected_cost=$(cell B 3)
run breakdown ten.json --quote B > out
expect_line "Expected cost: $expected_cost"

eight=$(risk 8 1 "$round_sizes")
two_kinds "$eight" "$usual" "$eight" "$usual" > eight.json
run compare eight.json > out
expect_line 'B 300,000 759,191.90 2,349,000 13,300,000 1.40% within'

thirty=$(risk 30 1 "$round_sizes")
two_kinds "$thirty" "$usual" "$thirty" "$usual" > thirty.json
as_one_kind 30 > one.json
run distribution thirty.json > out
run distribution one.json > expected
cmp out expected

two_kinds "$ten" "$lower" "$ten" "$usual" > lower.json
run compare lower.json > out
expect_line 'B 300,000 1,104,387.81 3,338,000 17,300,000 1.25% within'

# The kinds needn't be alike in their sizes, odds or terms, and either may come first.
in_both_orders() {
  two_kinds "$1" "$2" "$3" "$4" > first.json
  two_kinds "$3" "$4" "$1" "$2" > second.json
  shift 4
  run "$@" first.json > out
  run "$@" second.json > expected
  cmp out expected
}

for sizes in '1 3 4 12 20 60 150 300 400 900' '2 6 8 15 30 40 75 200 350 800'; do
  in_both_orders "$(risk 30 '1 + n * (most - n)' "$sizes")" "$usual" "$thirty" "$usual" distribution
  in_both_orders "$(risk 8 '20 - n' "$sizes")" "$lower" "$ten" "$usual" compare
done
