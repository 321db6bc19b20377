#!/bin/sh
# Compares one quote on up to 30 claims of ten round sizes, with terms that aren't round.
set -e
. "$(dirname "$0")/helpers.sh"

seconds_allowed=15

# Takes a plan's odds and the terms of its one quote, as fields.
plan() {
  cat <<END
{$1, "bad_year_one_in": 200, "risk_limit": 1000000, "quotes": [{"name": "B", "premium": 300000, $2}]}
END
}

# Takes the most claims in a year, and then the quote's three terms. Leaves the report in `out`.
# Each of these quotes is over the risk limit.
compare() {
  plan "$(busy_risk "$1")" "$(terms "$2" "$3" "$4")" > plan.json
  expect_exit 1 compare plan.json > out
}

compare 30 1163 232600 3489000
expect_line 'B 300,000 362,345.49 1,106,593 26,811,000 <0.01% over by 106,593'

# The same again, written with one kind that has no annual limit but the quote's.
kinds="\"kinds\": [{\"name\": \"Fire\", $(busy_risk 30)}]"
cover="\"cover\": [{\"kind\": \"Fire\", $(terms 1163 232600 1000000000)}]"
plan "$kinds" "$cover, \"annual_limit\": 3489000" > kinds.json
expect_exit 1 compare kinds.json > with_kinds
cmp out with_kinds

compare 30 2500 75000 1500000
expect_line 'B 300,000 424,125.00 1,444,500 28,800,000 <0.01% over by 444,500'

compare 25 1163 232600 3489000
expect_line 'B 300,000 351,954.58 1,093,615 21,811,000 <0.01% over by 93,615'

# These terms are drawn from near those above, the same ones in every run. Not all terms are as
# quick: README.md gives a high deductible and a low per-claim limit that take longer.
seed=1
draw() {
  seed=$(( seed * 48271 % 2147483647 ))
  drawn=$(( $1 + seed % ($2 - $1) ))
}

for _ in 1 2 3 4 5 6; do
  draw 500 5500; deductible=$drawn
  draw 50000 300000; claim_limit=$drawn
  draw 1000000 4000000; annual_limit=$drawn
  compare 30 $deductible $claim_limit $annual_limit

  # The worst year has 30 claims of 1,000,000, for which the insurer pays all that it can.
  paid=$(( 30 * claim_limit < annual_limit ? 30 * claim_limit : annual_limit ))
  [ "$(cell B 5 | tr -d ,)" = $(( 30300000 - paid )) ]
done
