#!/bin/sh
# Runs plans with two kinds that each have ten round sizes and many claims. Each run has 10 seconds.
set -e

round='1 2 5 10 25 50 100 250 500 1000'
usual='"deductible": 10000, "claim_limit": 500000, "annual_limit": 3000000'
lower='"deductible": 5000, "claim_limit": 250000, "annual_limit": 2000000'

# Takes the most claims in a year, the odds of n claims as a formula, and the sizes in thousands.
risk() {
  awk -v most="$1" -v sizes="$3" 'BEGIN {
    printf "\"claim_counts\": ["
    for (n = 0; n <= most; n++) printf "%s{\"claims\": %d, \"odds\": %d}", n ? "," : "", n, '"$2"'
    printf "], \"claim_sizes\": ["
    count = split(sizes, size)
    for (i = 1; i <= count; i++) printf "%s{\"size\": %d000, \"odds\": 1}", (i > 1 ? "," : ""), size[i]
    print "]"
  }'
}

# Takes Theft's risk and terms, and then Fire's.
two_kinds() {
  cat <<END
{"kinds": [{"name": "Theft", $1}, {"name": "Fire", $3}],
 "bad_year_one_in": 100, "risk_limit": 10000000,
 "quotes": [{"name": "B", "premium": 300000, "annual_limit": 3000000,
             "cover": [{"kind": "Theft", $2}, {"kind": "Fire", $4}]}]}
END
}

# Takes the most claims that each of two like kinds has, and gives the same risk as one kind.
as_one_kind() {
  cat <<END
{$(risk $(( 2 * $1 )) '1 + (n < most - n ? n : most - n)' "$round"),
 "bad_year_one_in": 100, "risk_limit": 10000000, "quotes": [{"name": "B", "premium": 300000, $usual}]}
END
}

run() {
  timeout 10 "$PROGRAM" "$@" || { echo "$*: exited with $?" >&2; exit 1; }
}

# Takes a line that `out` has to have, with one space between its words.
expect_line() {
  tr -s ' ' < out | grep -qxF "$1" || { echo "expected $1, in:" >&2; cat out >&2; exit 1; }
}

ten=$(risk 10 1 "$round")
two_kinds "$ten" "$usual" "$ten" "$usual" > ten.json
as_one_kind 10 > one.json
run compare ten.json > out
run compare one.json > expected
cmp out expected
run breakdown ten.json --quote B > out
expect_line "Expected cost: $(awk '$1 == "B" { print $3 }' expected)"

eight=$(risk 8 1 "$round")
two_kinds "$eight" "$usual" "$eight" "$usual" > eight.json
run compare eight.json > out
expect_line 'B 300,000 759,191.90 2,349,000 13,300,000 1.40% within'

thirty=$(risk 30 1 "$round")
two_kinds "$thirty" "$usual" "$thirty" "$usual" > thirty.json
as_one_kind 30 > one.json
run distribution thirty.json > out
run distribution one.json > expected
cmp out expected

two_kinds "$ten" "$lower" "$ten" "$usual" > lower.json
run compare lower.json > out
expect_line 'B 300,000 1,104,387.81 3,338,000 17,300,000 1.25% within'

# The kinds needn't be alike in their sizes, odds or terms, and either may come first.
in_both_orders() {
  two_kinds "$1" "$2" "$3" "$4" > first.json
  two_kinds "$3" "$4" "$1" "$2" > second.json
  shift 4
  run "$@" first.json > out
  run "$@" second.json > expected
  cmp out expected
}

for sizes in '1 3 4 12 20 60 150 300 400 900' '2 6 8 15 30 40 75 200 350 800'; do
  in_both_orders "$(risk 30 '1 + n * (most - n)' "$sizes")" "$usual" "$thirty" "$usual" distribution
  in_both_orders "$(risk 8 '20 - n' "$sizes")" "$lower" "$ten" "$usual" compare
done
