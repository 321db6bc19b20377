#!/bin/sh
# Compares three quotes for three kinds that each have the warehouse example's odds, which is over
# 4 trillion possible years. The terms differ from kind to kind, and only the quotes' own limits
# are ever reached, so few years can be counted together.
set -e
. "$(dirname "$0")/helpers.sh"

seconds_allowed=10

kind() {
  cat <<END
{
  "name": "$1",
  "claim_counts": [
    {"claims": 0, "odds": 20}, {"claims": 1, "odds": 30}, {"claims": 2, "odds": 25},
    {"claims": 3, "odds": 15}, {"claims": 4, "odds": 7}, {"claims": 6, "odds": 3}
  ],
  "claim_sizes": [
    {"size": 2000, "odds": 55}, {"size": 10000, "odds": 28}, {"size": 40000, "odds": 12},
    {"size": 120000, "odds": 4}, {"size": 300000, "odds": 1}
  ]
}
END
}

# Takes a name and an annual limit, and then a deductible and a per-claim limit for each kind.
quote() {
  cat <<END
{"name": "$1", "premium": 50000, "annual_limit": $2, "cover": [
  {"kind": "Theft", $(terms $3 $4 1000000000)},
  {"kind": "Fire", $(terms $5 $6 1000000000)},
  {"kind": "Flood", $(terms $7 $8 1000000000)}
]}
END
}

cat > plan.json <<END
{
  "kinds": [$(kind Theft), $(kind Fire), $(kind Flood)],
  "bad_year_one_in": 100,
  "risk_limit": 300000,
  "quotes": [
    $(quote A 1500000 1000 250000 2500 100000 500 300000),
    $(quote B 1000000 1500 100000 2500 75000 7500 250000),
    $(quote C 1300000 1237 98765 2511 251003 4999 175001)
  ]
}
END

start=$(date +%s)
run compare plan.json > out
echo "three kinds under three quotes took $(( $(date +%s) - start )) s"

# These figures were worked out by a separate program.
expect_line 'A 50,000 61,781.90 255,500 3,950,000 <0.01% within'
expect_line 'B 50,000 76,120.25 290,000 4,450,000 <0.01% within'
expect_line 'C 50,000 69,290.95 261,494 4,150,000 <0.01% within'

run breakdown plan.json --quote C > out
expect_line 'Fire 28,215.00 4,608.13 0%'
expect_line 'Expected cost: 69,290.95'
