#!/bin/sh
# Runs a plan whose worst year is the largest amount that fits in 64 bits.
set -e
. "$(dirname "$0")/helpers.sh"

most=9223372036854775807
cat > huge.json <<END
{
  "claim_counts": [{"claims": 0, "odds": $most}, {"claims": 1, "odds": $most}],
  "claim_sizes": [{"size": $most, "odds": $most}],
  "bad_year_one_in": $most,
  "risk_limit": $most,
  "quotes": [
    {"name": "None", "premium": 0, $(terms $most $most $most)},
    {"name": "All", "premium": 0, $(terms 0 $most $most)}
  ]
}
END

half=4,611,686,018,427,387,903.50
whole=9,223,372,036,854,775,807
run compare huge.json > out
expect_line "None 0 $half $whole $whole 0% within"
expect_line 'All 0 0.00 0 0 50.00% within'

run breakdown huge.json --quote All > out
expect_line "All $half 0.00 50.00%"
