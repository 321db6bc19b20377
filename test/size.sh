#!/bin/sh
# Runs a plan with up to 30 claims of 10 sizes, which is over 10^30 possible years, and a plan whose
# worst year is the largest amount that's allowed.
set -e

counts=$(awk 'BEGIN {
  for (n = 0; n <= 30; n++) printf "%s{\"claims\": %d, \"odds\": %d}", n ? "," : "", n, 1 + n * (30 - n)
}')
cat > busy.json <<END
{
  "claim_counts": [$counts],
  "claim_sizes": [
    {"size": 1000, "odds": 300}, {"size": 2000, "odds": 250}, {"size": 5000, "odds": 180},
    {"size": 10000, "odds": 120}, {"size": 25000, "odds": 70}, {"size": 50000, "odds": 40},
    {"size": 100000, "odds": 22}, {"size": 250000, "odds": 11}, {"size": 500000, "odds": 5},
    {"size": 1000000, "odds": 2}
  ],
  "bad_year_one_in": 200,
  "risk_limit": 1000000,
  "quotes": [
    {"name": "A", "premium": 200000, "deductible": 25000, "claim_limit": 250000, "annual_limit": 1000000},
    {"name": "B", "premium": 300000, "deductible": 10000, "claim_limit": 500000, "annual_limit": 3000000},
    {"name": "C", "premium": 400000, "deductible": 5000, "claim_limit": 1000000, "annual_limit": 1000000000}
  ]
}
END

start=$(date +%s)
"$PROGRAM" compare busy.json > out
echo "30 claims of 10 sizes took $(( $(date +%s) - start )) s"

# C's limits are never reached. A year averages 15 claims, and the company keeps 3,050 of each on
# average, or 5,000 at most.
grep -q '^C  *400,000  *445,750.00  *[0-9,]*  *550,000  *0%  within$' out

# The chances add up to 1, and the average loss is 15 claims of 16,100.
"$PROGRAM" distribution busy.json > out
sums=$(awk -F, 'NR > 1 { chance += $2; loss += $1 * $2 } END { printf "%.9f %.2f", chance, loss }' out)
[ "$sums" = "1.000000000 241500.00" ]

# A reader that stops early ends the program quietly, and not with 0.
{ "$PROGRAM" distribution busy.json 2> errors || echo $? > code; } | head -1 > out
[ "$(cat code errors)" = 141 ]

most=9223372036854775807
cat > huge.json <<END
{
  "claim_counts": [{"claims": 0, "odds": $most}, {"claims": 1, "odds": $most}],
  "claim_sizes": [{"size": $most, "odds": $most}],
  "bad_year_one_in": $most,
  "risk_limit": $most,
  "quotes": [
    {"name": "None", "premium": 0, "deductible": $most, "claim_limit": $most, "annual_limit": $most},
    {"name": "All", "premium": 0, "deductible": 0, "claim_limit": $most, "annual_limit": $most}
  ]
}
END

"$PROGRAM" compare huge.json > out
grep -q '^None  *0  *4,611,686,018,427,387,903.50  ' out
grep -q '^All  *0  *0.00  *0  *0  *50.00%  within$' out

"$PROGRAM" breakdown huge.json --quote All > out
grep -q '^All  *4,611,686,018,427,387,903.50  *0.00  *50.00%$' out
