#!/bin/sh
# Runs a plan with up to 30 claims of 10 sizes, which is over 10^30 possible years.
set -e
. "$(dirname "$0")/helpers.sh"

cat > busy.json <<END
{
  $(busy_risk 30),
  "bad_year_one_in": 200,
  "risk_limit": 1000000,
  "quotes": [
    {"name": "A", "premium": 200000, $(terms 25000 250000 1000000)},
    {"name": "B", "premium": 300000, $(terms 10000 500000 3000000)},
    {"name": "C", "premium": 400000, $(terms 5000 1000000 1000000000)}
  ]
}
END

start=$(date +%s)
run compare busy.json > out
echo "30 claims of 10 sizes took $(( $(date +%s) - start )) s"

# C's limits are never reached. A year averages 15 claims, and the company keeps 3,050 of each on
# average, or 5,000 at most.
grep -q '^C  *400,000  *445,750.00  *[0-9,]*  *550,000  *0%  within$' out

# The chances add up to 1, and the average loss is 15 claims of 16,100.
run distribution busy.json > out
sums=$(awk -F, 'NR > 1 { chance += $2; loss += $1 * $2 } END { printf "%.9f %.2f", chance, loss }' out)
[ "$sums" = "1.000000000 241500.00" ]
