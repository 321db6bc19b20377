#!/bin/sh
# Checks the built program's output and exit codes.
set -e
. "$(dirname "$0")/helpers.sh"

cat > plan.json <<'END'
{
  "claim_counts": [{"claims": 0, "odds": 9}, {"claims": 1, "odds": 1}],
  "claim_sizes": [{"size": 1000, "odds": 1}],
  "bad_year_one_in": 100,
  "risk_limit": 500,
  "quotes": [
    {"name": "Thin", "premium": 5, "deductible": 0, "claim_limit": 100, "annual_limit": 100},
    {"name": "Full", "premium": 150, "deductible": 50, "claim_limit": 1000, "annual_limit": 1000}
  ]
}
END

expect_exit 0 compare plan.json > out
expect_line 'Thin 5 95.00 905 905 10.00% over by 405'
expect_line 'Recommended: Full, the cheapest on average within the risk limit.'

sed 's/"risk_limit": 500/"risk_limit": 199/' plan.json > strict.json
expect_exit 1 compare - < strict.json > out
expect_line 'No quote is within the risk limit, so none is recommended.'

expect_exit 2 compare missing.json

# Lost output has its own code, whatever the command would have exited with.
if [ -c /dev/full ]; then
  expect_exit 3 compare plan.json > /dev/full
  expect_exit 3 compare strict.json > /dev/full
  expect_exit 3 distribution plan.json > /dev/full
  expect_exit 3 distribution plan.json --quote Full > /dev/full
  expect_exit 3 breakdown plan.json --quote Full > /dev/full
  expect_exit 3 --help > /dev/full
  expect_exit 3 distribution --help > /dev/full
fi

# A reader that stops early ends the program quietly, and not with 0. That takes more output than a
# pipe holds.
cat > busy.json <<END
{$(busy_risk 30), "bad_year_one_in": 200, "risk_limit": 1000000,
 "quotes": [{"name": "None", "premium": 0, $(terms 0 0 0)}]}
END
{ "$PROGRAM" distribution busy.json 2> errors || echo $? > code; } | head -1 > out
[ "$(cat code errors)" = 141 ]
