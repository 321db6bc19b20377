#!/bin/sh
# Checks the built program's output and exit codes.
set -e

cat > plan.json <<'END'
{
  "claim_counts": [{"claims": 0, "odds": 9}, {"claims": 1, "odds": 1}],
  "claim_sizes": [{"size": 1000, "odds": 1}],
  "bad_year_one_in": 100,
  "risk_limit": 500,
  "quotes": [
    {"name": "Thin", "premium": 5, "deductible": 0, "claim_limit": 100, "annual_limit": 100},
    {"name": "Full", "premium": 150, "deductible": 50, "claim_limit": 1000, "annual_limit": 1000}
  ]
}
END

# Runs the program with the arguments after the first, which is the exit code to expect.
expect_exit() {
  expected=$1
  shift
  code=0
  "$PROGRAM" "$@" || code=$?
  [ "$code" = "$expected" ] || { echo "$*: exited with $code, not $expected" >&2; exit 1; }
}

expect_exit 0 compare plan.json > out
grep -q '^Thin  *5  *95.00  *905  *905  *10.00%  over by 405$' out
grep -q '^Recommended: Full,' out

sed 's/500/199/' plan.json > strict.json
expect_exit 1 compare - < strict.json > out
grep -q '^No quote is within the risk limit' out

expect_exit 2 compare missing.json

# Lost output has its own code, whatever the command would have exited with.
if [ -c /dev/full ]; then
  expect_exit 3 compare plan.json > /dev/full
  expect_exit 3 compare strict.json > /dev/full
  expect_exit 3 distribution plan.json > /dev/full
  expect_exit 3 distribution plan.json --quote Full > /dev/full
  expect_exit 3 breakdown plan.json --quote Full > /dev/full
  expect_exit 3 --help > /dev/full
  expect_exit 3 distribution --help > /dev/full
fi
