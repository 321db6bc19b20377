#!/bin/sh
# A long table of sizes takes about a second. If each row meant a pass over the others, it would
# take many minutes.
set -e

rows=500000

# Every size from 1 up is as likely, and a year has one claim.
awk -v rows=$rows 'BEGIN {
  printf "{\"claim_counts\": [{\"claims\": 1, \"odds\": 1}], \"claim_sizes\": ["
  for (n = 1; n <= rows; n++) printf "%s{\"size\": %d, \"odds\": 1}", (n > 1 ? "," : ""), n
  printf "], \"bad_year_one_in\": 10, \"risk_limit\": 1000000, \"quotes\": [{\"name\": \"Q1\", "
  print "\"premium\": 1, \"deductible\": 0, \"claim_limit\": 0, \"annual_limit\": 1}]}"
}' > sizes.json

timeout 30 "$PROGRAM" compare sizes.json > out
grep -q '^Q1  *1  *250,001.50  *450,001  *500,001  *0%  within$' out
