#!/bin/sh
# Makes each of a plan's lists long in turn, and runs every command on it. Each run takes a
# second or two. If each row meant a pass over the others, it would take many minutes.
set -e
. "$(dirname "$0")/helpers.sh"

seconds_allowed=30
rows=500000

# Prints a plan with each number of claims, each size and each premium from 1 to the three
# arguments. All the odds are equal, and no quote pays anything.
plan() {
  awk -v counts="$1" -v sizes="$2" -v quotes="$3" '
    function list(name, size, row) {
      printf "\"%s\": [", name
      for (n = 1; n <= size; n++) printf (n > 1 ? "," : "") row, n, n
      printf "], "
    }

    BEGIN {
      terms = "\"deductible\": 0, \"claim_limit\": 0, \"annual_limit\": 1"
      printf "{"
      list("claim_counts", counts, "{\"claims\": %d, \"odds\": 1}")
      list("claim_sizes", sizes, "{\"size\": %d, \"odds\": 1}")
      list("quotes", quotes, "{\"name\": \"Q%d\", \"premium\": %d, " terms "}")
      print "\"bad_year_one_in\": 10, \"risk_limit\": 1000000}"
    }'
}

# Runs the program with the arguments after the first, which is a line that it has to print.
run_for_line() {
  line=$1
  shift
  run "$@" > out
  expect_line "$line"
}

plan 1 1 $rows > quotes.json
run_for_line 'Q500000 500,000 500,001.00 500,001 500,001 0% within' compare quotes.json
run_for_line 'Recommended: Q500000, the current quote, since changing to Q1 saves no more than 499,999.' \
  compare quotes.json --current Q500000 --margin 499999
run_for_line '1,1,1,1' distribution quotes.json
run_for_line '1,500001,false,1,1,1' distribution quotes.json --quote Q500000
run_for_line 'Expected cost: 500,001.00' breakdown quotes.json --quote Q500000

plan 1 $rows 1 > sizes.json
run_for_line 'Q1 1 250,001.50 450,001 500,001 0% within' compare sizes.json
run_for_line '500000,0.000002,1,500000' distribution sizes.json
run_for_line '500000,500001,false,0.000002,1,500000' distribution sizes.json --quote Q1
run_for_line 'All 250,000.50 250,000.50 0%' breakdown sizes.json --quote Q1

# Claims cost nothing here, or each would have to be added to every total so far.
plan $rows 1 1 | sed 's/"size": 1/"size": 0/' > counts.json
run_for_line 'Q1 1 1.00 1 1 0% within' compare counts.json
run_for_line '0,1,500000,500000' distribution counts.json
run_for_line '0,1,false,1,500000,500000' distribution counts.json --quote Q1
run_for_line 'All 0.00 0.00 0%' breakdown counts.json --quote Q1

# Each kind has one claim of 3, and pays 2 of it. The cover lists them in the opposite order.
awk -v kinds=$rows 'BEGIN {
  counts = "\"claim_counts\": [{\"claims\": 1, \"odds\": 1}]"
  sizes = "\"claim_sizes\": [{\"size\": 3, \"odds\": 1}]"
  terms = "\"deductible\": 1, \"claim_limit\": 5, \"annual_limit\": 5"
  printf "{\"bad_year_one_in\": 10, \"risk_limit\": 1000000, \"kinds\": ["
  for (n = 1; n <= kinds; n++) printf "%s{\"name\": \"K%d\", %s, %s}", (n > 1 ? "," : ""), n, counts, sizes
  printf "], \"quotes\": [{\"name\": \"Q1\", \"premium\": 1, \"annual_limit\": 900000, \"cover\": ["
  for (n = kinds; n >= 1; n--) printf "{\"kind\": \"K%d\", %s}%s", n, terms, (n > 1 ? "," : "")
  print "]}]}"
}' > kinds.json
run_for_line 'Q1 1 600,001.00 600,001 600,001 100% within' compare kinds.json
run_for_line '1500000,1,1,1' distribution kinds.json
run_for_line '600000,600001,true,1,1,1' distribution kinds.json --quote Q1
run_for_line "Kept beyond the quote's annual limit: 100,000.00" breakdown kinds.json --quote Q1
