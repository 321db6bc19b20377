# What the scripts share. It has no #! line, so it isn't run as one of them.

fail() {
  echo "$*" >&2
  exit 1
}

# Runs the program with the arguments after the first, which is the exit code to expect. A script
# that sets `seconds_allowed` gives each run that long.
expect_exit() {
  expected_code=$1
  shift
  code=0
  timeout "${seconds_allowed:-0}" "$PROGRAM" "$@" || code=$?
  [ "$code" != 124 ] || fail "$*: took over $seconds_allowed s"
  [ "$code" = "$expected_code" ] || fail "$*: exited with $code, not $expected_code"
}

run() { expect_exit 0 "$@"; }

# Takes a whole line that the file `out` has to have, with one space between its words.
expect_line() {
  tr -s ' ' < out | grep -qxF "$1" || fail "expected $1, in:
$(head -20 out)"
}

# Takes the name of a row in the file `out`, and the number of one of its columns. Prints that cell.
cell() { awk -v name="$1" -v column="$2" '$1 == name { print $column }' out; }

# Ten round sizes, in thousands.
round_sizes='1 2 5 10 25 50 100 250 500 1000'

# Prints a risk's two fields. Takes the most claims in a year, the odds of n claims as a formula, the
# sizes in thousands, and their odds, which are 1 if they're left out.
risk() {
  awk -v most="$1" -v sizes="$3" -v size_odds="$4" 'BEGIN {
    printf "\"claim_counts\": ["
    for (n = 0; n <= most; n++) printf "%s{\"claims\": %d, \"odds\": %d}", n ? "," : "", n, '"$2"'
    printf "], \"claim_sizes\": ["
    count = split(sizes, size)
    has_odds = split(size_odds, odds)
    for (i = 1; i <= count; i++) {
      printf "%s{\"size\": %d000, \"odds\": %d}", (i > 1 ? "," : ""), size[i], has_odds ? odds[i] : 1
    }
    print "]"
  }'
}

# Takes the most claims in a year. Half that many is the likeliest, and large sizes are rare.
busy_risk() { risk "$1" '1 + n * (most - n)' "$round_sizes" '300 250 180 120 70 40 22 11 5 2'; }

# Takes a deductible, a per-claim limit and an annual limit, and prints them as fields.
terms() { echo "\"deductible\": $1, \"claim_limit\": $2, \"annual_limit\": $3"; }
