#!/bin/sh
# Compares one quote on up to 30 claims of ten round sizes, with terms that aren't round. Each run
# has 15 seconds.
set -e

# Takes the most claims in a year, and then the quote's three terms. Leaves the report in `out`.
compare() {
  counts=$(awk -v most="$1" 'BEGIN {
    for (n = 0; n <= most; n++) printf "%s{\"claims\": %d, \"odds\": %d}", n ? "," : "", n, 1 + n * (most - n)
  }')
  cat > plan.json <<END
{
  "claim_counts": [$counts],
  "claim_sizes": [
    {"size": 1000, "odds": 300}, {"size": 2000, "odds": 250}, {"size": 5000, "odds": 180},
    {"size": 10000, "odds": 120}, {"size": 25000, "odds": 70}, {"size": 50000, "odds": 40},
    {"size": 100000, "odds": 22}, {"size": 250000, "odds": 11}, {"size": 500000, "odds": 5},
    {"size": 1000000, "odds": 2}
  ],
  "bad_year_one_in": 200,
  "risk_limit": 1000000,
  "quotes": [{"name": "B", "premium": 300000, "deductible": $2, "claim_limit": $3, "annual_limit": $4}]
}
END

  code=0
  timeout 15 "$PROGRAM" compare plan.json > out || code=$?
  [ $code -le 1 ] || { echo "$*: exited with $code" >&2; exit 1; }
}

# Takes the row that the report has to have, with one space between its words.
expect_row() {
  tr -s ' ' < out | grep -qxF "$1" || { echo "expected $1, in:" >&2; cat out >&2; exit 1; }
}

compare 30 1163 232600 3489000
expect_row 'B 300,000 362,345.49 1,106,593 26,811,000 <0.01% over by 106,593'

compare 30 2500 75000 1500000
expect_row 'B 300,000 424,125.00 1,444,500 28,800,000 <0.01% over by 444,500'

compare 25 1163 232600 3489000
expect_row 'B 300,000 351,954.58 1,093,615 21,811,000 <0.01% over by 93,615'

# Any terms should do as well. These are drawn, the same ones in every run. The worst year has 30
# claims of 1,000,000, for which the insurer pays all that it can.
seed=1
draw() {
  seed=$(( seed * 48271 % 2147483647 ))
  drawn=$(( $1 + seed % ($2 - $1) ))
}

for _ in 1 2 3 4 5 6; do
  draw 500 5500; deductible=$drawn
  draw 50000 300000; claim_limit=$drawn
  draw 1000000 4000000; annual_limit=$drawn
  compare 30 $deductible $claim_limit $annual_limit

  paid=$(( 30 * claim_limit < annual_limit ? 30 * claim_limit : annual_limit ))
  [ "$(awk '$1 == "B" { print $5 }' out | tr -d ,)" = $(( 30300000 - paid )) ]
done

# The first plan again, written with one kind that has no annual limit but the quote's.
compare 30 1163 232600 3489000
mv out expected
sed -e 's/"claim_counts"/"kinds": [{"name": "Fire", &/' -e 's/^  ],$/]}],/' \
  -e 's/"deductible".*"claim_limit": [0-9]*/"cover": [{"kind": "Fire", &, "annual_limit": 1000000000}]/' \
  plan.json > kinds.json
timeout 15 "$PROGRAM" compare kinds.json > out || [ $? = 1 ]
cmp out expected
