# Losses the Company Keeps

This command helps a finance department choose among insurance quotes. Quotes are hard to compare, because each has its own deductible and limits, and so leaves the company with a different part of its losses. You give the odds for the number and size of a year's claims, the quotes, and the most that a bad year may cost. The command works out the exact odds of what the company would still pay under each quote, and recommends the one that's cheapest on average within that risk limit.

## Comparing quotes
Build the command, and run `compare` on a plan. This one has three quotes for a warehouse.

    $ stet build -o tmp/losses
    $ tmp/losses compare examples/warehouse.json
    Each cost is the premium plus the losses that the company keeps.
    Risk limit: a 1-in-100 bad year may cost at most 125,000.

    Quote  Premium  Expected cost  Bad-year cost  Worst year  Cover runs out  Risk limit
    Alder   14,000      31,108.24        218,000   1,664,000           0.37%  over by 93,000
    Birch   27,000      37,385.06         83,000   1,527,000           0.17%  within
    Cedar   42,000      43,713.99         48,000   1,242,000           0.01%  within

    Recommended: Birch, the cheapest on average within the risk limit.

Alder is the cheapest on average, but its bad year breaks the risk limit, so Birch is recommended. Every cost in the table includes the premium.
- **Expected cost** is what a year costs on average.
- **Bad-year cost** is the lowest cost that's exceeded with a chance of at most 1 in N, here 1 in 100. A quote is within the risk limit if this is no more than the limit.
- **Worst year** is the most that any possible year costs.
- **Cover runs out** is the chance that the insurer pays the whole of an annual limit.

## Writing a plan
A plan is a JSON file, and the easiest way to write one is to copy [examples/warehouse.json](examples/warehouse.json). Give `-` in place of the file's name to read it from standard input. Every field is required, and every number is whole.

| Field | Meaning |
|-|-|
| `claim_counts` | Each row gives the `odds` of one number of `claims` in a year. Odds are relative, so 3 and 1 mean 75% and 25%. Leave out a row that can't happen. |
| `claim_sizes` | Each row gives the `odds` of one `size` of claim. Sizes are independent of each other, and of how many claims there are. |
| `bad_year_one_in` | This is the N of a 1-in-N bad year. |
| `risk_limit` | This is the most that a bad year may cost, premium included. |
| `quotes` | Each has a `name`, a `premium`, a `deductible` for each claim, a `claim_limit` on what's paid after that deductible, and an `annual_limit` on the year's payments. For no limit, give a very large one. To compare going uninsured, give all zeros. |

### Kinds of loss
If quotes give theft, fire and flood their own terms, list `kinds` in place of `claim_counts` and `claim_sizes`, and give each quote a `cover` in place of its `deductible` and `claim_limit`. [examples/kinds.json](examples/kinds.json) is a fuller example.

    {
      "kinds": [
        {
          "name": "Fire",
          "claim_counts": [{"claims": 0, "odds": 1}, {"claims": 1, "odds": 1}],
          "claim_sizes": [{"size": 100, "odds": 3}, {"size": 500, "odds": 1}]
        },
        {
          "name": "Theft",
          "claim_counts": [{"claims": 0, "odds": 1}, {"claims": 2, "odds": 1}],
          "claim_sizes": [{"size": 40, "odds": 1}]
        }
      ],
      "bad_year_one_in": 10,
      "risk_limit": 250,
      "quotes": [
        {"name": "Ash", "premium": 50, "annual_limit": 320, "cover": [
          {"kind": "Fire", "deductible": 50, "claim_limit": 300, "annual_limit": 1000},
          {"kind": "Theft", "deductible": 10, "claim_limit": 100, "annual_limit": 50}
        ]}
      ]
    }

Kinds are independent of each other. A `cover` lists every kind exactly once, in any order, with zeros for one that isn't covered. Each claim gets its kind's deductible and per-claim limit, the kind's `annual_limit` caps the sum of those payments, and the quote's then caps the sum over all kinds. Cover has run out when the insurer has paid the quote's whole limit, or the whole of a kind's that's above 0. `compare` and `distribution` describe the whole year, all kinds together.

## What can mislead
The figures are exact for the plan that you give, but they can still lead to a bad choice in these ways.
- **A ruinous year doesn't count against the risk limit if its chance is at most 1 in N.** With a 1% chance of losing 1,000,000, going uninsured has a 1-in-100 bad year that costs 0, so it may be recommended. Read the "Worst year" column to see that danger.
- **One event that hits two kinds has to be written as one kind.** Kinds are taken to be independent. If a fire damages both building and stock, and those are listed as two kinds, the two losses will seldom fall in the same year, and the bad year can look too mild.
- **"Cover runs out" ignores the per-claim limit and kinds that aren't covered, so less cover can look better.** A quote that pays only a little of each claim may never reach its annual limit, and then shows 0%. In examples/kinds.json, taking away Alder's theft cover brings its 0.55% down to <0.01%.
- **A row that's repeated or left out changes the odds without a warning.** Odds needn't add up to 100, and those of repeated rows are added together. Leaving out the warehouse's largest size changes the recommendation from Birch to Alder.

## Options and other commands
### Staying with your insurer
At renewal, `--current NAME` names the quote of the insurer that you already have, and `--margin AMOUNT` is the average saving that a change has to beat. The margin is a whole number, and 0 if it's left out, so you stay on a tie.

    $ tmp/losses compare examples/warehouse.json --current Cedar --margin 7000 | tail -1
    Recommended: Cedar, the current quote, since changing to Birch saves no more than 7,000.

Only that last line changes. The report is the usual one if the current quote is recommended anyway, if a change saves more than the margin, or if the current quote breaks the risk limit, which no margin excuses.

### Listing the odds
`distribution` prints the odds of every loss as CSV, or with `--quote`, of every cost under that quote. A row's exact chance is `weight / out_of`.

    $ tmp/losses distribution examples/warehouse.json --quote Birch | head -3
    kept,cost,cover_runs_out,chance,weight,out_of
    0,27000,false,0.2,20000000000000,100000000000000
    2000,29000,false,0.165,16500000000000,100000000000000

### Breaking a cost down
`breakdown` shows where one quote's expected cost comes from, so that you know which term to negotiate. This plan has three kinds of loss.

    $ tmp/losses breakdown examples/kinds.json --quote Alder
    Kind   Expected loss  Expected kept  Limit runs out
    Theft       7,920.00       5,287.67           0.55%
    Fire        9,030.00       3,315.90          <0.01%
    Flood       5,053.00       5,053.00        no cover

    Kept beyond the quote's annual limit: 0.09
    Premium: 14,000
    Expected cost: 27,656.66

A row has the kind's loss before insurance, what's kept under its own three terms alone, and the chance that those payments reach its own annual limit. "Kept beyond the quote's annual limit" is what lifting that limit, and nothing else, would save on average. Each figure is rounded by itself, so the printed parts may not quite add up.

A plan without kinds has one row, named `All`. It shows what's kept under the deductible and per-claim limit alone, and the chance that the quote's annual limit runs out.

### Names
`--quote`, `--current` and a cover's `kind` match a name whatever its case, outer spaces and invisible characters. `I`, `i`, `İ` and `ı` count as one letter, however the dot is encoded, and `'`, `‘` and `’` count as one character. Two quotes or two kinds whose names match in this way are refused. Names print as the plan spells them.

If `--quote` or `--current` finds nothing, the message lists the plan's first ten quotes, and says how many more there are. A name in a plan can't hold a control character or a direction mark. The message gives the first one's code, as in `U+200E`, since it may be invisible.

### Exit codes
The exit code is 0 on success, 1 if `compare` finds no quote within the limit, 2 for a bad plan or command line, and 3 if the output couldn't be written. If its reader stops early, as `head` does, it ends quietly with 141.

## How long it takes
Time and memory grow with the number of different totals that claims can reach, so use round sizes. These times are for `compare` with one quote, on four cores. Each kind has ten round sizes from 1,000 to 1,000,000, unless the row says otherwise. Terms are a deductible, a per-claim limit and an annual limit.

| Plan | Most claims of each kind | Time |
|-|-:|-:|
| Three quotes with round terms | 30 | 0.2 s |
| The same | 70 | 1.3 s |
| Terms of 1,163, 232,600 and 3,489,000, or of 2,500, 75,000 and 1,500,000 | 30 | 0.2 s |
| Two kinds that each have terms of 10,000, 500,000 and 3,000,000, and share a limit of 3,000,000 | 10 | 0.4 s |
| The same, with one kind's terms at 5,000, 250,000 and 2,000,000 | 10 | 0.8 s |
| Two kinds, for `distribution` without a quote | 30 | 1.5 s |
| Three kinds with round terms, and no annual limit but the quote's | 10 | 4 s |

These plans are still slow:

| Plan | Most claims of each kind | Time |
|-|-:|-:|
| A high deductible and a low per-claim limit that aren't round, such as 27,111 and 61,237 | 30 | 19 s, 0.6 GB |
| Many claims under terms that aren't round, such as 1,163, 232,600 and 3,489,000 | 70 | 34 s, 1 GB |
| Three quotes, and ten sizes that aren't round, such as 10,987 | 20 | 22 s, 1.5 GB |
| Two kinds whose terms aren't round, and whose shared limit can run out | 10 | 5 s, 1 GB |
| Two kinds with many claims, whose shared limit can run out | 30 | 31 s, 2.7 GB |
| Three kinds whose own limits of 1,500,000 and shared one of 3,000,000 can all run out | 10 | 164 s, 4.6 GB |

The number of claims has no limit of its own, and each takes a step, so a plan with a trillion is accepted but won't finish.

## What's proved and what's tested
In short, it's proved that every figure is exact, and that a quote which breaks the risk limit is never recommended. Reading the command line, deciding which names are the same, laying out the tables and speed are only tested. `stet prove --thorough` checks the proofs, and `stet test --thorough --scripts` runs the tests.

A figure is *exact* if it's what you'd get by listing every possible year, claim by claim. src/definition.stet spells that out, and calls none of the program's code. It applies the per-claim terms to each claim, the kind's annual limit to their total, and then the quote's to the sum over all kinds.

These are proved for every run that finishes:
- **Reading.** An accepted plan holds just what its JSON says, and each kind gets the terms listed under its name. `--quote` and `--current` find the quote of that name whenever there is one. No name matches two quotes, or two kinds.
- **Refusing.** A plan with valid fields is refused exactly when two quotes or two kinds share a name, a `cover` doesn't list just the plan's kinds once each, or a premium plus the largest possible loss wouldn't fit in 64 bits.
- **Shares.** The company's and the insurer's shares of a claim add up to the loss. The insurer never pays more than the per-claim limit, the kind's annual limit or the quote's. The odds never have the company keep more than it lost, or recover more than the quote's annual limit.
- **The distribution** lists each way that a year can end (what the company keeps, and whether the cover ran out) just once, with its exact chance. It lists nothing that can't happen, and the weights add up to `out_of`. The lowest cost comes first, and at the same cost, the year in which the cover lasts.
- **Each quote's figures** are exact: its expected cost, bad-year cost, worst year and chance that the cover runs out.
- **Order.** Neither the order of the kinds nor the order of a year's claims changes those figures.
- **The breakdown** has a row for each kind, in the plan's order, and every figure in it is exact. In either form of plan, the amount beyond the quote's annual limit is just what lifting that limit would save on average. Before rounding, the kinds' expected kept, the amount beyond the quote's limit and the premium add up to the expected cost that `compare` gives.
- **The risk limit.** The recommended quote is always within it: its chance of costing more than `risk_limit` is at most 1 in `bad_year_one_in`. Those rarer years may cost far more. If any quote is within the limit, one is recommended.
- **The usual choice** is the quote with the lowest expected cost of those within the limit. A tie goes to the lower bad-year cost, and then to the one listed first. It's recommended unless you stay.
- **Staying.** You stay with the `--current` quote exactly when it's within the limit, and the usual choice is another quote that saves no more than the margin. On average, staying never costs more than the margin over any quote within the limit. The two options change neither the usual choice nor anything above the report's last line.
- **Rounding.** In the report and the breakdown, averages and percentages are rounded once, to two places, with a half going up. Only an impossible event prints as 0%, and only a certain one as 100%. Others that would round to those print as <0.01% or >99.99%.
- **The report** has a row for each quote, in the plan's order, with that quote's own figures. A row says "within" exactly when the quote is within the risk limit, and otherwise by how much it's over. The last line names the recommended quote, if there is one. If you stay, it gives the usual choice and the margin too.
- **The CSV** is a header, and then one line for each entry of the distribution, with its exact amounts, `weight` and `out_of`.
- **Commands.** The command that was asked for is run once, on the plan that was read, and nothing else writes to standard output.
- **Exit codes.** Output that can't be written gives 3, except to a closed pipe. A refused command line, a plan that's refused or can't be read, and an unknown name after `--quote` or `--current` give 2. Otherwise the code is 0, or 1 if `compare` recommends nothing.
- **No overflow.** For a plan that's accepted, none of the program's own arithmetic overflows, and no index is out of range.

The proofs stop at these, which are only tested:
- Parsing the command line, which includes refusing a bad `--margin` or one without `--current`, and getting the plan's bytes from the file that it names.
- Which values are valid in a field, such as odds of at least 1 or a name that isn't blank, and which names count as the same.
- That a plan which mixes the forms with and without `kinds` is refused, and that no plan can be read as both.
- Laying out the rows of the report and the breakdown as tables, under the right headings.
- The wording of the help, of error messages (with their lists of quotes and codes of characters) and of the line that recommends no quote.
- The digits of the CSV's `chance` column, which is rounded, so that a tiny chance can show as 0.
- That a full disk is noticed as a failed write, and that a closed pipe gives 141.

The tests also run the whole command on small generated plans, and compare the report, both CSVs and the exit code with a slow model that lists every year. They check the report with each quote as the current one, and each quote's breakdown too. For generated plans with kinds, in more than one order, they compare both CSVs, the expected cost and the breakdown's figures. Scripts run each command on half a million quotes, kinds, sizes and numbers of claims, within time limits. They also time three kinds with the warehouse's odds, two kinds with many claims, and terms that aren't round. Nothing about speed is proved.

It's checked at run time that a chance can be turned into a float for the `chance` column. Nothing proves that a run finishes, that memory lasts, or that Stet's libraries never panic.

## Finding your way in the code
src/main.stet has the commands, and src/plan.stet reads a plan. The top of src/distribution.stet explains how the odds are worked out. Each module's tests are beside it, the tests of whole commands are in src/commands/, and the scripts in test/ run the built program. NOTES.md has the rules that must always hold.
