# Notes

## Open questions about the spec
- Should a plan that's too large to finish be refused? The spec says that the odds are "bounded", and gives no bound. Today any number of claims is accepted, so a slip such as a size typed as `claims` runs on with no message. A limit would catch that, but would also refuse large plans that do finish, such as 4,000 claims of two sizes, which takes under 10 seconds.
- Should names that merely look alike be refused? Today a Latin A and a Cyrillic А make two different names, so two rows of the report can look the same. The alternative is to give each quote's position in the recommendation too.

## Rules that must always hold
1. What we pay and what the insurer pays add up exactly to the loss, and neither is ever negative.
2. The deductible and the per-claim limit apply to each claim first, and the annual limit applies to what they leave.
3. The insurer never pays more than the per-claim limit for a claim, or more than the annual limit in a year.
4. The odds are exact: every possible year counts with its true chance, and nothing is rounded before it's printed.
5. A quote that breaks our risk limit is never recommended, however low its average cost.
6. If any quote is within the limit, we're recommended the one of those with the lowest expected cost.
7. Each way that a year can end (what we keep, and whether the cover ran out) has exactly one row, which gives its whole chance.
8. No row is printed for something that can't happen, and the rows' weights add up to `out_of`.
9. The report agrees with itself: the recommended quote is marked as within the limit, and if none is recommended, none is marked so.
10. A plan that's accepted never overflows. It's refused if any quote's premium plus the largest possible loss, before insurance, wouldn't fit in 64 bits.
11. A command whose output is incomplete never exits with 0 or 1.

## Other rules
- The per-claim limit caps the payment, after the deductible. So with a deductible of 10 and a limit of 100, a claim of 500 is paid 100 and not 90.
- A quote's `deductible` applies to each claim, never to the year.
- Odds are finite tables of whole numbers, and claims are independent, of each other and of how many there are.
- The bad-year cost is the lowest cost, premium included, that is exceeded with a chance of at most 1 in N. The risk limit bounds that cost, and says nothing about how bad the rarer years get.
- A bad year that costs exactly the risk limit is within it.
- Quotes are ranked by exact expected cost, so two that print the same may not tie. A true tie goes to the lower bad-year cost, and then to the one listed first.
- Cover has run out when the insurer has paid the whole annual limit, even if nothing went unpaid because of it. So an annual limit of 0 always runs out, and hitting the per-claim limit doesn't count.
- Table rows may come in any order, and the odds of rows with the same value add up. Odds of 0 are refused, since they may be a rare loss that was rounded away.
- Unknown and repeated fields are refused.
- Two names are the same if they differ only in case, outer spaces, the kind of space, invisible characters or how an accent is encoded. Two such quotes are refused, and `--quote` matches names in the same way. A name with only spaces and invisible characters is refused as blank.
- Expected costs and percentages print with two places, and a half rounds up. Only an impossible event prints as 0%, and only a certain one as 100%.
- In the CSV, rows are in rising order of cost. A cost that can arise both with and without the cover running out has a row for each, `false` first. `out_of` isn't reduced. The `chance` column is rounded to about 16 digits, and a small one is written as in `4e-8`. It has fewer digits below about 1e-308, and is 0 below about 1e-324.
