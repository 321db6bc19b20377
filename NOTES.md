# Notes

## Rules that must always hold
1. What we pay and what the insurer pays add up exactly to the loss, and neither is ever negative.
2. Each claim gets its kind's deductible and per-claim limit first. The kind's annual limit caps the sum of those payments, and then the quote's annual limit caps the sum over all kinds. The insurer never pays more than any of those limits.
3. The odds are exact: every possible year counts with its true chance, and nothing is rounded before it's printed. No figure depends on the order in which claims happen, or in which kinds and their cover are listed.
4. A quote that breaks our risk limit is never recommended, however low its average cost, and even if it's the current one.
5. If any quote is within the limit, we're recommended the one of those with the lowest expected cost. The one exception is that we stay with a current quote that's within the limit, if it costs no more than the margin above that one, on average.
6. The report agrees with itself: the recommended quote is marked as within the limit, and if none is recommended, none is marked so. `--current` and `--margin` change nothing above its last line.
7. The CSV has exactly one row for each way that a year can end (what we keep, and whether the cover ran out), and none for what can't happen. Each row gives its whole chance, so the weights add up to `out_of`.
8. In either form of plan, "Kept beyond the quote's annual limit" is exactly what lifting that limit, and nothing else, would save on average. Before rounding, that amount, the kinds' expected kept and the premium add up exactly to the expected cost that `compare` gives.
9. A name never matches two quotes, or two kinds.
10. A plan that's accepted never overflows. It's refused if any quote's premium plus the largest possible loss, before insurance, wouldn't fit in 64 bits. That loss is the sum of the kinds' largest.
11. A command whose output is incomplete never exits with 0 or 1.

## Other rules
- Quotes are ranked, and the saving from a change is judged, on exact expected costs. So two that print the same may not tie.
- `--margin` without `--current` is refused, even if it's 0.
- Cover has run out as soon as an annual limit has been paid in full, even if nothing went unpaid because of it. So a quote's annual limit of 0 always runs out.
- In a breakdown, only an annual limit of 0 shows as `no cover`. A kind whose other terms pay nothing shows 0%.
- A table's rows may come in any order. Odds of 0 are refused, since they may be a rare loss that was rounded away.
- Unknown and repeated fields are refused. A plan that has `kinds` is judged as that form, so in a mix of the two forms it's the other form's field that's reported as unknown.
- A refused `cover` is reported by its first unknown or repeated kind, or else by the first of the plan's kinds that it lacks.
- Names also match whatever kind of space they use, and however an accent is encoded. A dot on any letter but `i` makes a different name, and so does a look-alike letter from another alphabet. A name with only spaces and invisible characters is refused as blank.
- In the CSV, `out_of` isn't reduced, and is the product of what it would be for each kind alone. The `chance` column is rounded to about 16 digits, and a small one is written as in `4e-8`. It has fewer digits below about 1e-308, and is 0 below about 1e-324.
