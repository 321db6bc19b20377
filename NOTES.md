# Notes

## Open questions about the spec
None.

## Rules that must always hold
1. What we pay and what the insurer pays add up exactly to the loss, and neither is ever negative.
2. Each claim gets its kind's deductible and per-claim limit first. The kind's annual limit caps the sum of those payments, and then the quote's annual limit caps the sum over all kinds.
3. The insurer never pays more than the per-claim limit for a claim, more than a kind's annual limit for that kind, or more than the quote's annual limit in a year.
4. The odds are exact: every possible year counts with its true chance, and nothing is rounded before it's printed.
5. A quote that breaks our risk limit is never recommended, however low its average cost, and even if it's the current one.
6. If any quote is within the limit, we're recommended the one of those with the lowest expected cost. The one exception is that we stay with a current quote that's within the limit, if changing saves no more than the margin.
7. Each way that a year can end (what we keep, and whether the cover ran out) has exactly one row, which gives its whole chance.
8. No row is printed for something that can't happen, and the rows' weights add up to `out_of`.
9. The report agrees with itself: the recommended quote is marked as within the limit, and if none is recommended, none is marked so.
10. A plan that's accepted never overflows. It's refused if any quote's premium plus the largest possible loss, before insurance, wouldn't fit in 64 bits. That loss is the sum of the kinds' largest.
11. A command whose output is incomplete never exits with 0 or 1.
12. No figure depends on the order in which claims happen, or in which kinds and their cover are listed.
13. Before rounding, the kinds' expected kept, the amount beyond the quote's annual limit and the premium add up exactly to the expected cost that `compare` gives.
14. `--current` and `--margin` change nothing above the report's last line.
15. Staying never costs us more than the margin, on average, over the quote that would have been recommended.
16. A name never matches two quotes, or two kinds.
17. In either form of plan, "Kept beyond the quote's annual limit" is exactly what lifting that limit, and nothing else, would save on average.

## Other rules
- The per-claim limit caps the payment, after the deductible. So with a deductible of 10 and a limit of 100, a claim of 500 is paid 100 and not 90.
- A `deductible` applies to each claim, never to the year.
- Odds are finite tables of whole numbers, and claims are independent, of each other and of how many there are. Kinds are independent of each other.
- The number of claims has no limit, so a plan that's too large to finish is still accepted.
- The bad-year cost is the lowest cost, premium included, that is exceeded with a chance of at most 1 in N. The risk limit bounds that cost, and says nothing about how bad the rarer years get.
- A bad year that costs exactly the risk limit is within it.
- Quotes are ranked by exact expected cost, so two that print the same may not tie. A true tie goes to the lower bad-year cost, and then to the one listed first. Staying with the current quote comes before both.
- The saving from a change is judged on exact expected costs too. A saving of exactly the margin isn't enough.
- The last line doesn't say why we leave a current quote that's over the risk limit, since its row does.
- `--margin` without `--current` is refused, even if it's 0.
- Cover has run out when the insurer has paid the quote's whole annual limit, or the whole of any kind's annual limit that's above 0, even if nothing went unpaid because of it. So a quote's annual limit of 0 always runs out, a kind's never does, and hitting the per-claim limit doesn't count.
- In a breakdown, only an annual limit of 0 shows as `no cover`. A kind whose other terms pay nothing shows 0%. Without kinds, that column is about the quote's annual limit.
- Table rows may come in any order, and the odds of rows with the same value add up. Odds of 0 are refused, since they may be a rare loss that was rounded away.
- Unknown and repeated fields are refused. A plan that has `kinds` is judged as that form, so in a mix of the two forms it's the other form's field that's reported as unknown.
- A refused `cover` is reported by its first unknown or repeated kind, or else by the first of the plan's kinds that it lacks.
- Two names are the same if they differ only in case, outer spaces, the kind of space, invisible characters or how an accent is encoded. `I`, `i`, `İ` and `ı` are one letter, however the dot is encoded, but a dot on any other letter counts. `'`, `‘` and `’` are one character. Look-alike letters from different alphabets make different names. Two quotes or two kinds with the same name are refused, and `--quote`, `--current` and a cover's `kind` match names in the same way. A name with only spaces and invisible characters is refused as blank.
- Expected costs and percentages print with two places, and a half rounds up. Only an impossible event prints as 0%, and only a certain one as 100%.
- In the CSV, rows are in rising order of cost. A cost that can arise both with and without the cover running out has a row for each, `false` first. `out_of` isn't reduced, and is the product of what it would be for each kind alone. The `chance` column is rounded to about 16 digits, and a small one is written as in `4e-8`. It has fewer digits below about 1e-308, and is 0 below about 1e-324.
