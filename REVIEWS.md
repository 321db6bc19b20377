# Reviews

## 2027-01-09, at c0cbbe3
I found no wrong figure or recommendation. There are two bugs: one of speed, and a small one in matching names.

### What I tried
- 3,000 random plans of both forms, against a separate model in exact fractions. They had ties, limits of 0, and amounts and odds near 64 bits. The report, both CSVs, the breakdown and `compare`'s exit code all agreed, as did 19,500 runs with each quote as `--current` and margins on both sides of the saving.
- Options that were empty, repeated, misplaced or out of range, and margins such as `7,000` and `7e3`.
- Names in other alphabets, with invisible characters, or like an option.
- Plans that were cut short, doubled, in UTF-16, with a byte-order mark, behind a link or in a pipe, and the program's own output as a plan. Closed and unwritable streams.
- Plans with up to 12 kinds, and with up to 200 claims a year.

### Bug 1: two kinds of ten claims take over a minute, where a second would do
**Input.** Theft and fire each have 0 to 10 claims a year, of ten round sizes, under one quote. This writes that plan as two.json, and the same risk as a single kind as one.json.

    import json
    sizes = [{"size": 1000 * s, "odds": 1} for s in (1, 2, 5, 10, 25, 50, 100, 250, 500, 1000)]
    terms = {"deductible": 10000, "claim_limit": 500000, "annual_limit": 3000000}
    quote = {"name": "B", "premium": 300000, "annual_limit": 3000000}
    limit = {"bad_year_one_in": 100, "risk_limit": 10000000}
    names = ("Theft", "Fire")
    each = [{"claims": n, "odds": 1} for n in range(11)]
    both = [{"claims": n, "odds": 11 - abs(n - 10)} for n in range(21)]
    json.dump({"kinds": [{"name": k, "claim_counts": each, "claim_sizes": sizes} for k in names],
               "quotes": [{**quote, "cover": [{"kind": k, **terms} for k in names]}], **limit},
              open("two.json", "w"))
    json.dump({"claim_counts": both, "claim_sizes": sizes, "quotes": [{**quote, **terms}], **limit},
              open("one.json", "w"))

**The right answer** is the report in a few seconds. This is an ordinary plan that follows README.md's advice to use round sizes, and the program gives the identical report for one.json in 0.7 s. README.md warns that each further kind multiplies the work, but calls ten claims of ten round sizes instant.

**What it did.** `compare two.json` took 79 s, with no sign of progress. The report was right.
- `breakdown two.json --quote B` took 81 s.
- With other terms for theft (5,000, 250,000 and 2,000,000), `compare` took 96 s.
- With the quote's `annual_limit` at 1,000,000,000, it took 0.3 s.
- I stopped a plan with three such kinds after 500 s. It had uneven odds like test/size.sh's, and no annual limit but the quote's. The same risk as a single kind took 5 s.

### Bug 2 (small): Turkish names that differ only in case don't match
**Input.** Rename Birch to `Işık` in examples/warehouse.json, and run `compare` with `--current IŞIK`.

**The right answer** is the report, and exit code 0. NOTES.md says that names are the same if they differ only in case, and gives no exception.

**What it did.** It said `no quote is named "IŞIK"`, and exited with 2. So did `breakdown --quote IŞIK`, and `--current ipek` for a quote named `İpek`. A plan with both `Işık` and `IŞIK` is accepted. The owner may prefer to make this an exception in NOTES.md.

### For the owner to decide
Each of these does what README.md, NOTES.md or a ticket says, but could hurt a user.
1. **A ruinous year doesn't count if its chance is at most 1 in N.** With a 1% chance of losing 50,000,000, and a 1-in-100 limit of 700,000, going uninsured is "within", with a bad-year cost of 0. It's recommended over full cover at 600,000. Only the "Worst year" column shows the danger.
2. **"Cover runs out" ignores the per-claim limit.** For that same risk, a quote that pays at most 100,000 of the claim, with a very large annual limit, shows 0%, just as full cover does.
3. **Nothing says why we leave a current quote that breaks the risk limit.** On the warehouse plan, `--current Alder --margin 999999` recommends Birch, which costs more on average. Only Alder's "over by 93,000" explains it. This is the open question in NOTES.md. I agree that Alder mustn't be recommended.
4. **Without kinds, "Kept beyond the quote's annual limit" is always 0.00.** The warehouse's Alder shows 0.00, though lifting its annual limit would save 179.24 a year. That amount is in "Expected kept", so a reader may think that the limit isn't worth negotiating.
5. **A plan that's too large runs on in silence.** With a trillion claims, it had printed nothing when I stopped it after 10 s. The owner has settled that there's no limit, but a mistyped count gets no warning either.
