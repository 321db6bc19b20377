# Reviews

## 2027-01-09, at c0cbbe3
I found no wrong figure or recommendation. There are two bugs: one of speed, and a small one in matching names.

### What I tried
- 3,000 random plans of both forms, against a separate model in exact fractions. They had ties, limits of 0, and amounts and odds near 64 bits. The report, both CSVs, the breakdown and `compare`'s exit code all agreed, as did 19,500 runs with each quote as `--current` and margins on both sides of the saving.
- Options that were empty, repeated, misplaced or out of range, and margins such as `7,000` and `7e3`.
- Names in other alphabets, with invisible characters, or like an option.
- Plans that were cut short, doubled, in UTF-16, with a byte-order mark, behind a link or in a pipe, and the program's own output as a plan. Closed and unwritable streams.
- Plans with up to 12 kinds, and with up to 200 claims a year.

### Bug 1: two kinds of ten claims take over a minute, where a second would do
**Input.** Theft and fire each have 0 to 10 claims a year, of ten round sizes, under one quote. This writes that plan as two.json, and the same risk as a single kind as one.json.

    import json
    sizes = [{"size": 1000 * s, "odds": 1} for s in (1, 2, 5, 10, 25, 50, 100, 250, 500, 1000)]
    terms = {"deductible": 10000, "claim_limit": 500000, "annual_limit": 3000000}
    quote = {"name": "B", "premium": 300000, "annual_limit": 3000000}
    limit = {"bad_year_one_in": 100, "risk_limit": 10000000}
    names = ("Theft", "Fire")
    each = [{"claims": n, "odds": 1} for n in range(11)]
    both = [{"claims": n, "odds": 11 - abs(n - 10)} for n in range(21)]
    json.dump({"kinds": [{"name": k, "claim_counts": each, "claim_sizes": sizes} for k in names],
               "quotes": [{**quote, "cover": [{"kind": k, **terms} for k in names]}], **limit},
              open("two.json", "w"))
    json.dump({"claim_counts": both, "claim_sizes": sizes, "quotes": [{**quote, **terms}], **limit},
              open("one.json", "w"))

**The right answer** is the report in a few seconds. This is an ordinary plan that follows README.md's advice to use round sizes, and the program gives the identical report for one.json in 0.7 s. README.md warns that each further kind multiplies the work, but calls ten claims of ten round sizes instant.

**What it did.** `compare two.json` took 79 s, with no sign of progress. The report was right.
- `breakdown two.json --quote B` took 81 s.
- With other terms for theft (5,000, 250,000 and 2,000,000), `compare` took 96 s.
- With the quote's `annual_limit` at 1,000,000,000, it took 0.3 s.
- I stopped a plan with three such kinds after 500 s. It had uneven odds like test/size.sh's, and no annual limit but the quote's. The same risk as a single kind took 5 s.

### Bug 2 (small): Turkish names that differ only in case don't match
**Input.** Rename Birch to `Işık` in examples/warehouse.json, and run `compare` with `--current IŞIK`.

**The right answer** is the report, and exit code 0. NOTES.md says that names are the same if they differ only in case, and gives no exception.

**What it did.** It said `no quote is named "IŞIK"`, and exited with 2. So did `breakdown --quote IŞIK`, and `--current ipek` for a quote named `İpek`. A plan with both `Işık` and `IŞIK` is accepted. The owner may prefer to make this an exception in NOTES.md.

### For the owner to decide
Each of these does what README.md, NOTES.md or a ticket says, but could hurt a user.
1. **A ruinous year doesn't count if its chance is at most 1 in N.** With a 1% chance of losing 50,000,000, and a 1-in-100 limit of 700,000, going uninsured is "within", with a bad-year cost of 0. It's recommended over full cover at 600,000. Only the "Worst year" column shows the danger.
2. **"Cover runs out" ignores the per-claim limit.** For that same risk, a quote that pays at most 100,000 of the claim, with a very large annual limit, shows 0%, just as full cover does.
3. **Nothing says why we leave a current quote that breaks the risk limit.** On the warehouse plan, `--current Alder --margin 999999` recommends Birch, which costs more on average. Only Alder's "over by 93,000" explains it. This is the open question in NOTES.md. I agree that Alder mustn't be recommended.
4. **Without kinds, "Kept beyond the quote's annual limit" is always 0.00.** The warehouse's Alder shows 0.00, though lifting its annual limit would save 179.24 a year. That amount is in "Expected kept", so a reader may think that the limit isn't worth negotiating.
5. **A plan that's too large runs on in silence.** With a trillion claims, it had printed nothing when I stopped it after 10 s. The owner has settled that there's no limit, but a mistyped count gets no warning either.

## 2027-01-09, at 0bb4909
A second review of the same code, looking where the first didn't. Again I found no wrong figure or recommendation. There's one new bug of speed, and a wider case of bug 1. The numbering carries on from above.

### What I tried
- Numbers written as `14000.0`, `14.000`, `14E3`, `"14000"` or past 64 bits. Escaped and repeated keys, Latin-1, deep nesting, a mix of the forms, and a plan inside another. Each was read rightly or refused with 2.
- The `chance` column in 65,400 rows, each of which was the nearest float to `weight / out_of`. Weights of over 11,000 digits, against the binomial formula.
- Five plans with 30 claims, too many to list every year, against a separate exact model.
- Runs that stop partway: signals, a file-size limit, and too little memory. None exited with 0 or 1. Slow and non-blocking pipes lost nothing.
- Tables with wide, combining and right-to-left names.
- Time, changing one thing at once: a quote's terms, the order of the kinds, an uncovered kind, up to 40 kinds, and up to 1,000 claims. Eight sets of terms for three kinds with the warehouse's odds each took a second or less.

### Bug 3: one quote whose terms aren't round takes two minutes and 1 GB, though the sizes are round
**Input.** This is test/size.sh's plan, with up to 30 claims of ten round sizes. Its one quote has terms of 1,000, 200,000 and 3,000,000 in another currency, converted at 1.163.

    import json
    sizes = zip((1, 2, 5, 10, 25, 50, 100, 250, 500, 1000), (300, 250, 180, 120, 70, 40, 22, 11, 5, 2))
    json.dump({"claim_counts": [{"claims": n, "odds": 1 + n * (30 - n)} for n in range(31)],
               "claim_sizes": [{"size": 1000 * s, "odds": o} for s, o in sizes],
               "bad_year_one_in": 200, "risk_limit": 1000000,
               "quotes": [{"name": "B", "premium": 300000, "deductible": 1163,
                           "claim_limit": 232600, "annual_limit": 3489000}]},
              open("converted.json", "w"))

**The right answer** is the report within about 15 s. README.md says that with ten round sizes, 30 claims take 5 to 15 seconds under three quotes. It says nothing of the terms, which the insurer sets and a user can't round without changing the answer. My exact model, in plain Python, gives the same four figures in 0.9 s.

**What it did.** `compare converted.json` took 109 s and 1 GB. The report was right, with an expected cost of 362,345.49 and a bad year of 1,106,593.
- With test/size.sh's own terms for B (10,000, 500,000 and 3,000,000), it took 7 s and 85 MB.
- Under test/size.sh's three quotes, converting B's terms as above took the run from 10 s to 121 s.
- Round terms can miss README.md's figure too: 2,500, 75,000 and 1,500,000 took 40 s.

### Bug 1 is wider: it also happens with no insurance at all
**Input.** In bug 1's script, give each kind up to 30 claims, and run `distribution` with no `--quote`. The two lines become:

    each = [{"claims": n, "odds": 1} for n in range(31)]
    both = [{"claims": n, "odds": 31 - abs(n - 30)} for n in range(61)]

**The right answer** is the CSV in a few seconds, since one.json gives the very same bytes in 2 s.

**What it did.** `distribution two.json` took 100 s, and 135 s on a second run. So a cure that only deals with the quote's annual limit won't be enough.

### For the owner to decide
6. **One event listed as two kinds hides its bad year.** Kinds are independent, as the ticket asked, but insurers often give building and stock their own terms, and one fire hits both. Take a 1-in-50 fire that costs 100,000 of each, a 1-in-100 limit of 150,000, and full cover at 6,000. As two kinds, going uninsured has a bad year of 100,000, and is recommended. As one kind, it's over by 50,000. README.md states the independence, but not this danger.
7. **Less cover can make "Cover runs out" look better.** In examples/kinds.json, Alder shows 0.55%. With Birch's flood terms added it shows 2.21%, and with its theft cover taken away, <0.01%. Nothing in `compare` says that a quote leaves a kind out.
8. **A row that's pasted twice or left out changes the answer in silence,** since odds are relative and repeated rows add up. Repeating the warehouse's first size takes Alder's expected cost from 31,108.24 to 26,208.06. Leaving out its last size, so that the odds add up to 99, changes the recommendation from Birch to Alder.
9. **Pasted names can be refused for a reason that's hard to see.** `--current "Lloyd's"` doesn't find `Lloyd’s`, and the message doesn't list the plan's names. A name in a plan that ends in the invisible direction mark U+200E or U+200F "can't be blank or hold control characters", though `--current` ignores U+200E. Both exit with 2.
