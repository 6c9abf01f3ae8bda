# Reviews

## 2027-01-09, a second look
**One bug found.**

### Bug 1. The report can silently leave out the closest recipe, and disagree with the CSV
This is glen's alcohol table, roughly, with a small step between 53% and 54%, as joining two sources
might leave.

    {"still": {"charge": {"litres": 8000, "abv": 23}, "heating_kw": 460, "run_minutes": 420,
               "pot_abv":            [0,    5,    10,  20,  30,  40,  53,  54,  60,  80],
               "alcohol_volatility": [11.5, 10.5, 9.6, 8.2, 6.7, 5.2, 3.9, 3.3, 2.7, 1.5],
               "compounds": []},
     "house_style": {"abv": {"target": 82, "margin": 1}},
     "limits": {"yield": {"min": 676}}}

- **The right answer** is a report that agrees with the CSV (NOTES.md's rules 6 and 8). The CSV has
  75,252 eligible pairs. The closest is 0 and 29, with a distance of 0.635 and a yield of 676.007.
- **The report** says to cut at 0 and 30, at 0.665, and counts 75,251. It leaves 0 and 29 off the list,
  even with `--top 50000`. Nothing is printed on standard error.
- With `"abv": {"min": 81.35}` as a second limit, the report says "No cuts can be recommended", and
  exits with 1. The CSV still has 0 and 29 as eligible.
- With windows of 0 to 5 and 20 to 40, the report does say 0 and 29. So trying more cuts gives a
  farther recipe.

The loss can be larger. Here the CSV's closest are 35 and 47 (distance 3.812, yield 206.19), and then
36 and 48. The report lists neither, and says to cut at 65 and 78 (distance 9.359), with no warning.

    {"still": {"charge": {"litres": 8000, "abv": 15}, "heating_kw": 395, "run_minutes": 420,
               "pot_abv":            [0,    6,  14.4, 20,   41,   41.3, 47,   63.3],
               "alcohol_volatility": [11.5, 10, 7.33, 6.68, 4.57, 3.81, 2.99, 2.5],
               "compounds": []},
     "cuts": {"first": {"from": 35, "to": 65}, "second": {"from": 47, "to": 147}},
     "house_style": {"yield": {"target": 210, "margin": 1}},
     "limits": {"yield": {"min": 206}}}

The two outputs have to agree, but **the CSV isn't the one that's nearer the truth.** A separately
written still with very short steps gives those two closest recipes yields of 675.6 and 204.7, which
are under their limits.

It's rare, and took a directed search. Each case had a steep stretch in alcohol's table, a short heart,
and a limit very near a recipe's figure. In another such study, the check at run time caught the
miss, and the report was right. README.md names the check's gap, but rules 6 and 8 make no exception
for it.

### What was tried
- Each pair's forecast against its full boil, through a caller that isn't committed, on over 600,000
  studies that were bred toward the worst miss. About 45 had a figure outside its forecast range. No
  pair was wrongly forecast to settle or not to. None missed among the 43,000 that had glen's table at
  every 5% or 10%, with up to 10% of noise.
- Changes to glen that shouldn't matter: the still scaled up and down, the compounds reversed, twice
  the rows on the same lines, and compounds that boil like alcohol, like water or not at all. All agreed.
- One core, three cores, and valgrind's processor, which has no AVX-512. The output was the same.
- Odd options and file names, a byte order mark, CRLF, UTF-16, Latin-1, deep nesting, and compounds
  named like columns or formulas. Very volatile compounds, and very large `max_batches`, were quick.

### For the owner to decide
1. **A printed figure can be further off than README.md's 0.1% suggests,** since that's 0.1% of the
   whole charge, leftovers included. With windows of 35 to 40 and 47 to 60, the second study above
   recommends 35 and 47, with a yield of 206.19 against a true 204.7, which breaks the limit. The worst
   seen was 1.6% of the yield. Should README.md give the error as a share of the figure?
2. **A compound that isn't there can change the recommendation.** Add `{"name": "absent",
   "mg_per_litre": 0, "volatility": [1000, 800, 600, 400, 250, 150, 60, 30]}` to examples/glen.json, and
   the cuts go from 36 and 155 to 37 and 156. The latter's yield goes from 1719.8 to 1720.0, which is
   the limit. That's within the stated accuracy. Should the report say when a limit is that close?

## 2027-01-09, after `stay_within`
**No bug found.**

### What was tried
- The report against the CSV, on about 43,000 drawn studies, with limits set exactly on a recipe's
  figures. They had smooth, rounded and jagged tables, the ends of every range, runs of up to a
  million minutes, and 1 to 20,000 `max_batches`. Every tally and list agreed, with no panic and no
  wrong forecast.
- About 1,700 changeovers against a still written apart from the program. Statuses and tables agreed,
  allowing for the two stills' small differences. Each was also run with a `stay_within` of 0, 1e9,
  exactly the gain, and one bit less. Glen's figures agree with that still to 0.06%.
- The 16 given cases, bad and borderline values of `stay_within` and `step`, repeated and odd names,
  a file cut short, doubled or reached through a link, the CSV piped back in, and a full disk.
- A million pairs with a changeover (7 s) or all listed (1 s), 1,000 compounds, 8,001 table rows, and
  glen with a `max_batches` of 1e9.

### For the owner to decide
These look deliberate, but could hurt a user. The first four change examples/glen.json as shown.

1. **Today's cuts can be passed over with no reason given** (NOTES.md's two open questions).
   - With `"changeover": {"first": 33, "second": 152, "stay_within": 0.1, "limits": {"furfural":
     {"max": 30.1}}}`, the report says to cut at 32 and 150. That's a changeover to gain 0.020, with
     the yield under its limit at first. Today's cuts keep every ordinary limit, but their furfural,
     30.148, is over the limit that was meant for the move. Should that limit bind staying put?
   - With `"changeover": {"first": 33, "second": 151, "stay_within": 1}`, it says to cut at 36 and
     155. Today's yield is 1719.6, under the limit of 1720, so the spec rules them out. The only hint
     is `yield` in the changeover table's `today` row. Should the report say why they weren't kept?
2. **Good cuts of today's aren't mentioned when no pair is eligible.** With `"changeover": {"first":
   33, "second": 152, "stay_within": 0.1}` and windows of 40 to 50 and 60 to 100, the report says "No
   cuts can be recommended", and exits with 1. Today's cuts keep every limit. The ticket asks for this.
3. **A recommended recipe can drift past a limit.** With a `tolerance` of 0.01 and `"limits":
   {"fusels": {"max": 3000}, "furfural": {"max": 31.8}}`, cuts 5 and 126 are recommended with furfural
   at 31.797. Later batches reach 31.941. The changeover's ticket accepted this, and README.md warns
   of it.
4. **A changeover can break an ordinary limit for most of its length.** With `"changeover": {"first":
   20, "second": 180, "step": 2}`, it takes 34 batches, the yield is still under its limit in the
   28th, and the vatted yield is 1691.3. The ticket asks for this, and `outside` shows it.
5. **README.md's 1% for jagged tables fails where alcohol's volatility is 1 at one row and higher at
   the row below.** Take 1,000 L at 30%, 350 kW for 60 minutes, `pot_abv` [20, 30],
   `alcohol_volatility` [50, 1], cuts 0 and 45, and one batch. The pot should stay at 30% and yield
   159.5 LPA, but the CSV says 300.0. That's also the right answer for 1.000001, so rounding decides
   it, and it isn't counted as a bug. A realistic table that ends in 1 at 96% came out exact. Should
   such a steep one be refused?
