# Reviews

## 2027-01-09, after `stay_within`
**No bug found.**

### What was tried
- The report against the CSV, on about 43,000 drawn studies, with limits set exactly on a recipe's
  figures. They had smooth, rounded and jagged tables, the ends of every range, runs of up to a
  million minutes, and 1 to 20,000 `max_batches`. Every tally and list agreed, with no panic and no
  wrong forecast.
- About 1,700 changeovers against a still written apart from the program. Statuses and tables agreed,
  allowing for the two stills' small differences. Each was also run with a `stay_within` of 0, 1e9,
  exactly the gain, and one bit less. Glen's figures agree with that still to 0.06%.
- The 16 given cases, bad and borderline values of `stay_within` and `step`, repeated and odd names,
  a file cut short, doubled or reached through a link, the CSV piped back in, and a full disk.
- A million pairs with a changeover (7 s) or all listed (1 s), 1,000 compounds, 8,001 table rows, and
  glen with a `max_batches` of 1e9.

### For the owner to decide
These look deliberate, but could hurt a user. The first four change examples/glen.json as shown.

1. **Today's cuts can be passed over with no reason given** (NOTES.md's two open questions).
   - With `"changeover": {"first": 33, "second": 152, "stay_within": 0.1, "limits": {"furfural":
     {"max": 30.1}}}`, the report says to cut at 32 and 150. That's a changeover to gain 0.020, with
     the yield under its limit at first. Today's cuts keep every ordinary limit, but their furfural,
     30.148, is over the limit that was meant for the move. Should that limit bind staying put?
   - With `"changeover": {"first": 33, "second": 151, "stay_within": 1}`, it says to cut at 36 and
     155. Today's yield is 1719.6, under the limit of 1720, so the spec rules them out. The only hint
     is `yield` in the changeover table's `today` row. Should the report say why they weren't kept?
2. **Good cuts of today's aren't mentioned when no pair is eligible.** With `"changeover": {"first":
   33, "second": 152, "stay_within": 0.1}` and windows of 40 to 50 and 60 to 100, the report says "No
   cuts can be recommended", and exits with 1. Today's cuts keep every limit. The ticket asks for this.
3. **A recommended recipe can drift past a limit.** With a `tolerance` of 0.01 and `"limits":
   {"fusels": {"max": 3000}, "furfural": {"max": 31.8}}`, cuts 5 and 126 are recommended with furfural
   at 31.797. Later batches reach 31.941. The changeover's ticket accepted this, and README.md warns
   of it.
4. **A changeover can break an ordinary limit for most of its length.** With `"changeover": {"first":
   20, "second": 180, "step": 2}`, it takes 34 batches, the yield is still under its limit in the
   28th, and the vatted yield is 1691.3. The ticket asks for this, and `outside` shows it.
5. **README.md's 1% for jagged tables fails where alcohol's volatility is 1 at one row and higher at
   the row below.** Take 1,000 L at 30%, 350 kW for 60 minutes, `pot_abv` [20, 30],
   `alcohol_volatility` [50, 1], cuts 0 and 45, and one batch. The pot should stay at 30% and yield
   159.5 LPA, but the CSV says 300.0. That's also the right answer for 1.000001, so rounding decides
   it, and it isn't counted as a bug. A realistic table that ends in 1 at 96% came out exact. Should
   such a steep one be refused?
