# Notes

## Open questions
- **Should a limit also hold after a recipe has settled?** Here boiling stops at the first settled batch, and later ones go on drifting, so they can pass a limit that it kept. With examples/glen.json's still and a tolerance of 0.01, cuts 0 and 415 keep a `peak_charge` of 8,000 L, but later batches hold 8,053 L. With its tables, the peak drifted by less than the tolerance, and a compound by up to 7 times that. With tables in which a stronger pot gives weaker vapor, the leftovers can pause and then move on, and the peak rose by up to 27% at 0.01 and 7% at the default. Boiling on to confirm each recipe would take about 2.5 times as many batches, and such tables could be refused.
- **When does a run end?** The spec doesn't say. Here every run lasts `run_minutes`, and what's then in the pot is discarded. A distillery that stops at a set strength would get slightly different answers.
- **Do limits apply on the way to settling?** Here they judge the settled spirit, since the first batches start with no leftovers, which a working distillery never does. The exception is `peak_charge`, which covers every batch up to the one that settles, because any of them could overfill the still.
- **Does the fresh charge shrink to make room for leftovers?** Here it doesn't. The leftovers go on top, and a limit on `peak_charge` says what the still holds.
- **Must the report boil every pair in full?** Here it doesn't. Each pair's batches are run along a precomputed curve, and only the pairs that might be listed or are too close to call are boiled step by step. The CSV boils them all. So rules 5 and 7 depend on the forecasts for the other pairs being right.

## Rules that must always hold
1. Nothing is lost or made up. For alcohol, water and each compound, what goes into a batch equals what is collected, recycled and discarded, within tolerance.
2. Cuts fall on whole minutes within the run, and the first is always before the second.
3. A recipe that hasn't settled is never recommended.
4. A recipe that breaks one of my limits is never recommended.
5. Of the recipes that are left, none is closer to my house style than the one that's recommended.
6. A recipe's figures are what the still would give under those cuts, whichever other cuts are tried beside it.
7. The report's tally and shortlist are exactly those that the CSV's recipes give.

## Other rules
- A table is read along straight lines between its rows, and keeps its end values beyond them.
- A run that would use more than 99% of the heat that boils the fresh charge dry is refused, since the first batch has no leftovers to fill the pot.
- Alcohol's volatility is at least 1, so the vapor is never weaker than the pot. Other numbers have wide ranges, which a refusal names.
- A study is refused if it has an unknown or repeated name, a limit with no bound or a min above its max, a window past the end of the run, or no pair of cuts.
- A compound's name can't be blank, another compound's, or a built-in measure's. A control character in it is printed as U+FFFD, in the report and the CSV.
- A first cut at minute 0 leaves no foreshots, and a second cut at the end of the run leaves no feints.
- A recipe's figures are from its first settled batch. In the CSV, an unsettled recipe has its last batch's figures.
- A figure may equal its limit. It's compared before it's rounded for the report.
- Of equally close recipes, the one with the earlier first cut wins, and then the earlier second cut.
- A recipe that's passed over is counted once: as unsettled, or else under the first limit in the file that it breaks.
- A wrong forecast that's caught doesn't change the exit code.
- The CSV is in order of cuts, ignores `--top`, and gives a distance only to eligible recipes.
