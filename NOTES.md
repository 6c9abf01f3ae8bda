# Notes

## Open questions
1. Should two compounds be refused if their names differ but are printed alike, as when they differ only in a control character? Their headings then repeat. The ticket only lists seven names to refuse, so they're still accepted.

## Rules that must always hold
1. Nothing is lost or made up. For alcohol, water and each compound, what goes into a batch equals what is collected, recycled and discarded, within tolerance.
2. Cuts fall on whole minutes within the run, and the first is always before the second.
3. A recipe that hasn't settled is never recommended.
4. A recipe that breaks one of my limits is never recommended.
5. Cuts are never recommended if their changeover doesn't finish, or if any batch of it overfills the still or breaks a changeover limit.
6. Of the recipes that are left, none is closer to my house style than the one that's recommended. The one exception is when `stay_within` keeps today's cuts.
7. A recipe's figures, and its changeover's, are what the still would give under those cuts, whichever other cuts are tried beside it.
8. The report's tally and shortlist are exactly those that the CSV's recipes give.
9. Nothing is lost or made up in a changeover: each batch gets exactly what the last recycled, starting with today's leftovers.
10. In every batch of a changeover the first cut is before the second, and neither moves more than `step` or passes its new minute.
11. Today's cuts are never kept if an eligible pair is closer by more than `stay_within`.
12. `stay_within` changes no pair's figures, status or place in the list.
13. A compound that isn't in the charge changes no other figure, in a recipe or a changeover.
14. When some pair is eligible and today's cuts are within `stay_within` of the closest, the report either keeps them or gives the true reason why not.

## Other rules
- Every run lasts `run_minutes`, and what's then in the pot is discarded.
- The fresh charge doesn't shrink to make room for leftovers. They go on top, and a `max` on `peak_charge` says what the still holds.
- Ordinary limits judge the settled spirit, and not the batches on the way from an empty receiver. The exception is `peak_charge`, which covers every batch up to the one that settles.
- A table is read along straight lines between its rows, and keeps its end values beyond them.
- A run that would use more than 99% of the heat that boils the fresh charge dry is refused, since the first batch has no leftovers to fill the pot.
- Alcohol's volatility is at least 1, so the vapor is never weaker than the pot. Other numbers have wide ranges, which a refusal names.
- A study is refused if it has an unknown or repeated name, a limit with no bound or a min above its max, a window past the end of the run, or no pair of cuts.
- A changeover is refused if today's cuts are missing, aren't whole minutes within the run with the first before the second, or don't settle in `max_batches`; if `step` isn't a whole number of at least 1; if `stay_within` isn't a number from 0 to 1e9; or if one of its limits is on `peak_charge` or would be refused as an ordinary limit. The refusal mentions `changeover`.
- A `changeover`, a `step` or a `stay_within` that's `null` is refused, and isn't taken as left out.
- A compound's name can't be blank, another compound's, a built-in measure's, or one of the headings `first`, `second`, `batches`, `status`, `distance`, `batch` and `outside`. Names are compared exactly, so `Status` is allowed. A control character in a name is printed as U+FFFD, in the report and the CSV.
- A compound at 0 mg per litre shows zeros, and a target or a limit on it still counts.
- A first cut at minute 0 leaves no foreshots, and a second cut at the end of the run leaves no feints.
- A recipe's figures are from its first settled batch. In the CSV, an unsettled recipe has its last batch's figures.
- A figure may equal its limit. It's compared before it's rounded for the report.
- Of equally close recipes, the one with the earlier first cut wins, and then the earlier second cut.
- A recipe that's passed over is counted once: as unsettled, or else under the first limit in the file that it breaks, or else as an unfinished changeover, or else under the first of the changeover's limits that any batch breaks. That goes by the order of the limits, and not by which batch came first.
- A `min` on `peak_charge` doesn't bind a changeover's batches, though `outside` names it for a row that's below it.
- Today's own cuts get a changeover like any other pair, of at least one batch.
- Today's cuts are kept if some pair is eligible, today's would be too but for the windows, and today's distance less the closest pair's is at most `stay_within`. Neither distance is rounded first.
- A wrong forecast that's caught doesn't change the exit code.
- The CSV is in order of cuts, ignores `--top`, and gives a distance only to eligible recipes.
