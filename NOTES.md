# Notes

## Rules that must always hold
1. Nothing is lost or made up, in a recipe or in a changeover. For alcohol, water and each compound, what goes into a batch equals what is collected, recycled and discarded, within tolerance. Each batch gets exactly what the last recycled, and a changeover starts with today's leftovers.
2. In every batch, the cuts fall on whole minutes within the run, and the first is before the second. In a changeover, neither moves more than `step` or passes its new minute.
3. Cuts are never recommended if their recipe hasn't settled or breaks a limit, if their changeover doesn't finish, or if any batch of it overfills the still or breaks a changeover limit.
4. Of the recipes that are left, none is closer to the house style than the one that's recommended, unless today's cuts are kept. Then none is closer by more than `stay_within`.
5. When some pair is eligible and today's cuts are within `stay_within` of the closest, the report either keeps them or gives the true reason why not.
6. A recipe's figures, and its changeover's, are what the still would give under those cuts. They don't depend on which other cuts are tried, or on a compound that isn't in the charge.
7. The report's tally and list are exactly those that the CSV's recipes give, and none of the three depends on `stay_within`.

## Other rules
### The still
- A table is read along straight lines between its rows, and keeps its end values beyond them.
- A first cut at minute 0 leaves no foreshots, and a second cut at the end of the run leaves no feints.

### What's refused
- A run that would use more than 99% of the heat that boils the fresh charge dry is refused, since the first batch has no leftovers to fill the pot.
- Alcohol's volatility is at least 1, so the vapor is never weaker than the pot. Other numbers have wide ranges, which a refusal names.
- A study is refused if it has an unknown or repeated name, a limit with no bound or a min above its max, a window past the end of the run, or no pair of cuts.
- A changeover is refused if today's cuts are missing or aren't whole minutes within the run with the first before the second, if `step` isn't a whole number of at least 1, or if one of its limits would be refused as an ordinary limit. Every refusal of a changeover mentions `changeover`.
- A `changeover`, a `step` or a `stay_within` that's `null` is refused, and isn't taken as left out.
- A compound's name can't be blank, another compound's, a built-in measure's, or another column's heading: `first`, `second`, `batches`, `status`, `distance`, `batch` or `outside`. Names are compared exactly, so `Status` is allowed, and so are two names that differ but are printed alike.

### Judging
- A figure may equal its limit. It's compared before it's rounded for the report.
- A compound at 0 mg per litre shows zeros, and a target or a limit on it counts like any other.
- A recipe that's passed over is counted once: as unsettled, or else under the first limit in the file that it breaks, or else as an unfinished changeover, or else under the first of the changeover's limits that any batch breaks. That goes by the order of the limits, and not by which batch came first.
- A `min` on `peak_charge` doesn't bind a changeover's batches, though `outside` names it for a row that's below it.
- The changeover to today's own cuts has at least one batch.

### What's printed
- A control character in a name is printed as U+FFFD, in the report and the CSV. So is an invisible direction mark, such as U+200E, except that the report's tables leave it out.
- The CSV is in order of cuts, ignores `--top`, and gives a distance only to eligible recipes. An unsettled recipe has its last batch's figures.
- A run in which a forecast is caught being wrong exits with the usual code for its report.
