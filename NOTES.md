# Notes

## Open questions
- **When does a run end?** The spec doesn't say. Here every run lasts `run_minutes`, and what's then in the pot is discarded. A distillery that stops at a set strength would get slightly different answers.
- **Do limits apply on the way to settling?** Here they judge the settled spirit, since the first batches start with no leftovers, which a working distillery never does. The exception is `peak_charge`, which covers every batch, because any of them could overfill the still.
- **Does the fresh charge shrink to make room for leftovers?** Here it doesn't. The leftovers go on top, and a limit on `peak_charge` says what the still holds.

## Rules that must always hold
1. Nothing is lost or made up. For alcohol, water and each compound, what goes into a batch equals what is collected, recycled and discarded, within tolerance.
2. Cuts fall on whole minutes within the run, and the first is always before the second.
3. A recipe that hasn't settled is never recommended.
4. A recipe that breaks one of my limits is never recommended.
5. Of the recipes that are left, none is closer to my house style than the one that's recommended.
6. A recipe's figures are what the still would give under those cuts, whichever other cuts are tried beside it.
