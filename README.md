# spirit-cut

This command helps a whisky distiller choose where to cut a run of the spirit still. You describe
your still and the spirit that you want, and it tells you the two minutes at which to cut.

The still is filled, or **charged**, with **low wines**, the weak spirit from the first distillation.
As it boils, two **cuts** divide what comes off it into three parts. The **foreshots** come before
the first cut, the **heart** comes between the cuts, and the **feints** come after the second. Only
the heart is kept. The foreshots and feints are the **leftovers**, which go into the next batch on
top of its fresh low wines. What's in the pot at the end of the run is discarded.

Because the leftovers come back, moving a cut changes the spirit for many batches. So for each pair
of cuts, the command simulates batch after batch until the spirit stops changing. We call a pair of
cuts and the spirit that it settles to a **recipe**. The command recommends the recipe that's closest
to your house style and keeps within your limits.

## Finding your cuts
Build the command once, in this folder, with the Stet toolchain.

    stet build -o tmp/spirit-cut

Then give it a **study**, which is a file that describes your still, your house style and your
limits. This one is for a made-up distillery called Glen. In the examples, you type what follows the
`$`, and `...` stands for lines that are left out.

    $ tmp/spirit-cut examples/glen.json
    Cut at minutes 36 and 155.

    Closest to the house style, once settled (LPA is litres of pure alcohol):
    first  second  batches  distance   yield     abv  peak_charge  aldehydes  esters  fusels  furfural  phenols
      min     min                        LPA       %            L     mg/LPA  mg/LPA  mg/LPA    mg/LPA   mg/LPA
       36     155       28     0.912  1720.2  69.424        12738     69.763  325.57  3022.9    30.026   9.0757
       35     154       27     0.924  1720.6  69.432        12729     69.748  325.50  3022.1    30.067   9.0786
    ...
    Where everything goes in batch 28, with the recommended cuts:
                     fresh  + returned  = collected  + recycled  + discarded
    alcohol, L      1760.0      2176.7       1720.2      2176.7         39.8
    ...
    Pairs of cuts tried: 20,230
      11,210 settled within every limit
         300 didn't settle in 200 batches
       8,720 broke the limit on yield
           0 broke the limit on peak_charge
           0 broke the limit on fusels

The **list** shows the five closest recipes. Each row has the two cuts, the batches that the recipe
takes to settle, its distance from the house style, and the figures of its spirit. The next table
accounts for each substance in the settled batch. The **tally** at the end says how many pairs were
**eligible**, which means fit to be recommended, and why the others were passed over.

You can ask for a longer list, or for every recipe as a CSV file that a spreadsheet can open.

    $ tmp/spirit-cut examples/glen.json --top 20
    ...
    $ tmp/spirit-cut examples/glen.json --csv > tmp/recipes.csv

A study named `-` is read from standard input. The command exits with 0 if it recommends cuts or
writes the CSV, with 1 if no cuts can be recommended, with 2 for bad input, and with 3 if its output
was lost.

## Writing your own study
A study is a JSON file, so start with a copy of [examples/glen.json](examples/glen.json). The
examples' figures are plausible but made up, and you should replace them with your own still's.

| Field | What it gives |
|-|-|
| `still.charge` | This gives the `litres` of fresh low wines in every batch, and their `abv`, or percent of alcohol by volume. |
| `still.heating_kw` | This is the heat that goes into boiling, in kilowatts. |
| `still.run_minutes` | This is how long a run lasts. Minutes are counted from when spirit first runs. |
| `still.pot_abv` | These are the strengths in the pot, in rising order, at which the tables of volatility give their values. |
| `still.alcohol_volatility` | This table says how readily alcohol evaporates at each of those strengths. |
| `still.compounds` | Each flavor compound has a `name`, its `mg_per_litre` of fresh charge, and a `volatility` table. |
| `cuts.first`, `cuts.second` | Each is a **window** of whole minutes to try, with a `from` and a `to`. By default it's the whole run. |
| `settling` | This has a `tolerance`, which is 0.0001 by default, and `max_batches`, the most to wait, which is 200 by default. |
| `house_style` | This gives a `target` and a `margin` for one or more measures. |
| `limits` | This gives a `min`, a `max` or both, for any measures. You can leave it out. |
| `changeover` | This gives today's cuts, as [described below](#changing-over-from-todays-cuts). You can leave it out. |

- A **volatility** is relative to water's. It's the ratio of the substance to water in the vapor,
  divided by that ratio in the pot. If yours are relative to alcohol's, multiply them by alcohol's.
- A **measure** is `yield`, `abv`, `peak_charge` or a compound's name. The `yield` is the litres of
  pure alcohol in a batch's heart, and `abv` is the heart's strength. A compound is measured in mg
  per litre of pure alcohol in the heart.
- The `peak_charge` is the litres in the fullest batch until the recipe settles. The fresh charge
  doesn't shrink to make room for leftovers, so give this a `max` to say what your still holds.
- A recipe has **settled** when each substance's leftovers change in a batch by no more than
  `tolerance` times its fresh amount. What comes in fresh then equals what's collected and
  discarded, to that tolerance.
- A recipe's **distance** from the house style is the root mean square of its misses, each divided by
  its target's margin. So one that misses every target by just its margin has a distance of 1.

## How accurate the figures are
The simulated still is a simple pot with no reflux, which means that no vapor condenses and runs back.
Volumes add without contraction. A litre of alcohol takes 668 kJ to boil off, and a litre of water
takes 2,253 kJ.

**Each settled figure is within 0.2% of its true value,** however short the heart. The true value is
what that simple pot would give in the same batch, with your tables, if it were worked out exactly.

That covers tables like Glen's, with a charge of 5% to 40% alcohol. Their volatilities fall steadily
as the pot gets stronger, but alcohol's may also have a step of up to a fifth, however sudden, as
where two sources join. Jagged tables can be further off. So can those in which the pot can reach an
azeotrope, which is a strength where alcohol's volatility is 1.

**A recipe that's nearer a limit than 0.2% may really fall on either side of it.** Glen's closest
recipe is one: its yield is 1720.2, and the limit is 1720. So leave that much room in a limit that
matters.

**The figures, and so the limits, are for the first batch that has settled.** Only `peak_charge`
covers the batches before it, and nothing covers those after it. They can drift by several times the
tolerance, or by more if a table is bumpy. So leave room for that too, or tighten the tolerance.

## Changing over from today's cuts
A recipe starts with no leftovers, but you already have today's. A **changeover** is the batches that
take you from today's cuts to new ones. To see those batches, and to be offered only cuts that you
can reach, add today's cuts to the study. [examples/changeover.json](examples/changeover.json) does
that for a small still, with this line.

    "changeover": {"first": 2, "second": 34}

The report then shows the changeover to the recommended cuts, with a row for each batch.

    $ tmp/spirit-cut examples/changeover.json
    Cut at minutes 5 and 28.
    ...
    Changeover from minutes 2 and 34:
     batch  first  second  distance  outside   yield     abv  peak_charge  fusels  phenols
              min     min                        LPA       %            L  mg/LPA   mg/LPA
     today      2      34     9.836  phenols  242.68  63.234       1244.0  2677.0   10.601
         1      5      28     7.971  phenols  181.77  64.686       1245.0  2754.1   9.4885
    ...
         7      5      28     0.174        -  224.73  72.207       1406.6  2871.8   5.2668
    vatted      -       -     2.169        -  211.57  70.063       1406.6  2859.8   6.3891
    ...

The row `today` has today's settled figures. The row `vatted` is all of the changeover's hearts mixed
together, with the mean yield and the fullest charge. The column `outside` names the first of your
ordinary limits that a row breaks.

| Field | What it gives |
|-|-|
| `first`, `second` | These are today's cuts. They have to settle, but they may be outside the windows or break your limits. |
| `step` | Each cut moves this many minutes in a batch, until it arrives. By default, both move at once. |
| `limits` | Every batch of the changeover has to keep these. They can be on any measures but `peak_charge`, and you can leave them out. |
| `stay_within` | This is how much distance you'll give up to keep today's cuts, from 0 to 1e9. You can leave it out. |

- Batch 1 gets the fresh charge and the leftovers of today's first settled batch, and its cuts have
  already moved a step. The changeover **finishes** with the first batch that has both new cuts and
  has settled. It gets `max_batches` batches of its own.
- A pair stays eligible only if its changeover finishes, and every batch keeps your ordinary `max` on
  `peak_charge`, for its own charge, and then the changeover's `limits`. Your other limits don't bind
  these batches. The pair's figures and distance don't change.
- Batch 1's charge is the same whatever the new cuts. If today's leftovers overfill the still, nothing
  can be recommended.
- **Limits judge nothing after the changeover's end,** though later batches can still drift.
- The tally counts the pairs that can't be reached. The CSV gives them no distance, and the status
  `changeover unfinished` or `changeover breaks NAME`.

### Keeping today's cuts
A move may gain too little to be worth its changeover. With `stay_within`, today's cuts are
recommended if their settled distance is no more than that above the closest eligible pair's, before
rounding. They needn't be in the windows. [examples/staying.json](examples/staying.json) has this
line.

    "changeover": {"first": 4, "second": 27, "stay_within": 0.1}

Moving would gain only 0.08, so the report says to stay, and the command exits with 0.

    $ tmp/spirit-cut examples/staying.json
    Keep today's cuts, at minutes 4 and 27.
    Their distance is 0.260, against 0.180 at minutes 5 and 28.
    ...

- "Where everything goes" then shows today's first settled batch, and there's no changeover table.
  The list, the tally and the CSV don't change.
- **Today's cuts are judged like any other pair first.** They aren't kept if they break one of your
  limits, or if their own changeover, which just carries on from today's leftovers, doesn't finish,
  overfills the still or breaks one of its `limits`.
- If they're too far, or no pair is eligible, the report is the one without `stay_within`.

If they're close enough but aren't kept, the report says why, in the tally's words. This example is
the last one with a `max` of 225.5 on `yield`, which today's cuts break.

    $ tmp/spirit-cut examples/staying_over_limit.json
    Cut at minutes 5 and 28.
    Today's cuts, at minutes 4 and 27, are close enough to keep, but broke the limit on yield.
    ...

## How long it takes
Most reports are ready at once. These times are for every pair of cuts in the run, on four cores with
AVX-512.

| Run | Pairs | Table rows | Compounds | Report | `--csv` |
|-|-|-|-|-|-|
| 7 hours | 88,410 | 8 | 5 | 4 ms, 3 MB | 0.2 s, 4 MB |
| 10 hours | 180,300 | 21 | 25 | 11 ms, 4 MB | 0.7 s, 7 MB |
| 24 hours | 1,037,520 | 8 | 5 | 25 ms, 4 MB | 2.2 s, 5 MB |
| 24 hours | 1,037,520 | 21 | 25 | 42 ms, 5 MB | 4 s, 7 MB |

A report is quicker than the CSV because it rules out most pairs by an estimate, called a
**forecast**, and simulates only the rest in full. Every figure that's printed is from a full
simulation. If the command finds that a forecast was wrong, it says so on standard error, and makes
its report by simulating every pair.

Some studies take longer.
- With a changeover, the Glen example takes about 0.1 s. The 24-hour runs take about 4 s and 8 s, or
  twice that if there are no limits and the cuts move a minute at a time. They use less than 15 MB.
- With a very weak charge, an azeotrope in reach, or table rows that are very close together, the
  report takes about as long as the CSV.
- A sharp step in a table slows both. With a drop of a fifth over 0.3% of strength, the 7-hour run
  takes under 2 s. If the drop is over 0.001%, it takes about 15 s.

## What's proved and what's only tested
Stet's compiler proves some rules for every study, and the rest are tested on examples. The proofs
cover how the program judges and carries forward the amounts that it works out, whenever it finishes.
**That those are the right amounts for your still is only tested.**

### What's proved
These hold for the list and the tally.
- Cuts are whole minutes, with the first before the second. Every pair in the windows is counted
  once, and no other is.
- A recipe that hasn't settled or breaks a limit is never listed. Each listed recipe was simulated in
  full, and is listed once.
- The list is in order of distance, with ties going to the earlier cuts.
- Each pair is counted on the right line of the tally: as eligible, as unsettled, under the first
  limit that it breaks, as an unfinished changeover, or under the first of the changeover's limits
  that any batch breaks.
- An eligible pair is only left off the list if every place is taken by one that belongs ahead of it.

For a pair that's only forecast, the last two hold **as long as its forecast is right** about whether
it settles, and about the range of each figure that has a limit or a target. With a changeover, every
pair is simulated in full, so nothing rests on a forecast.

These hold for a recipe's batches.
- The heat for its foreshots, heart and feints is worked out from its own cuts.
- Nothing is returned to the first batch, and each later one gets exactly what the last recycled.
- In every batch, a substance's input equals what's collected, recycled and discarded, to one part
  in a trillion, for amounts up to 1e30. This rests on the first check in the next section.
- Where a batch reuses an earlier run of the still to save time, that run had exactly the same
  alcohol and water.
- The running `peak_charge` is never less than any batch's charge so far.
- A recipe is only given up as unsettled after `max_batches`.

These hold for a changeover.
- Cuts are only listed if their changeover finishes, and no batch of it breaks one of its limits or
  your `max` on `peak_charge`.
- It starts from today's leftovers, once today's cuts have settled. Each batch gets the same fresh
  charge as today's, and exactly what the last recycled.
- In every batch the first cut is before the second. Neither moves more than `step` or passes its
  new minute, and each moves a whole step unless it arrives.
- Each batch's heat is worked out from its own cuts, and its `peak_charge` is its own charge.
- It finishes with the first batch that has both new cuts and has settled, and is only given up after
  `max_batches`.

These hold for keeping today's cuts.
- They're never kept if an eligible pair, listed or not, is closer by more than `stay_within`, or if
  no pair is eligible.
- They're never kept if they break a limit, or if their own changeover doesn't finish or breaks one
  of its limits.
- If they're within `stay_within` of the closest eligible pair, the decision is always either to keep
  them, or to pass them over for the reason that the tally would give. They're given no such reason
  otherwise.

### What's checked each time that you run it
- In every run of the still, nothing in the pot may grow or go below zero. Each recipe's last batch,
  and every batch of a changeover, is also checked to balance. If either check fails, the command
  stops with an error, and prints no report.
- When a report uses forecasts, each pair that it simulates in full has to agree with its forecast,
  in just the way that the proof assumes. The list also has to fill up as closely as the forecasts
  promised. If either check fails, every pair is simulated. This can't see a mistake that only affects
  the other pairs, such as one that's wrongly forecast never to settle.

### What's only tested
- The accuracy of 0.2% is tested against an exact still, with Glen's tables and with charges, runs,
  cuts and steps that are drawn at random.
- The boiling is tested against Rayleigh's equation for a simple pot, and against a slow model. With
  jagged tables, a single boil agrees to 1% of what went into it, which can be much more of a short
  heart. It can be far off if the pot reaches a strength where alcohol's volatility is 1 and rises
  steeply just below.
- Tests show that a recipe or a changeover is boiled in the study's own still and from its own charge,
  with the right heat going to each part of the run. The proofs would also pass with the wrong amounts.
- Recipes and changeovers are tested to match, to the last bit, a plain version that follows one pot
  and skips no work. So a recipe's figures, including its `peak_charge`, are from its first settled
  batch, whatever other cuts are tried. The changeover's table likewise shows the batches that were
  judged.
- Forecasts are tested against full simulations, including at steps in a table, and the report is
  compared with the CSV for up to a million pairs. A forecast's allowance for error is mostly
  measured, and not derived.
- Tests show that a compound at 0 mg per litre changes no other figure, to the last bit, and that
  `stay_within` changes no pair's figures, status or place in the list.
- Reading the study is only tested, including the changeover's fields. So are the formulas for
  settling, the measures, the distance and the `vatted` row.
- Printing the report and the CSV is only tested. That includes recommending today's cuts just when
  they're kept, and giving the reason when they're passed over. The CSV's pairs are proved to be
  shared out once each, but putting its lines in order is only tested.
- Tests show that a report takes no more than a few times as long as the CSV, however long its list.
- It's only tested that the command doesn't crash.

## For programmers
[NOTES.md](NOTES.md) has the rules that must always hold, and the smaller ones that aren't given here.
A change has to pass `stet prove --thorough`, and then `stet test --thorough --scripts`.

| To find how it | Read these in src/ |
|-|-|
| Reads a study and judges a recipe | study, still, cuts, criteria |
| Boils 32 pots at once, one in each SIMD lane | pot, steps, runs |
| Follows a recipe or a changeover from batch to batch | trying, batches, ledger, changeover |
| Tries every pair on all cores | search, blocks, boiled, shortlist, tally |
| Rules out pairs by forecasts | curve, sketch, forecast, bounds, sieve |
| Decides whether to keep today's cuts | staying |
| Prints the results | columns, report, listing |

Three separate stills check the real one, and none should be merged with it or with another. They're
the slow model in model.tests, the exact still in exact.tests, and the plain version in plain.tests.

### How forecasts work
The CSV boils every pair in full. The report first forecasts each pair, by running its batches along
a curve that's traced once for the still. That gives a range for each figure, which allows four times
the worst error that's seen in 1,024 trial runs, or more where the curve bends sharply. A pair is then
boiled in full if it's too close to a limit or to settling to call, or if it may be close enough to
list. That's usually fewer than 1 in 100, and the rest are only counted.

A small study isn't forecast, and nor is one with a very weak charge, with rows that are very close
together, or with an azeotrope or a sharp step of a table in reach. A study with a changeover isn't
forecast either, since the tally needs the changeover of every pair that's otherwise eligible.
