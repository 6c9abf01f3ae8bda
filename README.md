# spirit-cut

Finds where to cut a whisky still's run. For each pair of cuts it boils batch after batch, keeping
the heart and returning the foreshots and feints to the next charge, until the recipe settles. It
then reports the settled yield, strength and flavor amounts of the cuts closest to your house style.

    stet build -o tmp/spirit-cut
    tmp/spirit-cut examples/glen.json                         # the five closest recipes
    tmp/spirit-cut examples/glen.json --top 20
    tmp/spirit-cut examples/glen.json --csv > tmp/recipes.csv # every recipe

The report begins like this, and goes on to show where each substance goes, and why other cuts were
passed over.

    Cut at minutes 36 and 155.

    Closest to the house style, once settled (LPA is litres of pure alcohol):
    first  second  batches  distance   yield     abv  peak_charge  aldehydes  esters  fusels  furfural  phenols
      min     min                        LPA       %            L     mg/LPA  mg/LPA  mg/LPA    mg/LPA   mg/LPA
       36     155       28     0.912  1720.2  69.424        12738     69.763  325.57  3022.9    30.026   9.0757
       35     154       27     0.924  1720.6  69.432        12729     69.748  325.50  3022.1    30.067   9.0786

It exits with 0 if it recommends cuts or writes the CSV, 1 if no cuts can be recommended, 2 for bad
input, and 3 if output was lost. A study named `-` is read from standard input.

## The study
A study is a JSON file, like [examples/glen.json](examples/glen.json). The examples' figures are
plausible but made up, so use your own still's.

| Field | Meaning |
|-|-|
| `still.charge` | The `litres` and `abv` of fresh low wines in every batch |
| `still.heating_kw`, `still.run_minutes` | The heat that goes into boiling, and for how long after spirit first runs |
| `still.pot_abv` | The strengths in the pot, rising, at which the tables give their values |
| `still.alcohol_volatility` | How readily alcohol evaporates at each of those strengths |
| `still.compounds` | Each one's `name`, `mg_per_litre` of fresh charge, and `volatility` table |
| `cuts.first`, `cuts.second` | The whole minutes to try, `from` and `to`. By default, the whole run |
| `settling` | A `tolerance`, 0.0001 by default, and `max_batches`, 200 by default |
| `house_style` | A `target` and a `margin` for one or more measures |
| `limits` | A `min`, a `max` or both, for any measures. Optional |
| `changeover` | Today's cuts, and how to get from them to the new ones. Optional, and described below |

- A **volatility** is relative to water's: the ratio of the substance to water in the vapor, divided
  by that ratio in the pot. If yours are relative to alcohol's, multiply them by alcohol's.
- A **measure** is `yield` (litres of pure alcohol collected in a batch), `abv`, `peak_charge` (the
  litres in the fullest batch until it settles), or a compound's name (mg per litre of pure alcohol
  collected).
- A recipe has **settled** when each substance's leftovers change in a batch by no more than
  `tolerance` times its fresh amount. What comes in fresh then equals what's collected and
  discarded, to that tolerance.
- The figures, and so the limits, are for the first batch that has settled. Limits judge nothing
  after it, and later batches can drift by several times the tolerance, or by more if a table is
  bumpy. So leave room in a limit that matters, or tighten the tolerance.
- Its **distance** from the house style is the root mean square of its misses, each divided by its
  target's margin.

The still is a simple pot with no reflux, and volumes add without contraction. A litre of alcohol
takes 668 kJ to boil off, and a litre of water 2,253 kJ.

### How accurate the figures are
**Each settled figure is within 0.2% of its true value,** however short the heart. The true value is
what that simple pot would give in the same batch, with your tables, if it were worked out exactly.

That covers tables like glen's, with a charge of 5% to 40%. Their volatilities fall steadily as the
pot gets stronger, but alcohol's may also have a step of up to a fifth, however sudden, as where two
sources join. Jagged tables, and those with an azeotrope in reach, can be further off.

**A recipe that's nearer a limit than 0.2% may really fall on either side of it.** Glen's closest
recipe is one: its yield is 1720.2, and the limit is 1720. So leave that much room in a limit that
matters.

## The changeover
A recipe starts from an empty receiver, but yours is full of today's leftovers. To see the batches on
the way, and be offered only cuts that you can reach, add today's cuts to the study, as
[examples/changeover.json](examples/changeover.json) does.

    "changeover": {"first": 20, "second": 180, "step": 2, "limits": {"fusels": {"max": 3100}}}

| Field | Meaning |
|-|-|
| `first`, `second` | Today's cuts. They have to settle, but may be outside the windows or break your limits |
| `step` | The minutes that each cut moves in a batch, until it arrives. By default, both move at once |
| `limits` | Limits for every batch of the changeover, on any measures but `peak_charge`. Optional |
| `stay_within` | How much distance you'll give up to keep today's cuts, from 0 to 1e9. Optional |

- Batch 1 gets the fresh charge and what today's first settled batch recycled, and its cuts have
  already moved a step. The changeover **finishes** with the first batch that has both new cuts and
  has settled. It gets `max_batches` batches of its own.
- A pair stays eligible only if its changeover finishes, and every batch keeps your ordinary `max` on
  `peak_charge`, for its own charge, and then the changeover's `limits`. Your other limits don't bind
  these batches. The pair's figures and distance don't change.
- Batch 1's charge is the same whatever the new cuts. If today's leftovers overfill the still, nothing
  can be recommended.
- Limits judge nothing after the changeover's end, though later batches can still drift.
- The tally counts the pairs that can't be reached. The CSV gives them no distance, and the status
  `changeover unfinished` or `changeover breaks NAME`.

The report shows the recommended cuts' changeover, a batch to a row. `today` has today's settled
figures, and `vatted` is all the changeover's hearts mixed together, with the mean yield and the
fullest charge. `outside` names the first of your ordinary limits that a row breaks.

    Changeover from minutes 2 and 34:
     batch  first  second  distance  outside   yield     abv  peak_charge  fusels  phenols
              min     min                        LPA       %            L  mg/LPA   mg/LPA
     today      2      34     9.836  phenols  242.68  63.234       1244.0  2677.0   10.601
         1      5      28     7.971  phenols  181.77  64.686       1245.0  2754.1   9.4885
       ...
         7      5      28     0.174        -  224.73  72.207       1406.6  2871.8   5.2668
    vatted      -       -     2.169        -  211.57  70.063       1406.6  2859.8   6.3891

### Staying put
A move may gain too little to be worth its changeover. With `stay_within`, today's cuts are
recommended if their settled distance is no more than that above the closest eligible pair's, before
rounding. They needn't be in the windows.

    "changeover": {"first": 33, "second": 152, "stay_within": 0.1}

With that, the glen example's report begins like this, and exits with 0.

    Keep today's cuts, at minutes 33 and 152.
    Their distance is 0.950, against 0.912 at minutes 36 and 155.

- "Where everything goes" then shows today's first settled batch, and there's no changeover table.
  The list, the tally and the CSV don't change.
- **Today's cuts are judged like any other pair first.** They aren't kept if they break one of your
  limits, or if their own changeover, which just carries on from today's leftovers, doesn't finish,
  overfills the still or breaks one of its `limits`.
- If they're too far, or no pair is eligible, the report is the one without `stay_within`.

If they're close enough but aren't kept, the report gains a line with the tally's heading for them.
This is glen with today's cuts at 33 and 151, and a `stay_within` of 1.

    Cut at minutes 36 and 155.
    Today's cuts, at minutes 33 and 151, are close enough to keep, but broke the limit on yield.

## Speed
Each core boils 32 recipes at once, one in each SIMD lane. These times are for every pair of cuts in
the run, on four cores with AVX-512.

| Run | Pairs | Table rows | Compounds | Report | `--csv` |
|-|-|-|-|-|-|
| 7 hours | 88,410 | 8 | 5 | 4 ms, 3 MB | 0.2 s, 4 MB |
| 10 hours | 180,300 | 21 | 25 | 11 ms, 4 MB | 0.7 s, 7 MB |
| 24 hours | 1,037,520 | 8 | 5 | 25 ms, 4 MB | 2.2 s, 5 MB |
| 24 hours | 1,037,520 | 21 | 25 | 42 ms, 5 MB | 4 s, 7 MB |

The CSV boils every pair in full. The report first **forecasts** each pair, by running its batches
along a curve that's traced once for the still. That gives a range for each figure, which allows
four times the worst error that's seen in 1,024 trial runs, or more where the curve bends sharply. A
pair is then boiled in full if it's too close to a limit or to settling to call, or if it may be
close enough to list. That's usually fewer than 1 in 100, and the rest are only counted. So every
figure that's printed is from a full boil.

The pairs that are boiled are checked against their forecasts. If one was wrong, the command says so
on standard error, and makes its report by boiling every pair.

A small study isn't forecast. Nor is one with an azeotrope or a sharp step of a table in reach, with
rows that are very close together or with a very weak charge, whose report takes about as long as its
CSV.

Nor is a study with a changeover, since the tally needs the changeover of every pair that's otherwise
eligible. With the one above, the glen example takes 0.1 s. The 24-hour runs take about 4 s and 8 s,
or twice that if there are no limits and the cuts move a minute at a time, and less than 15 MB.

Where a table has a step, the boiler takes shorter steps too. With a drop of a fifth over 0.3% of
strength, the 7-hour run takes under 2 s, for the report or the CSV. If the drop is over 0.001%, it takes
about 15 s.

## What's proved
The proofs cover how the program judges and carries forward the amounts that it works out, in any run
that finishes. **That those are the right amounts for your still is only tested.** So are reading the
study, printing the results, the formulas for settling, the measures and the distance, and that no run
panics.

**The list and the tally** (src/search.stet)
- Cuts are whole minutes, with the first before the second. Every pair in the windows is counted
  once, and no other is.
- A recipe that hasn't settled or breaks a limit is never listed, whatever was forecast. Each listed
  recipe was boiled in full, and is listed once.
- The list is in order of distance, with ties going to the earlier cuts.
- Each pair is counted under the right heading: as eligible, as unsettled, under the first limit that
  it breaks, as an unfinished changeover, or under the first of the changeover's limits that any
  batch breaks.
- An eligible pair is only left off the list if every place is taken by one that belongs ahead of it.

For a pair that's only forecast, the last two hold **as long as its forecast is right**: about whether
it settles, and about the range of each figure that has a limit or a target. With a changeover, every
pair is boiled, so nothing rests on a forecast.

**The batches** (src/batches.stet)
- The heats for a recipe's foreshots, heart and feints are worked out from its own cuts.
- Nothing is returned to the first batch, and each later one gets exactly what the last recycled.
- In every batch, a substance's input equals what's collected, recycled and discarded, to one part
  in a trillion, for amounts up to 1e30. This rests on the first check below.
- Where a batch reuses an earlier boil to save time, that boil had exactly the same alcohol and water.
- The running `peak_charge` is never less than any batch's charge so far.
- A recipe is only given up as unsettled after `max_batches`.

That a recipe's figures, including its `peak_charge`, are then taken from the right batch, its first
settled one, is only tested.

**The changeover** (src/batches_changeover.stet)
- Cuts are only listed if their changeover finishes, and no batch of it breaks one of its limits or
  your `max` on `peak_charge`.
- It starts from today's leftovers, once today's cuts have settled. Each batch gets the same fresh
  charge as today's, and exactly what the last recycled.
- In every batch the first cut is before the second. Neither moves more than `step` or passes its
  new minute, and each moves a whole step unless it arrives.
- Each batch's heats are worked out from its own cuts, and its `peak_charge` is its own charge.
- It finishes with the first batch that has both new cuts and has settled, and is only given up after
  `max_batches`.

**Staying put** (src/staying.stet)
- Today's cuts are never kept if an eligible pair, listed or not, is closer by more than
  `stay_within`, or if no pair is eligible.
- They're never kept if they break a limit, or if their own changeover doesn't finish or breaks one
  of its limits.
- If they're within `stay_within` of the closest eligible pair, the decision is always either to keep
  them, or to pass them over under the heading that they'd be counted under. They're given no such
  reason otherwise. That this decision reaches the report is only tested.

## What's checked at run time
- In every run that's boiled, nothing in the pot grows or goes below zero. Each recipe's last batch,
  and every batch of a changeover, is also checked to balance. If either check fails, the command
  panics, and prints no report.
- Each pair that the report boils is forecast again, and has to agree with that forecast in just the
  way that the proof assumes. The list also has to fill up as closely as the forecasts promised. If
  either fails, every pair is boiled. This can't see a mistake that only affects pairs that aren't
  boiled, such as one that's wrongly forecast never to settle.

## What's only tested
- That the forecasts are right. Their allowance for error is mostly measured, and not derived. The
  tests compare them with the boiler, step by step, at steps in a table and at the edges where their
  safeguards matter, and compare the report with the CSV for up to a million pairs.
- The 0.2%, against an exact still, with glen's tables and drawn charges, runs, cuts and steps.
- The boiling, against Rayleigh's equation and a slow, plain still. With jagged tables, a single boil
  agrees to 1% of what went into it, which can be much more of a short heart. It can be far off if the
  pot reaches a strength where alcohol's volatility is 1 and rises steeply just below.
- That a recipe or a changeover is boiled in the study's own still and from its own charge, with each
  heat going to the right part of the run. The proofs would also pass with the wrong amounts.
- That the lanes give the same answers, to the last bit, as a plain version that follows one pot and
  skips no work. So a recipe's figures are the same whatever runs in the other lanes, and are from
  its first settled batch. The same goes for a changeover's batches, and so the table, for which
  they're boiled again, shows the ones that were judged.
- That a report takes no more than a few times as long as the CSV, however long its list.
- That a compound at 0 mg per litre changes no other figure, to the last bit.
- That `stay_within` changes no pair's figures, status or place in the list.
- Reading the study, including the changeover's cuts, step, limits and `stay_within`. The formulas for
  the measures, the distance and the `vatted` row.
- Printing the report and the CSV, including that the report recommends today's cuts just when
  they're kept, and words the reason when they're passed over. The CSV's blocks are proved to hold
  each pair once, but putting its lines in order isn't.
