# spirit-cut

Finds where to cut a whisky still's run. For each pair of cuts it boils batch after batch, keeping
the heart and returning the foreshots and feints to the next charge, until the recipe settles. It
then reports the settled yield, strength and flavor amounts of the cuts closest to your house style.

    stet build -o tmp/spirit-cut
    tmp/spirit-cut examples/glen.json                         # the five closest recipes
    tmp/spirit-cut examples/glen.json --top 20
    tmp/spirit-cut examples/glen.json --csv > tmp/recipes.csv # every recipe

The report begins like this, and goes on to show where each substance goes, and why other cuts were
passed over.

    Cut at minutes 36 and 155.

    Closest to the house style, once settled (LPA is litres of pure alcohol):
    first  second  batches  distance   yield     abv  peak_charge  aldehydes  esters  fusels  furfural  phenols
      min     min                        LPA       %            L     mg/LPA  mg/LPA  mg/LPA    mg/LPA   mg/LPA
       36     155       28     0.912  1720.2  69.424        12738     69.763  325.57  3022.9    30.026   9.0757
       35     154       27     0.924  1720.6  69.432        12729     69.748  325.50  3022.1    30.067   9.0786

It exits with 0 if it recommends cuts or writes the CSV, 1 if no cuts can be recommended, 2 for bad
input, and 3 if output was lost. A study named `-` is read from standard input.

## The study
A study is a JSON file, like [examples/glen.json](examples/glen.json). The examples' figures are
plausible but made up, so use your own still's.

| Field | Meaning |
|-|-|
| `still.charge` | The `litres` and `abv` of fresh low wines in every batch |
| `still.heating_kw`, `still.run_minutes` | The heat that goes into boiling, and for how long after spirit first runs |
| `still.pot_abv` | The strengths in the pot, rising, at which the tables give their values |
| `still.alcohol_volatility` | How readily alcohol evaporates at each of those strengths |
| `still.compounds` | Each one's `name`, `mg_per_litre` of fresh charge, and `volatility` table |
| `cuts.first`, `cuts.second` | The whole minutes to try, `from` and `to`. By default, the whole run |
| `settling` | A `tolerance`, 0.0001 by default, and `max_batches`, 200 by default |
| `house_style` | A `target` and a `margin` for one or more measures |
| `limits` | A `min`, a `max` or both, for any measures. Optional |

- A **volatility** is relative to water's: the ratio of the substance to water in the vapor, divided
  by that ratio in the pot. If yours are relative to alcohol's, multiply them by alcohol's.
- A **measure** is `yield` (litres of pure alcohol collected in a batch), `abv`, `peak_charge` (the
  litres in the fullest batch), or a compound's name (mg per litre of pure alcohol collected).
- A recipe has **settled** when each substance's leftovers change in a batch by no more than
  `tolerance` times its fresh amount. What comes in fresh then equals what's collected and
  discarded, to that tolerance.
- Its **distance** from the house style is the root mean square of its misses, each divided by its
  target's margin.

The still is a simple pot with no reflux, and volumes add without contraction. A litre of alcohol
takes 668 kJ to boil off, and a litre of water 2,253 kJ.

## Speed
Each core boils 32 recipes at once, one in each SIMD lane. These times are for every pair of cuts in
the run, on four cores with AVX-512.

| Run | Pairs | Table rows | Compounds | Report | `--csv` |
|-|-|-|-|-|-|
| 7 hours | 88,410 | 8 | 5 | 4 ms, 3 MB | 0.2 s, 4 MB |
| 10 hours | 180,300 | 21 | 25 | 11 ms, 4 MB | 0.7 s, 7 MB |
| 24 hours | 1,037,520 | 8 | 5 | 25 ms, 4 MB | 2.2 s, 5 MB |
| 24 hours | 1,037,520 | 21 | 25 | 42 ms, 5 MB | 4 s, 7 MB |

The CSV boils every pair in full. The report first **forecasts** each pair, by running its batches
along a curve that's traced once for the still. That gives a range for each figure, which allows
four times the worst error that's seen in 512 trial runs. A pair is then boiled in full if it's too
close to a limit or to settling to call, or if it may be close enough to list. That's usually fewer
than 1 in 100, and the rest are only counted. So every figure that's printed is from a full boil.

A small study isn't forecast. Nor is one with an azeotrope in reach, with rows that are very close
together or with a very weak charge, whose report takes about as long as its CSV.

## What's proved
- Cuts are whole minutes, with the first before the second. The CSV's way of stepping through the
  windows skips no pair, and never leaves them. The forecasts' way is only tested.
- The search never recommends a recipe that hasn't settled or that breaks a limit, whatever was
  forecast. Reading the limits from the file, working out the measures and printing the result are
  only tested.
- The shortlist is in order of distance, and its leader is as close as any eligible recipe that it
  was offered. The distance formula, how ties are broken, and that it's offered every recipe that
  belongs on it, are only tested.
- A substance's input equals what's collected, recycled and discarded, to one part in a trillion, as
  long as the amount in the pot only falls. That it only falls is tested, and the balance is checked
  at run time in the last batch of every recipe that's boiled in full.

## What's only tested
- The boiling, against Rayleigh's equation and a slow, plain still. With realistic tables, amounts
  agree to 0.1% of what went into the batch. With jagged ones, a single boil agrees to 1%.
- That the lanes give the same answers, to the last bit, as a plain version that follows one pot and
  skips no work. So a recipe's figures are the same whatever runs in the other lanes.
- That the leftovers carry over from batch to batch with nothing lost.
- That forecasts are right, and so that the report's tally and shortlist are those that boiling every
  pair would give. Their allowance for error is measured, and not derived.
