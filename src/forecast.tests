import random
import ./batches
import ./columns { measures }
import ./criteria { Target }
import ./samples {
  any_between, cuts_at, glen_like_still, small_still, wide_still, with_step, working_still,
}

pub fn forecaster_for(still: Still, settling: Settling) -> Forecaster {
  Forecaster.of(still, settling) else panic("the test's still can be forecast")
}

// Checks all that's forecast for a group against the boiler, and returns the lanes left in doubt.
fn check_group(
  still: Still,
  settling: Settling,
  forecaster: Forecaster,
  first: Int,
  second: Int,
) -> Int {
  count = min(lanes, still.run_minutes - second + 1)
  var forecast = Forecast.new(), doubtful = 0
  forecaster.run(cuts_at(first, second), count, edit forecast)
  recipes = batches.settle(still, settling, List.filled_by(count, k => cuts_at(first, second + k)))
  for k, recipe in recipes {
    (settles, never_settles) =
      (forecast.settles >> k & 1 == 1, forecast.never_settles >> k & 1 == 1)
    expect not (if recipe.is_settled(settling.tolerance) { never_settles } else { settles })
    if not settles and not never_settles { doubtful += 1 }
  }

  for measure in measures(still) {
    ranges = forecaster.figures(measure, forecast)
    for k, recipe in recipes {
      if forecast.settles >> k & 1 == 0 { continue }
      expect F64(ranges.low[k]) <= measure.value_in(recipe) <= F64(ranges.high[k])
    }
  }

  doubtful
}

fn any_settling(edit rng: random.Rng) -> Settling {
  Settling {
    tolerance: any_between(edit rng, 1e-9, 0.01),
    max_batches: any_between(edit rng, 5.0, 500.0).to_int_clamped(),
  }
}

fn aiming_at_every_measure(still: Still, settling: Settling) -> Criteria {
  house_style = measures(still).map(measure => Target { measure, value: 1.0, margin: 1.0 })
  Criteria { settling, limits: [], house_style }
}

test "a recipe that's forecast on the wrong side of settling is noticed, in any lane" {
  (still, settling) = (small_still(), Settling {})
  forecaster = forecaster_for(still, settling)
  criteria = aiming_at_every_measure(still, settling)
  group = List.filled_by(lanes, k => if k % 2 == 0 { cuts_at(3, 18 + k) } else { cuts_at(40, 50) })
  var recipes = batches.settle(still, settling, group)
  expect forecaster.agrees_with(criteria, recipes)

  lane = each(0, 1, lanes - 2, lanes - 1)
  for edit ledger in recipes[lane].compounds {
    ledger.recycled = if lane % 2 == 0 { ledger.returned + ledger.fresh } else { ledger.returned }
  }

  expect not forecaster.agrees_with(criteria, recipes)
}

test "scattered pairs of any still agree with their forecasts" (seed: u32) {
  var rng = random.new(seed)
  (still, settling) = (working_still(edit rng), any_settling(edit rng))
  forecaster = Forecaster.of(still, settling) else return
  group = List.filled_by(rng.between(1, lanes), _ => {
    first = rng.below(1 + rng.below(still.run_minutes))
    cuts_at(first, rng.between(first + 1, still.run_minutes))
  })

  recipes = batches.settle(still, settling, group)
  expect forecaster.agrees_with(aiming_at_every_measure(still, settling), recipes)
}

test "with realistic tables, forecasts are right, and few lanes are left in doubt" {
  still = small_still()
  forecaster = forecaster_for(still, Settling {})
  var doubtful = 0
  for first in 0..28 {
    doubtful += check_group(still, Settling {}, forecaster, first, first + 1)
  }

  expect doubtful < 28 * lanes / 50
}

fn check_any_still(seed: u32) {
  var rng = random.new(seed)
  still = working_still(edit rng)
  settling = any_settling(edit rng)
  forecaster = Forecaster.of(still, settling) else return
  for _ in 0..2 {
    first = rng.below(1 + rng.below(still.run_minutes))
    _ = check_group(still, settling, forecaster, first, rng.between(first + 1, still.run_minutes))
  }
}

test "whatever is forecast for any still is what the boiler gives" (seed: u32) {
  check_any_still(seed)
}

test "a batch that's followed after the one that settles isn't the peak" {
  check_any_still(664_788_870)
}

test "a trapped compound is noticed at any rank among more compounds than there are lanes" {
  rank = each(0, 1, lanes, lanes + 1, lanes + 2)
  (trapped, quick) = (small_still().compounds[0], small_still().compounds[1])
  crowded = Still {
    ..small_still(),
    compounds: List.filled_by(lanes + 3, c => if c == rank { trapped } else { quick }),
  }

  var forecaster = forecaster_for(crowded, Settling {})
  forecaster.suspects = List.filled_by(lanes + 3, c => c)
  var forecast = Forecast.new()
  forecaster.run(cuts_at(40, 50), 8, edit forecast)
  expect forecast.never_settles == Lanes.max_value()
  expect check_group(crowded, Settling {}, forecaster, 3, 20) == 0
}

test "the yield can peak within the range of charges that a loose tolerance allows" {
  bumpy = Still {
    charge: still.Charge { litres: 11720.315_615, abv: 33.033_51 },
    heating_kw: 1967.430_805,
    run_minutes: 60,
    pot_abv: [
      5.35, 8.65, 17.97, 22.79, 32.93, 40.12, 44.38, 52.04, 58.86, 63.21, 72.49, 79.03, 87.08,
    ],
    alcohol_volatility: [
      46.3991, 50.0, 44.0464, 25.525, 31.1606, 30.6791, 20.2761, 15.4751, 14.5948, 19.0061, 12.0136,
      7.424, 5.5001,
    ],
    compounds: [
      still.Compound {
        name: "slow",
        mg_per_litre: 1.0,
        volatility: [
          8.4788, 7.9928, 6.8555, 6.3418, 5.3565, 4.7133, 4.3487, 3.7184, 3.1804, 2.847, 2.1579,
          1.6881, 1.1256,
        ],
      },
    ],
  }

  settling = Settling { tolerance: 0.009_934_692, max_batches: 534 }
  forecaster = forecaster_for(bumpy, settling)
  for first in 0..6 {
    _ = check_group(bumpy, settling, forecaster, first, first + 1)
  }
}

test "a compound that isn't there has a range, even if the heart may have no alcohol" {
  slow = Still {
    charge: still.Charge { litres: 15_000.0, abv: 22.0 },
    heating_kw: 144.0,
    run_minutes: 339,
    pot_abv: [0.0, 87.0],
    alcohol_volatility: [4.1, 1.6],
    compounds: [still.Compound { name: "absent", mg_per_litre: 0.0, volatility: [2.4, 1.7] }],
  }

  settling = Settling { tolerance: 0.01 }
  forecaster = forecaster_for(slow, settling)
  _ = check_group(slow, settling, forecaster, 1, 2)
}

// Checks a group against the boiler, if this still can be forecast.
fn check_if_forecast(still: Still, settling: Settling, first: Int, second: Int) {
  forecaster = Forecaster.of(still, settling) else return
  _ = check_group(still, settling, forecaster, first, second)
}

// The step is anywhere that the pot passes, but most often just below its strongest, which the
// fewest runs reach. A tight tolerance leaves the ranges no slack beyond the allowance for error.
test "forecasts are right wherever alcohol's table has a step" (seed: u32) {
  var rng = random.new(seed)
  smooth = Still { ..glen_like_still(edit rng), compounds: [] }
  settling = Settling { tolerance: 1e-7 }
  first = rng.below(1 + rng.below(smooth.run_minutes / 8))
  recipe = batches.settle(smooth, settling, [cuts_at(first, first + smooth.run_minutes / 30)])[0]
  (alcohol, water) = (recipe.alcohol, recipe.water)
  strongest = 100.0 / (1.0 + (water.fresh + water.returned) / (alcohol.fresh + alcohol.returned))

  abv = strongest * (1.0 - any_between(edit rng, 0.005, 0.5))
  stepped = with_step(smooth, abv, any_between(edit rng, 0.25, 2.0), 0.2 * rng.float())
  check_if_forecast(stepped, settling, first, first + 1 + rng.below(smooth.run_minutes / 30))
}

test "forecasts are right at a small step that's narrower than a cell of the curve" {
  stepped = Still {
    charge: still.Charge { litres: 8000.0, abv: 5.595_206 },
    heating_kw: 598.869_58,
    run_minutes: 332,
    pot_abv: [0.0123, 4.868, 20.8555, 28.2148, 36.672_65, 36.756_82, 43.7371, 52.8772],
    alcohol_volatility: [11.68, 9.6917, 6.8885, 5.9425, 4.951_13, 4.750_81, 4.1597, 3.4352],
    compounds: [],
  }

  settling = Settling { tolerance: 4.7e-5 }
  forecaster = forecaster_for(stepped, settling)
  for first in 0..6 {
    _ = check_group(stepped, settling, forecaster, first, first + 1)
  }
}

// An hour's run with no compounds, whose alcohol is least volatile partway up its table.
fn dipping_still(abv: F64, heating_kw: F64, alcohol_volatility: [F64]) -> Still {
  rows = alcohol_volatility.size
  Still {
    charge: still.Charge { litres: 1000.0, abv },
    heating_kw,
    run_minutes: 60,
    pot_abv: List.filled_by(rows, j => still.PotAbv(80.0 * F64(j) / F64(rows - 1))),
    alcohol_volatility: alcohol_volatility.map(value => still.AlcoholVolatility(value)),
    compounds: [],
  }
}

fn check_at_the_loosest_tolerance(still: Still, first: Int, second: Int) {
  settling = Settling { tolerance: 0.01 }
  forecaster = forecaster_for(still, settling)
  _ = check_group(still, settling, forecaster, first, second)
}

test "a batch can settle while the alcohol is only passing through, far from where it ends" {
  check_at_the_loosest_tolerance(dipping_still(25.3, 386.67, [14.19, 2.38, 4.09, 11.41]), 9, 29)
}

test "the yield can dip between the charges that were tried" {
  dipping = Still { ..dipping_still(47.8, 349.11, [11.42, 2.2, 3.17]), pot_abv: [0.0, 50.0, 100.0] }
  check_at_the_loosest_tolerance(dipping, 9, 29)
}

// A forecast is likeliest to be wrong if the patience runs out just as a recipe settles.
fn check_at_the_last_batch(still: Still, tolerance: F64, first: Int, second: Int) {
  patient = Settling { tolerance, max_batches: 600 }
  needed = batches.settle(still, patient, [cuts_at(first, second)])[0].batches
  for max_batches in max(1, needed - 1)..=needed {
    check_if_forecast(still, Settling { tolerance, max_batches }, first, second)
  }
}

fn check_any_still_at_the_last_batch(seed: u32) {
  var rng = random.new(seed)
  still = wide_still(edit rng)
  first = rng.below(1 + rng.below(still.run_minutes))
  second = rng.between(first + 1, still.run_minutes)
  check_at_the_last_batch(still, any_between(edit rng, 1e-9, 0.01), first, second)
}

test "forecasts are right with just enough batches, and with one too few" (seed: u32) {
  check_any_still_at_the_last_batch(seed)
}

test "with next to no leftovers, the first batch may settle, and then it's the fullest" {
  slow = Still { ..small_still(), heating_kw: 25.0, run_minutes: 600 }
  settling = Settling { tolerance: 0.01 }
  expect batches.settle(slow, settling, [cuts_at(0, 597)])[0].batches == 1

  forecaster = forecaster_for(slow, settling)
  _ = check_group(slow, settling, forecaster, each(0, 1), 600 - lanes + 1)
}

test "in a very strong charge, the water is the last to settle" {
  check_any_still_at_the_last_batch(each(2466, 2851, 42_021))
}

test "a settled batch may collect less of a compound than comes fresh, by the tolerance" {
  check_any_still_at_the_last_batch(each(7626, 52_287))
}

test "a compound that's so scarce that rounding decides whether it settles isn't misjudged" {
  var scarce = small_still()
  scarce.compounds[0].mg_per_litre = each(5e-324, 1e-321, 1e-300, 1e-45, 1e-40, 1e-30)
  check_if_forecast(scarce, Settling {}, each(3, 12, 25), 26)
}

test "a lane whose charges would be off either end of the curve is left in doubt" {
  var forecaster = forecaster_for(small_still(), Settling {})
  curve = forecaster.sketch.curve
  forecaster.fresh = F32(each(0.3 * curve.weakest, 1.6 * curve.strongest))
  var forecast = Forecast.new()
  forecaster.run(cuts_at(1, 25), lanes, edit forecast)
  expect forecast.settles | forecast.never_settles == 0
}

fn everywhere(low: F64, high: F64) -> Ranges {
  Ranges { low: [F32(low); lanes], high: [F32(high); lanes] }
}

// Returns what `project_gap` says of a compound whose share that leaves goes from `start` to `end`.
fn projected(
  start: F64,
  end: F64,
  pace: F64,
  held: F64,
  remaining: Int,
  tolerance: F64,
  edit forecaster: Forecaster,
) -> (Lanes, Lanes) {
  (forecaster.max_batches, forecaster.tolerance) = (1 + remaining, F32(tolerance))
  forecast = Forecast { pace: [F32(pace); lanes], charges: [Ranges {}] }
  later = everywhere(min(start, end), max(start, end))
  forecaster.project_gap(forecast, everywhere(held, held), later, everywhere(end, end))
}

test "a compound's gap is projected safely while its share is still changing" {
  var forecaster = forecaster_for(small_still(), Settling {})
  (end, pace) = (each(0.02, 0.1, 0.3), each(0.05, 0.2, 0.7))
  for start in [0.5 * end, 0.95 * end, end, 1.05 * end, 2.0 * end] {
    for first_held in [1.0, 0.5 / end, 1.0 / end, 1.5 / end] {
      var share = start, held = first_held, narrowest = F64.infinity()
      for remaining in 1..60 {
        held = held * (1.0 - share) + 1.0
        share += pace * (end - share)
        gap = (1.0 - share * held).abs()
        narrowest = min(narrowest, gap)
        if narrowest < 1e-6 { break }

        // With these tolerances, it only just hasn't settled, and only just did.
        expect projected(start, end, pace, first_held, remaining, gap, edit forecaster).0 == 0
        expect projected(start, end, pace, first_held, remaining, narrowest, edit forecaster).1 == 0
      }
    }
  }
}

// Checks each step of the forecast's reasoning about lane 0 against the boiler's batches.
fn check_reasoning(still: Still, first: Int, second: Int) {
  forecaster = Forecaster.of(still, Settling {}) else return
  var forecast = Forecast.new()
  forecaster.run(cuts_at(first, second), 1, edit forecast)
  if forecast.pinned == 0 { return }

  followed = forecast.charges.size
  recipes = List.filled_by(followed + 3, batch => {
    max_batches = if batch == followed + 2 { 2000 } else { batch + 1 }
    batches.settle(still, Settling { tolerance: 1e-9, max_batches }, [cuts_at(first, second)])[0]
  })

  charges = recipes.map(
    recipe => (recipe.alcohol.fresh + recipe.alcohol.returned) / F64(forecaster.litres_per_alcohol)
  )
  for batch in 1..followed {
    expect F64(forecast.charges[batch].low[0])
      <= charges[batch]
      <= F64(forecast.charges[batch].high[0])
  }

  for batch in followed - 1..=followed {
    (now, next) =
      (charges[batch] - charges[followed + 2], charges[batch + 1] - charges[followed + 2])
    expect next.abs() <= (1.0 - F64(forecast.pace[0])) * now.abs() + 1e-7
    for c in forecaster.suspects {
      ledger = recipes[batch].compounds[c]
      share = (ledger.collected + ledger.discarded) / (ledger.fresh + ledger.returned)
      range = forecaster.leaving(c, forecast.stages, forecast.later_start)
      expect F64(range.low[0]) <= share <= F64(range.high[0])
      expect F64(forecaster.least_leaving([c], forecast)[0]) <= share
    }
  }
}

test "the boiler's charges, pace and shares are within the forecast's, batch by batch" {
  for first in 0..20 by 3 {
    for second in first + 5..60 by 9 { check_reasoning(small_still(), first, second) }
  }
}

test "any still's charges, pace and shares are within the forecast's" (seed: u32) {
  var rng = random.new(seed)
  still = working_still(edit rng)
  first = rng.below(1 + rng.below(still.run_minutes))
  check_reasoning(still, first, rng.between(first + 1, still.run_minutes))
}

// Says whether the alcohol is pinned down by a guess that's this far off, with this response.
fn is_pinned(offset: F32, response: F32) -> Bool {
  forecaster = forecaster_for(small_still(), Settling {})
  var forecast = Forecast.new()
  forecaster.run(cuts_at(3, 20), 1, edit forecast)
  recipe = batches.settle(small_still(), Settling {}, [cuts_at(3, 20)])[0]
  settled = F32(recipe.alcohol.fresh + recipe.alcohol.returned) / forecaster.litres_per_alcohol
  change = 0.03 * forecaster.fresh * response
  charge = [settled * (1.0 + offset) - change / response; lanes]
  last = Ranges { low: charge, high: charge }
  forecaster.pin_alcohol(charge, last, [change; lanes], [response; lanes], edit forecast)
  forecast.pinned != 0
}

test is_pinned {
  0.0, 0.5   => true
  0.02, 0.5  => false
  -0.02, 0.5 => false
  0.0, 0.3   => true
  0.0, 0.05  => false
  0.0, 1.08  => true
  0.0, 1.1   => false
}

test "a quick compound isn't taken to settle if the alcohol may close in too slowly" {
  settling = Settling { tolerance: 0.01 }
  forecaster = forecaster_for(small_still(), settling)
  var forecast = Forecast.new()
  forecaster.run(cuts_at(3, 20), 1, edit forecast)
  expect forecast.settles != 0

  forecast.pace = [1e-4; lanes]
  forecaster.decide_settling(edit forecast)
  expect forecast.settles == 0
}
