import random
import ./batches
import ./criteria { Target }
import ./samples { any_between, cuts_at, small_still, working_still }
import ./study { measures }

// Checks all that's forecast for a group against the boiler, and returns the lanes left in doubt.
fn check_group(
  still: Still,
  settling: Settling,
  forecaster: Forecaster,
  first: Int,
  second: Int,
) -> Int {
  count = min(lanes, still.run_minutes - second + 1)
  var forecast = Forecast.new(), doubtful = 0
  forecaster.run(cuts_at(first, second), count, edit forecast)
  recipes = batches.settle(still, settling, List.filled_by(count, k => cuts_at(first, second + k)))
  for k, recipe in recipes {
    (settles, never_settles) =
      (forecast.settles >> k & 1 == 1, forecast.never_settles >> k & 1 == 1)
    expect not (if recipe.is_settled(settling.tolerance) { never_settles } else { settles })
    if not settles and not never_settles { doubtful += 1 }
  }

  for measure in measures(still) {
    ranges = forecaster.figures(measure, forecast)
    for k, recipe in recipes {
      if forecast.settles >> k & 1 == 0 { continue }
      expect F64(ranges.low[k]) <= measure.value_in(recipe) <= F64(ranges.high[k])
    }
  }

  doubtful
}

fn any_settling(edit rng: random.Rng) -> Settling {
  Settling {
    tolerance: any_between(edit rng, 1e-9, 0.01),
    max_batches: any_between(edit rng, 5.0, 500.0).to_int_clamped(),
  }
}

fn aiming_at_every_measure(still: Still, settling: Settling) -> Criteria {
  house_style = measures(still).map(measure => Target { measure, value: 1.0, margin: 1.0 })
  Criteria { settling, limits: [], house_style }
}

test "a recipe that's forecast on the wrong side of settling is noticed, in any lane" {
  (still, settling) = (small_still(), Settling {})
  forecaster = Forecaster.of(still, settling) else panic("the tables are regular")
  criteria = aiming_at_every_measure(still, settling)
  group = List.filled_by(lanes, k => if k % 2 == 0 { cuts_at(3, 18 + k) } else { cuts_at(40, 50) })
  var recipes = batches.settle(still, settling, group)
  expect forecaster.agrees_with(criteria, recipes)

  lane = each(0, 1, lanes - 2, lanes - 1)
  for edit ledger in recipes[lane].compounds {
    ledger.recycled = if lane % 2 == 0 { ledger.returned + ledger.fresh } else { ledger.returned }
  }

  expect not forecaster.agrees_with(criteria, recipes)
}

test "scattered pairs of any still agree with their forecasts" (seed: u32) {
  var rng = random.new(seed)
  (still, settling) = (working_still(edit rng), any_settling(edit rng))
  forecaster = Forecaster.of(still, settling) else return
  group = List.filled_by(rng.between(1, lanes), _ => {
    first = rng.below(1 + rng.below(still.run_minutes))
    cuts_at(first, rng.between(first + 1, still.run_minutes))
  })

  recipes = batches.settle(still, settling, group)
  expect forecaster.agrees_with(aiming_at_every_measure(still, settling), recipes)
}

test "with realistic tables, forecasts are right, and few lanes are left in doubt" {
  still = small_still()
  forecaster = Forecaster.of(still, Settling {}) else panic("the tables are regular")
  var doubtful = 0
  for first in 0..28 {
    doubtful += check_group(still, Settling {}, forecaster, first, first + 1)
  }

  expect doubtful < 28 * lanes / 50
}

fn check_any_still(seed: u32) {
  var rng = random.new(seed)
  still = working_still(edit rng)
  settling = any_settling(edit rng)
  forecaster = Forecaster.of(still, settling) else return
  for _ in 0..2 {
    first = rng.below(1 + rng.below(still.run_minutes))
    _ = check_group(still, settling, forecaster, first, rng.between(first + 1, still.run_minutes))
  }
}

test "whatever is forecast for any still is what the boiler gives" (seed: u32) {
  check_any_still(seed)
}

test "a batch that's followed after the one that settles isn't the peak" {
  check_any_still(664_788_870)
}

test "a trapped compound is noticed at any rank among more compounds than there are lanes" {
  rank = each(0, 1, lanes, lanes + 1, lanes + 2)
  (trapped, quick) = (small_still().compounds[0], small_still().compounds[1])
  crowded = Still {
    ..small_still(),
    compounds: List.filled_by(lanes + 3, c => if c == rank { trapped } else { quick }),
  }

  var forecaster = Forecaster.of(crowded, Settling {}) else panic("the tables are regular")
  forecaster.suspects = List.filled_by(lanes + 3, c => c)
  var forecast = Forecast.new()
  forecaster.run(cuts_at(40, 50), 8, edit forecast)
  expect forecast.never_settles == Lanes.max_value()
  expect check_group(crowded, Settling {}, forecaster, 3, 20) == 0
}

test "the yield can peak within the range of charges that a loose tolerance allows" {
  bumpy = Still {
    charge: still.Charge { litres: 11720.315_615, abv: 33.033_51 },
    heating_kw: 1967.430_805,
    run_minutes: 60,
    pot_abv: [
      5.35, 8.65, 17.97, 22.79, 32.93, 40.12, 44.38, 52.04, 58.86, 63.21, 72.49, 79.03, 87.08,
    ],
    alcohol_volatility: [
      46.3991, 50.0, 44.0464, 25.525, 31.1606, 30.6791, 20.2761, 15.4751, 14.5948, 19.0061, 12.0136,
      7.424, 5.5001,
    ],
    compounds: [
      still.Compound {
        name: "slow",
        mg_per_litre: 1.0,
        volatility: [
          8.4788, 7.9928, 6.8555, 6.3418, 5.3565, 4.7133, 4.3487, 3.7184, 3.1804, 2.847, 2.1579,
          1.6881, 1.1256,
        ],
      },
    ],
  }

  settling = Settling { tolerance: 0.009_934_692, max_batches: 534 }
  forecaster = Forecaster.of(bumpy, settling) else panic("the tables are regular")
  for first in 0..6 {
    _ = check_group(bumpy, settling, forecaster, first, first + 1)
  }
}

test "a compound that isn't there has a range, even if the heart may have no alcohol" {
  slow = Still {
    charge: still.Charge { litres: 15_000.0, abv: 22.0 },
    heating_kw: 144.0,
    run_minutes: 339,
    pot_abv: [0.0, 87.0],
    alcohol_volatility: [4.1, 1.6],
    compounds: [still.Compound { name: "absent", mg_per_litre: 0.0, volatility: [2.4, 1.7] }],
  }

  settling = Settling { tolerance: 0.01 }
  forecaster = Forecaster.of(slow, settling) else panic("the tables are regular")
  _ = check_group(slow, settling, forecaster, 1, 2)
}
