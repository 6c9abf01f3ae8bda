import ./batches
import ./criteria { Criteria, Limit, Measure, Target }
import ./cuts { Grid, Window }
import ./ledger { Settling }
import ./model
import ./samples { cuts_at, small_still }
import ./still { Charge, Compound, Still, heat_to_boil }

// It has 39 pairs, which is a full group of lanes and part of a second.
fn small_study(limits: List<Limit> = []) -> Study {
  Study {
    still: small_still(),
    grid: Grid { first: Window { from: 2, to: 8 }, second: Window { from: 7, to: 12 } },
    settling: Settling { max_batches: 80 },
    criteria: Criteria {
      tolerance: 1e-4,
      limits,
      house_style: [Target { measure: :abv, value: 80.0, margin: 1.0 }],
    },
  }
}

fn one_at_a_time(study: Study) -> List<Recipe> {
  var recipes = List<Recipe>()
  for first in 2..=8 {
    for second in max(7, first + 1)..=12 {
      recipes.append(batches.settle(study.still, study.settling, [cuts_at(first, second)]))
    }
  }

  recipes
}

test "every pair is tried once, whatever the size of a block" {
  patient = Study { ..small_study(), settling: Settling { max_batches: 1000 } }
  expected = one_at_a_time(patient)
  expect expected.size == 39
  for block_size in [5, 13, 17, 39, 100] {
    findings = search(patient, 100, block_size)
    expect findings.tally == Tally { eligible: 39 }
    recipes = findings.shortlist.entries.map(entry => entry.recipe)
    expect recipes.sorted_by(recipe => (recipe.cuts.first, recipe.cuts.second)) == expected
  }
}

test "the search recommends the closest recipe that has settled within the limits" {
  study = small_study([Limit { measure: :peak_charge, max: 1750.0 }])
  all = one_at_a_time(study)
  settled = all.filter(recipe => recipe.is_settled(1e-4))
  allowed = settled.filter(recipe => recipe.peak_litres <= 1750.0)
  expect 3 < allowed.size < settled.size < all.size

  findings = search(study, 3)
  expect findings.tally.eligible == allowed.size
  expect findings.tally.unsettled == all.size - settled.size
  expect findings.tally.outside_limit.get(:peak_charge) == settled.size - allowed.size

  by_miss = allowed.sorted_by(recipe => (Measure.abv.value_in(recipe) - 80.0).abs())
  expect findings.shortlist.entries.map(entry => entry.recipe) == by_miss[..3]

  // Left to run far longer on the plain still, it still gives the same spirit.
  best = by_miss[0]
  run = model.run_batches(study.still, best.cuts.first, best.cuts.second, 300)
  expect run.collected[0].is_near(best.alcohol.collected, 0.1)
  expect run.collected[2].is_near(best.compounds[0].collected, 1e-3 * run.collected[2])
}

test "every corner of the allowed ranges balances and gives finite figures" {
  charge = Charge { litres: each(0.1, 1e6), abv: each(0.1, 96.0) }
  run_minutes = each(2, 100, 1_000_000)
  kw_to_boil_dry =
    heat_to_boil(charge.alcohol_litres(), charge.water_litres()) / 60.0 / F64(run_minutes)
  heating_kw = each(0.01, min(1e6, 0.9899 * kw_to_boil_dry))
  if not 0.01 <= heating_kw < 0.99 * kw_to_boil_dry { return }  // A study file can't have these.

  compound = Compound {
    name: "x",
    mg_per_litre: each(0.0, 5e-324, 1e6),
    volatility: [each(0.0, 1.0, 1e4)],
  }

  still = Still {
    charge,
    heating_kw,
    run_minutes,
    pot_abv: [0.0],
    alcohol_volatility: [each(1.0, 50.0)],
    compounds: [compound],
  }

  criteria = Criteria {
    ..small_study().criteria,
    house_style: [Target { measure: :compound(0), value: 1e9, margin: 1e-9 }],
  }

  group = [cuts_at(0, 1), cuts_at(run_minutes - 1, run_minutes), cuts_at(0, run_minutes)]
  for recipe in batches.settle(still, Settling { max_batches: 3 }, group) {
    expect recipe.is_balanced() and recipe.alcohol.collected > 0.0
    expect 0.0 < Measure.abv.value_in(recipe) <= 100.0
    expect criteria.distance(recipe).is_finite()
  }
}
