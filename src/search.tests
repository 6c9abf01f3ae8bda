import random
import ./batches
import ./changeover { Changeover }
import ./columns { measures }
import ./criteria { Criteria, Limit, Measure, Target }
import ./forecast { forecaster_for }
import ./ledger { Settling }
import ./model
import ./plain
import ./samples { any_between, cuts_at, small_still, working_still }
import ./still { Charge, Compound, Still }

// It has 39 pairs, which is a full group of lanes and part of a second.
fn small_study(limits: List<Limit> = []) -> Study {
  Study {
    still: small_still(),
    grid: Grid { first: Window { from: 2, to: 8 }, second: Window { from: 7, to: 12 } },
    criteria: Criteria {
      settling: Settling { max_batches: 80 },
      limits,
      house_style: [Target { measure: :abv, value: 80.0, margin: 1.0 }],
    },
  }
}

fn Tally.counts(self) -> (Int, Int, Map<Measure, Int>) { (@eligible, @unsettled, @outside_limit) }

fn one_at_a_time(study: Study) -> List<Recipe> {
  var recipes = List<Recipe>()
  for first in 2..=8 {
    for second in max(7, first + 1)..=12 {
      recipes.append(batches.settle(study.still, study.criteria.settling, [cuts_at(first, second)]))
    }
  }

  recipes
}

test "every pair is tried once, whatever the size of a block" {
  var patient = small_study()
  patient.criteria.settling.max_batches = 1000
  expected = one_at_a_time(patient)
  expect expected.size == 39
  for block_size in [5, 13, 17, 39, 100] {
    findings = boil_all(patient, 100, block_size)
    expect findings.tally.counts() == (39, 0, Map())
    recipes = findings.shortlist.entries.map(entry => entry.recipe)
    expect recipes.sorted_by(recipe => (recipe.cuts.first, recipe.cuts.second)) == expected
  }
}

test "the search recommends the closest recipe that has settled within the limits" {
  study = small_study([Limit { measure: :peak_charge, max: 1750.0 }])
  all = one_at_a_time(study)
  settled = all.filter(recipe => recipe.is_settled(1e-4))
  allowed = settled.filter(recipe => recipe.peak_litres <= 1750.0)
  expect 3 < allowed.size < settled.size < all.size

  findings = search(study, 3)
  expect findings.tally.eligible == allowed.size
  expect findings.tally.unsettled == all.size - settled.size
  expect findings.tally.outside_limit.get(:peak_charge) == settled.size - allowed.size

  by_miss = allowed.sorted_by(recipe => (Measure.abv.value_in(recipe) - 80.0).abs())
  expect findings.shortlist.entries.map(entry => entry.recipe) == by_miss[..3]

  // Left to run far longer in the model, it still gives the same spirit.
  best = by_miss[0]
  run = model.run_batches(study.still, best.cuts.first, best.cuts.second, 300)
  expect run.collected[0].is_near(best.alcohol.collected, 0.1)
  expect run.collected[2].is_near(best.compounds[0].collected, 1e-3 * run.collected[2])
}

test "every corner of the allowed ranges balances and gives finite figures" {
  charge = Charge { litres: each(0.1, 1e6), abv: each(0.1, 96.0) }
  run_minutes = each(2, 100, 1_000_000)
  kw_to_boil_dry = charge.heat_to_boil_dry() / 60.0 / F64(run_minutes)
  heating_kw = each(0.01, min(1e6, 0.9899 * kw_to_boil_dry))
  if not 0.01 <= heating_kw < 0.99 * kw_to_boil_dry { return }  // A study file can't have these.

  compound = Compound {
    name: "x",
    mg_per_litre: each(0.0, 5e-324, 1e6),
    volatility: [each(0.0, 1.0, 1e4)],
  }

  still = Still {
    charge,
    heating_kw,
    run_minutes,
    pot_abv: [0.0],
    alcohol_volatility: [each(1.0, 50.0)],
    compounds: [compound],
  }

  criteria = Criteria {
    ..small_study().criteria,
    house_style: [Target { measure: :compound(0), value: 1e9, margin: 1e-9 }],
  }

  group = [cuts_at(0, 1), cuts_at(run_minutes - 1, run_minutes), cuts_at(0, run_minutes)]
  for recipe in batches.settle(still, Settling { max_batches: 3 }, group) {
    expect recipe.is_balanced() and recipe.alcohol.collected > 0.0
    expect 0.0 < Measure.abv.value_in(recipe) <= 100.0
    expect criteria.distance(recipe).is_finite()
  }
}

fn expect_sifting_changes_nothing(study: Study, places: Places, band_size: Int, most_waiting: Int) {
  forecaster = Forecaster.of(study.still, study.criteria.settling) else return
  sifted = sift_and_boil(study, places, forecaster, band_size, most_waiting)
    else panic("a forecast was wrong")
  expect_the_same(sifted, boil_all(study, places))
}

test "sifting finds the same as boiling every pair, whatever the size of a band" {
  study = Study {
    ..small_study([
      Limit { measure: :yield, min: 150.0 },
      Limit { measure: :compound(1), max: 9.0 },
    ]),
    grid: Grid { first: Window { from: 0, to: 14 }, second: Window { from: 5, to: 45 } },
  }

  expect search(study, 4).tally.counts() == boil_all(study, 4).tally.counts()
  (places, band_size, most_waiting) = each((1, 1, 0), (4, 100, 5), (1000, 1000, 1000))
  expect_sifting_changes_nothing(study, places, band_size, most_waiting)
}

fn expect_the_same(found: Findings, expected: Findings) {
  expect found.tally.counts() == expected.tally.counts()
  expect found.shortlist.entries == expected.shortlist.entries
}

test "the bar leaves room for a full list, even if the first pairs are the closest" {
  var study = small_study()
  study.criteria.house_style = [Target { measure: :peak_charge, value: 1e4, margin: 1.0 }]
  study.grid = Grid { first: Window { from: 2, to: 2 }, second: Window { from: 15, to: 60 } }
  expect_sifting_changes_nothing(study, each(1..=5), 1000, 1000)
}

type Mistake = no_mistake | strength | target_figure | limit_figure | too_patient

test "a wrong forecast is caught by the pairs that are boiled, and then every pair is" {
  study = Study {
    ..small_study([Limit { measure: :compound(1), max: 1e3 }]),
    grid: Grid { first: Window { from: 0, to: 12 }, second: Window { from: 10, to: 40 } },
  }

  var still = copy study.still, criteria = copy study.criteria
  criteria.house_style = [Target { measure: :compound(0), value: 1e3, margin: 1.0 }]
  var settling = copy criteria.settling
  mistake = each(Mistake.all)
  match mistake {
    :no_mistake => {}
    :strength => still.charge = Charge { litres: 1000.0, abv: 35.0 }
    :target_figure => still.compounds[0].mg_per_litre *= 0.99
    :limit_figure => still.compounds[1].mg_per_litre *= 1.01
    :too_patient => settling.max_batches = 200
  }

  // The slow recipes aren't the closest, so they're only boiled if the list is long.
  places = if mistake is :too_patient { 1000 } else { 3 }
  forecaster = forecaster_for(still, settling)
  findings = search_with(forecaster, Study { ..study, criteria }, places)
  expect findings.has_wrong_forecast == (mistake is not :no_mistake)
  expect_the_same(findings, boil_all(Study { ..study, criteria }, places))
}

// The limits and targets are figures from one recipe, so that others come close and that one ties.
fn any_study(edit rng: random.Rng) -> Study {
  still = working_still(edit rng)
  first = rng.below(1 + rng.below(still.run_minutes - 4))
  second = rng.between(first + 1, still.run_minutes)
  settling = Settling {
    tolerance: any_between(edit rng, 1e-6, 0.01),
    max_batches: rng.between(10, 200),
  }

  recipe = batches.settle(still, settling, [cuts_at(first, second)])[0]
  var limits = List<Limit>(), house_style = List<Target>()
  for measure in measures(still) {
    value = min(1e9, measure.value_in(recipe))
    match rng.below(6) {
      0 => limits.push(Limit { measure, min: value })
      1 => limits.push(Limit { measure, max: value })
      else => {}
    }

    if house_style.is_empty() or rng.below(3) == 0 {
      house_style.push(Target {
        measure,
        value,
        margin: 1e-9 + value * any_between(edit rng, 1e-3, 0.1),
      })
    }
  }

  Study {
    grid: Grid {
      first: Window { from: first, to: first + 2 },
      second: Window { from: max(0, second - 20), to: min(still.run_minutes, second + 20) },
    },
    criteria: Criteria { settling, limits, house_style },
    still,
  }
}

test "sifting finds the same as boiling every pair of any study" (seed: u32) {
  var rng = random.new(seed)
  study = any_study(edit rng)
  expect_sifting_changes_nothing(study, rng.between(1, 8), rng.between(1, 150), rng.below(20))
}

fn is_within(limit: Limit, recipe: Recipe) -> Bool {
  (limit.min else 0.0) <= limit.measure.value_in(recipe) <= (limit.max else F64.infinity())
}

// Judges the changeover to an eligible recipe by the plain version's batches.
fn plain_verdict(study: Study, changeover: Changeover, recipe: Recipe) -> criteria.Verdict {
  settling = study.criteria.settling
  (made, is_finished) =
    plain.change_over(study.still, settling, changeover.today.cuts, recipe.cuts, changeover.step)
  if not is_finished { return :changeover_unfinished }
  for limit in changeover.limits {
    if made.any(batch => not is_within(limit, batch)) { return :changeover_breaks(limit) }
  }

  :eligible
}

// It's large enough that it would be forecast, but for the changeover.
test "the search offers only the cuts that can be reached, in their usual order" {
  var study = small_study([Limit { measure: :compound(1), max: 9.0 }])
  study.grid = Grid { first: Window { from: 0, to: 15 }, second: Window { from: 14, to: 45 } }
  study.criteria.settling = Settling { tolerance: 0.01, max_batches: 16 }
  without = search(study, 1000)
  before = without.shortlist.entries

  (still, settling) = (study.still, study.criteria.settling)
  changeover = Changeover {
    today: batches.settle(still, settling, [cuts_at(2, 34)])[0],
    step: 1,
    limits: [Limit { measure: :peak_charge, max: 1450.0 }, Limit { measure: :yield, min: 205.0 }],
  }

  study.criteria.changeover = changeover
  judged = before.map(entry => (entry, plain_verdict(study, changeover, entry.recipe)))
  reached = judged.filter(pair => pair.1 == :eligible).map(pair => pair.0)
  unfinished = judged.count(pair => pair.1 == :changeover_unfinished)
  broken = Map.of(
    changeover.limits,
    limit => (limit.measure, judged.count(pair => pair.1 == :changeover_breaks(limit))),
  )
  expect reached.size > 3 and reached[0] != before[0]
  expect unfinished > 0 and broken.all((_, count) => count > 0)

  findings = search(study, each(3, 1000))
  expect findings.shortlist.entries.map(entry => (entry.recipe.cuts, entry.distance))
    == reached.first_items(findings.shortlist.places)
      .map(entry => (entry.recipe.cuts, entry.distance))
  expect findings.tally.counts()
    == (reached.size, without.tally.unsettled, without.tally.outside_limit)
  expect findings.tally.unfinished == unfinished
  expect findings.tally.outside_changeover_limit == broken
}
