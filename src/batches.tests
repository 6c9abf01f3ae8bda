import random
import sim
import ./columns { measures }
import ./exact
import ./model
import ./plain
import ./samples { OddStill, any_between, cuts_at, glen_like_still, small_still, with_step }

fn settle_one(first: Int, second: Int, settling: Settling = Settling {}) -> Recipe {
  settle(small_still(), settling, [cuts_at(first, second)])[0]
}

fn Recipe.ledgers(self) -> List<Ledger> {
  liquids: List<Ledger> = [@alcohol, @water]
  liquids + @compounds
}

test "recipes agree with the model, batch for batch" {
  still = small_still()
  group = [cuts_at(0, 20), cuts_at(3, 18), cuts_at(5, 60), cuts_at(20, 21), cuts_at(59, 60)]
  for recipe in settle(still, Settling { max_batches: each(1, 2, 40) }, group) {
    run = model.run_batches(still, recipe.cuts.first, recipe.cuts.second, recipe.batches)
    expect recipe.peak_litres.is_near(run.peak_litres, 1e-3 * run.peak_litres)
    for i, ledger in recipe.ledgers() {
      // An error in one batch is carried into the next, so it's measured against the whole input.
      allowed = 1e-3 * (ledger.fresh + ledger.returned)
      expect ledger.collected.is_near(run.collected[i], allowed)
      expect ledger.recycled.is_near(run.recycled[i], allowed)
      expect ledger.discarded.is_near(run.discarded[i], allowed)
    }
  }
}

test "the exact still agrees with the model, where a table has a step" {
  still = with_step(small_still(), 18.0, 0.3, 0.2)
  fresh = model.fresh_amounts(still)
  expected = model.boil(still, fresh, 20, 300)
  for i, left in exact.boil(still, fresh, 20) {
    expect left.is_near(expected[i], 1e-6 * expected[i])
  }
}

// Checks each figure against the true one for the same batch, as a share of that figure.
fn expect_true_figures(still: Still, cuts: Cuts, max_batches: Int = 30) {
  recipe = settle(still, Settling { max_batches }, [cuts])[0]
  truth = exact.run_batches(still, cuts.first, cuts.second, recipe.batches).figures
  for i, measure in measures(still) {
    expect measure.value_in(recipe).is_near(truth[i], 0.002 * truth[i])
  }
}

// The heart is more often short than long.
fn any_cuts(edit rng: random.Rng, still: Still) -> Cuts {
  first = rng.below(1 + rng.below(still.run_minutes / 2))
  longest = F64(still.run_minutes - first)
  cuts_at(first, first + longest.pow(rng.float().powi(2)).to_int_clamped())
}

fn expect_true_figures_with_glens_tables(seed: u32) {
  var rng = random.new(seed)
  still = glen_like_still(edit rng)
  expect_true_figures(still, any_cuts(edit rng, still))
}

test "a weak charge's figures are within 0.2%" {
  expect_true_figures_with_glens_tables(2_329_704_251)
}

test "with glen's tables, each figure is within 0.2% for any charge, run and cuts" (seed: u32) {
  expect_true_figures_with_glens_tables(seed)
}

// Over this stretch a stronger pot has a weaker vapor, which magnifies the error of every batch.
test "each figure is within 0.2% where alcohol's table drops by a fifth over 4% of strength" {
  var rng = random.new(0)
  charge = still.Charge { litres: 8000.0, abv: 16.132 }
  heating_kw = 0.815 * charge.heat_to_boil_dry() / 60.0 / 73.0
  smooth = Still { ..glen_like_still(edit rng), charge, heating_kw, run_minutes: 73 }
  still = with_step(smooth, 36.291, 4.18, 0.2)
  for first in 0..=4 {
    for second in 8..=14 { expect_true_figures(still, cuts_at(first, second), 200) }
  }
}

test "each figure is within 0.2% with any step of up to a fifth near the heart" (seed: u32) {
  var rng = random.new(seed)
  smooth = glen_like_still(edit rng)
  cuts = any_cuts(edit rng, smooth)
  width = any_between(edit rng, 0.001, 6.0)
  drop = if rng.below(2) == 0 { 0.2 } else { 0.4 * rng.float() - 0.2 }
  along = 1.4 * rng.float() - 0.2

  // A step moves the heart, so it's placed again a few times.
  var still = copy smooth
  for _ in 0..3 {
    batch = exact.run_batches(still, cuts.first, cuts.second, 8)
    abv = batch.abv_at_first + along * (batch.abv_at_second - batch.abv_at_first) - 0.5 * width
    still = with_step(smooth, max(abv, 0.1), width, drop)
  }

  expect_true_figures(still, cuts)
}

test "with no leftovers, the first batch has settled" {
  recipe = settle_one(0, 60)
  expect recipe.batches == 1 and recipe.is_settled(1e-9)
  expect recipe.peak_litres == 1000.0
}

test "a recipe stops at the first batch that has settled" {
  recipe = settle_one(3, 18)
  expect recipe.is_settled(1e-4)
  expect settle_one(3, 18, Settling { max_batches: recipe.batches }) == recipe

  cut_short = settle_one(3, 18, Settling { max_batches: recipe.batches - 1 })
  expect cut_short.batches == recipe.batches - 1 and not cut_short.is_settled(1e-4)
}

test "a settled spirit hardly changes in later batches" {
  early = settle_one(each(1, 6), 20, Settling { tolerance: 1e-3 })
  late = settle_one(early.cuts.first, 20, Settling { tolerance: 1e-9, max_batches: 2000 })
  expect late.is_settled(1e-9) and late.batches > early.batches
  for i, ledger in early.ledgers() {
    expect ledger.collected.is_near(late.ledgers()[i].collected, 2e-3 * ledger.collected)
  }
}

test "a compound that's trapped in the foreshots never settles" {
  recipe = settle_one(40, 50)
  expect recipe.batches == 200
  expect recipe.alcohol.is_settled(1e-4) and not recipe.is_settled(1e-4)
}

test "over all batches, what came fresh was collected, discarded or is still recycled" (
  odd: OddStill,
) {
  first = Sim.below(6)
  cuts = cuts_at(first, first + 1 + Sim.below(6 - first))
  var unaccounted = [0.0; 3]
  for count in 1..=3 {
    recipe = settle(odd.still(), Settling { tolerance: 1e-9, max_batches: count }, [cuts])[0]
    if recipe.batches < count { break }
    for i, ledger in recipe.ledgers() {
      unaccounted[i] += ledger.fresh - ledger.collected - ledger.discarded
      expect unaccounted[i].is_near(ledger.recycled, 1e-12 * ledger.fresh)
    }
  }
}

test "a recipe is the same in any lane of any group as it is alone" {
  group = List.filled_by(each(2, lanes - 1, lanes), k => cuts_at((k * 7) % 11, 60 - 3 * k / 2))
  for k, recipe in settle(small_still(), Settling {}, group) {
    expect recipe == settle_one(group[k].first, group[k].second)
  }
}

test "with odd tables, a recipe doesn't depend on its neighbors" (odd: OddStill) {
  settling = Settling { max_batches: 3 }
  group = [cuts_at(0, 6), cuts_at(5, 6), cuts_at(0, 1), cuts_at(2, 4)]
  for k, recipe in settle(odd.still(), settling, group) {
    expect [recipe] == settle(odd.still(), settling, [group[k]])
  }
}

fn expect_the_plain_answers(still: Still, settling: Settling, group: [Cuts]) {
  expect settle(still, settling, group) == group.map(cuts => plain.settle(still, settling, cuts))
}

test "neighbors and scattered cuts get the plain version's answers, to the last bit" {
  first = each(0, 4, 25, 40)
  stride = each(1, 7)
  group = List.filled_by(lanes, k => {
    cut = first + k / 8 * stride % 10
    cuts_at(cut, cut + 1 + k * stride % (60 - cut))
  })

  expect_the_plain_answers(small_still(), Settling { max_batches: 120 }, group)
}

test "recipes with odd tables get the plain version's answers" (odd: OddStill) {
  group = [cuts_at(0, 6), cuts_at(5, 6), cuts_at(0, 1), cuts_at(2, 4)]
  expect_the_plain_answers(odd.still(), Settling { max_batches: 3 }, group)
}
