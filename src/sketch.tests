import ./plain
import ./ledger { Settling }
import ./samples { cuts_at, working_still }
import ./still { heat_to_boil }

// Checks a run of the plain version, which none of the trials has seen.
fn expect_within_the_errors(still: Still, sketch: Sketch, first: Int, second: Int, batches: Int) {
  recipe = plain.settle(still, Settling { max_batches: batches }, cuts_at(first, second))
  (alcohol, water) = (recipe.alcohol, recipe.water)
  fresh_heat = heat_to_boil(alcohol.fresh, water.fresh)
  plan = Plan.of(
    sketch.curve,
    [F32(still.heat_in(first) / fresh_heat); lanes],
    [F32(still.heat_in(second) / fresh_heat); lanes],
    [F32(heat_to_boil(alcohol.returned, water.returned) / fresh_heat); lanes],
  )

  heat_per_litre = alcohol_kj_per_litre / fresh_heat
  charge = F32((alcohol.fresh + alcohol.returned) * heat_per_litre)
  expect sketch.covers(plan, [charge; lanes], [charge; lanes]) != 0
  outflow = sketch.outflow(plan, [charge; lanes])
  expect outflow.collected[0].is_near(F32(alcohol.collected * heat_per_litre), sketch.alcohol_error)
  expect outflow.discarded[0].is_near(F32(alcohol.discarded * heat_per_litre), sketch.alcohol_error)

  // The charge is at one end of the range that the sketch is given.
  start = sketch.start(plan, [charge; lanes], [1.001 * charge; lanes])
  for c, ledger in recipe.compounds {
    (falls, errors) = sketch.falls(c, plan, start)
    if ledger.discarded < 1e-200 { continue }
    total = ((ledger.fresh + ledger.returned) / ledger.discarded).ln()
    expect F32(total).is_near(
      falls.foreshots[0] + falls.heart[0] + falls.feints[0],
      errors.foreshots[0] + errors.heart[0] + errors.feints[0],
    )
  }
}

test "a sketch of a run is within its errors of the boiler" (seed: u32) {
  var rng = random.new(seed)
  still = working_still(edit rng)
  sketch = Sketch.of(still) else return
  for batches in 1..=6 {
    first = rng.below(still.run_minutes)
    second = first + 1 + rng.below(still.run_minutes - first)
    expect_within_the_errors(still, sketch, first, second, batches)
  }
}

test "with realistic tables, the errors are small enough to be of use" {
  sketch = Sketch.of(samples.small_still()) else panic("the tables are regular")
  expect sketch.alcohol_error < 5e-4 * F32(sketch.curve.fresh_alcohol)
  expect sketch.compounds.all(compound => compound.error < 5e-3)
}
