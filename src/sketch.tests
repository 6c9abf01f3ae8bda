import ./plain
import ./ledger { Settling }
import ./samples { cuts_at, small_still, working_still }
import ./still { heat_to_boil }

// Checks a run of the plain version, which none of the trials has seen.
fn expect_within_the_errors(still: Still, sketch: Sketch, first: Int, second: Int, batches: Int) {
  recipe = plain.settle(still, Settling { max_batches: batches }, cuts_at(first, second))
  (alcohol, water) = (recipe.alcohol, recipe.water)
  fresh_heat = heat_to_boil(alcohol.fresh, water.fresh)
  stages = Stages.of(
    sketch.curve,
    [F32(still.heat_in(first) / fresh_heat); lanes],
    [F32(still.heat_in(second) / fresh_heat); lanes],
    [F32(heat_to_boil(alcohol.returned, water.returned) / fresh_heat); lanes],
  )

  heat_per_litre = alcohol_kj_per_litre / fresh_heat
  charge = F32((alcohol.fresh + alcohol.returned) * heat_per_litre)
  expect sketch.covers(stages, [charge; lanes], [charge; lanes]) != 0
  outflow = sketch.outflow(stages, [charge; lanes])
  expect outflow.collected[0].is_near(F32(alcohol.collected * heat_per_litre), sketch.alcohol_error)
  expect outflow.discarded[0].is_near(F32(alcohol.discarded * heat_per_litre), sketch.alcohol_error)

  // The charge is at one end of the range that the sketch is given.
  start = sketch.start(stages, [charge; lanes], [1.001 * charge; lanes])
  for c, ledger in recipe.compounds {
    (falls, errors) = sketch.falls(c, stages, start)
    if ledger.discarded < 1e-200 { continue }
    total = ((ledger.fresh + ledger.returned) / ledger.discarded).ln()
    expect F32(total).is_near(
      falls.foreshots[0] + falls.heart[0] + falls.feints[0],
      errors.foreshots[0] + errors.heart[0] + errors.feints[0],
    )
  }
}

test "a sketch of a run is within its errors of the boiler" (seed: u32) {
  var rng = random.new(seed)
  still = working_still(edit rng)
  sketch = Sketch.of(still) else return
  for batches in 1..=6 {
    first = rng.below(still.run_minutes)
    second = first + 1 + rng.below(still.run_minutes - first)
    expect_within_the_errors(still, sketch, first, second, batches)
  }
}

fn small_sketch() -> Sketch {
  Sketch.of(small_still()) else panic("the small still has a curve")
}

test "with realistic tables, a sketch's errors are small enough to be of use" {
  sketch = small_sketch()
  expect sketch.alcohol_error < 5e-4 * F32(sketch.curve.fresh_alcohol)
  expect sketch.compounds.all(compound => compound.error < 5e-3)
}

test "only charges between the curve's ends are covered" {
  sketch = small_sketch()
  stages = Stages.of(sketch.curve, zeros, zeros, [0.5; lanes])
  (weakest, strongest) = (1.5 * F32(sketch.curve.weakest), 1.5 * F32(sketch.curve.strongest))
  for (least, most, is_covered) in [
    (1.001 * weakest, 0.999 * strongest, true),
    (0.999 * weakest, 0.999 * strongest, false),
    (1.001 * weakest, 1.001 * strongest, false),
    (0.999 * strongest, 1.001 * weakest, false),
    (F32.nan(), 0.999 * strongest, false),
    (1.001 * weakest, F32.nan(), false),
  ] {
    expect (sketch.covers(stages, [least; lanes], [most; lanes]) != 0) == is_covered
  }
}

fn expect_room_for(trial: Trial, sketch: Sketch, factor: F64) {
  expect F64(sketch.alcohol_error) >= factor * trial.alcohol
  for c, compound in sketch.compounds { expect F64(compound.error) >= factor * trial.falls[c] }
}

test "the allowance is four times the worst of 1,024 runs, and twice that of 1,024 others" {
  var rng = random.new(each(0..6))
  still = working_still(edit rng)
  sketch = Sketch.of(still) else return
  for seed in 0..32 {
    expect_room_for(sketch.trial(still, seed), sketch, 3.999)
    expect_room_for(sketch.trial(still, 1000 + seed), sketch, 2.0)
  }
}

test "a fall's error covers every charge in a wide range" {
  sketch = small_sketch()
  fresh = F32(sketch.curve.fresh_alcohol)
  stages = Stages.of(
    sketch.curve,
    row_of(k => 0.002 * F32(k)),
    row_of(k => 0.1 + 0.01 * F32(k)),
    [0.2; lanes],
  )
  wide = sketch.start(stages, [1.2 * fresh; lanes], [2.0 * fresh; lanes])
  for c in 0..2 {
    (falls, errors) = sketch.falls(c, stages, wide)
    for step in 0..=8 {
      charge = [(1.2 + 0.1 * F32(step)) * fresh; lanes]
      (found, _) = sketch.falls(c, stages, sketch.start(stages, charge, charge))
      for k in 0..lanes {
        expect found.foreshots[k].is_near(falls.foreshots[k], errors.foreshots[k])
        expect found.heart[k].is_near(falls.heart[k], errors.heart[k])
        expect found.feints[k].is_near(falls.feints[k], errors.feints[k])
      }
    }
  }
}
