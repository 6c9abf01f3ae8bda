import ./samples { small_still, with_step }
import ./still { Compound }

// The small still, with this table for a compound and a straight one for alcohol.
fn with_table(volatility: List<still.Volatility>, mg_per_litre: F64 = 1.0) -> Still {
  Still {
    ..small_still(),
    pot_abv: [0.0, 20.0, 50.0, 100.0],
    alcohol_volatility: [5.0, 5.0, 5.0, 5.0],
    compounds: [Compound { name: "x", mg_per_litre, volatility }],
  }
}

test "a bend is half the change in slope, whichever way the table turns" {
  expect sharpest_bend(with_table([10.0, 8.0, 5.0, 0.0])) < 1e-9
  expect sharpest_bend(with_table([0.0, 0.0, 0.0, 0.0])) == 0.0

  // At 50%, the pot loses 100% for each share, and the slope changes by 1% of 10 for each 1%.
  table: List<still.Volatility> = each([10.0, 10.0, 10.0, 5.0], [5.0, 5.0, 5.0, 10.0])
  expect sharpest_bend(with_table(table)).is_near(0.5, 1e-9)
}

test "a bend in alcohol's table counts for more" {
  bent = Still { ..with_table([1.0, 1.0, 1.0, 1.0]), alcohol_volatility: [5.0, 5.0, 5.0, 2.5] }
  expect sharpest_bend(bent).is_near(3.5 * 0.5, 1e-9)
}

test "a bend doesn't count if it's too strong, or its compound isn't there" {
  expect sharpest_bend(with_table([10.0, 10.0, 10.0, 5.0]), 49.0) == 0.0
  expect sharpest_bend(with_table([10.0, 10.0, 10.0, 5.0], 0.0)) == 0.0
}

test "rows that lie on a table's own lines add no bend, however close they are" {
  smooth = with_table([10.0, 8.0, 5.0, 0.0])
  expect sharpest_bend(with_step(smooth, 30.0, each(0.001, 0.1, 5.0), 0.0)) < 1e-9
}

test "a jump is sharper to a still whose hearts can be shorter" {
  jumping = with_step(small_still(), 30.0, 0.001, 0.2)
  expect sharpest_bend(jumping) > 1000.0
  expect sharpest_bend(Still { ..jumping, heating_kw: 2.5, run_minutes: 6000 })
    > 4.0 * sharpest_bend(jumping)
}

// Returns a step's heat where a full one would use 10, in a boil of 1,000.
fn longest_step(scale_at_cut: F64, heat_left: F64) -> F64 {
  steps = Steps { full_share: 0.125, scale_at_cut }
  steps.longest([80.0; lanes], [1000.0; lanes], [heat_left; lanes])[0]
}

test "a step is shortest next to either cut, and grows back in proportion to the way there" {
  (to_cut, expected) = each((0.0, 1.0), (10.0, 1.0), (50.0, 5.0), (100.0, 10.0), (500.0, 10.0))
  heat_left = each(to_cut, 1000.0 - to_cut)
  expect longest_step(0.1, heat_left) == expected
  expect longest_step(1.0, heat_left) == 10.0
}
