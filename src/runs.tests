import ./samples { cuts_at, small_still }

// Lane k goes round a cycle of charges, whose length is from 1 to `longest`.
fn charge_in(batch: Int, longest: Int) -> Liquids {
  var charge = Liquids {}
  for k in 0..lanes {
    phase = batch % (1 + k % longest)
    charge.alcohol[k] = 250.0 + F64(phase / 2)
    charge.water[k] = 750.0 + F64(phase % 2)
  }

  charge
}

test "a remembered run is the one that boiling would give, whatever the cycle" {
  longest = each(1..=remembered + 1)
  group = List.filled_by(lanes, k => cuts_at(k % 5, 10 + k))
  var seasoned = Runs.new(small_still(), group)
  for batch in 0..3 * remembered {
    var new = Runs.new(small_still(), group)
    new.run(charge_in(batch, longest), (u64(1) << lanes) - 1)
    seasoned.run(charge_in(batch, longest), (u64(1) << lanes) - 1)
    expect seasoned.latest() == new.latest()
  }
}

test "an amount that grows, goes below zero or is a NaN is noticed, in its own lane" {
  var runs = Runs.new(small_still(), [cuts_at(5, 30)])
  runs.run(charge_in(0, 1), 1)
  var run = copy runs.latest()
  expect run.falling_lanes() == u32.max_value()

  lane = each(0, 17, lanes - 1)
  factor = each(1e30, -1.0, F64.nan())
  match each(0..9) {
    0 => run.at_first_cut.alcohol[lane] *= factor
    1 => run.at_first_cut.water[lane] *= factor
    2 => run.at_second_cut.alcohol[lane] *= factor
    3 => run.at_second_cut.water[lane] *= factor
    4 => run.at_end.alcohol[lane] *= factor
    5 => run.at_end.water[lane] *= factor
    6 => run.kept_by_foreshots[0][lane] *= factor
    7 => run.kept_by_heart[1][lane] *= factor
    else => run.kept_by_feints[1][lane] *= factor
  }

  expect run.falling_lanes() == ~(u32(1) << lane)
}
