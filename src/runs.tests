import ./samples { cuts_at, small_still }

// Lane k goes round a cycle of charges, whose length is from 1 to `longest`.
fn charge_in(batch: Int, longest: Int) -> Liquids {
  var charge = Liquids {}
  for k in 0..lanes {
    phase = batch % (1 + k % longest)
    charge.alcohol[k] = 250.0 + F64(phase / 2)
    charge.water[k] = 750.0 + F64(phase % 2)
  }

  charge
}

test "a remembered run is the one that boiling would give, whatever the cycle" {
  longest = each(1..=remembered + 1)
  group = List.filled_by(lanes, k => cuts_at(k % 5, 10 + k))
  var seasoned = Runs.new(small_still(), group)
  for batch in 0..3 * remembered {
    var new = Runs.new(small_still(), group)
    new.run(charge_in(batch, longest), (u64(1) << lanes) - 1)
    seasoned.run(charge_in(batch, longest), (u64(1) << lanes) - 1)
    expect seasoned.latest() == new.latest()
  }
}
