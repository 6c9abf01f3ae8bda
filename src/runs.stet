// Runs the still on a charge in each lane, and remembers the last few runs.
//
// A run depends only on the alcohol and water that go in. Those settle long before a slow compound
// does, and soon repeat to the last bit, either in every batch or in a short cycle of rounding
// errors. From then on, a batch reuses an earlier run.
part runs_falling

import masks { Lane32 }
import cpu/simd512
import ./cuts { Cuts }
import ./pot { Boiler, Liquids, Row, lanes }
import ./still { Still }

// Cycles of up to this many batches are found, which is nearly all of them.
const remembered = 6

// The heat that goes into each portion of a run.
data Heats { foreshots: Row, heart: Row, feints: Row }

// Each list has a row for each compound, with the share of it that stays in the pot through that
// portion.
pub data Run {
  charge: Liquids = Liquids {},
  at_first_cut: Liquids = Liquids {},
  at_second_cut: Liquids = Liquids {},
  at_end: Liquids = Liquids {},
  kept_by_foreshots: List<Row>,
  kept_by_heart: List<Row>,
  kept_by_feints: List<Row>,
}

pub type Runs { boiler: Boiler, heats: Heats, recent: List<Run>, newest: Size = 0 }

pub fn Runs.new(still: Still, group: [Cuts]) -> Runs {
  require 1 <= group.size <= lanes

  Runs {
    boiler: Boiler.new(still),
    heats: Heats.of(still, group),
    recent: List.filled_by(remembered, _ => Run {
      kept_by_foreshots: List.filled(still.compounds.size, [0.0; lanes]),
      kept_by_heart: List.filled(still.compounds.size, [0.0; lanes]),
      kept_by_feints: List.filled(still.compounds.size, [0.0; lanes]),
    }),
  }
}

// Spare lanes repeat the last pair, so that they stay in step with the others.
fn Heats.of(still: Still, group: [Cuts]) -> Heats {
  var heats = Heats { foreshots: [0.0; lanes], heart: [0.0; lanes], feints: [0.0; lanes] }
  for k in 0..lanes {
    cuts = group[min(k, group.size - 1)]
    heats.foreshots[k] = still.heat_in(cuts.first)
    heats.heart[k] = still.heat_in(cuts.second - cuts.first)
    heats.feints[k] = still.heat_in(still.run_minutes - cuts.second)
  }

  heats
}

pub fn Runs.latest(self) -> read Run { @recent[@newest] }

// Makes `latest` the run of this charge, in each lane that has a bit in `wanted`.
pub fn Runs.run(edit self, charge: Liquids, wanted: u64) {
  @newest = (@newest + 1) % remembered
  if @recall(charge, wanted) { return }

  edit run = @recent[@newest]
  run.charge = charge
  @boiler.boil(run.charge, @heats.foreshots, edit run.at_first_cut, edit run.kept_by_foreshots)
  @boiler.boil(run.at_first_cut, @heats.heart, edit run.at_second_cut, edit run.kept_by_heart)
  @boiler.boil(run.at_second_cut, @heats.feints, edit run.at_end, edit run.kept_by_feints)

  // A lane that isn't wanted may have any charge.
  if wanted & ~u64(run.falling_lanes()) != 0 {
    panic("a substance grew in the pot, or went below zero")
  }
}

// Returns false unless every wanted lane has had this charge lately. The newest run takes the place
// of the oldest, so a lane whose cycle divides `remembered` has nothing to copy.
fn Runs.recall(edit self, charge: Liquids, wanted: u64) -> Bool {
  var stale = wanted & ~same_lanes(@recent[@newest].charge, charge)
  if stale == 0 { return true }

  var matches = [u64(0); remembered], known: u64 = 0
  for i, run in @recent {
    matches[i] = same_lanes(run.charge, charge)
    known |= matches[i]
  }

  if stale & ~known != 0 { return false }
  for i, same in matches {
    var copied = stale & same
    stale &= ~same
    while copied != 0 {
      @recent.edit_two(@newest, i, (to, from) => to.copy_lane(from, copied.trailing_zeros()))
      copied &= copied - 1
    }
  }

  true
}

simd fn same_lanes(a: Liquids, b: Liquids) -> u64 {
  var same: u64 = 0
  for k in 0..lanes {
    same |= if (a.alcohol[k] == b.alcohol[k]) & (a.water[k] == b.water[k]) {
      u64(1) << k
    } else {
      0
    }
  }

  same
}

fn Run.copy_lane(edit self, from: Run, lane: Int) {
  copy_liquids(edit @charge, from.charge, lane)
  copy_liquids(edit @at_first_cut, from.at_first_cut, lane)
  copy_liquids(edit @at_second_cut, from.at_second_cut, lane)
  copy_liquids(edit @at_end, from.at_end, lane)
  for c in 0..@kept_by_heart.size {
    @kept_by_foreshots[c][lane] = from.kept_by_foreshots[c][lane]
    @kept_by_heart[c][lane] = from.kept_by_heart[c][lane]
    @kept_by_feints[c][lane] = from.kept_by_feints[c][lane]
  }
}

fn copy_liquids(edit to: Liquids, from: Liquids, lane: Int) {
  to.alcohol[lane] = from.alcohol[lane]
  to.water[lane] = from.water[lane]
}
