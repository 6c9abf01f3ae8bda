// Runs the still on a charge in each lane, and remembers the last few runs.
//
// A run depends only on the alcohol and water that go in. Those settle long before a slow compound
// does, and soon repeat to the last bit, either in every batch or in a short cycle of rounding
// errors. From then on, a batch reuses an earlier run.
part runs_copying, runs_falling

import masks { Lane32 }
import cpu/simd512
import ./cuts { Cuts }
import ./pot { Boiler, Liquids, F64Row, lanes }
import ./still { Still }

// Cycles of up to this many batches are found, which is nearly all of them.
const remembered = 6

// The heat that goes into each portion of a run.
data Heats { foreshots: F64Row, heart: F64Row, feints: F64Row }

// Each list has a row for each compound, with the share of it that stays in the pot through that
// portion.
pub data Run {
  charge: Liquids = Liquids {},
  at_first_cut: Liquids = Liquids {},
  at_second_cut: Liquids = Liquids {},
  at_end: Liquids = Liquids {},
  kept_by_foreshots: List<F64Row>,
  kept_by_heart: List<F64Row>,
  kept_by_feints: List<F64Row>,
}

pub spec fn Run.has_compounds(self, count: Int) -> Bool {
  @kept_by_foreshots.size == count
    and @kept_by_heart.size == count
    and @kept_by_feints.size == count
}

pub spec fn same_liquids(a: Liquids, b: Liquids, k: Lane32) -> Bool {
  a.alcohol[k] == b.alcohol[k] and a.water[k] == b.water[k]
}

// A place that hasn't been used has this charge, which is equal to no other.
spec fn Run.is_blank(self, k: Lane32) -> Bool { @charge.alcohol[k].is_nan() }

pub type Runs {
  boiler: Boiler,
  heats: Heats,
  recent: List<Run>,
  newest: Size = 0,
  pub readonly compounds: Size,

  // Every run that the boiler has made, and the lanes that have been wanted in all of them.
  pub readonly boiled: ProofOnly<List<Run>> = proof_only([]),
  pub readonly live: ProofOnly<u64> = proof_only(u64.max_value()),
}
  claim @recent.size == remembered and @newest < remembered
  claim every run in @recent { run.has_compounds(@compounds) }
  claim every run in @recent {
    every k in 0..lanes {
      if has_bit(@live, k) { run.is_blank(k) or run.is_real(@boiled, k) }
    }
  }

// This lane's three portions get the heat of the minutes before, between and after these cuts.
pub spec fn Runs.has_cuts(self, still: Still, k: Lane32, cuts: Cuts) -> Bool {
  @heats.are_for(still, k, cuts)
}

spec fn Heats.are_for(self, still: Still, k: Lane32, cuts: Cuts) -> Bool {
  identical(@foreshots[k], still.heat_in(cuts.first))
    and identical(@heart[k], still.heat_in(cuts.second - cuts.first))
    and identical(@feints[k], still.heat_in(still.run_minutes - cuts.second))
}

pub fn Runs.new(still: Still, group: [Cuts]) -> Runs {
  require 1 <= group.size <= lanes
  claim every k, cuts in group { result.has_cuts(still, k, cuts) }
  claim result.compounds == still.compounds.size and result.live == u64.max_value()

  Runs.with_boiler(Boiler.new(still), still, group)
}

// The same as `new`, but keeps the boiler, whose steps take a while to choose.
pub fn Runs.afresh(take self, still: Still, group: [Cuts]) -> Runs {
  require 1 <= group.size <= lanes
  claim every k, cuts in group { result.has_cuts(still, k, cuts) }
  claim result.compounds == still.compounds.size and result.live == u64.max_value()

  Runs.with_boiler(take @boiler, still, group)
}

fn Runs.with_boiler(take boiler: Boiler, still: Still, group: [Cuts]) -> Runs {
  require 1 <= group.size <= lanes
  claim every k, cuts in group { result.has_cuts(still, k, cuts) }
  claim result.compounds == still.compounds.size and result.live == u64.max_value()

  Runs {
    boiler,
    heats: Heats.of(still, group),
    compounds: still.compounds.size,
    recent: List.filled_by(remembered, _ => Run {
      charge: Liquids { alcohol: [F64.nan(); lanes] },
      kept_by_foreshots: List.filled(still.compounds.size, [0.0; lanes]),
      kept_by_heart: List.filled(still.compounds.size, [0.0; lanes]),
      kept_by_feints: List.filled(still.compounds.size, [0.0; lanes]),
    }),
  }
}

// Spare lanes repeat the last pair, so that they stay in step with the others.
fn Heats.of(still: Still, group: [Cuts]) -> Heats {
  require 1 <= group.size <= lanes
  claim every k, cuts in group { result.are_for(still, k, cuts) }

  var heats = Heats { foreshots: [0.0; lanes], heart: [0.0; lanes], feints: [0.0; lanes] }
  for k in 0..lanes {
    cuts = group[min(k, group.size - 1)]
    heats.foreshots[k] = still.heat_in(cuts.first)
    heats.heart[k] = still.heat_in(cuts.second - cuts.first)
    heats.feints[k] = still.heat_in(still.run_minutes - cuts.second)
  }

  heats
}

pub fn Runs.latest(self) -> read Run { @recent[@newest] }

// Makes `latest` the run of this charge, in each lane that has a bit in `wanted`.
pub fn Runs.run(edit self, charge: Liquids, wanted: u64) {
  claim @live == old @live & wanted and identical(@heats, old @heats)
  claim @compounds == old @compounds

  // Whether it's boiled or reused, it's what the boiler gave for this very charge.
  claim every k in 0..lanes {
    if has_bit(@live, k) {
      same_liquids(@latest().charge, charge, k) and @latest().is_real(@boiled, k)
    }
  }

  @live = proof_only(@live & wanted)
  @newest = (@newest + 1) % remembered
  if @recall(charge, wanted) { return }

  spec earlier = @boiled
  @recent[@newest].boil(edit @boiler, @heats, charge, wanted)
  @boiled = proof_only(@boiled + [@recent[@newest]])
  prove every run in @recent {
    every k in 0..lanes {
      if run.is_real(earlier, k) { run.is_real(@boiled, k) }
    }
  }
}

fn Run.boil(edit self, edit boiler: Boiler, heats: Heats, charge: Liquids, wanted: u64) {
  claim identical(@charge, charge)
  claim every k in 0..lanes {
    if has_bit(wanted, k) { @only_falls(k) }
  }

  claim every count: Int { @has_compounds(count) == (old self).has_compounds(count) }

  @charge = charge
  boiler.boil(@charge, heats.foreshots, edit @at_first_cut, edit @kept_by_foreshots)
  boiler.boil(@at_first_cut, heats.heart, edit @at_second_cut, edit @kept_by_heart)
  boiler.boil(@at_second_cut, heats.feints, edit @at_end, edit @kept_by_feints)

  // A lane that isn't wanted may have any charge.
  if wanted & ~u64(@falling_lanes()) != 0 {
    panic("a substance grew in the pot, or went below zero")
  }
}

// Returns false unless every wanted lane has had this charge lately. The newest run takes the place
// of the oldest, so a lane whose cycle divides `remembered` has nothing to copy.
fn Runs.recall(edit self, charge: Liquids, wanted: u64) -> Bool {
  claim identical(self, Runs { ..old self, recent: @recent })
  claim every k in 0..lanes {
    if result and has_bit(wanted, k) { same_liquids(@latest().charge, charge, k) }
  }

  var stale = wanted & ~same_lanes(@recent[@newest].charge, charge)
  if stale == 0 { return true }

  var matches = [u64(0); remembered], known: u64 = 0
  for i, run in @recent {
    invariant every j in 0..i { matches[j] == same_lanes(@recent[j].charge, charge) }
    invariant every k in 0..lanes {
      if has_bit(known, k) {
        any j in 0..i { has_bit(matches[j], k) }
      }
    }

    matches[i] = same_lanes(run.charge, charge)
    known |= matches[i]
  }

  if stale & ~known != 0 { return false }
  for i, same in matches {
    invariant @recent.size == remembered
    invariant every j in 0..remembered { j == @newest or identical(@recent[j], (old @recent)[j]) }
    invariant @recent[@newest].has_compounds(@compounds)

    invariant every k in 0..lanes {
      if has_bit(stale, k) {
        any j in i..remembered { has_bit(matches[j], k) }
      }
    }

    invariant every k in 0..lanes {
      if has_bit(wanted, k) {
        has_bit(stale, k) or same_liquids(@recent[@newest].charge, charge, k)
      }
    }

    copied = stale & same
    stale &= ~same
    if copied != 0 {
      @recent.edit_two(@newest, i, (to, from) => to.copy_lanes(from, copied))
    }
  }

  true
}

simd fn same_lanes(a: Liquids, b: Liquids) -> u64 {
  claim every k in 0..lanes { has_bit(result, k) == same_liquids(a, b, k) }

  var same: u64 = 0
  for k in 0..lanes {
    same |= if (a.alcohol[k] == b.alcohol[k]) & (a.water[k] == b.water[k]) {
      u64(1) << k
    } else {
      0
    }
  }

  same
}
