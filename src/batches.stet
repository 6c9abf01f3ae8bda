// Boils batch after batch under a different pair of cuts in each lane, until each has settled.
part batches_changeover, batches_rules

import masks { Lane32 }
import ./changeover { Changeover, Course, follows, inherits }
import ./cuts { Cuts }
import ./ledger { Ledger, Settling }
import ./pot { Liquids, F64Row, lanes }
import ./recipe { Recipe }
import ./runs { Run, Runs }
import ./still { Still }

// The foreshots and feints of a batch in every lane. Compounds are in milligrams.
data Leftovers { liquids: Liquids = Liquids {}, compounds: List<F64Row> }

// What goes into the current batch in every lane.
type Batch {
  fresh_alcohol: F64,
  fresh_water: F64,
  fresh_compounds: List<F64>,
  returned: Leftovers,
  peak_litres: F64Row = [0.0; lanes],
}

// Returns a recipe for each pair of cuts, in the same order.
pub fn settle(still: Still, settling: Settling, group: [Cuts]) -> List<Recipe> {
  require 1 <= group.size <= lanes
  require group.all(cuts => cuts.second <= still.run_minutes)
  claim result.size == group.size
  claim every k, recipe in result {
    recipe.is_outcome_of(settling, group[k]) and recipe.changeover is none
  }

  // Each lane is run under its own cuts, and its recipe is drawn from that lane.
  claim before Runs.run(runs, _, _) {
    every k, cuts in group { runs.has_cuts(still, k, cuts) }
  }

  claim before Batch.recipe(_, _, lane, cuts, _) { lane < group.size and cuts == group[lane] }

  // Every batch's run is of its own charge, and its ledgers balance.
  claim before Batch.recycle(batch, run, _, running, _) {
    every k in 0..lanes {
      if has_bit(running, k) { batch.is_charge_of(run, k) and batch.balances(run, k) }
    }
  }

  // A lane's peak covers each batch as it's boiled, and never falls.
  claim before Batch.recycle(batch, run, _, running, _) {
    every k in 0..lanes {
      if has_bit(running, k) {
        batch.peak_covers(k, run.charge.alcohol[k] + run.charge.water[k])
      }
    }
  }

  claim before Batch.recycle(batch, _, _, _, _) {
    if Batch.recycle called {
      last Batch.recycle(earlier, _, _, _, _) returned _ and batch.keeps_peaks_of(earlier)
    }
  }

  // Nothing is returned to the first batch, and to each later one just what the last recycled.
  claim before Batch.recycle(batch, _, _, _, _) {
    if Batch.recycle called {
      last Batch.recycle(earlier, run, _, _, _) returned _ and earlier.recycles(run, batch.returned)
    } else {
      batch.returned.is_empty()
    }
  }

  var still_runs = Runs.new(still, group), batch = Batch.first(still)
  var recycled = copy batch.returned
  var recipes = List<Recipe?>(), running = (u64(1) << group.size) - 1
  recipes.grow_to(group.size, none)
  for count in 1..=settling.max_batches {
    invariant every k, found in recipes {
      if found is some(recipe) {
        recipe.is_outcome_of(settling, group[k]) and recipe.changeover is none
      }
    }

    invariant every k in 0..lanes {
      if has_bit(running, k) { has_bit(still_runs.live, k) }
    }

    // A batch starts with the last one's leftovers and peaks.
    invariant if Batch.recycle called {
      last Batch.recycle(earlier, run, _, _, _) returned _
        and earlier.recycles(run, batch.returned)
        and identical(batch.peak_litres, earlier.peak_litres)
    } else {
      batch.returned.is_empty()
    }

    still_runs.run(batch.charge(), running)
    run = still_runs.latest()
    proof ledgers_balance(batch, run, still_runs.boiled, running)
    unsettled = batch.recycle(run, settling.tolerance, running, edit recycled)

    // A lane that has finished goes on beside the others, but it's never read again.
    continuing = if count < settling.max_batches { unsettled } else { 0 }
    var finished = running & ~continuing
    while finished != 0 {
      invariant every k, found in recipes {
        if found is some(recipe) {
          recipe.is_outcome_of(settling, group[k]) and recipe.changeover is none
        }
      }

      invariant every k in 0..lanes {
        if has_bit(finished, k) { has_bit(running, k) and not has_bit(continuing, k) }
      }

      lane = masks.first_set_bit(finished)
      recipes[lane] = batch.recipe(run, lane, group[lane], count)
      finished = masks.clear_first_set_bit(finished)
    }

    running &= continuing
    if running == 0 { break }
    swap(edit batch.returned, edit recycled)
  }

  var found = List<Recipe>()
  for recipe in take recipes {
    found.push(recipe else panic("the last batch finishes every lane"))
  }

  found
}

// The first batch has no leftovers.
fn Batch.first(still: Still) -> Batch {
  claim result.is_for(still) and result.returned.is_empty()

  Batch {
    fresh_alcohol: still.charge.alcohol_litres(),
    fresh_water: still.charge.water_litres(),
    fresh_compounds: still.compounds.map(compound => compound.mg_per_litre * still.charge.litres),
    returned: Leftovers { compounds: List.filled(still.compounds.size, [0.0; lanes]) },
  }
}

simd fn Batch.charge(edit self) -> Liquids {
  claim identical(self, Batch { ..old self, peak_litres: @peak_litres })
  claim @keeps_peaks_of(old self)
  claim every k in 0..lanes { @peak_covers(k, result.alcohol[k] + result.water[k]) }
  claim every k in 0..lanes {
    identical(result.alcohol[k], @fresh_alcohol + @returned.liquids.alcohol[k])
      and identical(result.water[k], @fresh_water + @returned.liquids.water[k])
  }

  var charge = Liquids {}
  for k in 0..lanes {
    charge.alcohol[k] = @fresh_alcohol + @returned.liquids.alcohol[k]
    charge.water[k] = @fresh_water + @returned.liquids.water[k]
    @peak_litres[k] = max(@peak_litres[k], charge.alcohol[k] + charge.water[k])
  }

  charge
}

inline fn Batch.alcohol(self, run: Run, lane: Int) -> Ledger {
  claim result.takes_in(@fresh_alcohol, @returned.liquids.alcohol[lane])

  Ledger.of(
    @fresh_alcohol,
    @returned.liquids.alcohol[lane],
    run.at_first_cut.alcohol[lane],
    run.at_second_cut.alcohol[lane],
    run.at_end.alcohol[lane],
  )
}

inline fn Batch.water(self, run: Run, lane: Int) -> Ledger {
  claim result.takes_in(@fresh_water, @returned.liquids.water[lane])

  Ledger.of(
    @fresh_water,
    @returned.liquids.water[lane],
    run.at_first_cut.water[lane],
    run.at_second_cut.water[lane],
    run.at_end.water[lane],
  )
}

inline fn Batch.compound(self, run: Run, c: Int, lane: Int) -> Ledger {
  claim result.takes_in(@fresh_compounds[c], @returned.compounds[c][lane])

  fresh = @fresh_compounds[c]
  returned = @returned.compounds[c][lane]
  at_first = (fresh + returned) * run.kept_by_foreshots[c][lane]
  at_second = at_first * run.kept_by_heart[c][lane]
  Ledger.of(fresh, returned, at_first, at_second, at_second * run.kept_by_feints[c][lane])
}

// Sets `recycled` to this batch's leftovers. Returns a bit for each running lane in which some
// substance hasn't settled.
simd fn Batch.recycle(
  self,
  run: Run,
  tolerance: F64,
  running: u64,
  edit recycled: Leftovers,
) -> u64 {
  proved require @fits(run) and recycled.compounds.size == @fresh_compounds.size
  claim @recycles(run, recycled)
  claim every k in 0..lanes {
    has_bit(result, k) == (has_bit(running, k) and not @is_settled(run, k, tolerance))
  }

  var found = recycle_one(k => @alcohol(run, k), tolerance, running, edit recycled.liquids.alcohol)
  found |= recycle_one(
    k => @water(run, k),
    tolerance,
    running & ~found,
    edit recycled.liquids.water,
  )
  for c, edit row in recycled.compounds {
    invariant every k in 0..lanes {
      if has_bit(running, k) {
        has_bit(found, k) == not @is_settled_up_to(c, run, k, tolerance)
      }
    }

    found |= recycle_one(k => @compound(run, c, k), tolerance, running & ~found, edit row)
  }

  found & running
}

// Only the lanes that are `in_doubt` need to be asked whether this substance has settled.
inline fn recycle_one(
  ledger: fn(Int) -> Ledger,
  tolerance: F64,
  in_doubt: u64,
  edit recycled: F64Row,
) -> u64 {
  claim every k in 0..lanes { identical(recycled[k], ledger(k).recycled) }
  claim every k in 0..lanes {
    has_bit(result, k) == (in_doubt != 0 and not ledger(k).is_settled(tolerance))
  }

  var row = [0.0; lanes], unsettled: u64 = 0
  for k in 0..lanes { row[k] = ledger(k).recycled }
  if in_doubt != 0 {
    for k in 0..lanes {
      unsettled |= if ledger(k).is_settled(tolerance) { 0 } else { u64(1) << k }
    }
  }

  recycled = row
  unsettled
}

fn Batch.recipe(self, run: Run, lane: Int, cuts: Cuts, batches: Int) -> Recipe {
  proved require 0 <= lane < lanes and @fits(run)
  claim result.is_balanced() and result.cuts == cuts and result.batches == batches
  claim identical(result.alcohol, @alcohol(run, lane))
    and identical(result.water, @water(run, lane))
  claim identical(result.peak_litres, @peak_litres[lane]) and result.changeover is none
  claim result.compounds.size == @fresh_compounds.size
  claim every c, ledger in result.compounds { identical(ledger, @compound(run, c, lane)) }

  recipe = Recipe {
    cuts,
    batches,
    peak_litres: @peak_litres[lane],
    alcohol: @alcohol(run, lane),
    water: @water(run, lane),
    compounds: List.filled_by(@fresh_compounds.size, c => @compound(run, c, lane)),
  }

  if not recipe.is_balanced() { panic("a batch lost or gained a substance") }
  recipe
}
