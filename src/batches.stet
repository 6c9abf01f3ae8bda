// Boils batch after batch under a different pair of cuts in each lane, until each has settled.
import ./cuts { Cuts }
import ./ledger { Ledger, Settling }
import ./pot { Boiler, Row, alcohol_row, first_compound_row, lanes, water_row }
import ./recipe { Recipe }
import ./still { Still }

// The heat that goes into each portion of a run.
data Heats { foreshots: Row, heart: Row, feints: Row }

// The current batch in every lane. Each list has an item for each substance.
type Batch {
  fresh: List<F64>,
  returned: List<Row>,
  charge: List<Row>,
  at_first_cut: List<Row>,
  at_second_cut: List<Row>,
  at_end: List<Row>,
  peak_litres: Row = [0.0; lanes],
}

// Returns a recipe for each pair of cuts, in the same order.
pub fn settle(still: Still, settling: Settling, group: [Cuts]) -> List<Recipe> {
  require 1 <= group.size <= lanes
  require group.all(cuts => cuts.second <= still.run_minutes)

  heats = Heats.of(still, group)
  var boiler = Boiler.new(still), batch = Batch.first(still)
  var recipes = List<Recipe?>(), running = (u64(1) << group.size) - 1
  recipes.grow_to(group.size, none)
  for count in 1..=settling.max_batches {
    batch.run(edit boiler, heats)

    // A lane that has finished boils on beside the others, but it's never read again.
    continuing = if count < settling.max_batches { batch.unsettled(settling.tolerance) } else { 0 }
    var finished = running & ~continuing
    while finished != 0 {
      lane = finished.trailing_zeros()
      recipes[lane] = batch.recipe(lane, group[lane], count)
      finished &= finished - 1
    }

    running &= continuing
    if running == 0 { break }
    batch.recycle()
  }

  recipes.map(recipe => recipe else panic("the last batch finishes every lane"))
}

// Spare lanes repeat the last pair, so that they stay in step with the others.
fn Heats.of(still: Still, group: [Cuts]) -> Heats {
  var heats = Heats { foreshots: [0.0; lanes], heart: [0.0; lanes], feints: [0.0; lanes] }
  for k in 0..lanes {
    cuts = group[min(k, group.size - 1)]
    heats.foreshots[k] = still.heat_in(cuts.first)
    heats.heart[k] = still.heat_in(cuts.second - cuts.first)
    heats.feints[k] = still.heat_in(still.run_minutes - cuts.second)
  }

  heats
}

// The first batch has no leftovers.
fn Batch.first(still: Still) -> Batch {
  var fresh: List<F64> = [still.charge.alcohol_litres(), still.charge.water_litres()]
  for compound in still.compounds { fresh.push(compound.mg_per_litre * still.charge.litres) }
  empty = List.filled(fresh.size, [0.0; lanes])
  Batch {
    fresh,
    returned: empty,
    charge: empty,
    at_first_cut: empty,
    at_second_cut: empty,
    at_end: empty,
  }
}

simd fn Batch.run(edit self, edit boiler: Boiler, heats: Heats) {
  for s, fresh in @fresh {
    for k in 0..lanes { @charge[s][k] = fresh + @returned[s][k] }
  }

  for k in 0..lanes {
    @peak_litres[k] = max(@peak_litres[k], @charge[alcohol_row][k] + @charge[water_row][k])
  }

  boiler.boil(@charge, heats.foreshots, edit @at_first_cut)
  boiler.boil(@at_first_cut, heats.heart, edit @at_second_cut)
  boiler.boil(@at_second_cut, heats.feints, edit @at_end)
}

inline fn Batch.ledger(self, substance: Int, lane: Int) -> Ledger {
  Ledger.of(
    @fresh[substance],
    @returned[substance][lane],
    @at_first_cut[substance][lane],
    @at_second_cut[substance][lane],
    @at_end[substance][lane],
  )
}

// Returns a bit for each lane in which some substance hasn't settled.
simd fn Batch.unsettled(self, tolerance: F64) -> u64 {
  var found: u64 = 0
  for s in 0..@fresh.size {
    for k in 0..lanes {
      found |= if @ledger(s, k).is_settled(tolerance) { 0 } else { u64(1) << k }
    }
  }

  found
}

simd fn Batch.recycle(edit self) {
  for s in 0..@fresh.size {
    var recycled = [0.0; lanes]
    for k in 0..lanes { recycled[k] = @ledger(s, k).recycled }
    @returned[s] = recycled
  }
}

fn Batch.recipe(self, lane: Int, cuts: Cuts, batches: Int) -> Recipe {
  claim result.is_balanced()

  recipe = Recipe {
    cuts,
    batches,
    peak_litres: @peak_litres[lane],
    alcohol: @ledger(alcohol_row, lane),
    water: @ledger(water_row, lane),
    compounds: List.filled_by(
      @fresh.size - first_compound_row,
      c => @ledger(first_compound_row + c, lane),
    ),
  }

  if not recipe.is_balanced() { panic("a batch lost or gained a substance") }
  recipe
}
