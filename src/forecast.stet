// Follows a pair of cuts in each lane, batch after batch along the curve, until it's clear whether
// the boiler would settle and roughly what it would collect. A lane that's too close to call is
// left in doubt. Every test here is written so that a NaN leaves its lane in doubt too.
part forecast_alcohol, forecast_settling, forecast_figures, forecast_check

import masks { Lane32 }
import cpu/simd512
import ./criteria { Criteria, Measure }
import ./curve { Lanes, F32Row, lanes_where, row_of, zeros }
import ./cuts { Cuts }
import ./ledger { Settling }
import ./pot { lanes }
import ./recipe { Recipe }
import ./sketch { Stages, Sketch, Start, rounding }
import ./still { Still, alcohol_kj_per_litre, water_kj_per_litre }

// Below this, the boiler's own rounding could decide whether a compound settles.
const min_mg_per_litre = 1e-30

// The least and the most that a figure can be, in one lane and in every lane.
data Range { low: F32, high: F32 }
pub data Ranges { low: F32Row = zeros, high: F32Row = zeros }

pub spec fn Ranges.has(self, k: Lane32, value: F64) -> Bool {
  F64(@low[k]) <= value <= F64(@high[k])
}

// What all the forecasts for a study have in common.
pub type Forecaster {
  sketch: Sketch,
  fresh: F32,  // alcohol, which like the heats is in the curve's units
  minute_heat: F64,
  run_minutes: Int,
  tolerance: F32,
  max_batches: Int,
  litres_per_alcohol: F32,
  litres_per_water: F32,
  fresh_mg: List<F32>,

  // The compounds that are in the charge. The most volatile, and likeliest to be trapped, is first.
  suspects: List<Size>,
}

// Returns none if this still can't be forecast.
pub fn Forecaster.of(still: Still, settling: Settling) -> Forecaster? {
  if still.compounds.any(compound => 0.0 < compound.mg_per_litre < min_mg_per_litre) { return none }
  sketch = try Sketch.of(still)
  fresh_heat = still.charge.heat_to_boil_dry()
  var suspects = List<Size>()
  for c, compound in still.compounds {
    if compound.is_present() { suspects.push(c) }
  }

  suspects.sort_by(c => -still.compounds[c].volatility.sum())
  Forecaster {
    fresh: F32(sketch.curve.fresh_alcohol),
    sketch,
    minute_heat: still.heat_in(1) / fresh_heat,
    run_minutes: still.run_minutes,
    tolerance: F32(settling.tolerance),
    max_batches: settling.max_batches,
    litres_per_alcohol: F32(fresh_heat / alcohol_kj_per_litre),
    litres_per_water: F32(fresh_heat / water_kj_per_litre),
    fresh_mg: still.compounds.map(compound => F32(compound.mg_per_litre * still.charge.litres)),
    suspects,
  }
}

// What's known about a group of lanes. One is reused from group to group.
pub type Forecast {
  pub readonly pairs: ProofOnly<List<Cuts>> = proof_only([]),
  pub readonly settles: Lanes = 0,
  pub readonly never_settles: Lanes = 0,
  heart_heat: F32Row = zeros,
  returned_heat: F32Row = zeros,
  first_stages: Stages = Stages {},
  stages: Stages = Stages {},

  // The alcohol in each batch that has been followed, and the most in any batch until it settles.
  charges: List<Ranges> = [],
  peak: Ranges = Ranges {},

  // The rest is only known for these lanes.
  pinned: Lanes = 0,

  // These hold for any batch in which the alcohol has settled.
  collected: Ranges = Ranges {},
  settled_start: Start = Start {},

  // These hold from the last batch that was followed. Each batch closes at least `pace` of the
  // alcohol's distance from its final amount.
  later_start: Start = Start {},
  pace: F32Row = zeros,
}

// Unlike `min` and `max`, these are one instruction. They return `b` if either is a NaN.
inline fn lesser(a: F32, b: F32) -> F32 {
  if a < b { a } else { b }
}

inline fn greater(a: F32, b: F32) -> F32 {
  if a > b { a } else { b }
}

pub spec fn Forecast.is_for(self, start: Cuts, count: Int) -> Bool {
  1 <= count <= lanes
    and @pairs.size == count
    and every k, cuts in @pairs { cuts == start.later_by(k) }
}

pub fn Forecast.new() -> Forecast { Forecast {} }

// Lane k has the second cut k minutes after that of `cuts`. Spare lanes repeat the last of `count`.
pub fn Forecaster.run(self, cuts: Cuts, count: Int, edit forecast: Forecast) {
  require 1 <= count <= lanes, cuts.second + count - 1 <= @run_minutes
  claim forecast.is_for(cuts, count) and forecast.settles & forecast.never_settles == 0

  @set_stages([F32(cuts.first); lanes], seconds_from(cuts.second, count), edit forecast)
  @follow_alcohol(edit forecast)
  @decide_settling(edit forecast)
  forecast.pairs = proof_only(range_list(0, count).map(k => cuts.later_by(k)))
}

// The same as `run`, for any pairs.
fn Forecaster.run_pairs(self, pairs: [Cuts], edit forecast: Forecast) {
  require 1 <= pairs.size <= lanes

  firsts = row_of(k => F32(pairs[min(k, pairs.size - 1)].first))
  seconds = row_of(k => F32(pairs[min(k, pairs.size - 1)].second))
  @set_stages(firsts, seconds, edit forecast)
  @follow_alcohol(edit forecast)
  @decide_settling(edit forecast)
  forecast.pairs = proof_only(pairs)
}

const lane_numbers: F32Row = row_of(k => F32(k))

simd fn seconds_from(second: Int, count: Int) -> F32Row {
  row_of(k => F32(second) + lesser(lane_numbers[k], F32(count - 1)))
}

// The cuts are in minutes.
simd fn Forecaster.set_stages(self, firsts: F32Row, seconds: F32Row, edit forecast: Forecast) {
  (run, minute_heat) = (F32(@run_minutes), F32(@minute_heat))
  var by_first = zeros, by_second = zeros
  for k in 0..lanes {
    by_first[k] = firsts[k] * minute_heat
    by_second[k] = seconds[k] * minute_heat
    forecast.heart_heat[k] = (seconds[k] - firsts[k]) * minute_heat
    forecast.returned_heat[k] = (run - (seconds[k] - firsts[k])) * minute_heat
  }

  forecast.first_stages = Stages.of(@sketch.curve, by_first, by_second, zeros)
  forecast.stages = Stages.of(@sketch.curve, by_first, by_second, forecast.returned_heat)
}
