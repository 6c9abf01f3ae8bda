// Follows a pair of cuts in each lane, batch after batch along the curve, until it's clear whether
// the boiler would settle and roughly what it would collect. A lane that's too close to call is
// left in doubt. Every test here is written so that a NaN leaves its lane in doubt too.
//
// From the second batch on, a charge's heat content is fixed by the cuts, so only its alcohol
// varies. It's followed until it's near an amount at which as much leaves as comes fresh. If some
// of any more would leave too, then every later batch is nearer still.
import arrays
import cpu/simd512
import ./criteria { Measure }
import ./curve { Lanes, Row, lanes_where, row_of, zeros }
import ./cuts { Cuts }
import ./ledger { Settling }
import ./pot { lanes }
import ./sketch { Plan, Sketch, Start, rounding }
import ./still { Still, alcohol_kj_per_litre, heat_to_boil, water_kj_per_litre }

// The alcohol is followed until it changes by this share of the fresh amount, or for this long.
const calm_change: F32 = 2e-3
const max_followed = 100

// The alcohol is only taken to close in on its final amount where its response is between these.
const min_response: F32 = 0.05
const max_response: F32 = 1.09

// A longer fall is taken as this one or more, since numbers that underflow are slow.
const max_fall: F32 = 25.0

// Below this, the boiler's own rounding could decide whether a compound settles.
const min_mg_per_litre = 1e-30

pub data Bounds { low: F32, high: F32 }
pub data Ranges { low: Row = zeros, high: Row = zeros }

// What all the forecasts for a study have in common.
pub type Forecaster {
  sketch: Sketch,
  fresh: F32,
  minute_heat: F64,
  run_minutes: Int,
  tolerance: F32,
  max_batches: Int,
  litres_per_alcohol: F32,
  litres_per_water: F32,
  fresh_mg: List<F32>,

  // The compounds that are in the charge. The most volatile, and likeliest to be trapped, is first.
  suspects: List<Size>,
}

// Returns none if this still can't be forecast.
pub fn Forecaster.of(still: Still, settling: Settling) -> Forecaster? {
  if still.compounds.any(compound => 0.0 < compound.mg_per_litre < min_mg_per_litre) { return none }
  sketch = try Sketch.of(still)
  fresh_heat = heat_to_boil(still.charge.alcohol_litres(), still.charge.water_litres())
  var suspects = List<Size>()
  for c, compound in still.compounds {
    if compound.mg_per_litre > 0.0 { suspects.push(c) }
  }

  suspects.sort_by(c => -still.compounds[c].volatility.sum())
  Forecaster {
    fresh: F32(sketch.curve.fresh_alcohol),
    sketch,
    minute_heat: still.heat_in(1) / fresh_heat,
    run_minutes: still.run_minutes,
    tolerance: F32(settling.tolerance),
    max_batches: settling.max_batches,
    litres_per_alcohol: F32(fresh_heat / alcohol_kj_per_litre),
    litres_per_water: F32(fresh_heat / water_kj_per_litre),
    fresh_mg: still.compounds.map(compound => F32(compound.mg_per_litre * still.charge.litres)),
    suspects,
  }
}

// What's known about a group of lanes. One is reused from group to group.
pub type Forecast {
  pub readonly settles: Lanes = 0,
  pub readonly never_settles: Lanes = 0,
  heart_heat: Row = zeros,
  returned_heat: Row = zeros,
  first_plan: Plan = Plan {},
  plan: Plan = Plan {},

  // The alcohol in each batch that has been followed, and the most in any batch until it settles.
  charges: List<Ranges> = [],
  peak: Ranges = Ranges {},

  // The rest is only known for these lanes.
  pinned: Lanes = 0,

  // These hold for any batch in which the alcohol has settled.
  collected: Ranges = Ranges {},
  settled_start: Start = Start {},

  // These hold from the last batch that was followed. Each batch closes at least `pace` of the
  // alcohol's distance from its final amount.
  later_start: Start = Start {},
  pace: Row = zeros,
}

// Unlike `min` and `max`, these are one instruction. They return `b` if either is a NaN.
pub inline fn lesser(a: F32, b: F32) -> F32 {
  if a < b { a } else { b }
}

pub inline fn greater(a: F32, b: F32) -> F32 {
  if a > b { a } else { b }
}

pub fn Forecast.new() -> Forecast { Forecast {} }

// Lane k has the second cut k minutes after that of `cuts`. Spare lanes repeat the last of `count`.
pub fn Forecaster.run(self, cuts: Cuts, count: Int, edit forecast: Forecast) {
  require 1 <= count <= lanes, cuts.second + count - 1 <= @run_minutes

  @plan_runs(cuts, count, edit forecast)
  @follow_alcohol(edit forecast)
  @decide_settling(edit forecast)
}

const lane_numbers: Row = arrays.filled_by(k => F32(k))

simd fn Forecaster.plan_runs(self, cuts: Cuts, count: Int, edit forecast: Forecast) {
  (first, second, run) = (F32(cuts.first), F32(cuts.second), F32(@run_minutes))
  minute_heat = F32(@minute_heat)
  var by_second = zeros
  for k in 0..lanes {
    minute = second + lesser(lane_numbers[k], F32(count - 1))
    by_second[k] = minute * minute_heat
    forecast.heart_heat[k] = (minute - first) * minute_heat
    forecast.returned_heat[k] = (run - (minute - first)) * minute_heat
  }

  by_first = [first * minute_heat; lanes]
  forecast.first_plan = Plan.of(@sketch.curve, by_first, by_second, zeros)
  forecast.plan = Plan.of(@sketch.curve, by_first, by_second, forecast.returned_heat)
}

// The boiler's alcohol is within `drift` of the charge that's followed.
simd fn Forecaster.follow_alcohol(self, edit forecast: Forecast) {
  simd512.enable()
  (fresh, error) = (@fresh, @sketch.alcohol_error)
  leeway = @tolerance * fresh + error
  forecast.charges.clear()
  forecast.charges.push(Ranges { low: [fresh; lanes], high: [fresh; lanes] })
  first = @sketch.outflow(forecast.first_plan, [fresh; lanes])
  var charge = row_of(k => 2.0 * fresh - first.total(k)), drift = [error; lanes], peak = Ranges {}

  // With next to no leftovers, the first batch could settle, and it has a plan of its own.
  var steady = lanes_where(k => forecast.returned_heat[k] > 2.0 * @tolerance)
  loop {
    range = Ranges {
      low: row_of(k => charge[k] - drift[k]),
      high: row_of(k => charge[k] + drift[k]),
    }

    forecast.charges.push(range)
    for k in 0..lanes {
      peak.low[k] = greater(peak.low[k], range.low[k])
      peak.high[k] = greater(peak.high[k], range.high[k])
    }

    // A batch that might have settled mustn't be one that the alcohol is only passing through.
    outflow = @sketch.outflow(forecast.plan, charge)
    change = row_of(k => fresh - outflow.total(k))
    steady &= lanes_where(k => {
      (change[k].abs() > leeway + drift[k]) | (outflow.response[k] > min_response)
    })

    calm = lanes_where(k => change[k].abs() <= calm_change * fresh)
    if calm | ~steady == Lanes.max_value() or forecast.charges.size == max_followed {
      forecast.peak = peak
      @pin_alcohol(charge, range, change, outflow.response, edit forecast)
      forecast.pinned &= steady & calm
      return
    }

    for k in 0..lanes {
      charge[k] += change[k]
      carried = (1.0 - outflow.response[k]).abs() + @sketch.response_error
      drift[k] = drift[k].mul_add(carried, error)
    }
  }
}

// Guesses a range around the alcohol's final amount, and checks that a batch at either end of it
// would be unsettled, and would move toward it.
inline fn Forecaster.pin_alcohol(
  self,
  charge: Row,
  last: Ranges,
  change: Row,
  response: Row,
  edit forecast: Forecast,
) {
  (fresh, error) = (@fresh, @sketch.alcohol_error)
  leeway = @tolerance * fresh + error
  var least = zeros, most = zeros
  for k in 0..lanes {
    per_change = 1.0 / response[k]
    middle = change[k].mul_add(per_change, charge[k])
    radius = (1.2 * leeway + 0.1 * change[k].abs()) * per_change
    (least[k], most[k]) = (middle - radius, middle + radius)
  }

  (lean, rich) = (@sketch.outflow(forecast.plan, least), @sketch.outflow(forecast.plan, most))
  slowest = row_of(k => lesser(response[k], lesser(lean.response[k], rich.response[k])))
  fastest = row_of(k => greater(response[k], greater(lean.response[k], rich.response[k])))
  forecast.pace = row_of(k => 0.8 * slowest[k] - @sketch.response_error)

  later = Ranges {
    low: row_of(k => lesser(last.low[k], least[k])),
    high: row_of(k => greater(last.high[k], most[k])),
  }

  // A batch that was followed may come after the one that settles, but not if it's beyond `most`.
  for k in 0..lanes {
    forecast.peak.low[k] = if forecast.peak.low[k] > most[k] {
      forecast.peak.low[k]
    } else {
      least[k]
    }

    forecast.peak.high[k] = greater(forecast.peak.high[k], most[k])
  }

  forecast.pinned = @sketch.covers(forecast.plan, later.low, forecast.peak.high)
    & lanes_where(k => (fresh - lean.total(k) > leeway) & (rich.total(k) - fresh > leeway))
    & lanes_where(k => (slowest[k] > min_response) & (fastest[k] < max_response))
  forecast.settled_start = @sketch.start(forecast.plan, least, most)
  forecast.later_start = @sketch.start(forecast.plan, later.low, later.high)

  // What's collected is also what comes fresh, less what's discarded, which is often tighter.
  for k in 0..lanes {
    (a, b) = (lean.collected[k], rich.collected[k])
    forecast.collected.low[k] = greater(lesser(a, b) - error, fresh - rich.discarded[k] - leeway)
    forecast.collected.high[k] = lesser(greater(a, b) + error, fresh - lean.discarded[k] + leeway)
  }
}

// Returns the share of a compound that stays in the pot through each fall. The low end needs no
// `exp` of its own, since exp(-x) is at least 1 - x.
inline fn kept_through(falls: Row, errors: Row) -> Ranges {
  least = row_of(k => falls[k] - errors[k])
  high = row_of(k => (-lesser(max_fall, greater(0.0, least[k]))).exp())
  low = row_of(k => {
    if least[k] >= max_fall { 0.0 } else { high[k] * greater(0.0, 1.0 - 2.0 * errors[k]) }
  })

  Ranges { low, high }
}

// Returns the share of a compound's charge that's collected or discarded, and so doesn't return.
simd fn Forecaster.leaving(self, c: Int, plan: Plan, start: Start) -> Ranges {
  simd512.enable()
  (falls, errors) = @sketch.falls(c, plan, start)
  foreshots = kept_through(falls.foreshots, errors.foreshots)
  heart = kept_through(falls.heart, errors.heart)
  feints = kept_through(falls.feints, errors.feints)
  Ranges {
    low: row_of(k => foreshots.low[k] * (1.0 - rounding - heart.high[k] * (1.0 - feints.low[k]))),
    high: row_of(k => foreshots.high[k] * (1.0 + rounding - heart.low[k] * (1.0 - feints.high[k]))),
  }
}

// Returns the least share of each of these compounds that leaves, in any lane from `later_start`.
simd fn Forecaster.least_leaving(self, compounds: [Size], forecast: Forecast) -> Row {
  simd512.enable()
  falls = @sketch.worst_falls(compounds, forecast.plan, forecast.later_start)
  foreshots = kept_through(falls.foreshots, zeros)
  heart = kept_through(falls.heart, zeros)
  feints = kept_through(falls.feints, zeros)
  row_of(k => foreshots.low[k] * (1.0 - rounding - heart.high[k] * (1.0 - feints.low[k])))
}

// Once the alcohol is steady, the gap between what comes fresh of a compound and what leaves
// shrinks in each batch by the share that leaves. Most compounds' shares are so large or so small
// that their history can't matter.
simd fn Forecaster.decide_settling(self, edit forecast: Forecast) {
  remaining = F32(@max_batches - forecast.charges.size)
  tolerance = @tolerance
  var settles: Lanes = 0, never_settles: Lanes = 0, ample_share = F32.infinity()
  if remaining > 0.0 {
    // Water changes by as much heat as alcohol does, so the scarcer one is the last to settle.
    last = forecast.charges[forecast.charges.size - 1]
    settles = forecast.pinned & lanes_where(k => {
      change = calm_change * @fresh + @sketch.alcohol_error + (last.high[k] - last.low[k])
      change * (-remaining * forecast.pace[k]).exp() < tolerance * lesser(@fresh, 1.0 - @fresh)
    })

    // In each batch, a change in its share can add at most the whole charge to a compound's gap.
    widest_gap = F32(@max_batches) * (1.0 + remaining)
    ample_share = (widest_gap / tolerance).ln() / remaining
  }

  // A charge never holds more than has come fresh in all the batches so far.
  trapped_share = 0.99 * (1.0 - tolerance) / F32(@max_batches)
  is_brisk = lanes_where(k => forecast.pace[k] > ample_share)
  var least_leaving = zeros
  for rank, c in @suspects {
    if forecast.pinned & ~never_settles == 0 { break }

    // After the likeliest, suspects are cleared for the whole group at once where that's possible.
    if rank > 0 {
      place = (rank - 1) % lanes
      if place == 0 {
        least_leaving = @least_leaving(@suspects[rank..].first_items(lanes), forecast)
      }

      if least_leaving[place] > ample_share and forecast.pinned & ~never_settles & ~is_brisk == 0 {
        continue
      }
    }

    later = @leaving(c, forecast.plan, forecast.later_start)
    never_settles |= forecast.pinned & lanes_where(k => later.high[k] < trapped_share)
    is_quick = is_brisk & lanes_where(k => later.low[k] > ample_share)
    slow = forecast.pinned & ~never_settles & ~is_quick
    if remaining > 0.0 and slow != 0 {
      (closes, stays_open) = @judge_slow_compound(c, forecast, later, slow)
      settles &= is_quick | closes
      never_settles |= forecast.pinned & stays_open
    }
  }

  (forecast.settles, forecast.never_settles) = (settles & ~never_settles, never_settles)
}

// Returns the lanes in which a compound has surely settled by the last batch, and those in which it
// surely never has. It's only followed batch by batch if one of the `slow` lanes needs that.
fn Forecaster.judge_slow_compound(
  self,
  c: Int,
  forecast: Forecast,
  later: Ranges,
  slow: Lanes,
) -> (Lanes, Lanes) {
  settled = @leaving(c, forecast.plan, forecast.settled_start)
  any_amount = Ranges { low: [1.0; lanes], high: [F32(forecast.charges.size); lanes] }
  (closes, stays_open) = @project_gap(forecast, any_amount, later, settled)
  if slow & ~closes & ~stays_open == 0 { return (closes, stays_open) }
  @project_gap(forecast, @follow_compound(c, forecast), later, settled)
}

// Returns how many fresh charges of a compound the last batch that was followed holds.
simd fn Forecaster.follow_compound(self, c: Int, forecast: Forecast) -> Ranges {
  simd512.enable()
  var held = Ranges { low: [1.0; lanes], high: [1.0; lanes] }
  for batch in 0..forecast.charges.size - 1 {
    plan = if batch == 0 { forecast.first_plan } else { forecast.plan }
    start = @sketch.start(plan, forecast.charges[batch].low, forecast.charges[batch].high)
    shares = @leaving(c, plan, start)
    for k in 0..lanes {
      held.low[k] = held.low[k].mul_add(1.0 - shares.high[k], 1.0)
      held.high[k] = held.high[k].mul_add(1.0 - shares.low[k], 1.0)
    }
  }

  held
}

// Carries a compound's gap on from the last batch that was followed, and returns the same as
// `judge_slow_compound`. `later` and `settled` are the shares that leave, from those two starts.
simd fn Forecaster.project_gap(
  self,
  forecast: Forecast,
  held: Ranges,
  later: Ranges,
  settled: Ranges,
) -> (Lanes, Lanes) {
  simd512.enable()
  remaining = F32(@max_batches - forecast.charges.size)
  var last_gap = Ranges {}
  for k in 0..lanes {
    (least, most, pace) = (settled.low[k], settled.high[k], forecast.pace[k])
    gap = Bounds { low: 1.0 - later.high[k] * held.high[k], high: 1.0 - later.low[k] * held.low[k] }

    // The share's remaining changes push the gap about, for as long as the alcohol takes to settle.
    swing = if later.low[k] > 0.0 { later.high[k] / later.low[k] } else { F32.infinity() }
    alcohol_leads = most < 0.8 * pace
    lag = if alcohol_leads { pace / (pace - most) } else { remaining }
    push = (swing - 1.0) * swing * greater(1.0, 1.0 - gap.low) * (lag + most / pace)

    // For a share s, -ln(1 - s) is between s + s²/2 and s + s²/(2 - 2s).
    slowest = lesser(pace, least)
    widest = greater(gap.high, -gap.low) + push
    narrowest = if alcohol_leads { greater(gap.low, -gap.high) - push } else { 0.0 }
    last_gap.high[k] = widest * (-remaining * (slowest + 0.5 * slowest * slowest)).exp()
    last_gap.low[k] = narrowest * (-remaining * (most + 0.5 * most * most / (1.0 - most))).exp()
  }

  (
    lanes_where(k => (forecast.pace[k] > 0.0) & (last_gap.high[k] < 0.99 * @tolerance)),
    lanes_where(k => last_gap.low[k] > 1.01 * @tolerance),
  )
}

// Returns the range of a measure in each lane that settles.
pub simd fn Forecaster.figures(self, measure: Measure, forecast: Forecast) -> Ranges {
  simd512.enable()
  collected = forecast.collected
  match measure {
    :yield => padded(k => Bounds {
      low: collected.low[k] * @litres_per_alcohol,
      high: collected.high[k] * @litres_per_alcohol,
    })
    :abv => padded(k => Bounds {
      low: @abv(greater(0.0, collected.low[k]), forecast.heart_heat[k]),
      high: @abv(collected.high[k], forecast.heart_heat[k]),
    })
    :peak_charge => padded(k => {
      heat = 1.0 + forecast.returned_heat[k]
      Bounds {
        low: @litres(forecast.peak.low[k], heat),
        high: @litres(forecast.peak.high[k], heat),
      }
    })
    :compound(c) => {
      mg_per_litre = @fresh_mg[c] / @litres_per_alcohol
      share = @collected_share(c, forecast)
      padded(k => Bounds {
        low: mg_per_litre * (1.0 - @tolerance) * share.low[k] / collected.high[k],
        high: mg_per_litre * (1.0 + @tolerance) * share.high[k] / greater(0.0, collected.low[k]),
      })
    }
  }
}

// Widens the bounds to cover their own rounding and underflow.
inline fn padded(bounds: fn(Int) -> Bounds) -> Ranges {
  var ranges = Ranges {}
  for k in 0..lanes {
    found = bounds(k)
    ranges.low[k] = found.low.mul_add(1.0 - 2.0 * rounding, -1e-20)
    ranges.high[k] = found.high.mul_add(1.0 + 2.0 * rounding, 1e-20)
  }

  ranges
}

inline fn Forecaster.litres(self, alcohol: F32, heat: F32) -> F32 {
  alcohol * @litres_per_alcohol + (heat - alcohol) * @litres_per_water
}

inline fn Forecaster.abv(self, alcohol: F32, heat: F32) -> F32 {
  100.0 * alcohol * @litres_per_alcohol / @litres(alcohol, heat)
}

// In a settled batch, what comes fresh of a compound leaves. Returns the heart's share of it.
inline fn Forecaster.collected_share(self, c: Int, forecast: Forecast) -> Ranges {
  (falls, errors) = @sketch.falls(c, forecast.plan, forecast.settled_start)
  heart = kept_through(falls.heart, errors.heart)
  feints = kept_through(falls.feints, errors.feints)
  least = row_of(k => greater(0.0, 1.0 - rounding - heart.high[k]))
  most = row_of(k => 1.0 + rounding - heart.low[k])
  Ranges {
    low: row_of(k => least[k] / heart.high[k].mul_add(feints.high[k], least[k])),
    high: row_of(k => most[k] / heart.low[k].mul_add(feints.low[k], most[k])),
  }
}
