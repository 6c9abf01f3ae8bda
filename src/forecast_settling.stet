// Decides which lanes settle in time, once it's known where their alcohol does.
part of forecast

// A longer fall is taken as this one or more, since numbers that underflow are slow.
const max_fall: F32 = 25.0

// Returns the share of a compound that stays in the pot through each fall. The low end needs no
// `exp` of its own, since exp(-x) is at least 1 - x.
inline fn kept_through(falls: F32Row, errors: F32Row) -> Ranges {
  least = row_of(k => falls[k] - errors[k])
  high = row_of(k => (-lesser(max_fall, greater(0.0, least[k]))).exp())
  low = row_of(k => {
    if least[k] >= max_fall { 0.0 } else { high[k] * greater(0.0, 1.0 - 2.0 * errors[k]) }
  })

  Ranges { low, high }
}

// Returns the share of a compound's charge that's collected or discarded, and so doesn't return.
simd fn Forecaster.leaving(self, c: Int, stages: Stages, start: Start) -> Ranges {
  simd512.enable()
  (falls, errors) = @sketch.falls(c, stages, start)
  foreshots = kept_through(falls.foreshots, errors.foreshots)
  heart = kept_through(falls.heart, errors.heart)
  feints = kept_through(falls.feints, errors.feints)
  Ranges {
    low: row_of(k => foreshots.low[k] * (1.0 - rounding - heart.high[k] * (1.0 - feints.low[k]))),
    high: row_of(k => foreshots.high[k] * (1.0 + rounding - heart.low[k] * (1.0 - feints.high[k]))),
  }
}

// Returns the least share of each of these compounds that leaves, in any lane from `later_start`.
simd fn Forecaster.least_leaving(self, compounds: [Size], forecast: Forecast) -> F32Row {
  simd512.enable()
  falls = @sketch.worst_falls(compounds, forecast.stages, forecast.later_start)
  foreshots = kept_through(falls.foreshots, zeros)
  heart = kept_through(falls.heart, zeros)
  feints = kept_through(falls.feints, zeros)
  row_of(k => foreshots.low[k] * (1.0 - rounding - heart.high[k] * (1.0 - feints.low[k])))
}

// Once the alcohol is steady, the gap between what comes fresh of a compound and what leaves
// shrinks in each batch by the share that leaves. Most compounds' shares are so large or so small
// that their history can't matter.
simd fn Forecaster.decide_settling(self, edit forecast: Forecast) {
  claim forecast.settles & forecast.never_settles == 0

  remaining = F32(@max_batches - forecast.charges.size)
  tolerance = @tolerance
  var settles: Lanes = 0, never_settles: Lanes = 0, ample_share = F32.infinity()
  if remaining > 0.0 {
    // Water changes by as much heat as alcohol does, so the scarcer one is the last to settle.
    last = forecast.charges[forecast.charges.size - 1]
    settles = forecast.pinned & lanes_where(k => {
      change = calm_change * @fresh + @sketch.alcohol_error + (last.high[k] - last.low[k])
      change * (-remaining * forecast.pace[k]).exp() < tolerance * lesser(@fresh, 1.0 - @fresh)
    })

    // In each batch, a change in its share can add at most the whole charge to a compound's gap.
    widest_gap = F32(@max_batches) * (1.0 + remaining)
    ample_share = (widest_gap / tolerance).ln() / remaining
  }

  // A charge never holds more than has come fresh in all the batches so far.
  trapped_share = 0.99 * (1.0 - tolerance) / F32(@max_batches)
  is_brisk = lanes_where(k => forecast.pace[k] > ample_share)
  var least_leaving = zeros
  for rank, c in @suspects {
    if forecast.pinned & ~never_settles == 0 { break }

    // After the likeliest, suspects are cleared for the whole group at once where that's possible.
    if rank > 0 {
      place = (rank - 1) % lanes
      if place == 0 {
        least_leaving = @least_leaving(@suspects[rank..].first_items(lanes), forecast)
      }

      if least_leaving[place] > ample_share and forecast.pinned & ~never_settles & ~is_brisk == 0 {
        continue
      }
    }

    later = @leaving(c, forecast.stages, forecast.later_start)
    never_settles |= forecast.pinned & lanes_where(k => later.high[k] < trapped_share)
    is_quick = is_brisk & lanes_where(k => later.low[k] > ample_share)
    slow = forecast.pinned & ~never_settles & ~is_quick
    if remaining > 0.0 and slow != 0 {
      (closes, stays_open) = @judge_slow_compound(c, forecast, later, slow)
      settles &= is_quick | closes
      never_settles |= forecast.pinned & stays_open
    }
  }

  (forecast.settles, forecast.never_settles) = (settles & ~never_settles, never_settles)
}

// Returns the lanes in which a compound has surely settled by the last batch, and those in which it
// surely never has. It's only followed batch by batch if one of the `slow` lanes needs that.
fn Forecaster.judge_slow_compound(
  self,
  c: Int,
  forecast: Forecast,
  later: Ranges,
  slow: Lanes,
) -> (Lanes, Lanes) {
  settled = @leaving(c, forecast.stages, forecast.settled_start)
  any_amount = Ranges { low: [1.0; lanes], high: [F32(forecast.charges.size); lanes] }
  (closes, stays_open) = @project_gap(forecast, any_amount, later, settled)
  if slow & ~closes & ~stays_open == 0 { return (closes, stays_open) }
  @project_gap(forecast, @follow_compound(c, forecast), later, settled)
}

// Returns how many fresh charges of a compound the last batch that was followed holds.
simd fn Forecaster.follow_compound(self, c: Int, forecast: Forecast) -> Ranges {
  simd512.enable()
  var held = Ranges { low: [1.0; lanes], high: [1.0; lanes] }
  for batch in 0..forecast.charges.size - 1 {
    stages = if batch == 0 { forecast.first_stages } else { forecast.stages }
    start = @sketch.start(stages, forecast.charges[batch].low, forecast.charges[batch].high)
    shares = @leaving(c, stages, start)
    for k in 0..lanes {
      held.low[k] = held.low[k].mul_add(1.0 - shares.high[k], 1.0)
      held.high[k] = held.high[k].mul_add(1.0 - shares.low[k], 1.0)
    }
  }

  held
}

// Carries a compound's gap on from the last batch that was followed, and returns the same as
// `judge_slow_compound`. `later` and `settled` are the shares that leave, from those two starts.
simd fn Forecaster.project_gap(
  self,
  forecast: Forecast,
  held: Ranges,
  later: Ranges,
  settled: Ranges,
) -> (Lanes, Lanes) {
  simd512.enable()
  remaining = F32(@max_batches - forecast.charges.size)
  var last_gap = Ranges {}
  for k in 0..lanes {
    (least, most, pace) = (settled.low[k], settled.high[k], forecast.pace[k])
    gap = Range { low: 1.0 - later.high[k] * held.high[k], high: 1.0 - later.low[k] * held.low[k] }

    // The share's remaining changes push the gap about, for as long as the alcohol takes to settle.
    swing = if later.low[k] > 0.0 { later.high[k] / later.low[k] } else { F32.infinity() }
    alcohol_leads = most < 0.8 * pace
    lag = if alcohol_leads { pace / (pace - most) } else { remaining }
    push = (swing - 1.0) * swing * greater(1.0, 1.0 - gap.low) * (lag + most / pace)

    // For a share s, -ln(1 - s) is between s + s²/2 and s + s²/(2 - 2s).
    slowest = lesser(pace, least)
    widest = greater(gap.high, -gap.low) + push
    narrowest = if alcohol_leads { greater(gap.low, -gap.high) - push } else { 0.0 }
    last_gap.high[k] = widest * (-remaining * (slowest + 0.5 * slowest * slowest)).exp()
    last_gap.low[k] = narrowest * (-remaining * (most + 0.5 * most * most / (1.0 - most))).exp()
  }

  (
    lanes_where(k => (forecast.pace[k] > 0.0) & (last_gap.high[k] < 0.99 * @tolerance)),
    lanes_where(k => last_gap.low[k] > 1.01 * @tolerance),
  )
}
