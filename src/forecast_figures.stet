// Bounds the figures that a lane would have in its first settled batch.
part of forecast

// Returns the range of a measure in each lane that settles.
pub simd fn Forecaster.figures(self, measure: Measure, forecast: Forecast) -> Ranges {
  simd512.enable()
  collected = forecast.collected
  match measure {
    :yield => padded(k => Range {
      low: collected.low[k] * @litres_per_alcohol,
      high: collected.high[k] * @litres_per_alcohol,
    })
    :abv => padded(k => Range {
      low: @abv(greater(0.0, collected.low[k]), forecast.heart_heat[k]),
      high: @abv(collected.high[k], forecast.heart_heat[k]),
    })
    :peak_charge => padded(k => {
      heat = 1.0 + forecast.returned_heat[k]
      Range { low: @litres(forecast.peak.low[k], heat), high: @litres(forecast.peak.high[k], heat) }
    })
    :compound(c) => {
      mg_per_litre = @fresh_mg[c] / @litres_per_alcohol
      share = @collected_share(c, forecast)
      padded(k => Range {
        low: mg_per_litre * (1.0 - @tolerance) * share.low[k] / collected.high[k],
        high: mg_per_litre * (1.0 + @tolerance) * share.high[k] / greater(0.0, collected.low[k]),
      })
    }
  }
}

// Widens each range to cover its own rounding and underflow. An end that's a NaN becomes no bound.
inline fn padded(range: fn(Int) -> Range) -> Ranges {
  var ranges = Ranges {}
  for k in 0..lanes {
    found = range(k)
    ranges.low[k] = greater(found.low.mul_add(1.0 - 2.0 * rounding, -1e-20), -F32.infinity())
    ranges.high[k] = lesser(found.high.mul_add(1.0 + 2.0 * rounding, 1e-20), F32.infinity())
  }

  ranges
}

inline fn Forecaster.litres(self, alcohol: F32, heat: F32) -> F32 {
  alcohol * @litres_per_alcohol + (heat - alcohol) * @litres_per_water
}

inline fn Forecaster.abv(self, alcohol: F32, heat: F32) -> F32 {
  100.0 * alcohol * @litres_per_alcohol / @litres(alcohol, heat)
}

// In a settled batch, what comes fresh of a compound leaves. Returns the heart's share of it.
inline fn Forecaster.collected_share(self, c: Int, forecast: Forecast) -> Ranges {
  (falls, errors) = @sketch.falls(c, forecast.stages, forecast.settled_start)
  heart = kept_through(falls.heart, errors.heart)
  feints = kept_through(falls.feints, errors.feints)
  least = row_of(k => greater(0.0, 1.0 - rounding - heart.high[k]))
  most = row_of(k => 1.0 + rounding - heart.low[k])
  Ranges {
    low: row_of(k => least[k] / heart.high[k].mul_add(feints.high[k], least[k])),
    high: row_of(k => most[k] / heart.low[k].mul_add(feints.low[k], most[k])),
  }
}
