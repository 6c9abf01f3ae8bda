// Finds where each lane's alcohol settles.
//
// From the second batch on, a charge's heat content is fixed by the cuts, so only its alcohol
// varies. It's followed until it's near an amount at which as much leaves as comes fresh. If some
// of any more would leave too, then every later batch is nearer still.
part of forecast

// The alcohol is followed until it changes by this share of the fresh amount, or for this long.
const calm_change: F32 = 2e-3
const max_followed = 100

// The alcohol is only taken to close in on its final amount where its response is between these.
const min_response: F32 = 0.05
const max_response: F32 = 1.09

// The boiler's alcohol is within `drift` of the charge that's followed.
simd fn Forecaster.follow_alcohol(self, edit forecast: Forecast) {
  simd512.enable()
  (fresh, error) = (@fresh, @sketch.alcohol_error)
  leeway = @tolerance * fresh + error
  forecast.charges.clear()
  forecast.charges.push(Ranges { low: [fresh; lanes], high: [fresh; lanes] })
  first = @sketch.outflow(forecast.first_stages, [fresh; lanes])
  var charge = row_of(k => 2.0 * fresh - first.total(k)), drift = [error; lanes], peak = Ranges {}

  // With next to no leftovers, the first batch could settle, and it has stages of its own.
  var steady = lanes_where(k => forecast.returned_heat[k] > 2.0 * @tolerance)
  loop {
    range = Ranges {
      low: row_of(k => charge[k] - drift[k]),
      high: row_of(k => charge[k] + drift[k]),
    }

    forecast.charges.push(range)
    for k in 0..lanes {
      peak.low[k] = greater(peak.low[k], range.low[k])
      peak.high[k] = greater(peak.high[k], range.high[k])
    }

    // A batch that might have settled mustn't be one that the alcohol is only passing through.
    outflow = @sketch.outflow(forecast.stages, charge)
    change = row_of(k => fresh - outflow.total(k))
    steady &= lanes_where(k => {
      (change[k].abs() > leeway + drift[k]) | (outflow.response[k] > min_response)
    })

    calm = lanes_where(k => change[k].abs() <= calm_change * fresh)
    if calm | ~steady == Lanes.max_value() or forecast.charges.size == max_followed {
      forecast.peak = peak
      @pin_alcohol(charge, range, change, outflow.response, edit forecast)
      forecast.pinned &= steady & calm
      return
    }

    for k in 0..lanes {
      charge[k] += change[k]
      carried = (1.0 - outflow.response[k]).abs() + @sketch.response_error
      drift[k] = drift[k].mul_add(carried, error)
    }
  }
}

// Guesses a range around the alcohol's final amount, and checks that a batch at either end of it
// would be unsettled, and would move toward it.
inline fn Forecaster.pin_alcohol(
  self,
  charge: F32Row,
  last: Ranges,
  change: F32Row,
  response: F32Row,
  edit forecast: Forecast,
) {
  (fresh, error) = (@fresh, @sketch.alcohol_error)
  leeway = @tolerance * fresh + error
  var least = zeros, most = zeros
  for k in 0..lanes {
    per_change = 1.0 / response[k]
    middle = change[k].mul_add(per_change, charge[k])
    radius = (1.2 * leeway + 0.1 * change[k].abs()) * per_change
    (least[k], most[k]) = (middle - radius, middle + radius)
  }

  (lean, rich) = (@sketch.outflow(forecast.stages, least), @sketch.outflow(forecast.stages, most))
  slowest = row_of(k => lesser(response[k], lesser(lean.response[k], rich.response[k])))
  fastest = row_of(k => greater(response[k], greater(lean.response[k], rich.response[k])))

  later = Ranges {
    low: row_of(k => lesser(last.low[k], least[k])),
    high: row_of(k => greater(last.high[k], most[k])),
  }

  // A batch that was followed may come after the one that settles, but not if it's beyond `most`.
  for k in 0..lanes {
    fullest = forecast.peak.low[k]
    forecast.peak.low[k] = if fullest > most[k] { fullest } else { least[k] }
    forecast.peak.high[k] = greater(forecast.peak.high[k], most[k])
  }

  forecast.settled_start = @sketch.start(forecast.stages, least, most)
  forecast.later_start = @sketch.start(forecast.stages, later.low, later.high)

  // Between the charges that were tried, the response can change by this much. The boiler's own
  // wavers about the curve's too, so the pace leaves it a fifth to spare.
  unseen = row_of(k => @sketch.response_error * forecast.later_start.spread[k])
  forecast.pace = row_of(k => 0.8 * slowest[k] - @sketch.response_error - unseen[k])
  forecast.pinned = @sketch.covers(forecast.stages, later.low, forecast.peak.high)
    & lanes_where(k => (fresh - lean.total(k) > leeway) & (rich.total(k) - fresh > leeway))
    & lanes_where(k => (slowest[k] - unseen[k] > min_response) & (fastest[k] < max_response))

  // What's collected can have a peak or a dip between the ends. It's also what comes fresh, less
  // what's discarded, which is often tighter.
  for k in 0..lanes {
    (a, b) = (lean.collected[k], rich.collected[k])
    slack = (most[k] - least[k]).mul_add(0.5 * unseen[k], error)
    forecast.collected.low[k] = greater(lesser(a, b) - slack, fresh - rich.discarded[k] - leeway)
    forecast.collected.high[k] = lesser(greater(a, b) + slack, fresh - lean.discarded[k] + leeway)
  }
}
