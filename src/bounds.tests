import ./batches
import ./forecast { forecaster_for }
import ./ledger { Settling }
import ./samples { cuts_at, small_still }

// Returns whether a figure from `low` to `high` surely keeps 10 to 20, and surely breaks it.
fn judged(low: F32, high: F32) -> (Bool, Bool) {
  limit = Limit { measure: :abv, min: 10.0, max: 20.0 }
  (keeps, breaks) = against(limit, Ranges { low: [low; lanes], high: [high; lanes] })
  (keeps != 0, breaks != 0)
}

test judged {
  10.0, 20.0           => (true, false)
  9.0, 10.0            => (false, false)
  20.0, 21.0           => (false, false)
  8.0, 9.0             => (false, true)
  21.0, 22.0           => (false, true)
  F32.nan(), F32.nan() => (false, false)
}

test "a distance is between its bounds, and they're close, whichever side the targets are on" {
  criteria = Criteria {
    settling: Settling {},
    limits: [],
    house_style: [
      Target { measure: :abv, value: each(50.0, 70.0, 90.0), margin: 3.0 },
      Target { measure: :compound(1), value: each(0.0, 7.0, 30.0), margin: 0.7 },
    ],
  }

  forecaster = forecaster_for(small_still(), Settling {})
  var forecast = Forecast.new()
  forecaster.run(cuts_at(3, 20), lanes, edit forecast)
  expect forecast.settles == Lanes.max_value()

  found = Distances.of(criteria, forecaster, forecast)
  group = List.filled_by(lanes, k => cuts_at(3, 20 + k))
  for k, recipe in batches.settle(small_still(), Settling {}, group) {
    expect found.nearest[k] <= criteria.distance(recipe) <= found.farthest[k]
    expect found.farthest[k] - found.nearest[k] < 0.1
  }
}
