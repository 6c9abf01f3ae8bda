// What it means for a forecast to be right. That's assumed of the pairs that aren't boiled, and is
// checked on those that are.
part of forecast

// All that's forecast for one lane.
pub spec data Prediction { forecaster: Forecaster, forecast: Forecast, lane: Lane32 }

pub spec fn Prediction.is_about(self, cuts: Cuts) -> Bool { @forecast.pairs.get(@lane) == cuts }

// The forecast is right, if this is the recipe that boiling would give.
pub spec fn Prediction.holds_for(self, criteria: Criteria, recipe: Recipe) -> Bool {
  is_settled = recipe.is_settled(criteria.settling.tolerance)
  (if has_bit32(@forecast.never_settles, @lane) { not is_settled })
    and if has_bit32(@forecast.settles, @lane) {
      is_settled
        and (every limit in criteria.limits {
          @forecaster.bounds(@forecast, @lane, limit.measure, recipe)
        })
        and @forecaster.bounds_targets(@forecast, @lane, criteria, recipe)
    }
}

// The recipe's figure for this measure is within the range that's forecast for lane k.
pub spec fn Forecaster.bounds(
  self,
  forecast: Forecast,
  k: Lane32,
  measure: Measure,
  recipe: Recipe,
) -> Bool {
  @figures(measure, forecast) returns _
    and @figures(measure, forecast).has(k, measure.figure(recipe))
}

pub spec fn Forecaster.bounds_targets(
  self,
  forecast: Forecast,
  k: Lane32,
  criteria: Criteria,
  recipe: Recipe,
) -> Bool {
  every target in criteria.house_style { @bounds(forecast, k, target.measure, recipe) }
}

// Forecasts the pairs of a group that has been boiled, and says whether that came out right.
pub fn Forecaster.agrees_with(self, criteria: Criteria, recipes: [Recipe]) -> Bool {
  require 1 <= recipes.size <= lanes

  var forecast = Forecast.new()
  @run_pairs(recipes.map(recipe => recipe.cuts), edit forecast)
  @is_right(forecast, criteria, recipes)
}

fn Forecaster.is_right(self, forecast: Forecast, criteria: Criteria, recipes: [Recipe]) -> Bool {
  require recipes.size <= lanes
  claim result == every k, recipe in recipes {
    Prediction { forecaster: self, forecast, lane: k }.holds_for(criteria, recipe)
  }

  for k, recipe in recipes {
    is_settled = recipe.is_settled(criteria.settling.tolerance)
    ruled_out = if is_settled { forecast.never_settles } else { forecast.settles }
    if ruled_out >> k & 1 == 1 { return false }
  }

  criteria.limits.all(limit => @bounds_all(forecast, limit.measure, recipes))
    and criteria.house_style.all(target => @bounds_all(forecast, target.measure, recipes))
}

fn Forecaster.bounds_all(self, forecast: Forecast, measure: Measure, recipes: [Recipe]) -> Bool {
  require recipes.size <= lanes
  claim result == every k, recipe in recipes {
    if has_bit32(forecast.settles, k) { @bounds(forecast, k, measure, recipe) }
  }

  ranges = @figures(measure, forecast)
  for k, recipe in recipes {
    if forecast.settles >> k & 1 == 0 { continue }
    if not F64(ranges.low[k]) <= measure.value_in(recipe) <= F64(ranges.high[k]) { return false }
  }

  true
}
