// What the range of a figure says about a limit, and about a recipe's distance.
//
// A distance's bounds are worked out by the same steps as the distance itself. Rounding never
// reverses an order, so they need no allowance for it.
import cpu/simd512
import ./criteria { Criteria, Limit, Target }
import ./curve { Lanes, lanes_where }
import ./forecast { Forecast, Forecaster, Ranges }
import ./pot { F64Row, lanes }
import ./recipe { Recipe }

// Returns the lanes that surely keep the limit, and those that surely break it.
pub inline fn against(limit: Limit, figures: Ranges) -> (Lanes, Lanes) {
  claim result.0 & result.1 == 0
  claim every k in 0..lanes {
    every recipe: Recipe {
      if figures.has(k, limit.measure.figure(recipe)) {
        (if has_bit32(result.0, k) { limit.is_kept_by(recipe) })
          and (if has_bit32(result.1, k) { not limit.is_kept_by(recipe) })
      }
    }
  }

  lowest: F64 = limit.min else -F64.infinity()
  highest: F64 = limit.max else F64.infinity()
  keeps = lanes_where(k => (F64(figures.low[k]) >= lowest) & (F64(figures.high[k]) <= highest))
  breaks = lanes_where(k => (F64(figures.high[k]) < lowest) | (F64(figures.low[k]) > highest))
  (keeps & ~breaks, breaks & ~keeps)
}

// The least and the most that each lane's distance can be.
pub data Distances { nearest: F64Row = [0.0; lanes], farthest: F64Row = [0.0; lanes] }

pub simd fn Distances.of(
  criteria: Criteria,
  forecaster: Forecaster,
  forecast: Forecast,
) -> Distances {
  claim every k in 0..lanes {
    every recipe: Recipe {
      if forecaster.bounds_targets(forecast, k, criteria, recipe) {
        result.nearest[k] <= criteria.distance_of(recipe)
      }
    }
  }

  simd512.enable()
  var least = [0.0; lanes], most = [0.0; lanes]
  for done, target in criteria.house_style {
    invariant every k in 0..lanes {
      every recipe: Recipe {
        if forecaster.bounds_targets(forecast, k, criteria, recipe) {
          is_below(least[k], criteria.squares(recipe, done))
        }
      }
    }

    figures = forecaster.figures(target.measure, forecast)
    spec before = least
    for k in 0..lanes {
      (low, high) = (F64(figures.low[k]), F64(figures.high[k]))
      least[k] += target.square(nearest_to(target.value, low, high))
      most[k] += target.square(farthest_from(target.value, low, high))
    }

    prove every k in 0..lanes {
      every recipe: Recipe {
        if forecaster.bounds_targets(forecast, k, criteria, recipe) {
          is_below(least[k], criteria.squares(recipe, done + 1))
        }
      }
    } by {
      one_more_target(
        target,
        F64(figures.low[k]),
        F64(figures.high[k]),
        target.measure.figure(recipe),
        before[k],
        criteria.squares(recipe, done),
      )
    }
  }

  var found = Distances {}
  for k in 0..lanes {
    found.nearest[k] = criteria.root_mean(least[k])
    found.farthest[k] = criteria.root_mean(most[k])
  }

  prove every k in 0..lanes {
    every recipe: Recipe {
      if forecaster.bounds_targets(forecast, k, criteria, recipe) {
        found.nearest[k] <= criteria.distance_of(recipe)
      }
    }
  } by {
    roots_keep_order(criteria, least[k], criteria.squares(recipe, criteria.house_style.size))
  }

  found
}

inline fn nearest_to(value: F64, low: F64, high: F64) -> F64 {
  if low > value { low } else if high < value { high } else { value }
}

// If either end is a NaN, so is this.
inline fn farthest_from(value: F64, low: F64, high: F64) -> F64 {
  (below, above) = (value - low, high - value)
  if below > above { low } else if below <= above { high } else { F64.nan() }
}

spec fn is_below(least: F64, squares: F64) -> Bool {
  opaque
  0.0 <= least <= squares
}

proof fn one_more_target(
  target: Target,
  low: F64,
  high: F64,
  figure: F64,
  least: F64,
  squares: F64,
) {
  require low <= figure <= high, is_below(least, squares)

  spec nearest = nearest_to(target.value, low, high)
  claim is_below(least + target.square(nearest), squares + target.square(figure))

  a = (nearest - target.value) / target.margin
  b = (figure - target.value) / target.margin
  if figure >= target.value {
    prove 0.0 <= nearest - target.value <= figure - target.value
    prove 0.0 <= a <= b
  } else {
    prove figure - target.value <= nearest - target.value <= 0.0
    prove b <= a <= 0.0
  }

  squares_keep_order(a, b)
  sums_keep_order(least, squares, a * a, b * b)
}

proof fn squares_keep_order(a: F64, b: F64) {
  require 0.0 <= a <= b or b <= a <= 0.0
  claim 0.0 <= a * a <= b * b

  prove a * a <= a * b or a == 0.0
  prove a * b <= b * b or a == 0.0
}

proof fn sums_keep_order(a: F64, b: F64, c: F64, d: F64) {
  require 0.0 <= a <= b, 0.0 <= c <= d
  claim 0.0 <= a + c <= b + d

  prove a + c <= b + c
}

proof fn roots_keep_order(criteria: Criteria, least: F64, squares: F64) {
  require is_below(least, squares)
  claim criteria.root_mean(least) <= criteria.root_mean(squares)

  targets = F64(criteria.house_style.size)
  prove 0.0 <= least / targets <= squares / targets
}
