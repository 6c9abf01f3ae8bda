// Boils many pots side by side, one in each SIMD lane.
//
// A substance of volatility v leaves the pot v times as fast as water does, for its amount. So if
// the water's logarithm falls by d, which we call the exposure, the substance's falls by v * d.
// Volatilities depend on the pot's strength, and the compounds are too scarce to affect that. So
// only alcohol and water are stepped through time, while we add up the exposure at each strength.
// That then gives each compound's loss at once.
import ./still { Still, heat_to_boil }

pub const lanes = 16

// One number for each lane.
pub type Row = [F64; lanes]

// The pots' contents are a row for each substance, at these positions. Alcohol and water are in
// litres, and compounds are in milligrams.
pub const alcohol_row = 0
pub const water_row = 1
pub const first_compound_row = 2

// A step boils off at most these shares of the pot's heat content and of its alcohol.
const max_step_of_heat = 0.02
const max_step_of_alcohol = 0.1

// The most that a volatility's change during a step, times the step's exposure, may come to.
const max_step_blur = 0.04

// A change in alcohol's volatility counts for more, since an error there feeds back on the
// strength.
const alcohol_blur_weight = 8.0

// The strengths between two neighboring rows of the tables, as fractions.
data Span { start: F64, per_width: F64, alcohol_rise: F64 }

// A still's tables, in the form that the lanes read, and room for their working.
pub type Boiler {
  spans: List<Span>,
  weakest_alcohol_volatility: F64,
  compound_volatilities: List<List<F64>>,
  step_share: F64,

  // Item j is the exposure that counts toward row j of the tables or a stronger one. The last item
  // is past the last row, and stays 0.
  exposure_from: List<Row>,
}

pub fn Boiler.new(still: Still) -> Boiler {
  volatility = still.alcohol_volatility
  Boiler {
    spans: List.filled_by(still.pot_abv.size - 1, j => Span {
      start: still.pot_abv[j] / 100.0,
      per_width: 100.0 / (still.pot_abv[j + 1] - still.pot_abv[j]),
      alcohol_rise: volatility[j + 1] - volatility[j],
    }),
    weakest_alcohol_volatility: volatility[0],
    compound_volatilities: still.compounds.map(compound => compound.volatility.map(v => F64(v))),
    step_share: step_share(still),
    exposure_from: List.filled(still.pot_abv.size + 1, [0.0; lanes]),
  }
}

// Returns the share of a pot's heat content that one step may use. A step reads the tables at just
// one strength, so it has to be shorter where they're steep.
fn step_share(still: Still) -> F64 {
  alcohol = still.alcohol_volatility
  most_volatile = alcohol.max() else panic("a table has at least one row")
  var share = min(max_step_of_heat, max_step_of_alcohol / most_volatile)
  for j in 1..still.pot_abv.size {
    var rise = alcohol_blur_weight * (alcohol[j] - alcohol[j - 1]).abs()
    for compound in still.compounds {
      rise = max(rise, (compound.volatility[j] - compound.volatility[j - 1]).abs())
    }

    if rise == 0.0 { continue }

    // A step sees the part of the rise that it crosses, and at most all of it.
    abv_per_share = still.pot_abv[j] * max(alcohol[j], alcohol[j - 1])
    rise_per_share = rise * abv_per_share / (still.pot_abv[j] - still.pot_abv[j - 1])
    share = min(share, max((max_step_blur / rise_per_share).sqrt(), max_step_blur / rise))
  }

  share
}

// Puts `heat` kilojoules into each of the pots `before`, and sets `after` to what's left in them.
// The heat must be less than would boil a pot dry.
pub fn Boiler.boil(edit self, before: [Row], heat: Row, edit after: [Row]) {
  @boil_liquids(before, heat, edit after)
  @boil_compounds(before[first_compound_row..], edit after[first_compound_row..])
}

// Returns how far `strength` is along the span, from 0 at or below it to 1 at or above it.
inline fn Span.progress(self, strength: F64) -> F64 {
  along = (strength - @start) * @per_width
  not_below = if along > 0.0 { along } else { 0.0 }
  if not_below < 1.0 { not_below } else { 1.0 }
}

// Boiling only weakens a pot, so a span that starts above every pot's strength would only add
// zeros.
inline fn spans_in_reach(spans: [Span], strengths: Row) -> [Span] {
  var strongest = 0.0
  for strength in strengths {
    if strength > strongest { strongest = strength }
  }

  spans[..spans.count(span => span.start < strongest)]
}

// This is the midpoint method, with each midpoint predicted from the previous step's vapor. So the
// first step has no heat, and only finds the vapor. A lane that has used all of its heat also takes
// steps with none, which change nothing, so no lane's answer depends on its neighbors.
simd fn Boiler.boil_liquids(edit self, before: [Row], heat: Row, edit after: [Row]) {
  @exposure_from.fill([0.0; lanes])
  var alcohol = before[alcohol_row], water = before[water_row]
  var heat_left = heat, step = [0.0; lanes]
  var alcohol_per_kj = [0.0; lanes], water_per_kj = [0.0; lanes]

  // The heat content is kept apart from the amounts, so that choosing a step needn't wait for them.
  var heat_content = [0.0; lanes], first_strength = [0.0; lanes]
  for k in 0..lanes {
    heat_content[k] = heat_to_boil(alcohol[k], water[k])
    first_strength[k] = alcohol[k] / (alcohol[k] + water[k])
  }

  spans = spans_in_reach(@spans, first_strength)
  loop {
    var mid_alcohol = [0.0; lanes], mid_water = [0.0; lanes], strength = [0.0; lanes]
    for k in 0..lanes {
      mid_alcohol[k] = alcohol_per_kj[k].mul_add(-0.5 * step[k], alcohol[k])
      mid_water[k] = water_per_kj[k].mul_add(-0.5 * step[k], water[k])

      // A step's error mustn't lift a lane into a span that's only in reach for its neighbors.
      predicted = mid_alcohol[k] / (mid_alcohol[k] + mid_water[k])
      strength[k] = if predicted < first_strength[k] { predicted } else { first_strength[k] }
    }

    // Adding up the spans reads the table with no gather and no branch.
    var volatility = [@weakest_alcohol_volatility; lanes]
    for span in spans {
      for k in 0..lanes {
        volatility[k] = span.progress(strength[k]).mul_add(span.alcohol_rise, volatility[k])
      }
    }

    var exposure = [0.0; lanes]
    for k in 0..lanes {
      weighted_alcohol = volatility[k] * mid_alcohol[k]
      exposure_per_kj = 1.0 / heat_to_boil(weighted_alcohol, mid_water[k])
      alcohol_per_kj[k] = weighted_alcohol * exposure_per_kj
      water_per_kj[k] = mid_water[k] * exposure_per_kj
      alcohol[k] -= step[k] * alcohol_per_kj[k]
      water[k] -= step[k] * water_per_kj[k]
      exposure[k] = step[k] * exposure_per_kj
    }

    for k in 0..lanes { @exposure_from[0][k] += exposure[k] }
    for j, span in spans {
      edit stronger = @exposure_from[j + 1]
      for k in 0..lanes {
        stronger[k] = span.progress(strength[k]).mul_add(exposure[k], stronger[k])
      }
    }

    var any_heat: u64 = 0
    for k in 0..lanes {
      longest = @step_share * heat_content[k]
      step[k] = if heat_left[k] < longest { heat_left[k] } else { longest }
      heat_left[k] -= step[k]
      heat_content[k] -= step[k]
      any_heat |= if step[k] > 0.0 { u64(1) << k } else { 0 }
    }

    if any_heat == 0 { break }
  }

  after[alcohol_row] = alcohol
  after[water_row] = water
}

simd fn Boiler.boil_compounds(self, before: [Row], edit after: [Row]) {
  for c, volatilities in @compound_volatilities {
    var fall = [0.0; lanes]
    for j, volatility in volatilities {
      // No term is negative, even after rounding, so a compound never grows.
      for k in 0..lanes {
        fall[k] += volatility * (@exposure_from[j][k] - @exposure_from[j + 1][k])
      }
    }

    for k in 0..lanes { after[c][k] = before[c][k] * (-fall[k]).exp() }
  }
}
