// Boils many pots side by side, one in each SIMD lane.
//
// A substance of volatility v leaves the pot v times as fast as water does, for its amount. So if
// the water's logarithm falls by d, which we call the exposure, the substance's falls by v * d.
// Volatilities depend on the pot's strength, and the compounds are too scarce to affect that. So
// only alcohol and water are stepped through time, while we add up the exposure at each strength.
// That then gives each compound's loss at once. steps.stet chooses how long the steps are.
import ./steps { Steps }
import ./still { Still, heat_to_boil }

// A step waits on two divisions, so it takes several vectors' worth of lanes to keep a core busy.
pub const lanes = 32

// One number for each lane.
pub type F64Row = [F64; lanes]

// The litres in each pot.
pub data Liquids { alcohol: F64Row = [0.0; lanes], water: F64Row = [0.0; lanes] }

// The strengths between two neighboring rows of the tables, as fractions.
data Span {
  start: F64,
  past_end: F64,  // From here on, `progress` is 1 despite rounding.
  per_width: F64,
  alcohol_at_start: F64,
  alcohol_rise: F64,
}

// A still's tables, in the form that the lanes read, and room for their working.
pub type Boiler {
  spans: List<Span>,
  compound_volatilities: List<List<F64>>,
  steps: Steps,

  // The last boil read only the rows of the tables from `weakest_row` to `strongest_row`. Item j
  // is the exposure that counts toward row j.
  exposures: List<F64Row>,
  weakest_row: Size = 0,
  strongest_row: Size = 0,
}

pub fn Boiler.new(still: Still) -> Boiler {
  Boiler {
    spans: spans_of(still),
    compound_volatilities: still.compounds.map(compound => compound.volatility.map(v => F64(v))),
    steps: Steps.of(still),
    exposures: List.filled(still.pot_abv.size + 1, [0.0; lanes]),
  }
}

// Returns a span for each row of the tables. No pot ever enters the last.
fn spans_of(still: Still) -> List<Span> {
  var spans = List<Span>(), volatility: F64 = still.alcohol_volatility[0]
  for j in 0..still.pot_abv.size - 1 {
    rise = still.alcohol_volatility[j + 1] - still.alcohol_volatility[j]
    spans.push(Span {
      start: still.pot_abv[j] / 100.0,
      past_end: still.pot_abv[j + 1] / 100.0 + 1e-12,
      per_width: 100.0 / (still.pot_abv[j + 1] - still.pot_abv[j]),
      alcohol_at_start: volatility,
      alcohol_rise: rise,
    })

    volatility += rise
  }

  never_reached = F64.infinity()
  spans.push(Span {
    start: never_reached,
    past_end: never_reached,
    per_width: 0.0,
    alcohol_at_start: volatility,
    alcohol_rise: 0.0,
  })

  spans
}

// Puts `heat` kilojoules into each of the pots `before`. Sets `after` to what's left in them, and
// `kept` to the share of each compound that's left. The heat must be less than would boil a pot
// dry.
pub fn Boiler.boil(
  edit self,
  before: Liquids,
  heat: F64Row,
  edit after: Liquids,
  edit kept: [F64Row],
) {
  @boil_for_falls(before, heat, edit after, edit kept)
  falls_to_shares(edit kept)
}

// The same as `boil`, but gives how far each compound's logarithm falls.
pub fn Boiler.boil_for_falls(
  edit self,
  before: Liquids,
  heat: F64Row,
  edit after: Liquids,
  edit falls: [F64Row],
) {
  @boil_liquids(before, heat, edit after)
  @find_falls(edit falls)
}

// Returns how far `strength` is along the span, from 0 at or below it to 1 at or above it.
inline fn Span.progress(self, strength: F64) -> F64 {
  along = (strength - @start) * @per_width
  not_below = if along > 0.0 { along } else { 0.0 }
  if not_below < 1.0 { not_below } else { 1.0 }
}

// Testing every lane is slow, so a row is first folded into one vector of its extremes.
const vector_lanes = 8

inline fn any_above(row: F64Row, bound: F64) -> Bool {
  var highest = [0.0; vector_lanes], found: u8 = 0
  for k in 0..vector_lanes { highest[k] = row[k] }
  for part in 1..lanes / vector_lanes {
    for k in 0..vector_lanes {
      value = row[part * vector_lanes + k]
      highest[k] = if value > highest[k] { value } else { highest[k] }
    }
  }

  for k in 0..vector_lanes {
    found |= if highest[k] > bound { u8(1) << k } else { 0 }
  }

  found != 0
}

inline fn any_below(row: F64Row, bound: F64) -> Bool {
  var lowest = [0.0; vector_lanes], found: u8 = 0
  for k in 0..vector_lanes { lowest[k] = row[k] }
  for part in 1..lanes / vector_lanes {
    for k in 0..vector_lanes {
      value = row[part * vector_lanes + k]
      lowest[k] = if value < lowest[k] { value } else { lowest[k] }
    }
  }

  for k in 0..vector_lanes {
    found |= if lowest[k] < bound { u8(1) << k } else { 0 }
  }

  found != 0
}

// This is the midpoint method, with each midpoint predicted from the previous step's vapor. So the
// first step has no heat, and only finds the vapor. A lane that has used all of its heat also takes
// steps with none, which change nothing, so no lane's answer depends on its neighbors.
//
// A table's value is its first row plus each span's rise times the progress along it. Neighboring
// lanes have nearly the same strength, so a step visits only the one or two spans that they're in.
// Progress has been 1 all along in the spans before `low`, and is 0 in those from `high` on.
simd fn Boiler.boil_liquids(edit self, before: Liquids, heat: F64Row, edit after: Liquids) {
  var alcohol = before.alcohol, water = before.water
  var heat_left = heat, step = [0.0; lanes]
  var alcohol_per_kj = [0.0; lanes], water_per_kj = [0.0; lanes]

  // The heat content is kept apart from the amounts, so that choosing a step needn't wait for them.
  var heat_content = [0.0; lanes], first_strength = [0.0; lanes]
  for k in 0..lanes {
    heat_content[k] = heat_to_boil(alcohol[k], water[k])
    first_strength[k] = alcohol[k] / (alcohol[k] + water[k])
  }

  spans = @spans[..]

  // Until the boil ends, item j also has the exposure of every stronger row.
  edit exposure_from = @exposures[..]
  steps = @steps
  var top = 0
  while any_above(first_strength, spans[top].start) { top += 1 }
  var low = top
  exposure_from[top] = [0.0; lanes]
  exposure_from[top + 1] = [0.0; lanes]
  loop {
    var mid_alcohol = [0.0; lanes], mid_water = [0.0; lanes], strength = [0.0; lanes]
    for k in 0..lanes {
      mid_alcohol[k] = alcohol_per_kj[k].mul_add(-0.5 * step[k], alcohol[k])
      mid_water[k] = water_per_kj[k].mul_add(-0.5 * step[k], water[k])

      // A step's error mustn't lift a lane into a span that's only in reach for its neighbors.
      predicted = mid_alcohol[k] / (mid_alcohol[k] + mid_water[k])
      strength[k] = if predicted < first_strength[k] { predicted } else { first_strength[k] }
    }

    while low > 0 and any_below(strength, spans[low - 1].past_end) {
      exposure_from[low - 1] = exposure_from[low]
      low -= 1
    }

    lowest = spans[low]
    var progress = [0.0; lanes], volatility = [0.0; lanes], high = low + 1
    for k in 0..lanes {
      progress[k] = lowest.progress(strength[k])
      volatility[k] = progress[k].mul_add(lowest.alcohol_rise, lowest.alcohol_at_start)
    }

    while high < top and any_above(strength, spans[high].start) {
      span = spans[high]
      for k in 0..lanes {
        volatility[k] = span.progress(strength[k]).mul_add(span.alcohol_rise, volatility[k])
      }

      high += 1
    }

    var exposure = [0.0; lanes]
    for k in 0..lanes {
      weighted_alcohol = volatility[k] * mid_alcohol[k]
      exposure_per_kj = 1.0 / heat_to_boil(weighted_alcohol, mid_water[k])
      alcohol_per_kj[k] = weighted_alcohol * exposure_per_kj
      water_per_kj[k] = mid_water[k] * exposure_per_kj
      alcohol[k] -= step[k] * alcohol_per_kj[k]
      water[k] -= step[k] * water_per_kj[k]
      exposure[k] = step[k] * exposure_per_kj
    }

    edit total = exposure_from[low]
    for k in 0..lanes { total[k] += exposure[k] }
    edit next = exposure_from[low + 1]
    for k in 0..lanes { next[k] = progress[k].mul_add(exposure[k], next[k]) }
    for j in low + 1..high {
      span = spans[j]
      edit stronger = exposure_from[j + 1]
      for k in 0..lanes {
        stronger[k] = span.progress(strength[k]).mul_add(exposure[k], stronger[k])
      }
    }

    longest = steps.longest(heat_content, heat, heat_left)
    for k in 0..lanes {
      step[k] = if heat_left[k] < longest[k] { heat_left[k] } else { longest[k] }
      heat_left[k] -= step[k]
      heat_content[k] -= step[k]
    }

    if not any_above(step, 0.0) { break }
  }

  // No difference is negative, even after rounding, so a compound never grows.
  for j in low..top {
    stronger = exposure_from[j + 1]
    for k in 0..lanes { exposure_from[j][k] -= stronger[k] }
  }

  (@weakest_row, @strongest_row) = (low, top)
  after = Liquids { alcohol, water }
}

simd fn Boiler.find_falls(self, edit falls: [F64Row]) {
  exposures = @exposures[@weakest_row..@strongest_row + 1]
  for c, all_rows in @compound_volatilities {
    volatilities = all_rows[@weakest_row..@strongest_row + 1]
    var fall = [0.0; lanes]
    for j, exposure in exposures {
      volatility = volatilities[j]
      for k in 0..lanes { fall[k] += volatility * exposure[k] }
    }

    falls[c] = fall
  }
}

simd fn falls_to_shares(edit rows: [F64Row]) {
  for edit row in rows {
    for k in 0..lanes { row[k] = (-row[k]).exp() }
  }
}
