// A still with no error to speak of, which shares no code with the real one. It goes down in
// strength and not along in time, so it can stop at every row of the tables, however close they
// are. That needs alcohol to be more volatile than water. Amounts are in the model's order.
import ./model
import ./still { Still }

// Here a strength is the logarithm of the pot's ratio of alcohol to water.
const longest_stretch = 0.1

// Returns what's left once the strength has fallen from `from` to `to`, with no row between them.
// As it falls by 1, a substance's logarithm falls by its volatility over alcohol's less water's.
fn weakened(still: Still, pot: [F64], from: F64, to: F64) -> List<F64> {
  var left = copy pot
  for (along, weight) in [(0.0, 1.0 / 6.0), (0.5, 4.0 / 6.0), (1.0, 1.0 / 6.0)] {
    abv = 100.0 / (1.0 + (-(from + along * (to - from))).exp())
    alcohol = model.look_up(still, abv, row => still.alcohol_volatility[row])
    water_fall = weight * (from - to) / (alcohol - 1.0)
    left[0] *= (-alcohol * water_fall).exp()
    left[1] *= (-water_fall).exp()
    for c, compound in still.compounds {
      left[2 + c] *= (
        -model.look_up(still, abv, row => compound.volatility[row]) * water_fall
      ).exp()
    }
  }

  left
}

fn heat_content(pot: [F64]) -> F64 { 668.0 * pot[0] + 2253.0 * pot[1] }

// Returns what's left in the pot after these minutes.
pub fn boil(still: Still, start: [F64], minutes: Int) -> List<F64> {
  goal = heat_content(start) - still.heating_kw * 60.0 * F64(minutes)
  rows = still.pot_abv.map(abv => (abv / (100.0 - abv)).ln())
  var pot = copy start, from = (start[0] / start[1]).ln()
  loop {
    to = max(from - longest_stretch, rows.last_where(row => row < from) else -F64.infinity())
    next = weakened(still, pot, from, to)
    if heat_content(next) > goal {
      (pot, from) = (next, to)
      continue
    }

    // The heat runs out in this stretch.
    var stronger = from, weaker = to
    for _ in 0..40 {
      middle = 0.5 * (stronger + weaker)
      is_short = heat_content(weakened(still, pot, from, middle)) > goal
      if is_short { stronger = middle } else { weaker = middle }
    }

    return weakened(still, pot, from, stronger)
  }
}

// The pot's strength at each cut of a batch, and its figures in the order of the study's measures.
pub data Batch { abv_at_first: F64, abv_at_second: F64, figures: List<F64> }

fn abv_of(amounts: [F64]) -> F64 { 100.0 * amounts[0] / (amounts[0] + amounts[1]) }

// Returns the last of this many batches.
pub fn run_batches(still: Still, first: Int, second: Int, batches: Int) -> Batch {
  fresh = model.fresh_amounts(still)
  var charge = copy fresh, peak_litres = 0.0, count = 0
  loop {
    peak_litres = max(peak_litres, charge[0] + charge[1])
    at_first = boil(still, charge, first)
    at_second = boil(still, at_first, second - first)
    heart = List.filled_by(fresh.size, i => at_first[i] - at_second[i])
    count += 1
    if count == batches {
      figures: List<F64> = [heart[0], abv_of(heart), peak_litres]
      return Batch {
        abv_at_first: abv_of(at_first),
        abv_at_second: abv_of(at_second),
        figures: figures + heart[2..].map(mg => mg / heart[0]),
      }
    }

    at_end = boil(still, at_second, still.run_minutes - second)
    charge = List.filled_by(fresh.size, i => fresh[i] + charge[i] - heart[i] - at_end[i])
  }
}
