// The model: a slow, simple still, which shares no code with the real one. It follows one pot, and
// moves every substance through many small steps of time, so it agrees only to a tolerance. Amounts
// are alcohol, water and then each compound.
import ./still { Still }

pub fn fresh_amounts(still: Still) -> List<F64> {
  litres = still.charge.litres
  var amounts: List<F64> = [
    litres * still.charge.abv / 100.0,
    litres * (100.0 - still.charge.abv) / 100.0,
  ]
  for compound in still.compounds { amounts.push(litres * compound.mg_per_litre) }
  amounts
}

pub fn look_up(still: Still, abv: F64, value: fn(Int) -> F64) -> F64 {
  above = still.pot_abv.find_where(row => row > abv) else return value(still.pot_abv.size - 1)
  if above == 0 { return value(0) }
  share = (abv - still.pot_abv[above - 1]) / (still.pot_abv[above] - still.pot_abv[above - 1])
  value(above - 1) * (1.0 - share) + value(above) * share
}

// Returns the share of each substance that evaporates in a second.
fn rates(still: Still, pot: [F64]) -> List<F64> {
  abv = 100.0 * pot[0] / (pot[0] + pot[1])
  alcohol = look_up(still, abv, row => still.alcohol_volatility[row])
  water_rate = still.heating_kw / (alcohol * pot[0] * 668.0 + pot[1] * 2253.0)
  var all: List<F64> = [alcohol * water_rate, water_rate]
  for compound in still.compounds {
    all.push(look_up(still, abv, row => compound.volatility[row]) * water_rate)
  }

  all
}

fn decayed(pot: [F64], per_second: [F64], seconds: F64) -> List<F64> {
  List.filled_by(pot.size, i => pot[i] * (-per_second[i] * seconds).exp())
}

// Returns what's left in the pot after these minutes.
pub fn boil(still: Still, start: [F64], minutes: Int, steps_per_minute: Int) -> List<F64> {
  seconds = 60.0 / F64(steps_per_minute)
  var pot = copy start
  for _ in 0..minutes * steps_per_minute {
    halfway = decayed(pot, rates(still, pot), seconds / 2.0)
    pot = decayed(pot, rates(still, halfway), seconds)
  }

  pot
}

pub data Run { peak_litres: F64, collected: List<F64>, recycled: List<F64>, discarded: List<F64> }

// Returns the last of this many batches.
pub fn run_batches(still: Still, first: Int, second: Int, batches: Int) -> Run {
  fresh = fresh_amounts(still)
  nothing = List.filled(fresh.size, 0.0)
  var run = Run { peak_litres: 0.0, collected: nothing, recycled: nothing, discarded: nothing }
  for _ in 0..batches {
    var pot = List.filled_by(fresh.size, i => fresh[i] + run.recycled[i])
    var collected = copy nothing, recycled = copy nothing
    peak_litres = max(run.peak_litres, pot[0] + pot[1])
    for minute in 0..still.run_minutes {
      left = boil(still, pot, 1, 3)
      edit receiver = if first <= minute < second { collected } else { recycled }
      for i in 0..pot.size { receiver[i] += pot[i] - left[i] }
      pot = left
    }

    run = Run { peak_litres, collected, recycled, discarded: pot }
  }

  run
}
