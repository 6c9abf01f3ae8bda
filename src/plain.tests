// The plain version of `batches`. It takes the same steps with the same arithmetic, so its answers
// are the same to the last bit, but it follows one pot and never skips any work.
import ./cuts { Cuts }
import ./ledger { Ledger, Settling }
import ./recipe { Recipe }
import ./samples { cuts_at }
import ./steps { sharpest_bend }
import ./still { Still, heat_to_boil }

fn smooth_share(still: Still) -> F64 {
  alcohol = still.alcohol_volatility
  var share = 0.02
  for volatility in alcohol { share = min(share, 0.1 / volatility) }

  (litres, water) = (still.charge.alcohol_litres(), still.charge.water_litres())
  at_charge = still.alcohol_volatility_at(still.charge.abv)
  loss = at_charge * heat_to_boil(litres, water) / heat_to_boil(at_charge * litres, water)
  share = min(share, 0.05 / loss)
  for j in 1..still.pot_abv.size {
    var rise = 8.0 * (alcohol[j] - alcohol[j - 1]).abs()
    for compound in still.compounds {
      if compound.mg_per_litre == 0.0 { continue }
      rise = max(rise, (compound.volatility[j] - compound.volatility[j - 1]).abs())
    }

    if rise == 0.0 { continue }
    fastest = still.pot_abv[j] * max(alcohol[j], alcohol[j - 1])
    rise_per_share = rise * fastest / (still.pot_abv[j] - still.pot_abv[j - 1])
    share = min(share, max((0.04 / rise_per_share).sqrt(), 0.04 / rise))
  }

  share
}

// Returns how far the strength is from row j of the tables to the next, from 0 to 1.
fn progress(still: Still, j: Int, strength: F64) -> F64 {
  per_width = 100.0 / (still.pot_abv[j + 1] - still.pot_abv[j])
  ((strength - still.pot_abv[j] / 100.0) * per_width).clamp(0.0, 1.0)
}

// Returns what's left of alcohol, water and each compound.
fn boil(still: Still, before: [F64], heat: F64) -> List<F64> {
  volatilities = still.alcohol_volatility
  shortening = max(1.0, smooth_share(still) * sharpest_bend(still) / 0.0125)
  full_share = smooth_share(still) / shortening.pow(0.4)
  scale_at_cut = shortening.pow(0.4) / shortening
  var alcohol = before[0], water = before[1], alcohol_per_kj = 0.0, water_per_kj = 0.0
  var heat_left = heat, heat_content = heat_to_boil(alcohol, water), step = 0.0
  var exposure_from = List.filled(volatilities.size + 1, 0.0)
  first_strength = alcohol / (alcohol + water)
  loop {
    mid_alcohol = alcohol_per_kj.mul_add(-0.5 * step, alcohol)
    mid_water = water_per_kj.mul_add(-0.5 * step, water)
    strength = min(mid_alcohol / (mid_alcohol + mid_water), first_strength)
    var volatility: F64 = volatilities[0]
    for j in 0..volatilities.size - 1 {
      rise = volatilities[j + 1] - volatilities[j]
      volatility = progress(still, j, strength).mul_add(rise, volatility)
    }

    exposure_per_kj = 1.0 / heat_to_boil(volatility * mid_alcohol, mid_water)
    alcohol_per_kj = volatility * mid_alcohol * exposure_per_kj
    water_per_kj = mid_water * exposure_per_kj
    alcohol -= step * alcohol_per_kj
    water -= step * water_per_kj
    exposure = step * exposure_per_kj
    exposure_from[0] += exposure
    for j in 0..volatilities.size - 1 {
      exposure_from[j + 1] = progress(still, j, strength).mul_add(exposure, exposure_from[j + 1])
    }

    (full, to_cut) = (full_share * heat_content, min(heat - heat_left, heat_left))
    step = min(heat_left, min(full, scale_at_cut * max(to_cut, full)))
    heat_left -= step
    heat_content -= step
    if step <= 0.0 { break }
  }

  var after: List<F64> = [alcohol, water]
  for c, compound in still.compounds {
    var fall = 0.0
    for j, volatility in compound.volatility {
      fall += volatility * (exposure_from[j] - exposure_from[j + 1])
    }

    after.push(before[2 + c] * (-fall).exp())
  }

  after
}

// Returns one batch, with its own charge as its peak.
fn run_batch(still: Still, cuts: Cuts, returned: [F64], number: Int) -> Recipe {
  var fresh: List<F64> = [still.charge.alcohol_litres(), still.charge.water_litres()]
  for compound in still.compounds { fresh.push(compound.mg_per_litre * still.charge.litres) }
  charge = List.filled_by(fresh.size, s => fresh[s] + returned[s])
  at_first = boil(still, charge, still.heat_in(cuts.first))
  at_second = boil(still, at_first, still.heat_in(cuts.second - cuts.first))
  at_end = boil(still, at_second, still.heat_in(still.run_minutes - cuts.second))
  ledgers = List.filled_by(
    fresh.size,
    s => Ledger.of(fresh[s], returned[s], at_first[s], at_second[s], at_end[s]),
  )

  Recipe {
    cuts,
    batches: number,
    peak_litres: charge[0] + charge[1],
    alcohol: ledgers[0],
    water: ledgers[1],
    compounds: copy ledgers[2..],
  }
}

fn leftovers(batch: Recipe) -> List<F64> {
  liquids: List<F64> = [batch.alcohol.recycled, batch.water.recycled]
  liquids + batch.compounds.map(ledger => ledger.recycled)
}

pub fn settle(still: Still, settling: Settling, cuts: Cuts) -> Recipe {
  var returned = List.filled(2 + still.compounds.size, 0.0), peak_litres = 0.0, batches = 0
  loop {
    batches += 1
    batch = run_batch(still, cuts, returned, batches)
    peak_litres = max(peak_litres, batch.peak_litres)
    if batches == settling.max_batches or batch.is_settled(settling.tolerance) {
      return Recipe { ..batch, peak_litres }
    }

    returned = leftovers(batch)
  }
}

fn minute_after(from: Int, to: Int, moved: Int) -> Int {
  if from < to { min(from + moved, to) } else { max(from - moved, to) }
}

// Returns a changeover's batches, and whether it finished.
pub fn change_over(
  still: Still,
  settling: Settling,
  from: Cuts,
  to: Cuts,
  step: Int,
) -> (List<Recipe>, Bool) {
  var returned = leftovers(settle(still, settling, from)), batches = List<Recipe>()
  for number in 1..=settling.max_batches {
    cuts = cuts_at(
      minute_after(from.first, to.first, number * step),
      minute_after(from.second, to.second, number * step),
    )
    batch = run_batch(still, cuts, returned, number)
    batches.push(batch)
    if cuts == to and batch.is_settled(settling.tolerance) { return (batches, true) }
    returned = leftovers(batch)
  }

  (batches, false)
}
