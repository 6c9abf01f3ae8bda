// The terms in which `settle` makes its claims, and why a batch's ledgers balance.
part of batches

spec fn Leftovers.is_empty(self) -> Bool {
  every k in 0..lanes {
    @liquids.alcohol[k] == 0.0
      and @liquids.water[k] == 0.0
      and every row in @compounds { row[k] == 0.0 }
  }
}

spec fn Batch.is_for(self, still: Still) -> Bool {
  @fresh_compounds.size == still.compounds.size and @returned.compounds.size == still.compounds.size
}

spec fn Batch.fits(self, run: Run) -> Bool {
  @returned.compounds.size == @fresh_compounds.size and run.has_compounds(@fresh_compounds.size)
}

spec fn Batch.is_charge_of(self, run: Run, k: Lane32) -> Bool {
  run.charge.alcohol[k] == @fresh_alcohol + @returned.liquids.alcohol[k]
    and run.charge.water[k] == @fresh_water + @returned.liquids.water[k]
}

// A NaN passes, since it would keep no limit.
spec fn Batch.peak_covers(self, k: Lane32, litres: F64) -> Bool {
  @peak_litres[k].is_nan() or @peak_litres[k] >= litres
}

spec fn Batch.keeps_peaks_of(self, earlier: Batch) -> Bool {
  every k in 0..lanes { @peak_covers(k, earlier.peak_litres[k]) }
}

// In every lane, the leftovers are exactly what this batch's ledgers say is recycled.
spec fn Batch.recycles(self, run: Run, leftovers: Leftovers) -> Bool {
  opaque
  @fits(run) and leftovers.compounds.size == @fresh_compounds.size and every k in 0..lanes {
    identical(leftovers.liquids.alcohol[k], @alcohol(run, k).recycled)
      and identical(leftovers.liquids.water[k], @water(run, k).recycled)
      and every c, row in leftovers.compounds { identical(row[k], @compound(run, c, k).recycled) }
  }
}

spec fn Batch.is_settled_up_to(self, compounds: Int, run: Run, k: Lane32, tolerance: F64) -> Bool {
  @fits(run)
    and compounds <= @fresh_compounds.size
    and @alcohol(run, k).is_settled(tolerance)
    and @water(run, k).is_settled(tolerance)
    and every c in 0..compounds { @compound(run, c, k).is_settled(tolerance) }
}

spec fn Batch.is_settled(self, run: Run, k: Lane32, tolerance: F64) -> Bool {
  @is_settled_up_to(@fresh_compounds.size, run, k, tolerance)
}

// Beyond these amounts, the proof can't follow the rounding.
spec fn balances_if_in_range(ledger: Ledger) -> Bool {
  if 0.0 <= ledger.fresh <= 1e30 and 0.0 <= ledger.returned <= 1e30 { ledger.is_balanced() }
}

spec fn Batch.balances(self, run: Run, k: Lane32) -> Bool {
  opaque
  @fits(run)
    and balances_if_in_range(@alcohol(run, k))
    and balances_if_in_range(@water(run, k))
    and every c in 0..@fresh_compounds.size { balances_if_in_range(@compound(run, c, k)) }
}

proof fn ledgers_balance(batch: Batch, run: Run, boiled: [Run], running: u64) {
  require batch.fits(run)
  require every k in 0..lanes {
    if has_bit(running, k) { batch.is_charge_of(run, k) and run.is_real(boiled, k) }
  }

  claim every k in 0..lanes {
    if has_bit(running, k) { batch.balances(run, k) }
  } by {
    lane_balances(batch, run, k)
  }
}

proof fn lane_balances(batch: Batch, run: Run, k: Lane32) {
  require batch.fits(run), batch.is_charge_of(run, k), run.only_falls(k)
  claim batch.balances(run, k)

  prove every c in 0..batch.fresh_compounds.size {
    balances_if_in_range(batch.compound(run, c, k))
  } by {
    compound_balances(
      batch.fresh_compounds[c],
      batch.returned.compounds[c][k],
      run.kept_by_foreshots[c][k],
      run.kept_by_heart[c][k],
      run.kept_by_feints[c][k],
    )
  }
}

proof fn compound_balances(fresh: F64, returned: F64, foreshots: F64, heart: F64, feints: F64) {
  require 0.0 <= foreshots <= 1.0, 0.0 <= heart <= 1.0, 0.0 <= feints <= 1.0

  spec at_first = (fresh + returned) * foreshots
  spec at_second = at_first * heart
  claim balances_if_in_range(Ledger.of(fresh, returned, at_first, at_second, at_second * feints))

  if 0.0 <= fresh <= 1e30 and 0.0 <= returned <= 1e30 {
    prove 0.0 <= at_first <= fresh + returned
    prove 0.0 <= at_second * feints <= at_second
  }
}

// This lane gets the same fresh charge as the recipe, and what that recycled.
spec fn Batch.comes_after(self, recipe: Recipe, k: Lane32) -> Bool {
  opaque
  identical(@fresh_alcohol, recipe.alcohol.fresh)
    and identical(@fresh_water, recipe.water.fresh)
    and identical(@returned.liquids.alcohol[k], recipe.alcohol.recycled)
    and identical(@returned.liquids.water[k], recipe.water.recycled)
    and @fresh_compounds.size == recipe.compounds.size
    and @returned.compounds.size == recipe.compounds.size
    and every c, ledger in recipe.compounds {
      identical(@fresh_compounds[c], ledger.fresh)
        and identical(@returned.compounds[c][k], ledger.recycled)
    }
}

// The recipe has this lane's ledgers.
spec fn Batch.gives(self, recipe: Recipe, run: Run, k: Lane32) -> Bool {
  opaque
  @fits(run)
    and identical(recipe.alcohol, @alcohol(run, k))
    and identical(recipe.water, @water(run, k))
    and recipe.compounds.size == @fresh_compounds.size
    and every c, ledger in recipe.compounds { identical(ledger, @compound(run, c, k)) }
}

proof fn leftovers_carry_over(
  batch: Batch,
  run: Run,
  recycled: Leftovers,
  made: Recipe,
  k: Lane32,
) {
  claim if batch.gives(made, run, k) and batch.recycles(run, recycled) {
    Batch { ..batch, returned: recycled }.comes_after(made, k)
  }
}
