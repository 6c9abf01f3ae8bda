// Checks that a run only takes from the pot, which is what makes its ledgers balance. The boiler's
// arithmetic isn't proved to do that, so every run is checked as it's boiled.
part of runs

// Nothing in this lane's pot ever grows, or goes below zero.
pub spec fn Run.only_falls(self, k: Lane32) -> Bool {
  liquids_fall(@charge, @at_first_cut, k)
    and liquids_fall(@at_first_cut, @at_second_cut, k)
    and liquids_fall(@at_second_cut, @at_end, k)
    and are_shares(@kept_by_foreshots, k)
    and are_shares(@kept_by_heart, k)
    and are_shares(@kept_by_feints, k)
}

spec fn liquids_fall(before: Liquids, after: Liquids, k: Lane32) -> Bool {
  0.0 <= after.alcohol[k] <= before.alcohol[k] and 0.0 <= after.water[k] <= before.water[k]
}

spec fn are_shares(rows: [F64Row], k: Lane32) -> Bool {
  every row in rows { 0.0 <= row[k] <= 1.0 }
}

simd fn Run.falling_lanes(self) -> u32 {
  claim every k in 0..lanes { has_bit32(result, k) == @only_falls(k) }

  simd512.enable()
  lanes_up_to(@at_first_cut.alcohol, @charge.alcohol)
    & lanes_up_to(@at_first_cut.water, @charge.water)
    & lanes_up_to(@at_second_cut.alcohol, @at_first_cut.alcohol)
    & lanes_up_to(@at_second_cut.water, @at_first_cut.water)
    & lanes_up_to(@at_end.alcohol, @at_second_cut.alcohol)
    & lanes_up_to(@at_end.water, @at_second_cut.water)
    & lanes_of_shares(@kept_by_foreshots)
    & lanes_of_shares(@kept_by_heart)
    & lanes_of_shares(@kept_by_feints)
}

inline fn lanes_up_to(row: F64Row, most: F64Row) -> u32 {
  claim every k in 0..lanes { has_bit32(result, k) == (0.0 <= row[k] <= most[k]) }

  masks.bitmask_x32(k => (0.0 <= row[k]) & (row[k] <= most[k]))
}

// Making a mask is slow, so the rows are first folded into one, which has 1 for a lane that passes.
inline fn lanes_of_shares(rows: [F64Row]) -> u32 {
  claim every k in 0..lanes { has_bit32(result, k) == are_shares(rows, k) }

  var passes = [1.0; lanes]
  for done, row in rows {
    invariant every k in 0..lanes { (passes[k] > 0.0) == are_shares(rows[..done], k) }

    for k in 0..lanes {
      not_below = if row[k] >= 0.0 { passes[k] } else { 0.0 }
      passes[k] = if row[k] <= 1.0 { not_below } else { 0.0 }
    }
  }

  masks.bitmask_x32(k => passes[k] > 0.0)
}
