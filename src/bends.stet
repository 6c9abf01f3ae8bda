// How sharply a still's tables bend.
//
// The boiler's steps and the curve's cells both take a table to be straight for a short way. Their
// worst errors are where it isn't, which is at its rows.
import ./still { Place, Still }

// A bend is measured across this much boiling, as a share of the pot's heat content, or across this
// part of a minute if that's less. A table that jumps in less looks the same to any heart.
const max_stretch = 3e-4
const max_stretch_in_minutes = 0.4

// A bend in alcohol's table counts for more, since it shows in every figure.
const alcohol_weight = 3.5

// Returns half the most that any table's slope changes, at a row that's no stronger than `top_abv`.
// A slope is in shares of the table's value, for each share of the pot's heat content that's used.
// For glen's tables that's about 1, and for one that drops by a fifth all at once, about 2,000.
pub fn sharpest(still: Still, top_abv: F64 = 100.0) -> F64 {
  minute = still.heat_in(1) / still.charge.heat_to_boil_dry()
  stretch = min(max_stretch, max_stretch_in_minutes * minute)
  var sharpest = 0.0
  for row, abv in still.pot_abv {
    if abv > top_abv { break }
    reach = 0.5 * stretch * abv_per_share(abv, still.alcohol_volatility[row])
    (weaker, stronger) = (still.place_of(abv - reach), still.place_of(abv + reach))
    around = Around { row, last_row: still.pot_abv.size - 1, weaker, stronger }
    sharpest = max(sharpest, alcohol_weight * around.bend(j => still.alcohol_volatility[j]))
    for compound in still.compounds {
      if not compound.is_present() { continue }
      sharpest = max(sharpest, around.bend(j => compound.volatility[j]))
    }
  }

  sharpest / stretch
}

// Returns roughly how fast a pot weakens, for each share of its heat content that's used.
pub fn abv_per_share(abv: F64, alcohol_volatility: F64) -> F64 {
  abv * (1.0 - abv / 100.0) * (alcohol_volatility - 1.0)
}

// A row of the tables, and the places just to either side of it.
data Around { row: Int, last_row: Int, weaker: Place, stronger: Place }

// Returns how far from straight the table is. That's a share of its greatest value at this row or
// next to it, since one that runs out to 0 bends no more for that.
inline fn Around.bend(self, table: fn(Int) -> F64) -> F64 {
  greatest = max(table(@row), max(table(max(@row - 1, 0)), table(min(@row + 1, @last_row))))
  if greatest == 0.0 { return 0.0 }
  (@weaker.read(table) + @stronger.read(table) - 2.0 * table(@row)).abs() / greatest
}
