// Chooses how long the boiler's steps are.
//
// A step's length is the heat that it uses, as a share of the pot's heat content, which is the heat
// that would boil the pot dry. A step reads the tables at just one strength, so it's chosen in
// three stages:
//
// 1. `smooth_share` is short enough for how fast the pot loses alcohol, and for how steep the
//    tables are. With tables as smooth as glen's, that's all.
// 2. If `sharpest_bend` finds a sharper bend than that share allows, `Steps.of` shortens every
//    step, and those next to a cut most of all.
// 3. As the pot boils, `Steps.longest` turns that into the heat for the next step.
//
// Every substance takes the same steps, so a compound that isn't in the charge has no say in them.
import ./pot { F64Row, lanes }
import ./still { Place, Still, heat_to_boil }

// A step boils off at most these shares of the pot's heat content and of its alcohol.
const max_step_of_heat = 0.02
const max_step_of_alcohol = 0.1

// A weak charge loses its alcohol quickly from the start, so the errors of more steps add up. A
// step from the fresh charge boils off at most this share of it.
const max_step_of_fresh_alcohol = 0.05

// The most that a volatility's change during a step, times the step's exposure, may come to.
const max_step_blur = 0.04

// A rise from row to row counts this many times over in alcohol's table, since an error there feeds
// back on the strength.
const alcohol_rise_weight = 8.0

// A bend is measured across this much boiling, as a share of the pot's heat content, or across this
// part of a minute if that's less. A table that jumps in less looks the same to any heart.
const max_stretch = 3e-4
const max_stretch_in_minutes = 0.4

// A bend at a row counts this many times over in alcohol's table, since it shows in every figure.
const alcohol_bend_weight = 3.5

// A step that crosses a bend is off by a share of what it boils, and a short heart has no other
// steps to dilute that. So next to a cut, this is the most for a step's share times the bend.
const max_bend_at_cut = 0.0125

// If the steps at a cut have to be n times shorter, all the others are n to this power times
// shorter. Their errors shift where a cut falls on the tables, which at a bend shows in the heart.
const shortening_power = 0.4

pub data Steps {
  // A full step uses this share of the pot's heat content.
  full_share: F64,

  // A step next to a cut is this fraction of a full one, and further off they grow back in
  // proportion. At 0.1, a step is a tenth as long within one full step of a cut, half as long five
  // full steps away, and full from ten on. At 1, every step is full.
  scale_at_cut: F64,
}

pub fn Steps.of(still: Still) -> Steps {
  smooth = smooth_share(still)
  shorter_at_cut = max(1.0, smooth * sharpest_bend(still) / max_bend_at_cut)
  shorter_everywhere = shorter_at_cut.pow(shortening_power)
  Steps {
    full_share: smooth / shorter_everywhere,
    scale_at_cut: shorter_everywhere / shorter_at_cut,
  }
}

// Returns the most heat that each lane's next step may use, in a boil that has `heat_left` of its
// `heat`. Both ends of a boil count as cuts, even the start and the end of the run.
pub inline fn Steps.longest(self, heat_content: F64Row, heat: F64Row, heat_left: F64Row) -> F64Row {
  var longest = [0.0; lanes]
  for k in 0..lanes { longest[k] = @full_share * heat_content[k] }
  if @scale_at_cut < 1.0 {
    for k in 0..lanes {
      used = heat[k] - heat_left[k]
      to_cut = if used < heat_left[k] { used } else { heat_left[k] }
      scaled = @scale_at_cut * (if to_cut > longest[k] { to_cut } else { longest[k] })
      longest[k] = if scaled < longest[k] { scaled } else { longest[k] }
    }
  }

  longest
}

// Returns roughly how much strength a pot loses in a full step.
pub fn Steps.abv_lost(self, abv: F64, alcohol_volatility: F64) -> F64 {
  weakening_rate(abv, alcohol_volatility) * @full_share
}

// Returns roughly how much strength a pot loses, for each share of its heat content that's used.
fn weakening_rate(abv: F64, alcohol_volatility: F64) -> F64 {
  abv * (1.0 - abv / 100.0) * (alcohol_volatility - 1.0)
}

// Returns a number that `weakening_rate` doesn't pass at this strength and volatility, or at any
// lower ones. So it covers the whole way between two rows.
fn weakening_ceiling(abv: F64, alcohol_volatility: F64) -> F64 { abv * alcohol_volatility }

// Returns the share of a pot's heat content that a step could use if no table bent sharply.
fn smooth_share(still: Still) -> F64 {
  alcohol = still.alcohol_volatility
  most_volatile = alcohol.max() else panic("a table has at least one row")
  var share = min(max_step_of_heat, max_step_of_alcohol / most_volatile)
  share = min(share, max_step_of_fresh_alcohol / fresh_alcohol_loss(still))
  for j in 1..still.pot_abv.size {
    var rise = alcohol_rise_weight * (alcohol[j] - alcohol[j - 1]).abs()
    for compound in still.compounds {
      if not compound.is_present() { continue }
      rise = max(rise, (compound.volatility[j] - compound.volatility[j - 1]).abs())
    }

    if rise == 0.0 { continue }

    // A step sees the part of the rise that it crosses, and at most all of it.
    fastest = weakening_ceiling(still.pot_abv[j], max(alcohol[j], alcohol[j - 1]))
    rise_per_share = rise * fastest / (still.pot_abv[j] - still.pot_abv[j - 1])
    share = min(share, max((max_step_blur / rise_per_share).sqrt(), max_step_blur / rise))
  }

  share
}

// Returns the share of its alcohol that the fresh charge loses, for each share of its heat content.
fn fresh_alcohol_loss(still: Still) -> F64 {
  charge = still.charge
  volatility = still.alcohol_volatility_at(charge.abv)
  weighted = heat_to_boil(volatility * charge.alcohol_litres(), charge.water_litres())
  volatility * charge.heat_to_boil_dry() / weighted
}

// Returns half the most that any table's slope changes, at a row that's no stronger than `top_abv`.
// A slope is in shares of the table's value, for each share of the pot's heat content that's used.
// For glen's tables that's about 1, and for one that drops by a fifth all at once, about 2,000.
//
// The boiler's steps and the curve's cells both take a table to be straight for a short way, so
// their worst errors are at its rows.
pub fn sharpest_bend(still: Still, top_abv: F64 = 100.0) -> F64 {
  minute = still.heat_in(1) / still.charge.heat_to_boil_dry()
  stretch = min(max_stretch, max_stretch_in_minutes * minute)
  var sharpest = 0.0
  for row, abv in still.pot_abv {
    if abv > top_abv { break }
    reach = 0.5 * stretch * weakening_rate(abv, still.alcohol_volatility[row])
    (weaker, stronger) = (still.place_of(abv - reach), still.place_of(abv + reach))
    around = Around { row, last_row: still.pot_abv.size - 1, weaker, stronger }
    sharpest = max(sharpest, alcohol_bend_weight * around.bend(j => still.alcohol_volatility[j]))
    for compound in still.compounds {
      if not compound.is_present() { continue }
      sharpest = max(sharpest, around.bend(j => compound.volatility[j]))
    }
  }

  sharpest / stretch
}

// A row of the tables, and the places just to either side of it.
data Around { row: Int, last_row: Int, weaker: Place, stronger: Place }

// Returns how far from straight the table is. That's a share of its greatest value at this row or
// next to it, since one that runs out to 0 bends no more for that.
inline fn Around.bend(self, table: fn(Int) -> F64) -> F64 {
  greatest = max(table(@row), max(table(max(@row - 1, 0)), table(min(@row + 1, @last_row))))
  if greatest == 0.0 { return 0.0 }
  (@weaker.read(table) + @stronger.read(table) - 2.0 * table(@row)).abs() / greatest
}
