// What the distiller tells us about the still: its charge, its heating, and how readily each
// substance evaporates.
import json { Json }

// The heat that boils off one litre, in kilojoules.
pub const alcohol_kj_per_litre = 668.0
pub const water_kj_per_litre = 2253.0

// A run may use this share of the heat that would boil the fresh charge dry.
const max_share_boiled = 0.99

// These ranges are far wider than any real still needs. They keep every amount finite, and keep
// some alcohol in every heart, so that there's always something to divide by.
pub type Litres = F64 where 0.1 <= it <= 1e6, "must be 0.1 to 1000000"
pub type ChargeAbv = F64 where 0.1 <= it <= 96.0, "must be 0.1 to 96"
pub type Kilowatts = F64 where 0.01 <= it <= 1e6, "must be 0.01 to 1000000"
pub type Concentration = F64 where 0.0 <= it <= 1e6, "must be 0 to 1000000"
pub type PotAbv = F64 where 0.0 <= it <= 100.0, "must be 0 to 100"
pub type AlcoholVolatility = F64 where 1.0 <= it <= 50.0, "must be 1 to 50"
pub type Volatility = F64 where 0.0 <= it <= 1e4, "must be 0 to 10000"
pub type RunMinutes = Int where 1 <= it <= 1_000_000

// The fresh low wines that go into every batch.
pub data Charge { litres: Litres, abv: ChargeAbv }

pub data Compound { name: Text, mg_per_litre: Concentration, volatility: List<Volatility> }

// A volatility is relative to water's, and each table has one for each strength in `pot_abv`.
pub data Still {
  charge: Charge,
  heating_kw: Kilowatts,
  run_minutes: RunMinutes,
  pot_abv: List<PotAbv>,
  alcohol_volatility: List<AlcoholVolatility>,
  compounds: List<Compound>,
}
  where is_rising(pot_abv),
    "pot_abv must have a strength, and each must be at least 0.001 above the last",
    alcohol_volatility.size == pot_abv.size, "alcohol_volatility needs one value for each pot_abv",
    compounds.all(compound => compound.volatility.size == pot_abv.size),
    "each compound's volatility needs one value for each pot_abv",
    F64(run_minutes) * heating_kw * 60.0 <= max_share_boiled * charge.heat_to_boil_dry(),
    "this much heating for this long would boil the charge dry"

pub Still is Json

fn is_rising(strengths: [PotAbv]) -> Bool {
  for i in 1..strengths.size {
    if strengths[i] - strengths[i - 1] < 0.000_999 { return false }
  }

  not strengths.is_empty()
}

pub fn Compound.is_present(self) -> Bool { @mg_per_litre > 0.0 }

pub fn Charge.alcohol_litres(self) -> F64 { @litres * @abv / 100.0 }
pub fn Charge.water_litres(self) -> F64 { @litres - @alcohol_litres() }

pub fn Charge.heat_to_boil_dry(self) -> F64 { heat_to_boil(@alcohol_litres(), @water_litres()) }

// Returns the kilojoules that would boil off these litres.
pub inline fn heat_to_boil(alcohol: F64, water: F64) -> F64 {
  alcohol * alcohol_kj_per_litre + water * water_kj_per_litre
}

// Returns the kilojoules that the still takes in over this time.
pub fn Still.heat_in(self, minutes: Int) -> F64 { F64(minutes) * @heating_kw * 60.0 }

// A strength that's this far along from one row of the tables to the next.
pub data Place { below: Int, above: Int, along: F64 }

// Beyond the tables, it's at the nearest row.
pub fn Still.place_of(self, abv: F64) -> Place {
  rows = @pot_abv[..]
  above = rows.partition_point(row => row <= abv)
  if above == 0 { return Place { below: 0, above: 0, along: 0.0 } }
  below = above - 1
  if above == rows.size { return Place { below, above: below, along: 0.0 } }
  Place { below, above, along: (abv - rows[below]) / (rows[above] - rows[below]) }
}

pub inline fn Place.read(self, table: fn(Int) -> F64) -> F64 {
  table(@below) + @along * (table(@above) - table(@below))
}

pub fn Still.alcohol_volatility_at(self, abv: F64) -> F64 {
  @place_of(abv).read(row => @alcohol_volatility[row])
}
