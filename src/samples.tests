// Stills for the tests to share.
import random
import ./cuts { Cuts }
import ./ledger { Ledger }
import ./model
import ./recipe { Recipe }
import ./still { Charge, Compound, Still }

// A small still with realistic tables, whose hour of heating boils off about half the charge.
pub fn small_still() -> Still {
  Still {
    charge: Charge { litres: 1000.0, abv: 25.0 },
    heating_kw: 250.0,
    run_minutes: 60,
    pot_abv: [0.0, 5.0, 20.0, 40.0, 80.0],
    alcohol_volatility: [11.5, 10.5, 8.2, 5.2, 1.8],
    compounds: [
      Compound { name: "esters", mg_per_litre: 80.0, volatility: [90.0, 80.0, 45.0, 20.0, 4.0] },
      Compound { name: "phenols", mg_per_litre: 10.0, volatility: [2.0, 1.8, 1.0, 0.4, 0.1] },
    ],
  }
}

type Percent = Int where 1 <= it <= 96
type AlcoholStep = Int where 1 <= it <= 50

// The makings of any still with a short run, whose tables needn't be smooth or realistic.
pub data OddStill {
  abv: Percent,
  percent_boiled: Percent,
  rows: [(Percent, AlcoholStep, u8); 3],
  mg_per_litre: u16,
}

pub fn OddStill.still(self) -> Still {
  charge = Charge { litres: 500.0, abv: F64(@abv) }
  heat = charge.heat_to_boil_dry()
  var rows = @rows.sorted_by(row => row.0)
  rows.dedup_by(row => row.0)
  Still {
    charge,
    heating_kw: heat * F64(@percent_boiled) / 100.0 / 360.0,
    run_minutes: 6,
    pot_abv: rows.map(row => F64(row.0)),
    alcohol_volatility: rows.map(row => F64(row.1)),
    compounds: [
      Compound {
        name: "odd",
        mg_per_litre: F64(@mg_per_litre),
        volatility: rows.map(row => F64(row.2)),
      },
    ],
  }
}

// Returns a number whose logarithm is evenly spread.
pub fn any_between(edit rng: random.Rng, low: F64, high: F64) -> F64 {
  low * (high / low).pow(rng.float())
}

// Returns a table that goes from `weak` to `strong`. One in four is bumpy.
fn any_table(edit rng: random.Rng, pot_abv: [F64], weak: F64, strong: F64) -> List<F64> {
  bumps = if rng.below(4) == 0 { any_between(edit rng, 0.01, 0.3) } else { 0.0 }
  pot_abv.map(abv => weak * (strong / weak).pow(abv / 90.0) * (1.0 + bumps * rng.float()))
}

// Returns a still whose tables mostly fall smoothly, though its figures range well beyond a real
// one's.
pub fn working_still(edit rng: random.Rng) -> Still {
  var pot_abv: List<F64> = [if rng.below(4) == 0 { 5.0 * rng.float() } else { 0.0 }]
  rows = rng.between(2, 21)
  for j in 1..rows {
    pot_abv.push(5.0 + 85.0 * (F64(j) - 0.8 * rng.float()) / F64(rows - 1))
  }

  weak_alcohol = any_between(edit rng, 4.0, 25.0)
  alcohol = any_table(edit rng, pot_abv, weak_alcohol, any_between(edit rng, 1.0, 4.0))
  compounds = List.filled_by(rng.below(4), c => {
    weak = any_between(edit rng, 0.2, 200.0)
    volatility = any_table(edit rng, pot_abv, weak, weak * any_between(edit rng, 0.01, 1.5))
    Compound {
      name: "compound {c}",
      mg_per_litre: if rng.below(10) == 0 { 0.0 } else { any_between(edit rng, 0.01, 1000.0) },
      volatility: volatility.map(value => still.Volatility(value)),
    }
  })

  abv = if rng.below(4) == 0 { any_between(edit rng, 1.0, 70.0) } else { 18.0 + 10.0 * rng.float() }
  charge = Charge { litres: any_between(edit rng, 1000.0, 30000.0), abv }
  run_minutes = rng.between(30, 600)
  heat = charge.heat_to_boil_dry()
  Still {
    charge,
    heating_kw: heat * (0.1 + 0.88 * rng.float()) / 60.0 / F64(run_minutes),
    run_minutes,
    pot_abv: pot_abv.map(value => still.PotAbv(value)),
    alcohol_volatility: alcohol.map(value => still.AlcoholVolatility(value)),
    compounds,
  }
}

// Returns a working still with a charge of any strength, and often no compounds to hide it.
pub fn wide_still(edit rng: random.Rng) -> Still {
  base = working_still(edit rng)
  abv = match rng.below(3) {
    0 => return base
    1 => 70.0 + 26.0 * rng.float()
    else => any_between(edit rng, 0.1, 96.0)
  }

  charge = Charge { litres: base.charge.litres, abv }
  heat = charge.heat_to_boil_dry()
  Still {
    ..base,
    charge,
    heating_kw: heat * (0.02 + 0.96 * rng.float()) / 60.0 / F64(base.run_minutes),
    compounds: if rng.below(2) == 0 { [] } else { base.compounds },
  }
}

const glen_abv: [F64] = [0.0, 5.0, 10.0, 20.0, 30.0, 40.0, 60.0, 80.0]
const glen_alcohol: [F64] = [11.5, 10.5, 9.6, 8.2, 6.7, 5.2, 3.2, 1.8]

const glen_compounds: List<(Text, List<F64>)> = [
  ("fusels", [42.0, 33.0, 26.0, 16.0, 9.5, 5.5, 1.9, 0.6]),
  ("furfural", [7.0, 5.8, 4.8, 3.3, 2.3, 1.6, 0.8, 0.4]),
  ("phenols", [2.2, 1.9, 1.6, 1.1, 0.8, 0.5, 0.2, 0.1]),
]

// Returns a still with glen's tables, but its own charge and run. It has none of the compounds that
// a short heart would trap, so most of its recipes settle.
pub fn glen_like_still(edit rng: random.Rng) -> Still {
  charge = Charge { litres: 8000.0, abv: any_between(edit rng, 5.0, 40.0) }
  heat = charge.heat_to_boil_dry()
  run_minutes = rng.between(60, 1440)
  Still {
    charge,
    heating_kw: heat * (0.1 + 0.85 * rng.float()) / 60.0 / F64(run_minutes),
    run_minutes,
    pot_abv: glen_abv.map(abv => still.PotAbv(abv)),
    alcohol_volatility: glen_alcohol.map(value => still.AlcoholVolatility(value)),
    compounds: glen_compounds.map(((name, values)) => Compound {
      name,
      mg_per_litre: 10.0,
      volatility: values.map(value => still.Volatility(value)),
    }),
  }
}

// Returns the still with rows at `abv` and `width` above it, between which alcohol's volatility
// loses a further share `drop`. No other table changes.
pub fn with_step(smooth: Still, abv: F64, width: F64, drop: F64) -> Still {
  below = smooth.pot_abv.filter(row => row < abv - 0.001)
  above = smooth.pot_abv.filter(row => row > abv + width + 0.001)
  pot_abv = below + [still.PotAbv(abv), still.PotAbv(abv + width)] + above
  Still {
    ..smooth,
    alcohol_volatility: pot_abv.map(row => {
      value = model.look_up(smooth, row, j => smooth.alcohol_volatility[j])
      still.AlcoholVolatility(if row > abv { value * (1.0 - drop) } else { value })
    }),
    compounds: smooth.compounds.map(compound => Compound {
      ..compound,
      volatility: pot_abv.map(
        row => still.Volatility(model.look_up(smooth, row, j => compound.volatility[j]))
      ),
    }),
    pot_abv,
  }
}

pub fn cuts_at(first: Int, second: Int) -> Cuts {
  Cuts.of(first, second) else panic("the first cut comes before the second")
}

// A ledger that balances, and has settled unless its leftovers are growing.
fn ledger_of(collected: F64, growth: F64) -> Ledger {
  Ledger {
    fresh: collected + growth + 1.0,
    returned: 9.0,
    collected,
    recycled: 9.0 + growth,
    discarded: 1.0,
  }
}

// A made-up recipe that collects 200 litres of spirit, with 8,000 mg of its one compound.
pub fn made_up_recipe(abv: F64, is_settled: Bool = true, second_cut: Int = 20) -> Recipe {
  Recipe {
    cuts: cuts_at(0, second_cut),
    batches: 9,
    peak_litres: 1500.0,
    alcohol: ledger_of(2.0 * abv, 0.0),
    water: ledger_of(200.0 - 2.0 * abv, 0.0),
    compounds: [ledger_of(8000.0, if is_settled { 0.0 } else { 100.0 })],
  }
}
