// Stills for the tests to share.
import ./cuts { Cuts }
import ./ledger { Ledger }
import ./recipe { Recipe }
import ./still { Charge, Compound, Still }

// A small still with realistic tables, whose hour of heating boils off about half the charge.
pub fn small_still() -> Still {
  Still {
    charge: Charge { litres: 1000.0, abv: 25.0 },
    heating_kw: 250.0,
    run_minutes: 60,
    pot_abv: [0.0, 5.0, 20.0, 40.0, 80.0],
    alcohol_volatility: [11.5, 10.5, 8.2, 5.2, 1.8],
    compounds: [
      Compound { name: "esters", mg_per_litre: 80.0, volatility: [90.0, 80.0, 45.0, 20.0, 4.0] },
      Compound { name: "phenols", mg_per_litre: 10.0, volatility: [2.0, 1.8, 1.0, 0.4, 0.1] },
    ],
  }
}

type Percent = Int where 1 <= it <= 96
type AlcoholStep = Int where 1 <= it <= 50

// The makings of any still with a short run, whose tables needn't be smooth or realistic.
pub data OddStill {
  abv: Percent,
  percent_boiled: Percent,
  rows: [(Percent, AlcoholStep, u8); 3],
  mg_per_litre: u16,
}

pub fn OddStill.still(self) -> Still {
  charge = Charge { litres: 500.0, abv: F64(@abv) }
  heat = still.heat_to_boil(charge.alcohol_litres(), charge.water_litres())
  var rows = @rows.sorted_by(row => row.0)
  rows.dedup_by(row => row.0)
  Still {
    charge,
    heating_kw: heat * F64(@percent_boiled) / 100.0 / 360.0,
    run_minutes: 6,
    pot_abv: rows.map(row => F64(row.0)),
    alcohol_volatility: rows.map(row => F64(row.1)),
    compounds: [
      Compound {
        name: "odd",
        mg_per_litre: F64(@mg_per_litre),
        volatility: rows.map(row => F64(row.2)),
      },
    ],
  }
}

pub fn cuts_at(first: Int, second: Int) -> Cuts {
  Cuts.of(first, second) else panic("the first cut comes before the second")
}

// A ledger that balances, and has settled unless its leftovers are growing.
fn ledger_of(collected: F64, growth: F64) -> Ledger {
  Ledger {
    fresh: collected + growth + 1.0,
    returned: 9.0,
    collected,
    recycled: 9.0 + growth,
    discarded: 1.0,
  }
}

// A made-up recipe that collects 200 litres of spirit, with 8,000 mg of its one compound.
pub fn made_up_recipe(abv: F64, is_settled: Bool = true, second_cut: Int = 20) -> Recipe {
  Recipe {
    cuts: cuts_at(0, second_cut),
    batches: 9,
    peak_litres: 1500.0,
    alcohol: ledger_of(2.0 * abv, 0.0),
    water: ledger_of(200.0 - 2.0 * abv, 0.0),
    compounds: [ledger_of(8000.0, if is_settled { 0.0 } else { 100.0 })],
  }
}
