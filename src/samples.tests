// Stills for the tests to share.
import ./cuts { Cuts }
import ./still { Charge, Compound, Still }

// A small still with realistic tables, whose hour of heating boils off about half the charge.
pub fn small_still() -> Still {
  Still {
    charge: Charge { litres: 1000.0, abv: 25.0 },
    heating_kw: 250.0,
    run_minutes: 60,
    pot_abv: [0.0, 5.0, 20.0, 40.0, 80.0],
    alcohol_volatility: [11.5, 10.5, 8.2, 5.2, 1.8],
    compounds: [
      Compound { name: "esters", mg_per_litre: 80.0, volatility: [90.0, 80.0, 45.0, 20.0, 4.0] },
      Compound { name: "phenols", mg_per_litre: 10.0, volatility: [2.0, 1.8, 1.0, 0.4, 0.1] },
    ],
  }
}

type Percent = Int where 1 <= it <= 96
type AlcoholStep = Int where 1 <= it <= 50

// The makings of any still with a short run, whose tables needn't be smooth or realistic.
pub data OddStill {
  abv: Percent,
  percent_boiled: Percent,
  rows: [(Percent, AlcoholStep, u8); 3],
  mg_per_litre: u16,
}

pub fn OddStill.still(self) -> Still {
  charge = Charge { litres: 500.0, abv: F64(@abv) }
  heat = still.heat_to_boil(charge.alcohol_litres(), charge.water_litres())
  var rows = @rows.sorted_by(row => row.0)
  rows.dedup_by(row => row.0)
  Still {
    charge,
    heating_kw: heat * F64(@percent_boiled) / 100.0 / 360.0,
    run_minutes: 6,
    pot_abv: rows.map(row => F64(row.0)),
    alcohol_volatility: rows.map(row => F64(row.1)),
    compounds: [
      Compound {
        name: "odd",
        mg_per_litre: F64(@mg_per_litre),
        volatility: rows.map(row => F64(row.2)),
      },
    ],
  }
}

pub fn cuts_at(first: Int, second: Int) -> Cuts {
  Cuts.of(first, second) else panic("the first cut comes before the second")
}
