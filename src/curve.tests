import ./model
import ./samples { small_still }

fn read(graph: Graph, x: F64) -> F64 { F64(read_graph(graph, [F32(x); lanes]).value[0]) }

test "moving along the curve from the fresh charge agrees with the model" {
  still = small_still()
  minutes = each(0, 1, 17, 60)
  curve = Curve.of(still) else panic("the tables are regular")
  along = (curve.fresh_alcohol - curve.weakest) / (curve.strongest - curve.weakest)
  start = read(curve.position, along * F64(cells))
  heat_left = 1.0 - curve.run_heat * F64(minutes) / 60.0
  end = start - heat_left.ln() * curve.cells_per_log

  fresh = model.fresh_amounts(still)
  left = model.boil(still, fresh, minutes, 6)
  alcohol_kept = heat_left * read(curve.share, end) / curve.fresh_alcohol
  expect alcohol_kept.is_near(left[0] / fresh[0], 5e-4)
  for c, falls in curve.falls {
    kept = (read(falls, start) - read(falls, end)).exp()
    expect kept.is_near(left[2 + c] / fresh[2 + c], 5e-4)
  }
}

fn has_curve(pot_abv: List<F64>, volatilities: List<F64>) -> Bool {
  still = Still {
    ..small_still(),
    pot_abv: pot_abv.map(abv => still.PotAbv(abv)),
    alcohol_volatility: volatilities.map(volatility => still.AlcoholVolatility(volatility)),
    compounds: [],
  }

  Curve.of(still) is not none
}

test "there's no curve through an azeotrope or a narrow spike" {
  expect not has_curve([0.0], [1.0])
  expect not has_curve([0.0, 10.0], [1.0, 9.0])
  expect not has_curve([0.0, 20.0, 20.01], [9.0, 9.0, 9.001])
}

test "there's no curve through a sharp step, even if it's wider than the boiler's steps" {
  expect not has_curve([0.0, 30.0, 30.4, 80.0], [11.0, 7.0, 3.5, 2.0])
  expect has_curve([0.0, 30.0, 35.0, 80.0], [11.0, 7.0, 3.5, 2.0])
}

test "a table may do anything at strengths that no charge reaches" {
  expect has_curve([30.0], [8.0])
  expect has_curve([0.0, 60.0, 90.0, 90.01], [11.0, 3.5, 1.0, 40.0])
}

test "there's a curve even where a stronger pot has a weaker vapor" {
  expect has_curve([0.0, 20.0, 30.0], [11.0, 9.0, 2.0])
}

test "there's no curve if the charges would range from very weak to strong" {
  weak = still.Charge { litres: 1000.0, abv: 0.6 }
  expect Curve.of(Still {
    ..small_still(),
    charge: weak,
    heating_kw: 600.0,
    alcohol_volatility: [30.0, 28.0, 22.0, 16.0, 6.0],
  }) is none
}

test "there's no curve if it would be too long for its rounding" {
  long_run = Still {
    ..small_still(),
    charge: still.Charge { litres: 1000.0, abv: 80.0 },
    heating_kw: 265.0,
    pot_abv: [0.0, 50.0],
    alcohol_volatility: [1.1, 1.1],
    compounds: [],
  }

  expect Curve.of(long_run) is none
  expect Curve.of(Still { ..long_run, alcohol_volatility: [1.5, 1.5] }) is not none
}
