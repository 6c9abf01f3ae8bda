import ./model
import ./samples { OddStill, small_still }
import ./still { Compound }

// Boils a fresh charge in every lane, and returns what's left in each, in the model's order.
fn boil_for(still: Still, minutes: fn(Int) -> Int) -> List<List<F64>> {
  fresh = model.fresh_amounts(still)
  before = Liquids { alcohol: [fresh[0]; lanes], water: [fresh[1]; lanes] }
  var after = Liquids {}, kept = List.filled(still.compounds.size, [0.0; lanes])
  var heat = [0.0; lanes], boiler = Boiler.new(still)
  for k in 0..lanes { heat[k] = still.heat_in(minutes(k)) }
  boiler.boil(before, heat, edit after, edit kept)
  List.filled_by(lanes, k => {
    var left: List<F64> = [after.alcohol[k], after.water[k]]
    for c, shares in kept { left.push(fresh[2 + c] * shares[k]) }
    left
  })
}

test "constant volatilities follow Rayleigh's equation" {
  still = Still {
    ..small_still(),
    pot_abv: [30.0],
    alcohol_volatility: [8.0],
    compounds: [
      Compound { name: "light", mg_per_litre: 1.0, volatility: [20.0] },
      Compound { name: "fixed", mg_per_litre: 1.0, volatility: [0.0] },
    ],
  }

  for left in boil_for(still, k => 2 * k) {
    water_share = left[1] / 750.0
    expect (left[0] / 250.0).is_near(water_share.pow(8.0), 5e-4)
    expect (left[2] / 1000.0).is_near(water_share.pow(20.0), 5e-4)
    expect left[3] == 1000.0
  }
}

test "every lane agrees with the model" {
  still = small_still()
  fresh = model.fresh_amounts(still)
  for k, left in boil_for(still, k => 2 * k) {
    for i, expected in model.boil(still, fresh, 2 * k, 6) {
      expect (left[i] / fresh[i]).is_near(expected / fresh[i], 5e-4)
    }
  }
}

fn expect_near_the_model(odd: OddStill) {
  still = odd.still()
  fresh = model.fresh_amounts(still)
  left = boil_for(still, _ => 2)[0]

  // A charge that's exactly on an azeotrope may stay there, as it would with no rounding. The model
  // can't, so Rayleigh's equation gives the answer.
  if still.pot_abv.find_where(abv => abv == still.charge.abv) is some(row)
      and still.alcohol_volatility[row] == 1.0
      and (left[0] / fresh[0]).is_near(left[1] / fresh[1], 1e-12) {
    share = 1.0 - F64(odd.percent_boiled) / 300.0
    expect left[1].is_near(share * fresh[1], 1e-9)
    expect left[2].is_near(
      share.pow(still.compounds[0].volatility[row]) * fresh[2],
      0.01 * fresh[2],
    )
    return
  }

  // If it doesn't stay, rounding decides when it leaves. So the model boils a charge on either side
  // of this one. Away from an azeotrope, its two answers are the same.
  weaker = model.boil(still, [fresh[0] * (1.0 - 1e-12), fresh[1], fresh[2]], 2, 400)
  stronger = model.boil(still, [fresh[0] * (1.0 + 1e-12), fresh[1], fresh[2]], 2, 400)
  for i, amount in left {
    expect amount >= min(weaker[i], stronger[i]) - 0.01 * fresh[i]
    expect amount <= max(weaker[i], stronger[i]) + 0.01 * fresh[i]
  }
}

test "a boil with odd tables agrees with the model" (odd: OddStill) { expect_near_the_model(odd) }

test "a step doesn't leap over a steep part of a table" {
  expect_near_the_model(OddStill {
    abv: 2,
    percent_boiled: 2,
    rows: [(2, 19, 0), (2, 1, 0), (1, 1, 204)],
    mg_per_litre: 1,
  })
}

test "a steep alcohol table is followed closely" {
  expect_near_the_model(OddStill {
    abv: 6,
    percent_boiled: 5,
    rows: [(5, 50, 0), (1, 1, 0), (6, 2, 0)],
    mg_per_litre: 0,
  })
}

test "a charge on an unstable azeotrope boils as one just beside it would" {
  expect_near_the_model(OddStill {
    abv: 2,
    percent_boiled: 95,
    rows: [(2, 1, 0), (2, 1, 0), (1, 45, 0)],
    mg_per_litre: 0,
  })
}

test "a charge that stays on an azeotrope follows Rayleigh's equation" {
  expect_near_the_model(OddStill {
    abv: 95,
    percent_boiled: 68,
    rows: [(94, 47, 0), (96, 49, 0), (95, 1, 0)],
    mg_per_litre: 0,
  })
}

test "boiling uses exactly its heat, and every amount only falls" (odd: OddStill) {
  still = odd.still()
  fresh = model.fresh_amounts(still)
  for k, left in boil_for(still, k => k % 7) {
    used = 668.0 * (fresh[0] - left[0]) + 2253.0 * (fresh[1] - left[1])
    expect used.is_near(still.heating_kw * 60.0 * F64(k % 7), 1e-6)
    expect left[0] > 0.0 and left[1] > 0.0
    for i, amount in left { expect 0.0 <= amount <= fresh[i] }
  }
}

test "a lane isn't affected by its neighbors" {
  alone = boil_for(small_still(), _ => 7)[0]
  expect boil_for(small_still(), k => if k == 5 { 7 } else { 2 * k })[5] == alone
}
