import ./samples { made_up_recipe }

fn with_limits(limits: List<Limit>) -> Criteria {
  Criteria {
    settling: Settling {},
    limits,
    house_style: [
      Target { measure: :abv, value: 78.0, margin: 2.0 },
      Target { measure: :compound(0), value: 120.0, margin: 10.0 },
    ],
  }
}

test "each measure has its own units" {
  recipe = made_up_recipe(80.0)
  expect Measure.yield.value_in(recipe) == 160.0
  expect Measure.abv.value_in(recipe) == 80.0
  expect Measure.peak_charge.value_in(recipe) == 1500.0
  expect Measure.compound(0).value_in(recipe) == 50.0
}

test "misses of 1 and 7 margins are a distance of 5" {
  expect with_limits([]).distance(made_up_recipe(80.0)) == 5.0
}

test "a limit may be reached but not passed" {
  limit = Limit { measure: :abv, min: 60.0, max: 70.0 }
  criteria = with_limits([Limit { measure: :peak_charge, max: 1500.0 }, limit])
  expect criteria.verdict(made_up_recipe(each(60.0, 70.0))) == :eligible
  expect criteria.verdict(made_up_recipe(each(59.999, 70.001))) == :breaks(limit)
}

test "an unsettled recipe isn't judged by the limits" {
  criteria = with_limits([Limit { measure: :abv, max: 70.0 }])
  expect criteria.verdict(made_up_recipe(each(65.0, 75.0), is_settled: false)) == :unsettled
}
