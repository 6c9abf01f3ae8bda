{
  "still": {
    "charge": {"litres": 1000, "abv": 25},
    "heating_kw": 250,
    "run_minutes": 60,
    "pot_abv":            [0,    20,  80],
    "alcohol_volatility": [11.5, 8.2, 1.8],
    "compounds": [
      {"name": "fusels",  "mg_per_litre": 650, "volatility": [42, 16, 0.6]},
      {"name": "phenols", "mg_per_litre": 10,  "volatility": [2,  1,  0.1]}
    ]
  },
  "cuts": {"first": {"from": 3, "to": 5}, "second": {"from": 26, "to": 29}},
  "settling": {"tolerance": 0.01},
  "house_style": {"abv": {"target": 72, "margin": 1}, "phenols": {"target": 5.2, "margin": 0.5}},
  "limits": {"phenols": {"max": 6.5}, "yield": {"max": 225.5}},
  "changeover": {"first": 4, "second": 27, "stay_within": 0.1}
}
