{
  "still": {
    "charge": {"litres": 1000, "abv": 25},
    "heating_kw": 250,
    "run_minutes": 60,
    "pot_abv":            [0,    20,  80],
    "alcohol_volatility": [11.5, 8.2, 1.8],
    "compounds": [
      {"name": "phenols", "mg_per_litre": 10, "volatility": [2, 1, 0.1]}
    ]
  },
  "cuts": {"first": {"from": 2, "to": 4}, "second": {"from": 20, "to": 24}},
  "house_style": {"abv": {"target": 70, "margin": 1}},
  "limits": {"phenols": {"max": 6}}
}
