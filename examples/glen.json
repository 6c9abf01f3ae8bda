{
  "still": {
    "charge": {"litres": 8000, "abv": 22},
    "heating_kw": 400,
    "run_minutes": 420,
    "pot_abv":            [0,    5,    10,  20,  30,  40,  60,  80],
    "alcohol_volatility": [11.5, 10.5, 9.6, 8.2, 6.7, 5.2, 3.2, 1.8],
    "compounds": [
      {"name": "aldehydes", "mg_per_litre": 15,  "volatility": [60,  56,  52,  45,  38,  30,  19,  11]},
      {"name": "esters",    "mg_per_litre": 70,  "volatility": [95,  82,  70,  50,  35,  24,  11,  5]},
      {"name": "fusels",    "mg_per_litre": 650, "volatility": [42,  33,  26,  16,  9.5, 5.5, 1.9, 0.6]},
      {"name": "furfural",  "mg_per_litre": 9,   "volatility": [7,   5.8, 4.8, 3.3, 2.3, 1.6, 0.8, 0.4]},
      {"name": "phenols",   "mg_per_litre": 12,  "volatility": [2.2, 1.9, 1.6, 1.1, 0.8, 0.5, 0.2, 0.1]}
    ]
  },
  "cuts": {
    "first": {"from": 5, "to": 90},
    "second": {"from": 60, "to": 300}
  },
  "settling": {"tolerance": 0.0001, "max_batches": 200},
  "house_style": {
    "abv": {"target": 69, "margin": 1},
    "furfural": {"target": 27, "margin": 2},
    "phenols": {"target": 9, "margin": 0.5}
  },
  "limits": {
    "yield": {"min": 1720},
    "peak_charge": {"max": 13000},
    "fusels": {"max": 3100}
  }
}
