#!/bin/sh
# Checks the report against the CSV where alcohol's table has a step, and a limit is very near the
# closest recipe's yield.
set -eu
. "$(dirname "$0")/helpers.sh"

# Takes a name for the study, which is on standard input and has a limit on yield and no other.
check() {
  echo "checking $1"
  cat > study.json
  run_both
  rank_csv
  expect_ranked_list 40
  expect_csv_tally eligible unsettled 'breaks yield'
}

check 'a step at 41%' <<'END'
{"still": {"charge": {"litres": 8000, "abv": 15}, "heating_kw": 395, "run_minutes": 420,
           "pot_abv":            [0,    6,  14.4, 20,   41,   41.3, 47,   63.3],
           "alcohol_volatility": [11.5, 10, 7.33, 6.68, 4.57, 3.81, 2.99, 2.5],
           "compounds": []},
 "cuts": {"first": {"from": 35, "to": 65}, "second": {"from": 47, "to": 147}},
 "house_style": {"yield": {"target": 210, "margin": 1}},
 "limits": {"yield": {"min": 206}}}
END

check 'a step at 53%' <<'END'
{"still": {"charge": {"litres": 8000, "abv": 23}, "heating_kw": 460, "run_minutes": 420,
           "pot_abv":            [0,    5,    10,  20,  30,  40,  53,  54,  60,  80],
           "alcohol_volatility": [11.5, 10.5, 9.6, 8.2, 6.7, 5.2, 3.9, 3.3, 2.7, 1.5],
           "compounds": []},
 "house_style": {"abv": {"target": 82, "margin": 1}},
 "limits": {"yield": {"min": 676}}}
END
