#!/bin/sh
# Checks the report against the CSV where alcohol's table has a step, and a limit is very near the
# closest recipe's yield.
set -eu

exit_code=0

# Takes a name for the study, which is on standard input and has a limit on yield and no other.
check() {
  cat > study.json
  "$PROGRAM" study.json --top 40 > report
  "$PROGRAM" study.json --csv > all.csv

  awk -F, '$4 == "eligible" { printf "%.17f %d %d\n", $5, $1, $2 }' all.csv \
    | LC_ALL=C sort -n -k1,1 -k2,2 -k3,3 | cut -d ' ' -f 2- > ranked
  head -n 40 ranked > expected
  awk -F, '{ count[$4]++ }
    END { printf "%d\n%d\n%d\n", count["eligible"], count["unsettled"], count["breaks yield"] }
  ' all.csv >> expected

  awk 'NR >= 6 && NR <= 45 { print $1, $2 }' report > found
  tail -n 3 report | awk '{ gsub(",", ""); print $1 }' >> found
  diff expected found || { echo "$1: the report and the CSV disagree"; exit_code=1; }
}

check 'a step at 41%' <<'END'
{"still": {"charge": {"litres": 8000, "abv": 15}, "heating_kw": 395, "run_minutes": 420,
           "pot_abv":            [0,    6,  14.4, 20,   41,   41.3, 47,   63.3],
           "alcohol_volatility": [11.5, 10, 7.33, 6.68, 4.57, 3.81, 2.99, 2.5],
           "compounds": []},
 "cuts": {"first": {"from": 35, "to": 65}, "second": {"from": 47, "to": 147}},
 "house_style": {"yield": {"target": 210, "margin": 1}},
 "limits": {"yield": {"min": 206}}}
END

check 'a step at 53%' <<'END'
{"still": {"charge": {"litres": 8000, "abv": 23}, "heating_kw": 460, "run_minutes": 420,
           "pot_abv":            [0,    5,    10,  20,  30,  40,  53,  54,  60,  80],
           "alcohol_volatility": [11.5, 10.5, 9.6, 8.2, 6.7, 5.2, 3.9, 3.3, 2.7, 1.5],
           "compounds": []},
 "house_style": {"abv": {"target": 82, "margin": 1}},
 "limits": {"yield": {"min": 676}}}
END

exit "$exit_code"
