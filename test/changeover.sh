#!/bin/sh
# Changes over from the cuts 20 and 180 in the glen example, and then tries every pair of cuts in a
# slow day's run, and checks that report against the CSV.
set -eu

glen=$(dirname "$0")/../examples/glen.json

# Takes the changeover's fields, and adds them to the study on standard input.
add_changeover() { sed "s/^  \"house_style\"/  \"changeover\": {$1}, &/"; }

# Prints the first batch's yield, and how many batches are over the limit on fusels.
read_batches() {
  awk '$1 == "vatted" { exit } on && $1 == 1 { print $6 } on && $11 > 3100 { over++ }
    $1 == "today" { on = 1 } END { print over + 0 }' report | paste -s -d " " -
}

add_changeover '"first": 20, "second": 180' < "$glen" > study.json
"$PROGRAM" study.json > report
read_batches | grep -qx '1334.2 4'

# It may take two seconds on each of four cores.
fusels='"limits": {"fusels": {"max": 3100}}'
add_changeover "\"first\": 20, \"second\": 180, \"step\": 2, $fusels" < "$glen" > study.json
(ulimit -t 8 && exec "$PROGRAM" study.json > report)
grep -qx 'Cut at minutes 36 and 155.' report
read_batches | grep -qx '1708.6 0'

sed -e '/"cuts": {/,/^  },/d' -e 's/"run_minutes": 420/"run_minutes": 1440/' \
  -e 's/"heating_kw": 400/"heating_kw": 116.7/' "$glen" \
  | add_changeover "\"first\": 69, \"second\": 617, \"step\": 12, $fusels" > study.json
"$PROGRAM" study.json --top 40 > report
"$PROGRAM" study.json --csv > all.csv

awk -F, '
  NR > 1 { count[$4]++ }
  $4 == "eligible" { printf "%.17f %d %d\n", $5, $1, $2 > "eligible" }
  END {
    print NR - 1
    lines = split("eligible,unsettled,breaks yield,breaks peak_charge,breaks fusels," \
      "changeover unfinished,changeover breaks peak_charge,changeover breaks fusels", statuses)
    for (i = 1; i <= lines; i++) print count[statuses[i]] + 0
  }
' all.csv > tally

LC_ALL=C sort -n -k1,1 -k2,2 -k3,3 eligible > ranked
head -n 40 ranked | cut -d ' ' -f 2- > closest
awk 'NR >= 6 && NR <= 45 { print $1, $2 }' report | diff closest -
tail -n 9 report | sed 's/Pairs of cuts tried://; s/,//g' | awk '{ print $1 }' | diff tally -
grep -qF 'Pairs of cuts tried: 1,037,520' report
