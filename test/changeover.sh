#!/bin/sh
# Changes over from the cuts 20 and 180 in the glen example, and then tries every pair of cuts in a
# slow day's run, and checks that report against the CSV.
set -eu
. "$(dirname "$0")/helpers.sh"

# Prints the first batch's yield, and how many batches are over the limit on fusels.
read_batches() {
  awk '$1 == "vatted" { exit } on && $1 == 1 { print $6 } on && $11 > 3100 { over++ }
    $1 == "today" { on = 1 } END { print over + 0 }' report | paste -s -d " " -
}

add_changeover '"first": 20, "second": 180' < "$glen" > study.json
"$PROGRAM" study.json > report
read_batches | grep -qx '1334.2 4'

# It may take two seconds on each of four cores.
add_changeover "\"first\": 20, \"second\": 180, \"step\": 2, $fusels_limit" < "$glen" > study.json
(ulimit -t 8 && exec "$PROGRAM" study.json > report)
grep -qx 'Cut at minutes 36 and 155.' report
read_batches | grep -qx '1708.6 0'

slow_day | add_changeover "$slow_day_changeover" > study.json
run_both
rank_csv
expect_ranked_list 40
expect_csv_tally eligible unsettled 'breaks yield' 'breaks peak_charge' 'breaks fusels' \
  'changeover unfinished' 'changeover breaks peak_charge' 'changeover breaks fusels'
grep -qF 'Pairs of cuts tried: 1,037,520' report
