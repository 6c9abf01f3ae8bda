#!/bin/sh
# Tries every pair of cuts in the example's run, and in a slow day's, and checks each report against
# the CSV. The report boils few of the pairs, and the CSV boils them all.
set -eu
. "$(dirname "$0")/helpers.sh"

# Checks study.json, given its run's minutes and how many pairs that makes.
check() {
  # After a wrong forecast the report would still be right, but only by boiling every pair.
  run_both 2> notes
  diff /dev/null notes

  awk -F, -v minutes="$1" -v pairs="$2" '
    function fail(why) { print why ": " $0 > "/dev/stderr"; failed = 1; exit 1 }
    NR == 1 { next }
    $1 !~ /^[0-9]+$/ || $2 !~ /^[0-9]+$/ || $1 >= $2 || $2 > minutes { fail("bad cuts") }
    { position = $1 * (minutes + 1) + $2 }
    position <= previous { fail("repeated or out of order") }
    { previous = position }
    $4 == "unsettled" && $3 != 200 { fail("gave up early") }
    $4 != "unsettled" && ($4 == "eligible") != ($6 >= 1720 && $8 <= 13000 && $11 <= 3100) {
      fail("misjudged")
    }

    # No settled batch collects more than comes fresh: 1,760 L of alcohol and 560,000 mg of esters.
    $4 != "unsettled" && ($6 > 1760 * 1.0002 || $6 * $10 > 560000 * 1.0002) { fail("made something up") }

    END { if (!failed && NR != pairs + 1) fail("some pairs are missing") }
  ' all.csv

  # The distance is worked out here, from glen's house style.
  rank_csv '(($7 - 69) / 1) ^ 2 + (($12 - 27) / 2) ^ 2 + (($13 - 9) / 0.5) ^ 2'
  expect_ranked_list 40
  expect_csv_tally eligible unsettled 'breaks yield' 'breaks peak_charge' 'breaks fusels'
}

remove_windows < "$glen" > study.json
check 420 88410
grep -qF 'Pairs of cuts tried: 88,410' report

slow_day > study.json
check 1440 1037520
