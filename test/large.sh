#!/bin/sh
# Tries all 88,410 pairs of cuts in the example's run, and checks the report against the CSV.
set -eu

sed '/"cuts": {/,/^  },/d' "$(dirname "$0")/../examples/glen.json" > study.json
"$PROGRAM" study.json > report
"$PROGRAM" study.json --csv > all.csv

awk -F, '
  function fail(why) { print why ": " $0 > "/dev/stderr"; failed = 1; exit 1 }
  NR == 1 { next }
  $1 !~ /^[0-9]+$/ || $2 !~ /^[0-9]+$/ || $1 >= $2 || $2 > 420 { fail("bad cuts") }
  seen[$1, $2]++ { fail("repeated") }
  $4 == "unsettled" && $3 != 200 { fail("gave up early") }
  $4 != "unsettled" && ($4 == "eligible") != ($6 >= 1720 && $8 <= 13000 && $11 <= 3100) {
    fail("misjudged")
  }

  # No settled batch collects more than comes fresh: 1,760 L of alcohol and 560,000 mg of esters.
  $4 != "unsettled" && ($6 > 1760 * 1.0002 || $6 * $10 > 560000 * 1.0002) { fail("made something up") }

  $4 == "eligible" {
    distance = (($7 - 69) / 1) ^ 2 + (($12 - 27) / 2) ^ 2 + (($13 - 9) / 0.5) ^ 2
    if (!eligible++ || distance < least) { least = distance; best = $1 " and " $2 }
  }

  END {
    if (failed) exit 1
    if (NR != 88411) fail("some pairs are missing")
    print "Cut at minutes " best "."
  }
' all.csv > expected

head -n 1 report | diff expected -
grep -qF 'Pairs of cuts tried: 88,410' report
