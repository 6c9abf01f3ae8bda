#!/bin/sh
# Tries every pair of cuts in the example's run, and in a slow day's, and checks each report against
# the CSV. The report boils few of the pairs, and the CSV boils them all.
set -eu

# Takes the run's minutes, the kilowatts that give the example's heat in that time, and the pairs.
check() {
  sed -e '/"cuts": {/,/^  },/d' -e "s/\"run_minutes\": 420/\"run_minutes\": $1/" \
    -e "s/\"heating_kw\": 400/\"heating_kw\": $2/" \
    "$(dirname "$0")/../examples/glen.json" > study.json
  "$PROGRAM" study.json --top 40 > report 2> notes

  # After a wrong forecast the report would still be right, but only by boiling every pair.
  diff /dev/null notes
  "$PROGRAM" study.json --csv > all.csv

  awk -F, -v minutes="$1" -v pairs="$3" '
    function fail(why) { print why ": " $0 > "/dev/stderr"; failed = 1; exit 1 }
    NR == 1 { next }
    $1 !~ /^[0-9]+$/ || $2 !~ /^[0-9]+$/ || $1 >= $2 || $2 > minutes { fail("bad cuts") }
    { position = $1 * (minutes + 1) + $2 }
    position <= previous { fail("repeated or out of order") }
    { previous = position; count[$4]++ }
    $4 == "unsettled" && $3 != 200 { fail("gave up early") }
    $4 != "unsettled" && ($4 == "eligible") != ($6 >= 1720 && $8 <= 13000 && $11 <= 3100) {
      fail("misjudged")
    }

    # No settled batch collects more than comes fresh: 1,760 L of alcohol and 560,000 mg of esters.
    $4 != "unsettled" && ($6 > 1760 * 1.0002 || $6 * $10 > 560000 * 1.0002) { fail("made something up") }

    $4 == "eligible" {
      distance = (($7 - 69) / 1) ^ 2 + (($12 - 27) / 2) ^ 2 + (($13 - 9) / 0.5) ^ 2
      printf "%.12f %d %d %d\n", distance, $1, $2, $3 > "eligible"
    }

    END {
      if (failed) exit 1
      if (NR != pairs + 1) fail("some pairs are missing")
      printf "%d\n%d\n%d\n", pairs, count["eligible"], count["unsettled"]
      printf "%d\n%d\n%d\n", count["breaks yield"], count["breaks peak_charge"], count["breaks fusels"]
    }
  ' all.csv > tally

  LC_ALL=C sort -n -k1,1 -k2,2 -k3,3 eligible > ranked
  head -n 40 ranked | cut -d ' ' -f 2- > closest
  awk 'NR == 1 { print "Cut at minutes " $1 " and " $2 "." }' closest > recommendation
  head -n 1 report | diff recommendation -
  awk 'NR >= 6 && NR <= 45 { print $1, $2, $3 }' report | diff closest -
  tail -n 6 report | sed 's/Pairs of cuts tried://; s/,//g' | awk '{ print $1 }' | diff tally -
}

check 420 400 88410
grep -qF 'Pairs of cuts tried: 88,410' report
check 1440 116.7 1037520
