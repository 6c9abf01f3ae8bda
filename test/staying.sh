#!/bin/sh
# Keeps today's cuts in the glen example, and then against every pair of cuts in a slow day's run.
set -eu
. "$(dirname "$0")/helpers.sh"

list_and_tally() { sed -n '/^Closest/,/^$/p; /^Pairs/,$p' "$1"; }

add_changeover '"first": 33, "second": 152, "stay_within": 0.1' < "$glen" \
  | "$PROGRAM" - --top 20230 > kept
grep -qx "Keep today's cuts, at minutes 33 and 152." kept
grep -qx 'Their distance is 0.950, against 0.912 at minutes 36 and 155.' kept

add_changeover '"first": 33, "second": 152' < "$glen" | "$PROGRAM" - --top 20230 > moved
grep -qx 'Cut at minutes 36 and 155.' moved
list_and_tally moved > expected
list_and_tally kept | diff expected -

add_changeover '"first": 33, "second": 151, "stay_within": 1' < "$glen" | "$PROGRAM" - > moved
head -n 2 moved > advice
diff advice - <<'END'
Cut at minutes 36 and 155.
Today's cuts, at minutes 33 and 151, are close enough to keep, but broke the limit on yield.
END

# This is the study whose report changeover.sh checks against its CSV.
slow_day | add_changeover "$slow_day_changeover, \"stay_within\": 12" | "$PROGRAM" - > kept
grep -qx "Keep today's cuts, at minutes 69 and 617." kept
grep -qx 'Their distance is 12.685, against 0.971 at minutes 98 and 503.' kept
report_tally kept > tally
diff - tally <<'END'
1037520 tried
255592 eligible
573596 unsettled
195038 breaks yield
0 breaks peak_charge
0 breaks fusels
6417 changeover unfinished
0 changeover breaks peak_charge
6877 changeover breaks fusels
END
