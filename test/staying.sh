#!/bin/sh
# Keeps today's cuts in the glen example, and then against every pair of cuts in a slow day's run.
set -eu

glen=$(dirname "$0")/../examples/glen.json

# Takes the changeover's fields, and adds them to the study on standard input.
add_changeover() { sed "s/^  \"house_style\"/  \"changeover\": {$1}, &/"; }

list_and_tally() { sed -n '/^Closest/,/^$/p; /^Pairs/,$p' "$1"; }

add_changeover '"first": 33, "second": 152, "stay_within": 0.1' < "$glen" \
  | "$PROGRAM" - --top 20230 > kept
grep -qx "Keep today's cuts, at minutes 33 and 152." kept
grep -qx 'Their distance is 0.950, against 0.912 at minutes 36 and 155.' kept

add_changeover '"first": 33, "second": 152' < "$glen" | "$PROGRAM" - --top 20230 > moved
grep -qx 'Cut at minutes 36 and 155.' moved
list_and_tally moved > expected
list_and_tally kept | diff expected -

add_changeover '"first": 33, "second": 151, "stay_within": 1' < "$glen" | "$PROGRAM" - > moved
head -n 2 moved > advice
diff advice - <<'END'
Cut at minutes 36 and 155.
Today's cuts, at minutes 33 and 151, are close enough to keep, but broke the limit on yield.
END

# This is the study whose report changeover.sh checks against its CSV.
fusels='"limits": {"fusels": {"max": 3100}}'
sed -e '/"cuts": {/,/^  },/d' -e 's/"run_minutes": 420/"run_minutes": 1440/' \
  -e 's/"heating_kw": 400/"heating_kw": 116.7/' "$glen" \
  | add_changeover "\"first\": 69, \"second\": 617, \"step\": 12, $fusels, \"stay_within\": 12" \
  | "$PROGRAM" - > kept
grep -qx "Keep today's cuts, at minutes 69 and 617." kept
grep -qx 'Their distance is 12.685, against 0.971 at minutes 98 and 503.' kept
tail -n 9 kept | sed 's/Pairs of cuts tried://; s/,//g' | awk '{ print $1 }' | paste -s -d " " - \
  | grep -qx '1037520 255592 573596 195038 0 0 6417 0 6877'
