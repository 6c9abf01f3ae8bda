#!/bin/sh
# The CSV boils and prints every pair, so a report should never take much longer. They're compared
# by processor time, which doesn't depend on what else the machine is doing.
set -eu

# Sets `spent` to the whole seconds of processor time that this script's commands have used.
read_clock() {
  times > clock
  spent=$(awk 'NR == 2 { split($1, user, "m"); print int(60 * user[1] + user[2]) }' clock)
}

# Every pair of cuts in a twelve-hour run, with no limits.
sed -e '/"cuts": {/,/^  },/d' -e '/"limits": {/,/^  }/c\
  "limits": {}' -e 's/"run_minutes": 420/"run_minutes": 720/' \
  -e 's/"heating_kw": 400/"heating_kw": 233/' "$(dirname "$0")/../examples/glen.json" > study.json

read_clock
before=$spent
"$PROGRAM" study.json --csv > all.csv
read_clock
allowed=$((4 * (spent - before + 1)))

(ulimit -t "$allowed" && exec "$PROGRAM" study.json --top 1000000 > report) || {
  echo "the report failed, or took more than $allowed s"
  exit 1
}
