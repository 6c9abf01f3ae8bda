#!/bin/sh
# The CSV boils and prints every pair, so no report should take much longer, however long its list
# and in whatever order its recipes turn up. They're compared by processor time, which doesn't
# depend on what else the machine is doing.
set -eu
. "$(dirname "$0")/helpers.sh"

# Sets `spent` to the whole seconds of processor time that this script's commands have used.
read_clock() {
  times > clock
  spent=$(awk 'NR == 2 { split($1, user, "m"); print int(60 * user[1] + user[2]) }' clock)
}

# Prints glen with a twelve-hour run, no windows and no limits. It takes the one measure to aim at,
# and its target.
aiming_at() {
  remove_windows < "$glen" | stretch_run 720 233 | edit_study '/"house_style"/,$d'
  printf '"house_style": {"%s": {"target": %s, "margin": 1}}}\n' "$1" "$2"
}

set_aldehydes() { edit_study "s/\"mg_per_litre\": 15,/\"mg_per_litre\": $1,/"; }

# Takes a name for the study, which is on standard input.
check() {
  echo "checking $1"
  cat > study.json
  read_clock
  before=$spent
  "$PROGRAM" study.json --csv > all.csv
  read_clock
  allowed=$((4 * (spent - before + 1)))

  rank_csv
  for top in 3000 100000 9223372036854775807; do
    (ulimit -t "$allowed" && exec "$PROGRAM" study.json --top "$top" > report) \
      || fail "listing $top failed, or took more than $allowed s"
    expect_ranked_list "$top"
  done
}

# Later cuts are closer, so most recipes go near the top of the list.
aiming_at phenols 1000 | check 'later cuts first'

# The same, but a trace that's this faint can't be forecast, so every pair is boiled.
aiming_at phenols 1000 | set_aldehydes 1e-40 | check 'no forecast'

# Every recipe ties.
aiming_at aldehydes 1 | set_aldehydes 0 | check 'all tied'
