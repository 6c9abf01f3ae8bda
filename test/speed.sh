#!/bin/sh
# The CSV boils and prints every pair, so no report should take much longer, however long its list
# and in whatever order its recipes turn up. They're compared by processor time, which doesn't
# depend on what else the machine is doing.
set -eu

# Sets `spent` to the whole seconds of processor time that this script's commands have used.
read_clock() {
  times > clock
  spent=$(awk 'NR == 2 { split($1, user, "m"); print int(60 * user[1] + user[2]) }' clock)
}

# Tries every pair of cuts in a twelve-hour run, with no limits. It takes the measure to aim at, its
# target, and the aldehydes in the charge.
check() {
  cat > study.json <<END
{
$(sed -e '1d' -e '/"cuts"/,$d' -e "s/\"mg_per_litre\": 15,/\"mg_per_litre\": $3,/" \
    -e 's/"run_minutes": 420/"run_minutes": 720/' -e 's/"heating_kw": 400/"heating_kw": 233/' \
    "$(dirname "$0")/../examples/glen.json")
  "house_style": {"$1": {"target": $2, "margin": 1}}
}
END

  read_clock
  before=$spent
  "$PROGRAM" study.json --csv > all.csv
  read_clock
  allowed=$((4 * (spent - before + 1)))

  awk -F, '$4 == "eligible" { printf "%.17f %d %d\n", $5, $1, $2 }' all.csv \
    | LC_ALL=C sort -n -k1,1 -k2,2 -k3,3 | cut -d ' ' -f 2- > ranked
  for top in 3000 100000 9223372036854775807; do
    if (ulimit -t "$allowed" && exec "$PROGRAM" study.json --top "$top" > report); then
      head -n "$top" ranked > closest
      awk '$1 == "target" { exit } NR >= 6 { print $1, $2 }' report | cmp closest -
    else
      echo "$*: listing $top failed, or took more than $allowed s"
      exit_code=1
    fi
  done
}

exit_code=0

# Later cuts are closer, so most recipes go near the top of the list.
check phenols 1000 15

# The same, but a trace that's this faint can't be forecast, so every pair is boiled.
check phenols 1000 1e-40

# Every recipe ties.
check aldehydes 1 0

exit "$exit_code"
