# What the scripts in this folder share. Each of them runs in an empty folder, with the built
# program's path in $PROGRAM. This file has no #! line, so it isn't run as a test.

project=$(dirname "$0")/..
glen=$project/examples/glen.json

fail() {
  echo "$*" >&2
  exit 1
}

## Making a study. These change the one on standard input.

# Takes a sed command, and fails if that finds nothing to change.
edit_study() {
  unedited=$(cat)
  edited=$(printf '%s\n' "$unedited" | sed "$1")
  [ "$edited" != "$unedited" ] || fail "the study isn't changed by: $1"
  printf '%s\n' "$edited"
}

# Every pair of cuts in the run is then tried.
remove_windows() { edit_study '/"cuts": {/,/^  },/d'; }

# Takes the run's minutes, and the kilowatts that give glen's heat in that time.
stretch_run() {
  edit_study "s/\"run_minutes\": 420/\"run_minutes\": $1/" \
    | edit_study "s/\"heating_kw\": 400/\"heating_kw\": $2/"
}

# Takes the changeover's fields.
add_changeover() { edit_study "s/^  \"house_style\"/  \"changeover\": {$1}, &/"; }

# Prints glen with a 24-hour run and no windows, which has 1,037,520 pairs of cuts.
slow_day() { remove_windows < "$glen" | stretch_run 1440 116.7; }

fusels_limit='"limits": {"fusels": {"max": 3100}}'
slow_day_changeover="\"first\": 69, \"second\": 617, \"step\": 12, $fusels_limit"

## Reading a report. These take its file.

# Prints the cuts and the batches of each recipe in the list.
report_list() {
  awk '/^Closest/ { on = 1 } $1 == "target" { exit } on && $1 ~ /^[0-9]+$/ { print $1, $2, $3 }' "$1"
}

# Prints each count in the tally, with the CSV's status for those pairs.
report_tally() {
  sed -n '/^Pairs of cuts tried/,$p' "$1" | tr -d , | sed -e 's/^ *//' \
    -e 's/^Pairs of cuts tried: \(.*\)/\1 tried/' \
    -e 's/settled within every limit/eligible/' \
    -e "s/didn't settle in .*/unsettled/" \
    -e "s/didn't finish the changeover in .*/changeover unfinished/" \
    -e 's/broke the limit on \(.*\) in the changeover/changeover breaks \1/' \
    -e 's/broke the limit on/breaks/'
}

## Checking a report against the CSV. These use the files study.json, report and all.csv.

# Writes a report of the 40 closest recipes, and the CSV.
run_both() {
  "$PROGRAM" study.json --top 40 > report
  "$PROGRAM" study.json --csv > all.csv
}

# Writes the eligible recipes to the file ranked, closest first, as `report_list` would print them.
# It can take an awk expression to rank by, in place of the CSV's own distance.
rank_csv() {
  awk -F, '$4 == "eligible" { printf "%.17f %d %d %d\n", '"${1:-\$5}"', $1, $2, $3 }' all.csv \
    | LC_ALL=C sort -n -k1,1 -k2,2 -k3,3 | cut -d ' ' -f 2- > ranked
  [ "$(wc -l < ranked)" -ge 40 ] || fail "too few recipes are eligible to test the list"
}

# Takes the report's --top. The report has to list that many from the file ranked, and recommend
# the first.
expect_ranked_list() {
  head -n "$1" ranked > closest
  report_list report | diff closest -
  awk '{ print "Cut at minutes " $1 " and " $2 "."; exit }' closest > recommendation
  head -n 1 report | diff recommendation -
}

# Takes each status that the tally should count, in its order.
expect_csv_tally() {
  printf '%s\n' "$@" > statuses
  awk -F, '
    FILENAME == "statuses" { order[++statuses] = $0; next }
    FNR > 1 { tried++; count[$4]++ }
    END {
      printf "%d tried\n", tried
      for (i = 1; i <= statuses; i++) printf "%d %s\n", count[order[i]], order[i]
    }
  ' statuses all.csv > counted
  report_tally report | diff counted -
}
