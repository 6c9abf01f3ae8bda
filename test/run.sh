#!/bin/sh
# Tests the output and exit codes of the built program.
set -eu
. "$(dirname "$0")/helpers.sh"

# Runs a command, saves what it prints in the files out and err, and checks its exit code.
expect_exit() {
  expected_code=$1
  shift
  code=0
  "$@" > out 2> err || code=$?
  [ "$code" = "$expected_code" ] \
    || fail "$*: expected exit code $expected_code, but got $code: $(cat err)"
}

expect_text() {
  grep -qF -- "$2" "$1" || fail "expected '$2' in $1, but got: $(cat "$1")"
}

expect_exit 0 "$PROGRAM" "$project/examples/small.json" --top 2
diff "$project/test/expected/small.out" out

expect_exit 0 "$PROGRAM" "$glen"
expect_text out 'Cut at minutes 36 and 155.'
expect_text out 'Pairs of cuts tried: 20,230'

absent='{"name": "absent", "mg_per_litre": 0, "volatility": [1000, 800, 600, 400, 250, 150, 60, 30]}'
edit_study "s/\"compounds\": \[/&$absent,/" < "$glen" > absent.json
expect_exit 0 "$PROGRAM" absent.json
expect_text out 'Cut at minutes 36 and 155.'

expect_exit 2 "$PROGRAM" missing
expect_text err 'no such file or folder'

expect_exit 0 "$PROGRAM" --help
expect_text out usage
