#!/bin/sh
# Runs each command that README.md shows after a $, and checks the output that's shown under it.
set -eu
. "$(dirname "$0")/helpers.sh"

mkdir tmp
ln -s "$PROGRAM" tmp/spirit-cut
cp -R "$project/examples" examples

# Example N goes in the files N.command and N.shown. Blank lines aren't compared.
awk '
  /^    \$ / { on = 1; n++; print substr($0, 7) > (n ".command"); printf "" > (n ".shown"); next }
  /^[^ ]/ { on = 0 }
  on && NF { print substr($0, 5) > (n ".shown") }
' "$project/README.md"

for command in *.command; do
  echo "checking $(cat "$command")"
  sh "$command" > output

  # A line of ... skips to the first line that matches the next one shown.
  awk '
    FILENAME != "output" { shown[++lines] = $0; next }
    !NF { next }
    shown[done + 1] == "..." { if (done + 2 <= lines && $0 == shown[done + 2]) done += 2; next }
    $0 == shown[done + 1] { done++; next }
    { unexpected = 1; exit }
    END { exit unexpected || done + (shown[lines] == "...") < lines }
  ' "${command%.command}.shown" output || fail "README.md doesn't show this: $(cat output)"
done
