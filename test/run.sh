#!/bin/sh
# Runs the built program, $PROGRAM, on the example.
set -eu
example=$(dirname "$0")/../example

"$PROGRAM" preview "$example/project.json" "$example/survey.json" > report
test "$(sed -n 3p report)" = 'PREVIEW: not settled, so figures and serial numbers may change'
sed 3d report | diff "$example/report.txt" -

"$PROGRAM" init --ledger ledger.json
for _ in 1 2; do
  "$PROGRAM" settle "$example/project.json" "$example/survey.json" --ledger ledger.json > report
  diff "$example/report.txt" report
done
