#!/bin/sh
# Runs the built program, $PROGRAM, on the example.
set -eu
example=$(dirname "$0")/../example

"$PROGRAM" preview "$example/project.json" "$example/survey.json" > report
diff "$example/report.txt" report

"$PROGRAM" init --ledger ledger.json
for _ in 1 2; do
  "$PROGRAM" settle "$example/project.json" "$example/survey.json" --ledger ledger.json > report
  diff "$example/report.txt" report
done
