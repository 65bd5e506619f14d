#!/bin/sh
# Runs the built program, $PROGRAM, on the example.
set -eu
example=$(dirname "$0")/../example

"$PROGRAM" preview "$example/project.json" "$example/survey.json" > report
diff "$example/report.txt" report
