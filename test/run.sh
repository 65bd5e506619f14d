#!/bin/sh
# Runs the built program, $PROGRAM, on the example.
set -eu
example=$(dirname "$0")/../example

"$PROGRAM" preview "$example/project.json" "$example/survey.json" > report
test "$(sed -n 3p report)" = 'PREVIEW: not settled, so figures and serial numbers may change'
sed 3d report | diff "$example/report.txt" -

"$PROGRAM" init --ledger ledger.json
for _ in 1 2; do
  "$PROGRAM" settle "$example/project.json" "$example/survey.json" --ledger ledger.json > report
  diff "$example/report.txt" report
done

# A symbolic link is followed, to count the hard links too.
ln -s ledger.json symbolic.json
ln ledger.json hard.json
for name in ledger.json hard.json symbolic.json; do
  code=0
  "$PROGRAM" settle "$example/project.json" "$example/survey.json" --ledger $name 2> error || code=$?
  test $code = 2
  grep -q 'has 2 hard links' error
done

rm hard.json
"$PROGRAM" settle "$example/project.json" "$example/survey.json" --ledger symbolic.json > report
diff "$example/report.txt" report

# The ledger is saved even if the report can't be written, and settling again prints that report.
"$PROGRAM" init --ledger full.json
code=0
"$PROGRAM" settle "$example/project.json" "$example/survey.json" --ledger full.json > /dev/full 2> error || code=$?
test $code = 3
grep -q 'the output is incomplete' error
"$PROGRAM" history --ledger full.json > history
test "$(awk 'NR > 1 { print $1 }' history)" = 1
"$PROGRAM" settle "$example/project.json" "$example/survey.json" --ledger full.json > report
diff "$example/report.txt" report
"$PROGRAM" history --ledger full.json | diff history -
