#!/bin/sh
# Settles two surveys for a project far larger than a real one: 3,000 batches that each have their
# own parameter, and 100,000 sales over 20 years, whose contracts accept different years.
set -eu

awk 'BEGIN {
  printf "{\"name\": \"Large\", \"currency\": \"EUR\", \"stoves\": {\"life_years\": 8,"
  printf "\"formula\": \"usage * 2.5 * 0.97^age * (1 - 0.1 / efficiency)\", \"batches\": ["
  for (i = 0; i < 3000; i++)
    printf "%s{\"id\": \"%d\", \"installed\": \"%d-%02d-%02d\", \"stoves\": 500, \"parameters\": {\"efficiency\": 0.%d}}",
      i ? "," : "", i, 2000 + i % 30, 1 + i % 12, 1 + i % 28, 3000 + i
  printf "]}, \"future_years\": [2028, 2029], \"issues\": ["
  for (year = 2008; year < 2028; year++)
    printf "%s{\"year\": %d, \"credits\": 600000, \"reserve\": 30000}", (year > 2008) ? "," : "", year
  printf "], \"sales\": ["
  seed = 1
  for (i = 0; i < 100000; i++) {
    printf "%s{\"id\": \"%d\", \"buyer\": \"Buyer %d\", \"year\": %d, \"credits\": %d, \"price\": 7.25, \"accepts\": [",
      i ? "," : "", i, i % 30000, 2008 + i % 20, (i % 2) ? 110 : 30
    for (k = 0; k < 4; k++) {
      seed = (seed * 16807) % 2147483647
      printf "%s%d", k ? "," : "", 2008 + seed % 22
    }
    printf "], \"if_not_replaced\": \"%s\"}", (i % 3) ? "refund" : "wait"
  }
  print "]}"
}' > project.json
echo '{"name": "First", "usage_by_age": [0.7, 0.6, 0.5, 0.4, 0.4, 0.3, 0.2, 0.1]}' > first.json
echo '{"name": "Second", "usage_by_age": [0.6, 0.5, 0.4, 0.4, 0.3, 0.2, 0.1, 0.1]}' > second.json

"$PROGRAM" init --ledger ledger.json
"$PROGRAM" settle project.json first.json --ledger ledger.json --json > report.json
"$PROGRAM" settle project.json second.json --ledger ledger.json > report.txt
test "$(grep -c '^Statement for' report.txt)" = 30000
grep -q '^    replaced' report.txt
grep -q '^    still owed' report.txt

cp ledger.json before.json
"$PROGRAM" settle project.json second.json --ledger ledger.json > again.txt
cmp before.json ledger.json
cmp report.txt again.txt
"$PROGRAM" preview project.json second.json --ledger ledger.json > preview.txt
cmp report.txt preview.txt

# Every sale stops waiting, and swaps its first year for 2027.
sed 's/"wait"/"refund"/g; s/"accepts": \[[0-9]*,/"accepts": [2027,/g' project.json > amended.json
"$PROGRAM" preview amended.json second.json --ledger ledger.json --changes > previewed.txt
"$PROGRAM" settle amended.json second.json --ledger ledger.json > report.txt
test "$(grep -c '^    still owed' report.txt)" = 0
"$PROGRAM" notice 3 --ledger ledger.json > notice.txt
sed 3d previewed.txt | cmp notice.txt -
test "$(grep -c '^    amended  *no longer waits$' notice.txt)" = 33334
grep -q '^    amended  *accepts ' notice.txt
