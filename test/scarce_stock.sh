#!/bin/sh
# 100,000 sales each lose 10 credits, and 20 years have stock for half of them. The last quarter
# accept nothing else, so only the first quarter can have the rest. A run takes a second or two.
set -eu

awk 'BEGIN {
  printf "{\"name\": \"Scarce\", \"currency\": \"EUR\", \"stoves\": {\"life_years\": 30, \"formula\": \"usage\","
  printf "\"batches\": [{\"id\": \"all\", \"installed\": \"2000-01-01\", \"stoves\": 1000000}]},"
  printf "\"future_years\": [2021, 2022], \"issues\": [{\"year\": 2000, \"credits\": 1000000}"
  for (year = 2001; year <= 2020; year++) {
    printf ",{\"year\": %d, \"credits\": 25000, \"reserve\": 5000}", year
    stock = stock (stock ? "," : "") year
  }
  printf "], \"sales\": ["
  for (i = 0; i < 100000; i++)
    printf "%s{\"id\": \"%d\", \"buyer\": \"Buyer %d\", \"year\": 2000, \"credits\": 10, \"price\": 2, \"accepts\": [%s%s]}",
      i ? "," : "", i, i, stock, (i < 75000) ? ",2021,2022" : ""
  print "]}"

  printf "{\"name\": \"Survey\", \"usage_by_age\": [0" > "survey.json"
  for (age = 1; age <= 22; age++) printf ",0.3" > "survey.json"
  print "]}" > "survey.json"
}' > project.json

"$PROGRAM" init --ledger ledger.json
timeout 30 "$PROGRAM" settle project.json survey.json --ledger ledger.json > report.txt
test "$(grep -c '^    refunded' report.txt)" = 0
awk '/^  Sale/ { sale = $2 + 0 } /^    promised/ { print sale, $2 }' report.txt > promised.txt
awk 'BEGIN { for (i = 25000; i < 75000; i++) print i, 10 }' | cmp - promised.txt
