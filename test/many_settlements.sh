#!/bin/sh
# Reads a ledger of 100,000 sales and 200 settlements, with 4 million entries. Each command takes
# about a second. To settle so often would take minutes, so the first 199 are written here: the
# first enters the sales, and each of the others voids and refunds a credit of 10,000 of them.
set -eu

awk 'BEGIN {
  printf "{\"journal\": [{\"settlement\": [\"Many\", \"Survey 1\"]}, {\"currency\": \"EUR\"},"
  issue = "{\"year\": 2020, \"credits\": 10000000}"
  printf "{\"issue\": %s}", issue
  printf "{\"name\": \"Many\", \"currency\": \"EUR\", \"stoves\": {\"life_years\": 1, \"formula\": \"usage\"," > "project.json"
  printf "\"batches\": [{\"id\": \"all\", \"installed\": \"2020-01-01\", \"stoves\": 10000000}]}," > "project.json"
  printf "\"issues\": [%s], \"sales\": [", issue > "project.json"
  for (i = 0; i < 100000; i++) {
    sale = sprintf("{\"id\": \"%d\", \"buyer\": \"Buyer %d\", \"year\": 2020, \"credits\": 100, \"price\": 2, \"accepts\": []}", i, i % 30000)
    printf ",{\"sell\": %s}", sale
    printf "%s%s", i ? "," : "", sale > "project.json"
  }
  for (number = 2; number < 200; number++) {
    printf ",{\"settlement\": [\"Many\", \"Survey %d\"]}", number
    for (i = number % 10; i < 100000; i += 10) printf ",{\"void\":[%d,1]},{\"refund\":[%d,1]}", i, i
  }
  print "]}"
  print "]}" > "project.json"
}' > ledger.json
echo '{"name": "Last", "usage_by_age": [0.7]}' > survey.json

run() { timeout 30 "$PROGRAM" "$@" --ledger ledger.json; }

run preview project.json survey.json --changes > previewed.txt
run settle project.json survey.json > report.txt

run history > history.txt
test "$(grep -c ' 20,000.00 EUR$' history.txt)" = 198
tail -n 1 history.txt | grep -q '^ *200  Last  *0  1,020,000  *0  2,040,000.00 EUR$'

run notice 200 > notice.txt
sed 3d previewed.txt | cmp notice.txt -
test "$(grep -c '^  Sale' notice.txt)" = 100000
run notice 199 --json > notice.json
test "$(grep -c '"refunded": 1,' notice.json)" = 10000

# This buyer has four sales, and each lost a credit in settlements 7, 17 and so on.
run statement 199 --buyer 'Buyer 7' > statement.txt
test "$(tail -n 1 statement.txt)" = '  Refund to date: 160.00 EUR'
