#!/bin/sh
# Each of 30,000 batches has its own measurement, with all the digits that a spreadsheet exports.
# The exact total then has a denominator of about a million bits. A run takes about a second.
set -eu

echo '{"name": "Survey", "usage_by_age": [0.7, 0.7, 0.7, 0.7, 0.7, 0.7, 0.7]}' > survey.json

# Takes a formula, an awk format that makes a measurement of two numbers, and what 2026 supports.
check() {
  awk -v formula="$1" -v measured="$2" 'BEGIN {
    printf "{\"name\": \"Measured\", \"currency\": \"EUR\", \"sales\": [], \"issues\": ["
    for (year = 2020; year <= 2026; year++)
      printf "%s{\"year\": %d, \"credits\": 1000}", (year > 2020) ? "," : "", year
    printf "], \"stoves\": {\"life_years\": 7, \"formula\": \"%s\", \"batches\": [", formula
    seed = 1
    for (i = 0; i < 30000; i++) {
      printf "%s{\"id\": \"%d\", \"installed\": \"2020-01-01\", \"stoves\": 1, ", i ? "," : "", i
      high = seed = (seed * 16807) % 2147483647
      low = seed = (seed * 16807) % 2147483647
      printf "\"parameters\": {\"measured\": " measured "}}", high % 100000000, low % 100000000
    }
    print "]}}"
  }' > project.json
  timeout 30 "$PROGRAM" preview project.json survey.json --json > report.json
  test "$(grep '"supported"' report.json | tail -n 1 | tr -dc 0-9)" = "$3"
}

check 'usage * 3 * (1 - 0.1 / measured) * 0.97^age' '0.3%08d%08d' 37350

# These are the other ways for a batch to put its own figure in a denominator.
check 'usage * measured^-2' '0.3%08d%08d' 175706
check 'usage * measured' '"1/0.3%08d%08d"' 60534
check 'usage / (1 + measured * age)' '0.3%08d%08d' 6804
