#!/bin/sh
# 3,000 batches over ten years, whose wear compounds daily. One stove's savings are then a fraction
# with up to 50,000 bits. A run takes under a second.
set -eu

echo '{"name": "Survey", "usage_by_age": [0.5, 0.5, 0.5, 0.5, 0.5, 0.5, 0.5, 0.5, 0.5, 0.5]}' > survey.json

# Takes a formula, each day's three values of w, and what the years support.
check() {
  awk -v formula="$1" -v values="$2" 'BEGIN {
    split(values, w, " ")
    split("31 28 31 30 31 30 31 31 30 31 30 31", days, " ")
    printf "{\"name\": \"Daily\", \"currency\": \"EUR\", \"sales\": [], \"issues\": ["
    for (year = 2015; year <= 2024; year++)
      printf "%s{\"year\": %d, \"credits\": 1000}", (year > 2015) ? "," : "", year
    printf "], \"stoves\": {\"life_years\": 10, \"formula\": \"%s\", \"parameters\": {\"w\": 2.5}, \"batches\": [", formula
    year = 2015; month = 1; day = 1
    for (i = 0; i < 3000; i++) {
      printf "%s{\"id\": \"%d\", \"installed\": \"%d-%02d-%02d\", \"stoves\": 100", i ? "," : "", i, year, month, day
      if (w[1 + i % 3] != "-") printf ", \"parameters\": {\"w\": " w[1 + i % 3] "}", i
      printf "}"
      if (i % 3 == 2 && ++day > days[month] + (month == 2 && year == 2016)) {
        day = 1
        if (++month > 12) { month = 1; year++ }
      }
    }
    print "]}}"
  }' > project.json
  rm -f ledger.json
  "$PROGRAM" init --ledger ledger.json
  timeout 20 "$PROGRAM" settle project.json survey.json --ledger ledger.json --json > report.json
  test "$(grep '"supported"' report.json | tr -dc '0-9\n' | tr '\n' ' ')" = "$3 "
}

check 'usage * 2.5 * (1 - 0.03/365)^(365*age)' '- - -' \
  '68625 203662 329915 357197 346640 336405 326453 316804 307441 298363'
check 'usage * w * 0.9999^(365*age)' '2 - -' \
  '64050 189683 306336 329920 318095 306704 295700 285101 274882 265039'

# The same goes for two kinds of wear, for batches that wear at several rates, and for batches that
# each have a figure of their own. These totals are from Python's exact fractions.
check 'usage * w * 0.9999^(365*age) * (1 - 0.03/365)^(365*age)' '2 - -' \
  '64050 187861 299220 314533 294295 275379 257644 241067 225557 211058'
check 'usage * 2.5 * (1 - w/36500)^(365*age)' '2 3 -' \
  '68625 203996 331235 360097 351218 342572 334129 325906 317892 310087'
check 'usage * w * (1 - 0.03/365)^(365*age)' '2.%04d 2.%04d 2.%04d' \
  '55901 169917 282142 307476 298388 289578 281011 272705 264645 256831'
check 'usage * w * (0.9999^(365*age) + (1 - 0.03/365)^(365*age)) / 2' '2.%04d 2.%04d 2.%04d' \
  '55901 169741 281438 305910 295912 286253 276894 267852 259109 250662'
