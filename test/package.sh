#!/bin/sh
# Follows README.md's steps for using the library from another project, just as they're written.
set -eu
COOKSTOVE=$(cd "$(dirname "$0")/.." && pwd)

# Prints README.md's nth block of code.
block() {
  awk -v wanted="$1" '/^```/ { fences++; next } fences == 2 * wanted - 1' "$COOKSTOVE/README.md"
}

# The new project mustn't be inside this one.
folder=$(mktemp -d)
trap 'rm -rf "$folder"' EXIT
cd "$folder"

eval "$(block 1)"
block 2 > src/main.stet
eval "$(block 3)" > output
tail -n "$(wc -l < "$COOKSTOVE/example/report.txt")" output | diff "$COOKSTOVE/example/report.txt" -

# The command finds nothing left to settle in the ledger that the library saved.
"$PROGRAM" preview project.json survey.json --ledger ledger.json | diff "$COOKSTOVE/example/report.txt" -

# The library refuses another currency too.
cp ledger.json before.json
sed s/USD/KES/ "$COOKSTOVE/example/project.json" > project.json
if stet run 2> error; then exit 1; fi
grep -q 'USD.*KES' error
cmp before.json ledger.json

# It refuses a ledger with a second hard link, as the command does.
cp "$COOKSTOVE/example/project.json" .
ln ledger.json other.json
if stet run 2> error; then exit 1; fi
grep -q 'hard link' error

# The last example prints what the three commands do.
block 4 > src/main.stet
stet run > output
{
  "$PROGRAM" history --ledger ledger.json
  "$PROGRAM" notice 1 --ledger ledger.json
  "$PROGRAM" statement 1 --ledger ledger.json --buyer "Birch Bank"
} | diff output -
