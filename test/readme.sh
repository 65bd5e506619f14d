#!/bin/sh
# Runs README.md's commands in order, and looks for the statement that it shows.
set -eu
top=$(cd "$(dirname "$0")/.." && pwd)

mkdir tmp example
ln -s "$PROGRAM" tmp/main
cp "$top/example/project.json" "$top/example/survey.json" example

sed -n 's|^    tmp/main |tmp/main |p' "$top/README.md" > commands
sh -e commands > output
head -n "$(wc -l < "$top/example/report.txt")" output | diff "$top/example/report.txt" -

sed -n '/^    Statement for/,/Refund to date/s/^    //p' "$top/README.md" > shown
sed -n '/^Statement for Birch Bank/,/Refund to date/p' "$top/example/report.txt" | diff shown -
