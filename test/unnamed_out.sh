#!/bin/sh
# Checks that $PROGRAM says what to do about an --out that doesn't end in the folder's own name.
set -eu

mkdir work
cd work
top=$PWD
cp "$(dirname "$0")"/../example/*.csv .

# Takes the folder to run in, and --out.
condense() {
  (cd "$1" && "$PROGRAM" condense "$top/sailings.csv" --landings "$top/landings.csv" --out "$2" \
    --operator "Laguna Shuttle" --url https://laguna.example) > ../report 2> ../message
}

advice='--out can'\''t end in "." or "..": name the folder from outside it, in the folder above'

refused() {
  find . -printf '%p %i\n' | sort > ../before
  code=0
  condense "$1" "$2" || code=$?
  find . -printf '%p %i\n' | sort | diff ../before -
  echo "departures: $advice" | diff - ../message
  [ "$code" = 2 ]
}

mkdir feed
refused feed .

# The advice works.
condense . feed
[ -f feed/trips.txt ]
