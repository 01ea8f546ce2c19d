#!/bin/sh
# Runs the built program, $PROGRAM, on the example. It starts in an empty folder.
set -eu

cp "$(dirname "$0")"/../example/*.csv .
condense() {
  "$PROGRAM" condense "$1" --landings landings.csv --out "$2" \
    --operator "Laguna Shuttle" --url https://laguna.example
}

condense sailings.csv feed > report
grep -q '^P1-1,08:00:00,09:30:01,1800,1$' feed/frequencies.txt

# A second run replaces the tables with the same ones, and leaves nothing else behind.
cp -r feed first
condense sailings.csv feed/ > report
diff -r first feed
[ "$(ls -A | tr '\n' ' ')" = "feed first landings.csv report sailings.csv " ]
