#!/bin/sh
# Condenses the example twice with $PROGRAM, on a real disk.
set -eu
. "$(dirname "$0")"/helpers.sh

copy_example
condense feed
grep -q '^P1-1,08:00:00,09:30:01,1800,1$' feed/frequencies.txt

# A second run replaces the tables with the same ones, and leaves nothing else behind.
cp -r feed first
condense feed/
diff -r first feed
[ "$(ls -A | tr '\n' ' ')" = "feed first landings.csv sailings.csv " ]
