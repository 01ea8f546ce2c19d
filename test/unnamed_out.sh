#!/bin/sh
# Checks that $PROGRAM says what to do about an --out that doesn't end in the folder's own name.
set -eu
. "$(dirname "$0")"/helpers.sh

mkdir work
cd work
top=$PWD
copy_example

# Takes the folder to run in, and --out.
condense_in() {
  (cd "$1" && condense "$2" "$top/sailings.csv" "$top/landings.csv")
}

advice='--out can'\''t end in "." or "..": name the folder from outside it, in the folder above'

# Whatever the folder holds, a path that ends in dots is refused, and one that ends in a name works.
for state in empty full missing; do
  prepare() {
    rm -rf feed
    if [ $state != missing ]; then mkdir feed; fi
    if [ $state = full ]; then condense_in . feed; fi
  }

  prepare
  if [ $state = missing ]; then
    for out in feed/.. feed/../; do
      refused 2 "$advice" condense_in . $out
    done
  else
    for out in . ./ ./. .// ../feed/. "$top/feed/."; do
      refused 2 "$advice" condense_in feed "$out"
    done
  fi

  for out in feed/. ./feed/. feed//. feed/./. "$top/feed/."; do
    refused 2 "$advice" condense_in . "$out"
  done
  for out in feed feed/ ./feed feed/./ "$top/feed"; do
    prepare
    condense_in . "$out"
    [ -f feed/trips.txt ]
  done
done

# Dots within a name are ordinary.
for out in .feed feed. ...; do
  condense_in . $out
  [ -f $out/trips.txt ]
done
