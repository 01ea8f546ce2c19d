#!/bin/sh
# Checks that $PROGRAM says what to do about an --out that doesn't end in the folder's own name.
set -eu

mkdir work
cd work
top=$PWD
cp "$(dirname "$0")"/../example/*.csv .

# Takes the folder to run in, and --out.
condense() {
  (cd "$1" && "$PROGRAM" condense "$top/sailings.csv" --landings "$top/landings.csv" --out "$2" \
    --operator "Laguna Shuttle" --url https://laguna.example) > ../report 2> ../message
}

advice='--out can'\''t end in "." or "..": name the folder from outside it, in the folder above'

refused() {
  find . -printf '%p %i\n' | sort > ../before
  code=0
  condense "$1" "$2" || code=$?
  find . -printf '%p %i\n' | sort | diff ../before -
  echo "departures: $advice" | diff - ../message
  [ "$code" = 2 ]
}

# Whatever the folder holds, a path that ends in dots is refused, and one that ends in a name works.
for state in empty full missing; do
  prepare() {
    rm -rf feed
    if [ $state != missing ]; then mkdir feed; fi
    if [ $state = full ]; then condense . feed; fi
  }

  prepare
  if [ $state = missing ]; then
    for out in feed/.. feed/../; do refused . $out; done
  else
    for out in . ./ ./. .// ../feed/. "$top/feed/."; do refused feed "$out"; done
  fi

  for out in feed/. ./feed/. feed//. feed/./. "$top/feed/."; do refused . "$out"; done
  for out in feed feed/ ./feed feed/./ "$top/feed"; do
    prepare
    condense . "$out"
    [ -f feed/trips.txt ]
  done
done

# Dots within a name are ordinary.
for out in .feed feed. ...; do
  condense . $out
  [ -f $out/trips.txt ]
done
