#!/bin/sh
# Checks on a real disk that $PROGRAM refuses any --out whose replacement would lose a file.
set -eu

mkdir work
cd work
cp "$(dirname "$0")"/../example/*.csv .
condense() {
  "$PROGRAM" condense "$2" --landings "$3" --out "$1" \
    --operator "Laguna Shuttle" --url https://laguna.example > ../report 2> ../message
}

snapshot() {
  find . -printf '%p %y %i %l\n' | sort
  find . -type f -exec cksum {} + | sort
}

# Takes the exit code, the message, --out, and perhaps the sailings and the landings.
refused() {
  snapshot > ../before
  code=0
  condense "$3" "${4:-sailings.csv}" "${5:-landings.csv}" || code=$?
  snapshot | diff ../before -
  echo "departures: $2" | diff - ../message
  [ "$code" = "$1" ]
}

echo mine > mine
for out in feed hidden linked inputs; do condense $out sailings.csv landings.csv; done

ln -s feed link
for out in link link/; do
  refused 3 "couldn't save the tables in $out: it's a link, and only a folder can be replaced" $out
done
refused 3 "couldn't save the tables in mine: \"mine\": it isn't a folder" mine
refused 2 "--out would replace the input landings.csv" feed/..

not_a_table="which isn't one of the tables, so it wasn't replaced"
echo mine > hidden/.mine
refused 2 "--out holds .mine, $not_a_table" hidden
ln -sf ../mine linked/stops.txt
refused 2 "--out holds stops.txt, $not_a_table" linked

cp landings.csv inputs/stops.txt
refused 2 "--out would replace the input inputs/stops.txt" inputs sailings.csv inputs/stops.txt
cp sailings.csv inputs/trips.txt
ln -s inputs/trips.txt alias.csv
refused 2 "--out would replace the input alias.csv" inputs alias.csv
