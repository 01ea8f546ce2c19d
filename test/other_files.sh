#!/bin/sh
# Checks on a real disk that $PROGRAM refuses any --out whose replacement would lose a file.
set -eu
. "$(dirname "$0")"/helpers.sh

mkdir work
cd work
copy_example
echo mine > mine
for out in feed hidden linked inputs; do condense $out; done

ln -s feed link
for out in link link/; do
  refused 3 "couldn't save the tables in $out: it's a link, and only a folder can be replaced" \
    condense $out
done
refused 3 "couldn't save the tables in mine: \"mine\": it isn't a folder" condense mine
refused 2 "--out would replace the input landings.csv" condense feed/..

not_a_table="which isn't one of the tables, so it wasn't replaced"
echo mine > hidden/.mine
refused 2 "--out holds .mine, $not_a_table" condense hidden
ln -sf ../mine linked/stops.txt
refused 2 "--out holds stops.txt, $not_a_table" condense linked

cp landings.csv inputs/stops.txt
refused 2 "--out would replace the input inputs/stops.txt" \
  condense inputs sailings.csv inputs/stops.txt
cp sailings.csv inputs/trips.txt
ln -s inputs/trips.txt alias.csv
refused 2 "--out would replace the input alias.csv" condense inputs alias.csv
