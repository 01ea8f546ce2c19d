# What the shell scripts share. Each starts in an empty folder, with the built program in $PROGRAM.

copy_example() {
  cp "$(dirname "$0")"/../example/*.csv .
}

# Takes --out, and perhaps the sailings and the landings.
condense() {
  "$PROGRAM" condense "${2:-sailings.csv}" --landings "${3:-landings.csv}" --out "$1" \
    --operator "Laguna Shuttle" --url https://laguna.example > /dev/null
}

snapshot() {
  find . -printf '%p %y %i %l\n' | sort
  find . -type f -exec cksum {} + | sort
}

# Takes an exit code, a message, and a command that has to end with those and change nothing in this
# folder. Its own files go in the folder above.
refused() {
  expected_code=$1
  message=$2
  shift 2
  snapshot > ../before
  code=0
  "$@" 2> ../message || code=$?
  snapshot | diff ../before -
  echo "departures: $message" | diff - ../message
  [ "$code" = "$expected_code" ]
}
