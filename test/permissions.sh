#!/bin/sh
# The planner may run under another account, so $PROGRAM's tables get any new file's permissions.
set -eu
. "$(dirname "$0")"/helpers.sh

cat > landings.csv <<END
landing,name,latitude,longitude,boarding
AIR,Aeroporto,45.5010,12.3383,
MUR,Murano,45.4510,12.3505,
FNO,Fondamente Nove,45.4430,12.3410,
SMA,San Marco,45.4327,12.3388,
END
cat > sailings.csv <<END
date,route,sailing,landing,departure,boarding
2027-01-09,Blu,7,AIR,23:15,
2027-01-09,Blu,7,SMA,23:55,
2027-01-10,Rossa,7,AIR,00:15,
2027-01-10,Rossa,7,SMA,00:55,
END

# Takes the umask, and the modes that the folder and each table should then have.
check() {
  for run in first second; do
    (umask "$1" && condense "feed$1")
    found=$(stat -c %a "feed$1" "feed$1"/* | tr '\n' ' ')
    if [ "$found" != "$2 $3 $3 $3 $3 $3 $3 $3 $3 " ]; then
      echo "after the $run run with umask $1, the folder and its tables have modes $found"
      exit 1
    fi
  done
}

check 022 755 644
check 002 775 664
check 077 700 600
