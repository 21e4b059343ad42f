#!/bin/sh
# Tries the built program, $PROGRAM, in an empty folder.
set -e

printf 'from,to,door,name\n1,1,7,lock\n2,2,7,sensor\n' > wiring.csv
"$PROGRAM" patterns wiring.csv > out
printf '80\n40\n' | diff - out

# Pipes a line of readings to the program, and checks its exit code.
expect_exit() {
  code=0
  echo "$2" | "$PROGRAM" check wiring.csv > out 2>&1 || code=$?
  [ "$code" = "$1" ] || { echo "$2: expected exit code $1, but got $code"; exit 1; }
}

expect_exit 0 'good 80 40'
expect_exit 1 'crossed 40 80'
expect_exit 2 'truncated 80'

# A full disk loses the repair notes, so it mustn't look like an ordinary failed cable.
code=0
echo 'crossed 40 80' | "$PROGRAM" check wiring.csv > /dev/full 2> out || code=$?
[ "$code" = 101 ] || { echo "a full disk: expected exit code 101, but got $code"; exit 1; }
grep -q "couldn't write" out

"$PROGRAM" --help | grep -q usage
