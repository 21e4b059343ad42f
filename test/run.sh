#!/bin/sh
# Tries the built program, $PROGRAM, in an empty folder.
set -e

printf 'from,to,door,name\n1,1,7,lock\n2,2,7,sensor\n' > wiring.csv
"$PROGRAM" patterns wiring.csv > out
printf '80\n40\n' | diff - out

"$PROGRAM" --help | grep -q usage
