#!/bin/sh
# Runs README.md's examples through the built program.
set -e
examples=$(dirname "$0")/../examples

"$PROGRAM" history "$examples/new-year.log" --today 2027-01-01 > out
diff "$examples/new-year.history" out

"$PROGRAM" compare "$examples/new-year.log" --today 2027-01-01 > out
echo 'Ordinary flights: 1 the same, 0 different. Other journeys, not compared: 4.' | diff - out

"$PROGRAM" board "$examples/overdue.log" --today 2027-01-08 --at 2027-01-08T14:30 > out
diff "$examples/overdue.board" out
