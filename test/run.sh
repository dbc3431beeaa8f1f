#!/bin/sh
# Tests the output and exit codes of the built program, $PROGRAM. It runs in an empty folder.
set -e
example=$(dirname "$0")/../example

for faults in "" "--loss 0 --repeats 0 --crashes 0" "--seed 7 --loss 90 --repeats 90 --crashes 90"; do
  "$PROGRAM" "$example/story.txt" "$example"/*.csv $faults > out
  diff "$example/report.txt" out
done

code=0
"$PROGRAM" "$example/story.txt" 2> err || code=$?
test "$code" = 1
grep -q "january.csv isn't among the statements" err

# Not every system has a device that's always full.
if [ -c /dev/full ]; then
  code=0
  "$PROGRAM" "$example/story.txt" "$example"/*.csv > /dev/full 2> err || code=$?
  test "$code" = 2
  grep -q "the disk is full" err
fi
