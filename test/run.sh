#!/bin/sh
# Runs the built program, $PROGRAM, at every size that it takes. It starts in an empty folder.
set -e

for rooms in 3 4 5 6 7 8 9 10; do
  for pictures in 2 3 4 5 6; do
    code=0
    "$PROGRAM" --rooms $rooms --pictures $pictures --seed 4294967295 > out 2> err || code=$?
    if [ $pictures -lt $rooms ]; then
      test $code = 0
      grep -q "just $rooms rooms" out
    else
      test $code = 2
      grep -q 'fewer pictures than rooms' err
    fi
  done
done
