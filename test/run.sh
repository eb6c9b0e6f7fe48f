#!/bin/sh
# Runs the built program, $PROGRAM, on the example season. It runs in an empty folder.
set -eu
example=$(dirname "$0")/../example

"$PROGRAM" "$example/spring.book" "$example/rain.csv" > out
diff "$example/spring.out" out

code=0
"$PROGRAM" "$example/spring.book" "$example/rain.csv" > /dev/full 2> err || code=$?
test "$code" = 3
grep -q 'the output is incomplete' err

"$PROGRAM" --help | grep -q usage
