#!/bin/sh
# Runs the built program, $PROGRAM, on the example season. It runs in an empty folder.
set -eu
example=$(dirname "$0")/../example

"$PROGRAM" "$example/spring.book" "$example/rain.csv" > out
diff "$example/spring.out" out

code=0
"$PROGRAM" "$example/spring.book" "$example/rain.csv" > /dev/full 2> err || code=$?
test "$code" = 3
grep -q 'the output is incomplete' err

# A replay of 7,000 years would take about a minute, so the refusal has to come first.
sed 's/to 2026-11-30/to 9026-11-30/' "$example/spring.book" > mistyped.book
code=0
timeout 20 "$PROGRAM" mistyped.book "$example/rain.csv" > out 2> err || code=$?
test "$code" = 1
test ! -s out
echo "herds: $example/rain.csv: no reading from 2026-11-22 to 9026-11-30;" \
  "check the season's dates, or list dry days with 0" | diff - err

"$PROGRAM" --help | grep -q usage
