#!/bin/sh
# Runs the built program, $PROGRAM, on the example and on the largest sample that it takes.
set -eu

expect_text() {
  grep -qF -- "$2" "$1" || { echo "expected '$2' in $1, but got: $(cat "$1")"; exit 1; }
}

# Prints the example with another length of sample.
with_sample() { sed "s/\"sample_m\": 20/\"sample_m\": $1/" mill.json; }

expect_balance() {
  tr -d , < "$1" | awk '/^Whole line/ { ok = $3 + $4 == $5 + $6 + $7 + $8 } END { exit !ok }'
}

"$PROGRAM" example > mill.json
"$PROGRAM" simulate mill.json > out
expect_text out 'the worst place'
expect_balance out
"$PROGRAM" simulate mill.json | diff - out

# Output that can't be written isn't passed off as success.
if [ -w /dev/full ]; then
  code=0
  "$PROGRAM" example > /dev/full 2> err || code=$?
  [ "$code" = 3 ]
  expect_text err 'output was lost'
fi

# Just under ten million fibers, and just over.
with_sample 223 | "$PROGRAM" simulate - > out
expect_text out 'Whole line    9,96'
expect_balance out
code=0
with_sample 224 | "$PROGRAM" simulate - 2> err || code=$?
[ "$code" = 2 ]
expect_text err 'over 10,000,000 fibers'
