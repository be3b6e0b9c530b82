#!/bin/sh
# The search runs on several cores in the built program, and has to repeat exactly all the same.
set -eu

"$PROGRAM" example | sed 's/"grams_per_m": 2.5/"grams_per_m": 0.3/; s/"sample_m": 20/"sample_m": 10/' > mill.json
"$PROGRAM" recommend mill.json > out
grep -q '^Recommended setting' out
awk '/^Now/ { now = $3 } /^Recommended  / { ok = $3 < now && $6 <= 2 } END { exit !ok }' out
"$PROGRAM" recommend mill.json | diff - out
