#!/bin/sh
# Plans orders with the built program, which searches on several cores and saves to a real disk.
set -eu

expect_exit() {
  wanted=$1
  shift
  code=0
  "$PROGRAM" "$@" > refused 2> err || code=$?
  [ "$code" = "$wanted" ] && [ ! -s refused ] || { echo "$*: exit $code: $(cat err)"; exit 1; }
}

"$PROGRAM" example | sed 's/"grams_per_m": 2.5/"grams_per_m": 0.2/; s/"sample_m": 20/"sample_m": 10/' > mill.json
"$PROGRAM" order mill.json --tex 40 --kg 50 --seed 2 --save new.json > out
"$PROGRAM" order mill.json --tex 40 --kg 50 --seed 2 | diff - out
"$PROGRAM" simulate new.json > simulated
sed '1,/^$/d' out | diff - simulated

# Prints a mill with one setting to try. With 513 m, its sample has just under ten million fibers.
one_frame() {
  cat << EOF
{"max_breaks_percent": 2, "rope": {"grams_per_m": 1, "sample_m": $1},
 "lots": [{"name": "white", "share_percent": 100, "microns": 25, "lengths_mm": [70, 80, 90]}],
 "passes": [{"gap_mm": 100, "ratio": 4, "ropes": 1, "machine":
   {"name": "frame", "capacity": 1, "min_gap_mm": 100, "max_gap_mm": 100, "max_ratio": 12}}]}
EOF
}

# A link takes up its name even if it leads nowhere.
one_frame 10 > frame.json
ln -s nowhere link.json
expect_exit 2 order frame.json --tex 100 --kg 1 --save link.json
[ ! -e nowhere ]
expect_exit 3 order frame.json --tex 100 --kg 1 --save missing/new.json

one_frame 513 | "$PROGRAM" order - --tex 100 --kg 100000 --card | grep -qx 'white: 100000.1 kg'
