#!/bin/sh
# Both searches of the built program, on the widest range of gaps, with notches near and far apart.
set -eu

wide_frame() {
  cat << EOF
{"max_breaks_percent": 0, "rope": {"grams_per_m": 0.5, "unevenness_percent": 0, "sample_m": 10},
 "lots": [{"name": "white", "share_percent": 100, "microns": 25, "lengths_mm": [70, 80, 90]}],
 "passes": [{"gap_mm": 1000, "ratio": 4, "ropes": 1, "machine": {"name": "frame", "capacity": 1,
   "min_gap_mm": 20, "max_gap_mm": 1000, "max_ratio": 12, "notch_mm": $1}}]}
EOF
}

# The most even yarn comes from the narrowest notch that breaks nothing.
expect_notch() {
  wide_frame "$1" | "$PROGRAM" recommend - > out
  grep -Eq "^1 frame +(1000 →|keep) $2 " out || { cat out; exit 1; }
  wide_frame "$1" | "$PROGRAM" order - --tex 125 --kg 1 --card > out
  grep -qx "1 frame: gap $2 mm, ropes 1, ratio 4" out || { cat out; exit 1; }
}

expect_notch 35 90
expect_notch 49 118
expect_notch 98 118
expect_notch 980 1000
