#!/bin/sh
# Mills on which the most even yarn is several changes away from where a search starts.
set -eu

# Reads a report, and checks the CV of the yarn that this pass delivers.
expect_cv_at_most() {
  cat > out
  awk -v pass="$1" -v most="$2" '$2 == pass && NF == 9 && $3 ~ /^[0-9]+$/ { cv = $7 }
    END { exit !(cv != "" && cv <= most) }' out || { cat out; exit 1; }
}

"$PROGRAM" recommend - << EOF | expect_cv_at_most frame 4.5
{"max_breaks_percent": 2, "rope": {"grams_per_m": 1, "unevenness_percent": 10},
 "lots": [{"name": "white", "share_percent": 100, "microns": 25, "lengths_mm": [50, 60, 70]}],
 "passes": [{"gap_mm": 300, "ratio": 1.25, "ropes": 1, "machine":
   {"name": "frame", "capacity": 8, "min_gap_mm": 60, "max_gap_mm": 300, "max_ratio": 12}}]}
EOF

# The frame can't draw these fibers without breaking them, but it can combine ropes.
for notch in '"notch_mm": 10,' ''; do
  "$PROGRAM" order - --tex 150 --kg 1 << EOF | expect_cv_at_most spinner 9.5
{"max_breaks_percent": 2, "rope": {"grams_per_m": 0.3, "unevenness_percent": 15, "sample_m": 60},
 "lots": [{"name": "white", "share_percent": 100, "microns": 26, "lengths_mm": [80, 110, 140, 168]}],
 "passes": [
  {"gap_mm": 90, "ratio": 1.5, "ropes": 4, "machine":
   {"name": "frame", "capacity": 4, "min_gap_mm": 90, "max_gap_mm": 90, "max_ratio": 2}},
  {"gap_mm": 285, "ratio": 4.67, "ropes": 1, "machine": {"name": "spinner", "capacity": 2,
   "min_gap_mm": 155, "max_gap_mm": 355, $notch "max_ratio": 12, "hold_mm": 150}}]}
EOF
done

# Prints much the same mill, with fixed gaps, fibers that don't stretch and this many ropes.
brittle_mill() {
  cat << EOF
{"max_breaks_percent": 0, "rope": {"grams_per_m": 0.3, "unevenness_percent": 15, "sample_m": 60},
 "lots": [{"name": "white", "share_percent": 100, "microns": 26, "stretch_percent": 0,
   "lengths_mm": [80, 110, 140, 168]}],
 "passes": [
  {"gap_mm": 90, "ratio": 1.5, "ropes": $1, "machine":
   {"name": "frame", "capacity": $1, "min_gap_mm": 90, "max_gap_mm": 90, "max_ratio": 2}},
  {"gap_mm": 175, "ratio": 4.67, "ropes": 1, "machine": {"name": "spinner", "capacity": 2,
   "min_gap_mm": 175, "max_gap_mm": 175, "max_ratio": 12, "hold_mm": 150}}]}
EOF
}

brittle_mill 4 | "$PROGRAM" order - --tex 150 --kg 25 --card > out
diff - out << EOF
Order: 25 kg of 150 tex
1 frame: gap 90 mm, ropes 3, ratio 1
2 spinner: gap 175 mm, ropes 2, ratio 12
Weigh out 25.1 kg of carded fleece:
white: 25.1 kg
EOF

brittle_mill 2 | "$PROGRAM" order - --tex 200 --kg 4.25 --card --seed 3 > out
diff - out << EOF
Order: 4.25 kg of 200 tex
1 frame: gap 90 mm, ropes 2, ratio 1
2 spinner: gap 175 mm, ropes 2, ratio 6
Weigh out 4.3 kg of carded fleece:
white: 4.3 kg
EOF
