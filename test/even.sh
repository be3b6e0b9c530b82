#!/bin/sh
# Mills on which the most even yarn is several changes away from where a search starts.
set -eu

# Reads a report, and checks the CV of the yarn that this pass delivers.
expect_cv_at_most() {
  cat > out
  awk -v pass="$1" -v most="$2" '$2 == pass && NF == 9 && $3 ~ /^[0-9]+$/ { cv = $7 }
    END { exit !(cv != "" && cv <= most) }' out || { cat out; exit 1; }
}

"$PROGRAM" recommend - << EOF | expect_cv_at_most frame 4.5
{"max_breaks_percent": 2, "rope": {"grams_per_m": 1, "unevenness_percent": 10},
 "lots": [{"name": "white", "share_percent": 100, "microns": 25, "lengths_mm": [50, 60, 70]}],
 "passes": [{"gap_mm": 300, "ratio": 1.25, "ropes": 1, "machine":
   {"name": "frame", "capacity": 8, "min_gap_mm": 60, "max_gap_mm": 300, "max_ratio": 12}}]}
EOF
