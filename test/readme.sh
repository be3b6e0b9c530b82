#!/bin/sh
# Runs the README's first mill through each command that it shows. What's printed has to begin with
# the lines that it gives.
set -eu

readme=$(dirname "$0")/../README.md
mkdir tmp
ln -s "$PROGRAM" tmp/rollers
sed -n '/^cat > /,/^EOF$/p' "$readme" | sh
awk '/^```/ { inside = /console/; count += inside; next } inside { print > ("shown" count) }' "$readme"

for shown in shown1 shown2 shown3; do
  sed -n '1s/^\$ //p' $shown | sh > out
  sed 1d $shown > expected
  head -n "$(wc -l < expected)" out | diff expected -
done
