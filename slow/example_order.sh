#!/bin/sh
# Ordered at its own weight, the example has to come out about as even as its recommendation,
# and neither may be much less even than the README says.
# This takes a few minutes. Run it as: PROGRAM=tmp/rollers slow/example_order.sh
set -eu

yarn_cv() { awk '/^3 spinner / && NF == 9 { print $7 }'; }

recommended=$("$PROGRAM" example | "$PROGRAM" recommend - | sed '1,/^With the/d' | yarn_cv)
ordered=$("$PROGRAM" example | "$PROGRAM" order - --tex 104 --kg 50 | yarn_cv)
echo "CV $ordered when ordered, and $recommended when recommended"
awk "BEGIN { exit !($ordered <= $recommended * 1.02) }"
awk "BEGIN { exit !($recommended <= 10.5 && $ordered <= 9.5) }"
