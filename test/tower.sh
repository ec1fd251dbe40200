#!/bin/sh
# Runs the built program, $PROGRAM, on the office that it was tuned on. The checksum is of what it
# printed before any tuning, when it kept every saving in a table.
set -eu

python3 "$(dirname "$0")/tower.py" office
"$PROGRAM" office --moves 500 > out
[ "$(cksum < out)" = "4244910359 128731" ] || { echo "the plan has changed: $(tail -n 4 out)"; exit 1; }
