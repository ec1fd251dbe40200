#!/bin/sh
# Runs the built program, $PROGRAM, on large offices with closed desks, and checks all that it
# prints.
set -eu

large="$(dirname "$0")/large.py"

python3 "$large" 5000 500 16 0 0 250      # Every open desk is needed.
python3 "$large" 5000 800 16 100 400 600  # Three floors are closed, as people join and leave.
