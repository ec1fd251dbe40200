#!/bin/sh
# Runs the built program, $PROGRAM, on large offices with closed desks, and checks all that it
# prints.
set -eu

large="$(dirname "$0")/large.py"

# Every open desk is needed.
python3 "$large" --desks 5000 --moves 500 --closed 250

# Three floors are closed, as people join and leave.
python3 "$large" --desks 5000 --moves 800 --newcomers 100 --leavers 400 --closed 600
