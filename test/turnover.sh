#!/bin/sh
# Runs the built program, $PROGRAM, on large offices with newcomers and leavers, and checks all that
# it prints.
set -eu

large="$(dirname "$0")/large.py"

python3 "$large" --desks 5000 --moves 500 --newcomers 250 --leavers 250
python3 "$large" --desks 2000 --moves 0 --newcomers 1900  # Everyone is new.
