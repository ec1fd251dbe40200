#!/bin/sh
# Runs the built program, $PROGRAM, on large offices with newcomers and leavers, and checks all that
# it prints.
set -eu

large="$(dirname "$0")/large.py"

python3 "$large" 5000 500 16 250 250
python3 "$large" 2000 0 16 1900  # Everyone is new.
