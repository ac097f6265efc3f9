#!/bin/sh
# Changes a sheet while the output of the built program, $PROGRAM, waits in a real pipe.
set -eu

sheet() { "$PROGRAM" plants "$@"; }

# Runs a command that mustn't be kept waiting.
promptly() {
  timeout 30 "$PROGRAM" plants "$@" || { echo "$*: exit code $?" >&2; return 1; }
}

seq 5000 | sed 's/.*/p&,1.50,2.25,3.75/' > block.csv
sheet init --tile-cells 4
sheet paste A1 block.csv

# A loop over the rows works out a new column.
sheet show --format csv | while IFS=, read -r plant _; do
  promptly set "E${plant#p}" 7.50
done
sed 's/$/,7.50/' block.csv > expected
sheet show --format csv | cmp - expected
