#!/bin/sh
# Pastes a wide block with the built program, $PROGRAM. It may take about as long as a tall one.
set -eu
. "$(dirname "$0")/timing"

sheet() { "$PROGRAM" "$@"; }

# 64 samples by 300,000 markers, into a new sheet and then over themselves.
block 300000 64 > tall.csv
block 64 300000 > wide.csv
sheet tall init
sheet wide init
for _ in new again; do
  tall=$(cost tall paste A1 tall.csv)
  about_as_long "$tall" wide paste A1 wide.csv
done

sheet wide show --format csv | cmp - wide.csv
