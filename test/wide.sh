#!/bin/sh
# Pastes wide blocks with the built program, $PROGRAM. Each may take about as long as a tall one.
set -eu
. "$(dirname "$0")/timing"

sheet() { "$PROGRAM" "$@"; }

# Prints a block of $1 rows and $2 columns.
block() {
  awk -v rows="$1" -v columns="$2" 'BEGIN {
    for (row = 0; row < rows; row++) {
      for (column = 1; column < columns; column++) printf "%d,", (row + column) % 3
      print row % 3
    }
  }'
}

# 64 samples by 300,000 markers, into a new sheet and then over themselves.
block 300000 64 > tall.csv
block 64 300000 > wide.csv
sheet tall init
sheet wide init
for _ in new again; do
  tall=$(cost tall paste A1 tall.csv)
  about_as_long "$tall" wide paste A1 wide.csv
done

sheet wide show --format csv | cmp - wide.csv
