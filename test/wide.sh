#!/bin/sh
# Pastes wide blocks with the built program, $PROGRAM. Each may take about as long as a tall one.
set -eu
. "$(dirname "$0")/timing"

sheet() { "$PROGRAM" "$@"; }

# Prints a block of $1 rows and $2 columns. Sorting by its first row or column shuffles it.
block() {
  awk -v rows="$1" -v columns="$2" 'BEGIN {
    for (row = 0; row < rows; row++) {
      for (column = 0; column < columns; column++) {
        value = row && column ? (row + column) % 3 : (row + column) * 618033 % 1000000
        printf "%d%s", value, column + 1 < columns ? "," : "\n"
      }
    }
  }'
}

# 64 samples by 300,000 markers, into a new sheet and then over themselves.
block 300000 64 > tall.csv
block 64 300000 > wide.csv
sheet tall init
sheet wide init
for _ in new again; do
  tall=$(cost tall paste A1 tall.csv)
  about_as_long "$tall" wide paste A1 wide.csv
done

sheet wide show --format csv | cmp - wide.csv

# The same goes for any shape and any size of tile, and whether or not the lines have been sorted.
for shape in '3 1000000' '32 131072' '600 7000'; do
  block "${shape#* }" "${shape% *}" > tall.csv
  block "${shape% *}" "${shape#* }" > wide.csv
  for tile_cells in 1024 1048576; do
    echo "$shape, $tile_cells" >&2
    rm -r tall wide
    sheet tall init --tile-cells $tile_cells
    sheet wide init --tile-cells $tile_cells
    tall=$(cost tall paste A1 tall.csv)
    about_as_long "$tall" wide paste A1 wide.csv

    for folder in tall wide; do
      sheet $folder sort 1: A
      sheet $folder sort A: 1
    done

    tall=$(cost tall paste A1 tall.csv)
    about_as_long "$tall" wide paste A1 wide.csv
    sheet wide show --format csv | cmp - wide.csv
  done
done
