#!/bin/sh
# Pastes blocks of several shapes with the built program, $PROGRAM. Each may take about as long as
# its transpose, with any size of tile, and whether or not the lines have been sorted.
set -eu
. "$(dirname "$0")/timing"

sheet() { "$PROGRAM" "$@"; }

for shape in '3 500000' '32 131072' '600 3000'; do
  make_blocks $shape
  for tile_cells in 1024 1048576; do
    echo "$shape, $tile_cells" >&2
    rm -rf tall wide
    sheet tall init --tile-cells $tile_cells
    sheet wide init --tile-cells $tile_cells
    compare_pastes

    for folder in tall wide; do
      sheet $folder sort 1: A
      sheet $folder sort A: 1
    done

    compare_pastes
    sheet wide show --format csv | cmp - wide.csv
  done
done
