#!/bin/sh
# Pastes blocks of several shapes with the built program, $PROGRAM. Each may take about as long as
# its transpose, with any size of tile, and whether or not the lines have been sorted.
set -eu
. "$(dirname "$0")/timing"

sheet() { "$PROGRAM" "$@"; }

# Tries each shape with tiles of $1 cells, in a folder of its own.
try_shapes() {
  mkdir "$1"
  cd "$1"
  for shape in '3 500000' '32 131072' '600 3000'; do
    echo "$shape, $1" >&2
    make_blocks $shape
    rm -rf tall wide
    sheet tall init --tile-cells "$1"
    sheet wide init --tile-cells "$1"
    compare_pastes

    for folder in tall wide; do
      sheet $folder sort 1: A
      sheet $folder sort A: 1
    done

    compare_pastes
    sheet wide show --format csv | cmp - wide.csv
  done
}

# One after the other, these would take over a minute.
try_shapes 1024 &
usual=$!
try_shapes 1048576 &
largest=$!
code=0
wait $usual || code=$?
wait $largest || code=$?
exit $code
