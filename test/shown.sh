#!/bin/sh
# Shows awkward sheets with the built program, $PROGRAM. Each may take about as long as checking the
# sheet, and printing the same from an ordinary one.
set -eu
. "$(dirname "$0")/timing"

sheet() { "$PROGRAM" "$@"; }

# Expects `sheet $1 show $2` to print the file expected. That took $printing ms from the other sheet.
expect_shown() {
  reading=$(cost "$1" check)
  about_as_long $((reading + printing)) "$1" show ${2:-} --format csv
  cmp out expected
}

# The tiles, or the pages of the order, are as large as they can be.
seq 500000 > expected
sheet plain init
sheet plain paste A1 expected
printing=$(cost plain show --format csv)
sheet tiles init --tile-cells 1048576
sheet tiles paste A1 expected
expect_shown tiles

sheet pages init --page-runs 1048576
seq 500000 -1 1 | sheet pages paste A1
sheet pages sort 1: A
expect_shown pages

# A few long values share their tile with a far cell.
bases=$(awk 'BEGIN { for (at = 0; at < 37500; at++) printf "ACGT" }')
for sample in $(seq 500); do echo "s$sample,$bases"; done > genomes.csv
sheet genomes init
sheet genomes paste A1 genomes.csv
printing=$(cost genomes show --format csv)
sheet genomes set C1000000 x
{ sed 's/$/,/' genomes.csv; seq 501 999999 | sed 's/.*/,,/'; echo ,,x; } > expected
expect_shown genomes

# A table's rows print nothing past their last value, so a far column adds only its labels.
sheet far init
sheet far set ZZZ256 x
printing=$(($(cost far show) + 500))
sheet far set ZZZ100000 x
about_as_long $printing far show

# A sort leaves a name with every other row.
seq 4000000 | sed 's/$/,ctrl/' > expected
sheet log init
{ cat expected; seq 4000000 | sed 's/$/,salt/'; } | sheet log paste A1
sheet log name ctrl A1:B4000000
printing=$(cost log show ctrl --format csv)
sheet log sort 1: A
expect_shown log ctrl
