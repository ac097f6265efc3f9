#!/bin/sh
# Pastes a wide block with the built program, $PROGRAM. It may take about as long as a tall one.
set -eu
. "$(dirname "$0")/timing"

sheet() { "$PROGRAM" "$@"; }

# 64 samples by 300,000 markers, into a new sheet and then over themselves.
make_blocks 64 300000
sheet tall init
sheet wide init
compare_pastes
compare_pastes
sheet wide show --format csv | cmp - wide.csv
