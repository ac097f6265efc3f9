#!/bin/sh
# Sorts a million shuffled rows of ten columns with the built program, $PROGRAM, and then runs the
# other commands on them. None may take minutes.
set -eu

sheet() { timeout 120 "$PROGRAM" sorted "$@"; }

# Prints the plants numbered 0 to 999,999, in steps of $1, which has no factor of 2 or 5.
plants() {
  awk -v step="$1" 'BEGIN {
    for (row = 0; row < 1000000; row++) {
      n = row * step % 1000000
      print "p" n ",g" n % 2 "," n ".5,4.25,5.25,6.25,7.25,8.25,9.25," n % 997
    }
  }'
}

plants 618033 > shuffled.csv
plants 1 > ordered.csv
sheet init
sheet paste A1 shuffled.csv
sheet name half A1:J500000
for tray in $(seq 100 399); do sheet name tray$tray A$tray; done
sheet set C1000000000 ' '
sheet tiles > tiles.before

sheet sort 1: A C:desc
sheet tiles | cmp - tiles.before
test "$(sheet show 999981:1000000 --format csv)" = "$(tail -n 20 ordered.csv)"
test "$(sheet show C1000000000 --format csv)" = ' '
sheet delete 1000001:1000000000
sheet set Z1000000000 ''
sheet trim

sheet show --format csv | cmp - ordered.csv
sheet check | grep -q '^ok: 1,000,000 rows, 10 columns, 10,000,000 values'
test "$(sheet names | tail -n 1)" = "tray399  A$((398 * 618033 % 1000000 + 1))"

# This range is now in hundreds of thousands of pieces.
sheet sort half C:desc
last=$(head -n 500000 shuffled.csv | cut -c 2- | sort -t , -k 1,1n | tail -n 1)
test "$(sheet show 1 --format csv)" = "p$last"
sheet clear half
sheet check | grep -q ' 5,000,000 values'

sheet paste A1 ordered.csv
test "$(sheet show 999981:1000000 --format csv)" = "$(tail -n 20 ordered.csv)"
sheet check | grep -q ' 10,000,000 values'
