#!/bin/sh
# Runs each command of the built program, $PROGRAM, on a sheet of a million rows and ten columns.
set -eu

sheet() { "$PROGRAM" large "$@"; }

awk 'BEGIN {
  for (row = 1; row <= 1000000; row++) {
    line = "p" row
    for (column = 2; column <= 10; column++) line = line "," (row * column) % 997 "." column
    print line
  }
}' > block.csv

sheet init
sheet paste A1 block.csv
sheet show --format csv | cmp - block.csv
sheet name last A1000000:B1000000

# Rearranging leaves every tile where it was, and changes only a few pages' worth of the file.
sheet tiles > tiles.before
cp large/sheet.pages pages.before
sheet insert B:C
sheet insert 500000
sheet move 1:400000 300001
sheet move A L
sheet tiles | cmp - tiles.before
test "$(cmp -l pages.before large/sheet.pages 2> /dev/null | wc -l)" -lt 4096
test "$(sheet names)" = "last  columns A:C,L of rows 1000001"

sheet move L A
sheet move 300001:700000 1
sheet delete 500000
sheet delete B:D
sheet insert B
sed 's/,[^,]*/,/' block.csv > expected.csv
sheet show --format csv | cmp - expected.csv
test "$(sheet show last --format csv)" = p1000000
test "$(sheet show | tail -n 1 | awk '{ print $1, $2 }')" = "1000000 p1000000"
sheet check | grep -q '^ok: 1,000,000 rows, 10 columns, 9,000,000 values'

# A note in the farthest cell costs almost nothing, and the space of cleared cells is used again.
full_size=$(wc -c < large/sheet.pages)
far=ZZZZZZZZZZZZ1000000000000000000
sheet set $far note
test "$(sheet show $far --format csv)" = note
sheet clear A:J
sheet unname last
sheet delete 1:1000000
sheet check | grep -q '1 value in 1 tile$'
head -n 900000 block.csv | sheet paste A1 --quotes plain
test "$(wc -c < large/sheet.pages)" -lt $((full_size + 100000))
