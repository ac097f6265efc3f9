#!/bin/sh
# Changes a sheet while the output of the built program, $PROGRAM, waits in a real pipe.
set -eu

sheet() { "$PROGRAM" plants "$@"; }

# Runs a command that mustn't be kept waiting.
promptly() {
  timeout 30 "$PROGRAM" plants "$@" || { echo "$*: exit code $?" >&2; return 1; }
}

seq 5000 | sed 's/.*/p&,1.50,2.25,3.75/' > block.csv
sheet init
sheet paste A1 block.csv

# A loop over the rows works out a new column.
sheet show --format csv | while IFS=, read -r plant _; do
  promptly set "E${plant#p}" 7.50
done
sed 's/$/,7.50/' block.csv > expected
sheet show --format csv | cmp - expected

# Prints just the first byte of its input, by when the command that wrote it has opened the sheet.
first_byte() { dd bs=1 count=1 2> /dev/null; }

# Changes go ahead while a command's output is unread, and none of them shows in it.
expect_no_wait() {
  echo "$*" >&2
  sheet "$@" > expected
  sheet "$@" | { first_byte; promptly insert 1; promptly set A1 new; cat; } > seen
  cmp seen expected
  sheet delete 1

  # If the pipe is already full, not even a short output can be written.
  { head -c 2000000 /dev/zero & sleep 0.2; sheet "$@"; wait; } \
    | { sleep 1; promptly move A A; tr -d '\0'; } > seen
  cmp seen expected
}

# A pipe may grow to 1 MiB, so this sheet's tiles and names take more than that to list.
rm -r plants
sheet init --tile-cells 1
sheet paste A1 block.csv
for number in $(seq 12); do sheet name "$(printf 'long%0100000d' "$number")" A1; done

# Each of these rows takes 1,024 bytes, so together they're at the limit.
awk 'BEGIN { for (row = 1; row <= 16384; row++) printf "%01023d\n", row }' | sheet paste F1
test "$(sheet show F --format csv | wc -c)" -eq $((16 * 1024 * 1024))

expect_no_wait check
expect_no_wait names
expect_no_wait tiles
expect_no_wait show 1:2000
expect_no_wait show 1:2000 --format tsv
expect_no_wait show F --format csv

# Longer output may keep a change waiting, but is still the sheet at one moment.
sheet show F --format csv | sheet paste G1
sheet show --format csv > expected
sheet show --format csv | { first_byte; sheet set A16384 late & sleep 1; cat; wait $!; } > seen
cmp seen expected
test "$(sheet show A16384 --format csv)" = late

# A huge window ends once `head` has its lines.
for format in '' '--format csv'; do
  { timeout 15 "$PROGRAM" plants show A20000:ZZZ1000000000000 $format || echo $? > code; } \
    | head > seen
  test "$(cat code)" = 141
  test "$(wc -l < seen)" -eq 10
  rm code
done
