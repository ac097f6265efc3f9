#!/bin/sh
# Tries the built program, $PROGRAM, on real files. It runs in an empty folder.
set -eu

sheet() { "$PROGRAM" plants "$@"; }

# Runs a command, saves what it prints in the files out and err, and checks its exit code.
expect_exit() {
  expected_code=$1
  shift
  code=0
  "$@" > out 2> err || code=$?
  if [ "$code" != "$expected_code" ]; then
    echo "$*: expected exit code $expected_code, but got $code: $(cat err)"
    exit 1
  fi
}

expect_exit 1 sheet show
sheet init
sheet set B2 1.50
expect_exit 2 sheet set B2 "$(printf '\377')"
expect_exit 0 sheet show
printf '   A  B\n1\n2     1.50\n' | diff - out

# Empty lines cost a trim next to nothing.
sheet set ZZZZZZ1000000000000 ''
timeout 30 "$PROGRAM" plants trim
expect_exit 0 sheet show
printf '   A  B\n1\n2     1.50\n' | diff - out

# A sheet can be pasted into itself, even when the block is more than a pipe holds.
seq 100000 > numbers
sheet paste A1 numbers
sheet show A --format csv | sheet paste C1
sheet show C --format csv | cmp - numbers

# Writers that start together all take effect.
for writer in 1 2 3 4 5 6 7 8; do sheet insert B & done
wait
sheet show K --format csv | cmp - numbers
expect_exit 0 sheet check

# A page file that has lost everything is damaged, and `init` doesn't cover that up.
: > plants/sheet.pages
expect_exit 3 sheet check
expect_exit 3 sheet init

expect_exit 0 "$PROGRAM" --help
grep -q usage out
