#!/bin/sh
# Tries the built program, $PROGRAM, on real files. It runs in an empty folder.
set -eu

sheet() { "$PROGRAM" plants "$@"; }

# Runs a command, saves what it prints in the files out and err, and checks its exit code.
expect_exit() {
  expected_code=$1
  shift
  code=0
  "$@" > out 2> err || code=$?
  if [ "$code" != "$expected_code" ]; then
    echo "$*: expected exit code $expected_code, but got $code: $(cat err)"
    exit 1
  fi
}

expect_exit 1 sheet show
sheet init
sheet set B2 1.50
expect_exit 2 sheet set B2 "$(printf '\377')"
expect_exit 0 sheet show
printf '   A  B\n1\n2     1.50\n' | diff - out

expect_exit 0 "$PROGRAM" --help
grep -q usage out
