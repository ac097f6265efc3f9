#!/bin/sh
# Gives a sheet's name to another sheet while the built program, $PROGRAM, is changing it.
set -eu

sheet() { "$PROGRAM" "$@"; }

seq 1000000 | sed 's/$/,a,b,c,d,e,f,g,h,i/' > big.csv
sed 's/^[^,]*/&,&/' big.csv > pasted.csv

# Starts a paste, and returns once it has locked the sheet in the folder $1.
start_paste() {
  "$PROGRAM" "$1" paste B1 big.csv &
  paste=$!
  while flock --nonblock --shared "$1/" true; do kill -0 $paste; sleep 0.01; done
}

# Kills the paste while it's saving, wherever it puts its journal, unless it ends first.
kill_paste() {
  until [ -e "$1/sheet.journal" ] || [ -e "$2/sheet.journal" ] || flock --nonblock "$1/" true; do
    sleep 0.01
  done

  kill -9 $paste 2> /dev/null || true
  wait $paste || true
}

# The first sheet has all of the paste or none, and the second is as it was.
expect_both_whole() {
  sheet "$1" check
  sheet "$1" show --format csv > seen
  cmp -s seen big.csv || cmp seen pasted.csv
  sheet "$2" check
  test "$(sheet "$2" show --format csv)" = kept
  test "$(ls -A "$2")" = sheet.pages
}

sheet plants init
sheet plants paste A1 big.csv
cp -R plants jan

start_paste plants
mv plants plants.old
sheet plants init
sheet plants set A1 kept
kill_paste plants.old plants
expect_both_whole plants.old plants

cp -R plants feb
ln -s jan current
start_paste current
ln -sfn feb current
kill_paste jan feb
expect_both_whole jan feb

# A paste stays with its sheet while it waits for its block, too. This is more than a pipe holds, so
# the paste has begun to read by the time that the link is repointed.
sheet march init
ln -sfn march current
{ seq 500000; ln -sfn feb current; } | sheet current paste A1
test "$(sheet feb show --format csv)" = kept
test "$(sheet march show A500000 --format csv)" = 500000
