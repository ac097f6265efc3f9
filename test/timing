# Helpers for the scripts that compare how long commands take. They go by processor time, which
# other work on the machine hardly changes, and leave each command's output in the file out.

# Runs the built program, and prints how many milliseconds it took.
cost() {
  ("$PROGRAM" "$@" > out && times > times) || return
  awk -F '[ms ]+' 'NR == 2 { printf "%d\n", 1000 * (60 * ($1 + $3) + $2 + $4) }' times
}

# Runs the built program, and stops it unless it takes about as long as $1 milliseconds: up to four
# times that, rounded up, and a second more.
about_as_long() {
  seconds=$((4 * $1 / 1000 + 2))
  shift
  (ulimit -t $seconds && exec "$PROGRAM" "$@" > out) \
    || { echo "$*: failed, or took more than $seconds s" >&2; return 1; }
}

# Prints a block of $1 rows and $2 columns. Sorting by its first row or column shuffles it.
block() {
  awk -v rows="$1" -v columns="$2" 'BEGIN {
    for (row = 0; row < rows; row++) {
      for (column = 0; column < columns; column++) {
        value = row && column ? (row + column) % 3 : (row + column) * 618033 % 1000000
        printf "%d%s", value, column + 1 < columns ? "," : "\n"
      }
    }
  }'
}

# Writes a block of $1 rows and $2 columns to wide.csv, and one of the transposed shape to tall.csv.
make_blocks() {
  block "$1" "$2" > wide.csv
  block "$2" "$1" > tall.csv
}

# Pastes those blocks into the sheets wide and tall. The wide one has to take about as long.
compare_pastes() {
  tall=$(cost tall paste A1 tall.csv)
  about_as_long "$tall" wide paste A1 wide.csv
}
