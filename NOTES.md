# Notes

## Rules that must always hold
1. A cell shows exactly what I last put in it, wherever its row and column have moved since.
2. Inserting, moving or sorting rows or columns never rewrites a cell tile.
3. A tile's form is chosen from how full it is, and never changes a value.
4. What was in a deleted column or row never reappears in a new one.
5. A named range keeps its cells through every edit, until I delete them. So `trim` stops at a name's
   last cell, even an empty one, until I `unname` it or `delete` its lines.
6. A command touches only the sheet that it opened, and happens completely or not at all, even if the
   power fails, another command runs at the same time or the folder's name changes. Once it has
   succeeded, it lasts.
7. A damaged file is reported, and is never shown to me as measurements.
8. A lone ditto mark never joins cells or rows, unless I chose `--quotes enclose`. The limit is that
   once a stray quote has opened a field, a later mark may close it.
9. What `show` prints is the sheet at one moment, and up to 16 MiB of any command's output can wait
   unread without holding up a change.
10. Any cells that `show` prints as CSV or TSV paste back exactly, in that format with
    `--quotes enclose`.
11. A sort only rearranges the chosen lines, each one whole, and leaves them in the keys' order, with
    ties as they were. No value is lost, repeated or changed, and no name gains or loses a cell.
12. Trimming never loses, changes or moves a value, and trimming twice leaves the same sheet as
    trimming once.
13. A wide block pastes about as fast as a tall one with as many cells.
14. Showing any window takes about as long as reading the sheet once and printing that window, however
    large the sizes that I gave `init`. But `show` keeps to its limit on memory, so it may read a
    shuffled sheet with long values or over a million rows in several passes, up to about eight.

## Other rules
README.md gives the main ones, and these are the rest.

### Cells and the sheet's size
- The sheet has a size. `set`, `paste` and `name` grow it to fit. `insert` may add lines right at the
  edge, but not beyond it, and `move` and `delete` refuse lines that aren't there.
- `show` prints cells past the edge as empty, and `clear` ignores them. Whole rows or columns reach
  as far as the sheet does.
- A sheet can create 2^60 rows and 2^60 columns over its life, and then refuses to make more.
- To set a cell to `-h`, `--help` or `--`, put `--` before the value. Without that, `set A1 -h` prints
  the help, sets nothing and exits with 0, so a script won't notice.

### Pasting
- A pasted block is a rectangle as wide as its longest row, and replaces all of it. Empty fields,
  short rows and blank lines clear their cells. Input has to be UTF-8.
- Lines end in LF or CR LF, and a block with a lone CR outside quotes is refused. With
  `--quotes plain`, nothing is inside quotes.
- An opening quote at the very end of a block may be a ditto mark too. The refusal of a ditto mark
  gives the first such quote's line.
- A quote that doesn't enclose a field, as in `5" pot`, is part of the value. Unless its quotes are
  plain, a block is refused if they leave a doubt about where a field ends: one is never closed, comes
  after a field's leading spaces (`a, "b"`), or closes in mid-field after a separator, a line break or
  a doubled quote (`",5" pot`).

### Printing
- A table shows a control character, such as a line break, as U+FFFD, and repeats its column labels
  every 256 rows. CSV and TSV output is exact, even for a value that starts with `=`.
- An empty cell that's alone in its row is printed as `""` in CSV, and as a blank line in TSV. If the
  sheet has no columns, its rows are blank lines in both.

### Names
- A name starts with a letter, and has only letters, digits, `_`, `-` and `.`. It can't be all
  capitals and digits, as `CO2` is, since that's how cells and columns are written. Case matters.
- A named range keeps a line that's moved away, so it can be in several pieces. It gains a line that's
  inserted between two of its own, but not one that's inserted at its edge or moved into it.
- Giving a name again replaces its range. A name whose cells have all been deleted is listed as
  `(deleted)`, can't be shown or cleared, and doesn't stop `trim`.

### Sorting
- The spaces that `sort` ignores are U+0020 only, so not tabs. `:desc` reverses only the order among
  numbers and among texts.
- A number is an optional sign, then digits 0-9 with at most one `.` anywhere among them, then an
  optional exponent: `e` or `E`, an optional sign and one to three digits. It may be of any length.
- Texts compare piece by piece, and one that runs out first comes first. A run of digits 0-9 is one
  piece, which compares as a whole number and comes before any other character. Those compare by
  Unicode number, with A-Z taken as a-z.
- `sort` exits with 2 for a missing or malformed key, keys that mix rows and columns, rows keyed by a
  row or columns by a column, or cells as WHAT. Otherwise it exits with 1 if a line or a key isn't in
  the sheet, as in `2:` with only one row, or if the name is unknown or deleted. A key may be given
  twice, and `:asc` is malformed.

### Files
- If a change reaches the journal but can't be copied to the page file, the command warns and exits
  with 0, since the change is safe. Until it can be copied, reading works and other changes exit
  with 3. If the disk can't confirm the journal, the command exits with 3, and says that the change may
  have been made.
- A page file that's empty is damaged, and so is a journal with no page file. `init` refuses both.
  A folder has no sheet if its `init` was cut short.
- `paste` opens the folder before it reads its block, or afterwards if it wasn't there.
- FOLDER may be a link, but `sheet.pages` and `sheet.journal` may not, and a command that finds one
  exits with 3.
- Freed pages are used again. The file shrinks only when its last pages are free.
