# Notes

## Open questions
- Should `show` use more memory, to keep rule 18 more closely? README.md's limit on memory stays, so a
  shuffled sheet with long values or over a million rows is read in up to about eight passes. That took
  three or four times as long as reading it once and printing it.

## Rules that must always hold
1. A cell shows exactly what I last put in it, wherever its row and column have moved since.
2. Inserting or moving a row or a column never rewrites a cell tile.
3. A tile's form is chosen from how full it is, and never changes a value.
4. What was in a deleted column or row never reappears in a new one.
5. A named range keeps its cells through every edit, until I delete them.
6. A command happens completely or not at all, even if the power fails or another command runs at the
   same time. Once it has succeeded, it lasts.
7. A damaged file is reported, and is never shown to me as measurements.
8. A lone ditto mark never joins cells or rows, unless I chose `--quotes enclose`. The limit is that
   once a stray quote has opened a field, a later mark may close it, so hand-typed blocks are safest
   with `--quotes plain`.
9. What `show` prints is the sheet at one moment, and up to 16 MiB of any command's output can wait
   unread without holding up a change.
10. Any cells that `show` prints as CSV or TSV paste back exactly, in that format with
    `--quotes enclose`.
11. A sort only rearranges the chosen lines, each one whole. No value is lost, repeated or changed,
    and every name keeps exactly its cells.
12. After a sort, those lines are in the keys' order, with ties as they were.
13. Sorting never rewrites a cell tile.
14. Trimming never loses, changes or moves a value.
15. Trimming twice leaves the same sheet as trimming once.
16. A command touches only the sheet that it opened, and changes it completely or not at all, whatever
    happens to the folder's name meanwhile.
17. A wide block pastes about as fast as a tall one with as many cells.
18. Showing any window takes about as long as reading the sheet once and printing that window, however
    large the sizes that I gave `init`.
19. `trim` stops at a name's last cell, even an empty one, until I `unname` it or `delete` its lines.

## Other rules
- The sheet has a size. `set`, `paste` and `name` grow it to fit. `insert` may add lines right at the
  edge, but not beyond it, and `move` and `delete` refuse lines that aren't there.
- `trim` shrinks the sheet to the last row and the last column, as they're shown now, that have a value
  or a cell of a named range. A value of only spaces counts, and a name that's `(deleted)` doesn't.
- A value is exact text, so `1.50`, `007` and `SEPT2` stay what they are. There are no formulas.
- `show` prints cells past the edge as empty, and `clear` ignores them. Whole rows or columns reach
  as far as the sheet does.
- A pasted block is a rectangle as wide as its longest row, and replaces all of it. Empty fields,
  short rows and blank lines clear their cells. Input has to be UTF-8.
- Lines end in LF or CR LF, and a block with a lone CR outside quotes is refused. With
  `--quotes plain`, nothing is inside quotes.
- Without `--quotes`, a block is refused if a field's opening quote is directly followed by the
  separator, a line end or the end of the block. The message gives the first such quote's line.
- A quote that doesn't enclose a field, as in `5" pot`, is part of the value. Unless its quotes are
  plain, a block is refused if they leave a doubt about where a field ends: one is never closed, comes
  after a field's leading spaces (`a, "b"`), or closes in mid-field after a separator, a line break or
  a doubled quote (`",5" pot`).
- A table shows a control character, such as a line break, as U+FFFD, and repeats its column labels
  every 256 rows. CSV and TSV output is exact, even for a value that starts with `=`.
- An empty cell that's alone in its row is printed as `""` in CSV, and as a blank line in TSV. If the
  sheet has no columns, its rows are blank lines in both.
- A name starts with a letter, and has only letters, digits, `_`, `-` and `.`. It can't be all
  capitals and digits, as `CO2` is, since that's how cells and columns are written. Case matters.
- A named range keeps a line that's moved away, so it can be in several pieces. It gains a line that's
  inserted between two of its own, but not one that's inserted at its edge or moved into it.
- Giving a name again replaces its range. A name whose cells have all been deleted is listed as
  `(deleted)`, and can't be shown or cleared.
- `sort` ignores spaces (U+0020 only, so not tabs) at either end of a value. Numbers come first, then
  text, then empty cells, and `:desc` reverses only the order among numbers and among texts.
- To `sort`, a number is an optional sign, then digits 0-9 with at most one `.` anywhere among them,
  then an optional exponent: `e` or `E`, an optional sign and one to three digits. Numbers compare by
  exact value, however long they are.
- Texts compare piece by piece, and one that runs out first comes first. A run of digits 0-9 is one
  piece, which compares as a whole number and comes before any other character. Those compare by
  Unicode number, with A-Z taken as a-z.
- `sort` exits with 2 for a missing or malformed key, keys that mix rows and columns, rows keyed by a
  row or columns by a column, or cells as WHAT. Otherwise it exits with 1 if a line or a key isn't in
  the sheet, as in `2:` with only one row, or if the name is unknown or deleted. A key may be given
  twice, and `:asc` is malformed.
- A sheet can create 2^60 rows and 2^60 columns over its life, and then refuses to make more.
- To set a cell to `-h`, `--help` or `--`, put `--` before the value.
- If a change reaches the journal but can't be copied to the page file, the command warns and exits
  with 0, since the change is safe. Until it can be copied, reading works and other changes exit
  with 3. If the disk can't confirm the journal, the command exits with 3, and says that the change may
  have been made.
- A page file that's empty is damaged, and so is a journal with no page file. `init` refuses both.
  A folder that has neither file has no sheet, and nor does one whose `init` was cut short.
- A command goes on with its sheet if the folder is renamed, or a link to it is repointed. `paste`
  opens the folder before it reads its block, or afterwards if it wasn't there. FOLDER may be a link,
  but `sheet.pages` and `sheet.journal` may not, and a command that finds one exits with 3.
- Freed pages are used again. The file shrinks only when its last pages are free.
