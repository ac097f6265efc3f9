# Paged Measurement Sheet

`sheet` is a command that keeps a sheet of measurements in a folder. It's for someone like a biology
student, whose sheet has dense blocks of numbers, scattered notes and columns that keep being inserted
in the middle, and who would rather work from a terminal or a script than in a spreadsheet.

A value is kept as exact text, so `1.50`, `007` and `SEPT2` stay what they are, and there are no
formulas. You can name a range of cells, and the name follows them through every edit. Inserting or
moving a row or a column takes a few milliseconds even with a million rows, and a journal protects each
change from a crash.

It's proved that the engine's edits put cells where a plain grid would, supposing that the files give
back what was written. Reading CSV, printing and surviving a crash are only tested.
[The last section](#whats-proved-and-whats-tested) has the details.

## Getting started
Build the program from the top of this project, and put it on your PATH:

```sh
stet build -o tmp/sheet
export PATH="$PWD/tmp:$PATH"
```

Then try this in any folder. It pastes the heights of two plants and names them, adds a day in the
middle and a note, and swaps the plants' rows. The name keeps up with each change.

```console
$ sheet plants init
$ printf 'plant,day 1,day 7\np1,1.50,4.20\np2,1.35,3.90\n' | sheet plants paste A1
$ sheet plants name heights B2:C3
$ sheet plants insert C
$ printf 'day 3\n2.10\n2.05\n' | sheet plants paste C1
$ sheet plants set F3 'leaf torn'
$ sheet plants move 3 2
$ sheet plants show
   A      B      C      D      E  F
1  plant  day 1  day 3  day 7
2  p2     1.35   2.05   3.90      leaf torn
3  p1     1.50   2.10   4.20
$ sheet plants delete B
$ sheet plants names
heights  B2:C3
$ sheet plants show heights --format csv
2.05,3.90
2.10,4.20
$ sheet plants check
ok: 3 rows, 5 columns, 10 values in 1 tile
```

## Commands
Each command is written `sheet FOLDER COMMAND`. Columns are written in capitals, and a *line* is a row
or a column. LINES is columns (`C`, `C:E`) or rows (`7`, `7:9`). A WINDOW is cells (`B2`, `B2:D9`),
LINES or a name.

| Command | What it does |
|-|-|
| `init` | Creates an empty sheet. `--tile-cells` and `--page-runs` set when tiles and pages split. |
| `set CELL VALUE` | Puts a value in one cell. An empty value clears it. |
| `paste CELL [FILE]` | Pastes CSV from a file or standard input. Add `--format tsv` for cells copied from a spreadsheet, and see below for `--quotes`. |
| `clear WINDOW` | Empties cells. |
| `insert LINES` | Makes empty lines at those places. |
| `move LINES TO` | Moves lines so that the first of them ends up at TO. |
| `sort WHAT KEY...` | Sorts rows by key columns, or columns by key rows. See below. |
| `delete LINES` | Deletes lines and their cells. |
| `trim` | Takes off the empty rows at the bottom and the empty columns at the right. See below. |
| `name NAME CELLS`, `unname NAME`, `names` | Gives, forgets and lists names. |
| `show [WINDOW]` | Prints a table, or just the exact values with `--format csv` or `--format tsv`. Those paste back exactly, in that format with `--quotes enclose`. |
| `tiles` | Lists each tile's form, cells and place in the file. |
| `check` | Reads the whole sheet, and reports any damage. |

A command exits with 1 if the sheet refuses a command, 2 for a bad command line or input, and 3 for a
damaged sheet or a failing disk. NOTES.md has the finer rules.

### Sorting
`sheet plants sort 2: B C:desc` sorts the rows from 2 to the last by column B, and those that tie by
column C, largest first. `sort C: 1` sorts columns by row 1. Lines that tie on every key keep their
order.

WHAT is LINES, `2:` or `C:`, or a name. A name gives its rows if the keys are columns, and its columns
if they're rows. They trade the places that they hold now, even if those are in pieces, and a key may
lie outside the range. Whole lines move, with every cell, and every name follows its cells.

Numbers come first, then text, then empty cells, with `:desc` too. Spaces at either end are ignored.
Numbers such as `.5` and `1.2e-3` compare by exact value, while `1,5`, `<0.1` and `NA` are text. Text
ignores the case of A-Z, and `p2` comes before `p10`. NOTES.md has the exact rules.

### Trimming
`sheet plants trim` takes off the empty rows below the last value, and the empty columns to the right
of the rightmost one, in the order that `show` prints. Empty lines before or between values stay, so no
value changes its address. A value of only spaces is a value. The sheet grows again as usual.

A named range keeps its cells, even empty ones, so `trim` stops at those too, and doesn't say so. If it
leaves more than you expected, look at `names`, and `unname` the range or `delete` its lines. A sheet
with no values and no named cells ends up with no rows and no columns.

### Quotes in a pasted block
In `p2,",2.25`, the quote may be a ditto mark, or may open a quoted field. So in both formats, `paste`
refuses a block in which a field's opening quote is directly followed by the separator or a line end,
until you choose:
- `--quotes plain` takes every `"` as an ordinary character. Each separator ends a field, and each
  line end a row.
- `--quotes enclose` lets that quote open a field, so `", dry"` is one cell.

A value that starts with the separator or a line break needs `--quotes enclose`, but one that ends in
them doesn't. So once a stray quote has opened a field, as in `p2,"wet,2.25` or `p2," ,2.25`, a later
mark may close it. All that's between them is then one cell, even whole rows, and `paste` gives no
warning. Hand-typed blocks are safest with `--quotes plain`.

A byte order mark is only skipped at the start of a block. In the middle it's an ordinary character, so
if you join two files with `cat`, a quote that follows the second one's mark doesn't open a field.

### Commands at the same time
A command prints the sheet as it was at one moment. Up to 16 MiB of its output can wait unread without
holding up a change, so you can leave it in a pager, or pipe `show` into a loop that runs `set`.

Longer output may keep changes waiting until it's read, and a change never gives up waiting. Such a
loop would then never end, so save the output to a file first. Readers that keep overlapping may also
keep a change waiting. After 10 seconds, a command says that it's waiting for the lock. Ignore what that
message says about WASI and a `.saving~` file.

A command keeps to the sheet that it opened, even if you rename or replace the folder meanwhile, or
repoint a link to it.

## Looking after a sheet's files
The folder has one file, `sheet.pages`, and during a change it has `sheet.journal` too. If you find that
journal after a crash, leave it there, and the next change will finish its work.

To make a backup, copy the whole folder while no command is running, and restore it to an empty one. If
a journal is left beside some other copy of `sheet.pages`, every command reports damage and changes
neither file. To go on with that copy, move the journal away. A copy made of hard links, as by `cp -al`,
is no backup: it shares the page file, and changes along with the sheet.

Deleted values aren't wiped. No command shows them, but their bytes stay in the file until those pages
are used again, so anyone who's given the folder may find them.

### Damage that can't be noticed
- A checksum has 32 bits, so about one in four billion random changes passes it.
- An older copy of the page file looks like a good sheet. A folder that has lost both files has no sheet.
- Deleting a journal can silently undo a change that had succeeded, and `check` may then say `ok`.
- A journal is taken to match a page file whose first page fails its checksum, as a crash can leave
  that. One that was left by a build from before journals were matched is used with any page file. In
  both cases, the next change copies the journal into that file and removes it, which can ruin a backup
  or another sheet.
- A command checks only what it reads, so use `check` for the whole sheet. A long `show` may print
  some good rows before it reports damage.

## Speed and memory
These times are for a million rows of ten columns (62 MB of CSV). All the times in this section come
from one machine with four cores. A sort moves no cells, so afterwards each row may be stored far from
its neighbors, and most commands cost more.

| Command | As pasted | After a sort has shuffled the rows |
|-|-|-|
| Pasting them all | 6 s, 210 MB | 11 s, 310 MB |
| Sorting by one column | 1.5 s, 180 MB | 1.5 s, 170 MB |
| Printing them all as CSV | 1 s, 7 MB | 3.5 s, 150 MB |
| Deleting a column | 1.5 s, 130 MB | 1.5 s, 130 MB |
| `check`, or `trim`, which also reads every tile | 1 s, up to 60 MB | 1 s, up to 85 MB |
| An insert, or printing a small window | 3 ms | 6 ms |

Empty lines cost next to nothing, however many there are. A wide block pastes about as fast as a tall
one with as many cells, but may take twice the memory. These things cost more:
- **Wide windows.** `show` holds 256 rows at a time, which took 1 GB with 40,000 full columns.
- **Large shuffled sheets.** Where rows are scattered, `show` holds about an eighth of the sheet's values
  at a time, or more if the rows suddenly get fuller. It packs them, so all of a sheet of short values
  fits in the same room. It also keeps track of a million such rows at a time, or an eighth of them if
  that's more. A sheet that doesn't fit is read in several passes, so eight million shuffled numbers
  took 11 s to print, against 1.4 s before the sort.
- **Many sort keys.** A sort by all ten columns took 13 s and 500 MB.
- **Names after a sort.** Finding a name reads the whole order, which took 40 ms for one name, and 0.2 s
  for `names`. A name that's given to half of the rows after a sort adds about 30 ms to each change.
- **Very large tiles.** With `--tile-cells 1048576`, a paste can take up to seven times as long, and
  printing those million rows took 2 s and 120 MB.
- **Very small tiles.** Time grows with the square of the number of gaps in the file, which deleting
  columns can leave, so don't give a large sheet small tiles.

## How the code fits together
- **The command** (`main`, `address`, `output`) reads the command line, and makes one change or prints.
- **The sheet** (`sheet`, with its parts in src/sheet) has the edits and the reads, by position.
- **The order** (`axis`, `runs`) gives each row and column a permanent identity. Two paged lists hold the
  visible order, as runs of consecutive identities. Named ranges are sets of identities (`spans`). A
  sort ranks its keys' values (`collation`), works out where each line goes (`sorting`), and rewrites
  just the order.
- **The cells** (`tile_tree`, `tile`) are in a quadtree over identities, whose leaves are tiles. A tile
  splits past 1,024 cells, and tiles merge again at half that. A tile is dense if its cells fill at
  least half of the rectangle of identities around them, and sparse otherwise.
- **Pasting** checks the text of a block (`blocks`), and writes it a part at a time (`pasting`).
- **Showing** (`sweep`, `printing`) reads a tile when the first of its rows is due, and holds its values
  for later rows until they're printed.
- **The files** (`store`, `journal`) keep the order and the cells as checksummed records, in the 512-byte
  pages of `sheet.pages`. A change is saved whole as `sheet.journal` before any page is overwritten.

The words that the sheet's claims use are defined in src/meaning, and the longer proofs are in
src/proofs. A lower module may define a word beside the code that it describes. Each module's tests are
beside it, the tests of the whole program are in src/suites, and the scripts in test/ try the built
program. `stet prove --thorough` and `stet test --thorough --scripts` check them all.

## What's proved, and what's tested
A proof covers every input, and a test only those that it tries.

The proofs about cells, tiles left alone, names, sorts and trims share three limits:
- **They suppose that the files give back each record as it was written,** in that run or a later one.
  That's only tested, with reused pages, unfinished journals, failed syncs and power cuts.
- **They're about the engine's edits and reads, not the commands around them.** Reading the command line
  and CSV, calling the right edit on the right cells, and printing are only tested, by comparing the
  whole program with a plain grid.
- They cover edits that succeed. They don't rule out a panic, or say how long an edit takes.

They also need a well-formed sheet. It's proved that a new sheet is one, and that every edit keeps it so.

### Cells
It's proved that setting, clearing, inserting, moving or deleting changes the cells and the sheet's size
as it would on a plain grid, and that each write of a paste does too. Unless the files fail or
identities run out, an insert, move or delete is refused exactly when it's past the edge. It's only
tested that a paste's writes, between them, put every cell of the block in its place.

It's proved that deleted cells don't come back. A new line is empty, and takes its identity from a
counter that no edit turns back, and no tile keeps a cell of a deleted line.

It's proved that reading a window at once gives each of its values once, in order, and that the parts
which `show` reads hold each value once between them. It's only tested that `show` reads every part in
time and prints each row once, by comparing it with reading the window at once.

### Tiles
It's proved that an insert, a move or a sort writes no tile, and that saving it neither overwrites nor
cuts off a tile's pages. No page that's in use is shared, or is listed as free. The command may first
finish an earlier command's journal, and that can write tiles. A test also watches the disk's writes.

It's proved that a tile is saved dense exactly when it's at least half full, and that packing, encoding
and unpacking it in either form gives back the same cells and values. When tiles split and merge is
only tested.

### Names
It's proved that a name covers just the cells that it was given. Every edit keeps the remaining cells in
it, and adds only lines that are inserted between two of its own. Looking up a name finds where its
cells are now, and is only refused if it has none. The list of names leaves none out.

The text that `names` prints, and printing a range that's in pieces, are only tested.

### Sorts
It's proved that the chosen lines trade places, with none lost or repeated, and that all others stay.
Each keeps all its cells, in the same named ranges. Unless the files fail, a sort of given lines is
refused exactly when one of them or a key is past the edge. Which lines WHAT stands for, and the other
refusals, are only tested.

The order that you see is only tested, against a slow version of the rules, for numbers, texts and
empty cells, in both directions and over several keys. A sort first gives each line a rank from its
keys' values, and only the step after that is proved: the lines end up in the order of those ranks,
with unranked lines last and ties as they were.

### Trims
It's proved that after a trim every cell shows what it did before, at the same address, and is in the
same named ranges. The last row and the last column that are left each have a value or a named cell,
and a second trim changes nothing in the sheet. It's only tested that the second trim also leaves the
page file's bytes the same.

### Crashes, and commands at the same time
That a change happens completely or not at all is only tested. A simulated disk tries kills, power cuts
and failures in each command, and in the run that finishes an earlier journal. Another test expects
two commands at once to act as if one ran after the other. These steps towards it are proved:
- A run commits at most one change, and has done so if a command that changes the sheet succeeds.
- The page file is written in place only after a journal has been found, or that same change has been
  saved durably.
- The journal is removed only once all of it has been written and the page file has been synced, and
  no write comes after that sync.
- A run opens the sheet at most once, and asks for the lock with no time limit. Only readers share it.
- A run opens at most one folder. Apart from a block to paste, it reaches every file through that open
  folder, and none by a path.

It's only tested that the steps act on the right files in the folder, that the lock is held to the end,
and that an open folder stays the same one. A test renames or replaces the folder, or removes or
repoints its link, before each file operation of a command, with and without a power cut afterwards. A
script does that to a real paste, and kills it.

### Damage
Checksums are checked on every read. It's proved that the functions which read a record, the header and
the journal accept none that fails its checksum. It's only tested that damage fails it and is reported,
by the commands that read and by those that change the sheet. The tests change, zero, misplace and cut
off pages, down to an empty file, damage the journal, and put it beside older and newer page files.

Some other things are checked as the program runs: a record isn't freed twice, no line is found at two
positions, and a sort has as many lines as places. `check` confirms that the order, the tiles and the
free pages agree.

### Blocks, output and speed
It's proved that all of standard output, apart from the command line's help, goes through
src/output.stet. Everything else here is only tested:
- **Quotes, and which blocks are refused.** Random rows with ditto marks are refused, or keep each value
  in its place. Random blocks, and all short ones, are read by default and with each `--quotes`.
- **Pasting back.** Random cells are shown through each kind of window, and read back by `paste` and by
  a CSV reader that skips blank lines.
- **Unread output.** A script leaves each command's output unread in a real pipe, up to 16 MiB of it.
  Changes have to go ahead meanwhile, and none may show in that output.
- **Wide blocks.** Scripts compare the times of wide blocks and their transposes, with usual and large
  tiles, before and after sorts.
- **The time to show.** A test counts the bytes that are read for random sizes, orders and windows, on
  sheets that take one pass. A script times large tiles, large pages, long values, far cells and a name
  in four million pieces.
