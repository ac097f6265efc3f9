# Paged Measurement Sheet

`sheet` keeps a sheet of measurements in a folder. You can paste blocks, insert, move and delete rows
and columns, name ranges and print any window. Inserting or moving a line rewrites no cells, so it
takes a few milliseconds even with a million rows. A journal protects each change.

Build it with `stet build -o tmp/sheet`, and put `tmp` on your PATH.

```console
$ sheet plants init
$ printf 'plant,day 1,day 7\np1,1.50,4.20\np2,1.35,3.90\n' | sheet plants paste A1
$ sheet plants name heights B2:C3
$ sheet plants insert C
$ printf 'day 3\n2.10\n2.05\n' | sheet plants paste C1
$ sheet plants set F3 'leaf torn'
$ sheet plants move 3 2
$ sheet plants show
   A      B      C      D      E  F
1  plant  day 1  day 3  day 7
2  p2     1.35   2.05   3.90      leaf torn
3  p1     1.50   2.10   4.20
$ sheet plants delete B
$ sheet plants names
heights  B2:C3
$ sheet plants show heights --format csv
2.05,3.90
2.10,4.20
$ sheet plants check
ok: 3 rows, 5 columns, 10 values in 1 tile
```

## Commands
Each is `sheet FOLDER COMMAND`. Columns are written in capitals. LINES is columns (`C`, `C:E`) or rows
(`7`, `7:9`). A WINDOW is cells (`B2`, `B2:D9`), LINES or a name.

| Command | What it does |
|-|-|
| `init` | Creates an empty sheet. `--tile-cells` and `--page-runs` set when tiles and pages split. |
| `set CELL VALUE` | Puts a value in one cell. An empty value clears it. |
| `paste CELL [FILE]` | Pastes CSV from a file or standard input. Add `--format tsv` for cells copied from a spreadsheet. |
| `clear WINDOW` | Empties cells. |
| `insert LINES` | Makes empty lines at those places. |
| `move LINES TO` | Moves lines so that the first of them ends up at TO. |
| `delete LINES` | Deletes lines and their cells. |
| `name NAME CELLS`, `unname NAME`, `names` | Gives, forgets and lists names. |
| `show [WINDOW]` | Prints a table, or just the exact values with `--format csv` or `--format tsv`. |
| `tiles` | Lists each tile's form, cells and place in the file. |
| `check` | Reads the whole sheet, and reports any damage. |

It exits with 1 if the sheet refuses a command, 2 for a bad command line or input, and 3 for a damaged
sheet or a failing disk. NOTES.md has the finer rules.

## How it's stored
- **Order** (`axis`, `runs`). Each row and column has a permanent identity. Two paged lists hold the
  visible order, as runs of consecutive identities. Named ranges are sets of identities.
- **Cells** (`tile_tree`, `tile`). A quadtree over identities has tiles as its leaves. A tile splits
  past 1,024 cells, and tiles merge again at half that. A tile is dense if its cells fill at least half
  of the rectangle of identities around them, and sparse otherwise.
- **Files** (`store`, `journal`). All of these are checksummed records in the 512-byte pages of
  `sheet.pages`. A change is saved whole as `sheet.journal` before any page is overwritten. If you
  find that file after a crash, leave it there: the next change finishes its work.

With a million rows of ten columns (59 MB of CSV), a paste took 4 s and 220 MB of memory, printing it
all took 1 to 2 s, and deleting a column 0.5 s. An insert, a move or a small window took 2 ms.

## What's proved, and what's tested
Proved:
- `insert` and `move` never call the code that writes a tile, and leave the tile tree's root as it
  was. The allocator gives out only pages that are listed as free. That the list never has a tile's
  pages is only tested.
- A tile is dense exactly when it's at least half full, and packing, encoding and unpacking it in
  either form gives back the same cells and values.
- New lines take their identities from a counter that no edit turns back, and that then moves past
  them. That a deleted line's cells stay out of sight from one run to the next is only tested.
- Slicing and splicing runs of identities gives what it would on a plain list. Finding the pages to
  splice is only tested.
- The page file is written in place only after a journal has been saved or found, and the journal is
  removed only after the page file has been synced.

Only tested:
- Cells and a named range match a plain grid through random pastes, clears, inserts, moves and
  deletes, with tiny tiles and pages.
- Each command happens completely or not at all under a kill, a power cut or a failing disk, and two
  commands at once act as if one ran after the other. These run on a simulated disk.
- Inserts and moves write no byte of any tile, and CSV and TSV values read back exactly.

Checked at run time: every record is compared with its checksum whenever it's read.
