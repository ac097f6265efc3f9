# Reviews

## 2027-01-08, at 2b2e8b2
Two bugs, both of time. I saw no wrong answer and no lost value, apart from the known gaps below.

### Bugs
**1. Pasting a wide block takes minutes.** The input is 64 samples by 300,000 markers (38 MB), in a
sheet with the default settings:

```sh
python3 -c 'for _ in range(64): print(",".join("012" * 100000))' > wide.csv
sheet wide init
sheet wide paste A1 wide.csv   # 61 s
sheet wide paste A1 wide.csv   # 144 s
```

Each should take seconds. As many cells in 300,000 rows of 64 columns took 6.5 s and 7.2 s on the same
machine, and README.md gives 4 s for ten million cells, with no warning that a wide paste is slow. The
values came out right, but the sheet is locked for all that time.

**2. `show` takes minutes if the tiles are large.**

```sh
sheet big init --tile-cells 1048576
seq 500000 | sheet big paste A1
sheet big show --format csv > /dev/null   # 152 s
```

It should take about a second, as it takes 0.2 s with the default tiles. `init --help` offers this
size, README.md warns only against small tiles, and no command changes the size later. A million rows of
ten columns took 385 s to print, though `check` read them all in 1.5 s. With `--tile-cells 100000` they
took 29 s, with 16384 5 s, and with the default 1.7 s.

### Known gaps, for the owner to decide
README.md or NOTES.md names each of these. I tried them, and they could hurt.
- **A ditto mark can still swallow a row.** Pasting the lines `p1," ,1` and `p2,",2`, where the first
  mark has a space after it, exits with 0. It makes one row, in which p1 has p2's measurement. So do
  `p1,"wet,1` and `p2,",2`. Should a quoted field that spans lines need `--quotes`?
- **A change can wait for ever.** With a million rows, `show | while read …; do sheet … set …; done`
  had set nothing when I stopped it after 20 s. Two loops of `show` held up a `set` until they were
  stopped, after 24 s. The message after 10 s of waiting is about WASI and a `.saving~` file.
- **A backup with a damaged first page is overwritten.** I put a later journal beside an older page
  file, and changed one byte of its first page. `set` exited with 3, but had by then written the journal
  into that file and removed it. With that byte intact, `check` says that the two don't match.
- **Deleting a journal silently undoes a change that had succeeded.** `check` then says `ok`.
- **A deleted value can still be read** in `sheet.pages` with `grep`, which matters if the folder is
  passed on.
- **`set A1 -h` exits with 0 and sets nothing,** so a script that leaves out `--` won't notice.
- **A name stops `trim`.** With one value and `name template A1:C60`, it leaves 60 rows and says
  nothing. This is NOTES.md's open question.

### What I tried
- About 300 random sessions of 60 commands, against a separate model written from NOTES.md: pastes,
  inserts, moves, sorts, deletes, trims and names, with small and large tiles and pages, and values with
  quotes, line breaks, NULs, byte order marks and long numbers. Every exit code and export agreed.
- About 30 odd blocks by hand, values that look like options, odd names, and row 2^60.
- 200 changes with a signal sent at a random moment, and 50 under a limit on file size. Each was whole
  or absent, and the next change worked. I didn't try power cuts.
- 200 page files with a byte changed, a page's worth zeroed or the end cut off. Each was reported, or
  printed exactly what it had before.
- 300 `set`s, eight at a time, half of them through a link to the folder. None was lost. A change
  through a link to `sheet.pages` alone is refused.
- `show` piped into `paste` and `set` on the same sheet, one sheet inside another, and closed or full
  standard streams.
- Most commands on a million rows, a million columns and 3,000 by 3,000 cells, before and after sorts,
  with names in many pieces.
