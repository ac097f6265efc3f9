# Reviews

## 2027-01-08, at 2b2e8b2
Two bugs, both of time. I saw no wrong answer and no lost value, apart from the known gaps below.

### Bugs
**1. Pasting a wide block takes minutes.** The input is 64 samples by 300,000 markers (38 MB), in a
sheet with the default settings:

```sh
python3 -c 'for _ in range(64): print(",".join("012" * 100000))' > wide.csv
sheet wide init
sheet wide paste A1 wide.csv   # 61 s
sheet wide paste A1 wide.csv   # 144 s
```

Each should take seconds. As many cells in 300,000 rows of 64 columns took 6.5 s and 7.2 s on the same
machine, and README.md gives 4 s for ten million cells, with no warning that a wide paste is slow. The
values came out right, but the sheet is locked for all that time.

**2. `show` takes minutes if the tiles are large.**

```sh
sheet big init --tile-cells 1048576
seq 500000 | sheet big paste A1
sheet big show --format csv > /dev/null   # 152 s
```

It should take about a second, as it takes 0.2 s with the default tiles. `init --help` offers this
size, README.md warns only against small tiles, and no command changes the size later. A million rows of
ten columns took 385 s to print, though `check` read them all in 1.5 s. With `--tile-cells 100000` they
took 29 s, with 16384 5 s, and with the default 1.7 s.

### Known gaps, for the owner to decide
README.md or NOTES.md names each of these. I tried them, and they could hurt.
- **A ditto mark can still swallow a row.** Pasting the lines `p1," ,1` and `p2,",2`, where the first
  mark has a space after it, exits with 0. It makes one row, in which p1 has p2's measurement. So do
  `p1,"wet,1` and `p2,",2`. Should a quoted field that spans lines need `--quotes`?
- **A change can wait for ever.** With a million rows, `show | while read …; do sheet … set …; done`
  had set nothing when I stopped it after 20 s. Two loops of `show` held up a `set` until they were
  stopped, after 24 s. The message after 10 s of waiting is about WASI and a `.saving~` file.
- **A backup with a damaged first page is overwritten.** I put a later journal beside an older page
  file, and changed one byte of its first page. `set` exited with 3, but had by then written the journal
  into that file and removed it. With that byte intact, `check` says that the two don't match.
- **Deleting a journal silently undoes a change that had succeeded.** `check` then says `ok`.
- **A deleted value can still be read** in `sheet.pages` with `grep`, which matters if the folder is
  passed on.
- **`set A1 -h` exits with 0 and sets nothing,** so a script that leaves out `--` won't notice.
- **A name stops `trim`.** With one value and `name template A1:C60`, it leaves 60 rows and says
  nothing. This is NOTES.md's open question.

### What I tried
- About 300 random sessions of 60 commands, against a separate model written from NOTES.md: pastes,
  inserts, moves, sorts, deletes, trims and names, with small and large tiles and pages, and values with
  quotes, line breaks, NULs, byte order marks and long numbers. Every exit code and export agreed.
- About 30 odd blocks by hand, values that look like options, odd names, and row 2^60.
- 200 changes with a signal sent at a random moment, and 50 under a limit on file size. Each was whole
  or absent, and the next change worked. I didn't try power cuts.
- 200 page files with a byte changed, a page's worth zeroed or the end cut off. Each was reported, or
  printed exactly what it had before.
- 300 `set`s, eight at a time, half of them through a link to the folder. None was lost. A change
  through a link to `sheet.pages` alone is refused.
- `show` piped into `paste` and `set` on the same sheet, one sheet inside another, and closed or full
  standard streams.
- Most commands on a million rows, a million columns and 3,000 by 3,000 cells, before and after sorts,
  with names in many pieces.

## 2027-01-08, at 72e4b6d
I looked where the review above didn't. One bug leaves two sheets damaged, three are of time, and one
is a small refusal.

### Bugs
**1. Replacing the folder during a change puts its journal in the wrong sheet.** If that change is then
cut short, both sheets are damaged. Here `strace` only picks the moment of the kill, and the `mv` has to
come while the paste is working, which took about 4 s:

```sh
seq 1000000 | sed 's/$/,a,b,c,d,e,f,g,h,i/' > big.csv
sheet plants init
sheet plants paste A1 big.csv
strace -f -o /dev/null -e trace=pwrite64 -e inject=pwrite64:signal=KILL:when=1000 \
  sheet plants paste B1 big.csv &
sleep 2; mv plants plants.old; sheet plants init; sheet plants set A1 kept; wait
sheet plants.old check   # 3: damaged, in the record at page 78116
sheet plants check       # 3: damaged, in the page file, which isn't the one that the journal was made for
```

By rule 6, `plants.old` should have all of the paste or none of it, and the new sheet should show `kept`.
Without the `mv`, the same kill does no harm. But three times out of three, `plants.old` was half
overwritten and had no journal, so even `show A1:C2` failed. Its journal was in `plants`. Moving it to
`plants.old` mended both, but README.md says only to move such a journal away.

Pointing a link `current` from the sheet `jan` to the sheet `feb` during `sheet current paste` does the
same. A plain `kill` just after the journal appeared left `feb` unusable in three tries of three, and
`jan` damaged in two. With no kill at all, a `set` on `feb` exited with 3 and called it damaged.

**2. `show NAME` takes minutes after a sort has interleaved its rows with others.** Two logger series
are pasted one below the other and sorted by time, with the default settings:

```sh
sheet log init
(seq 4000000 | sed 's/$/,ctrl/'; seq 4000000 | sed 's/$/,salt/') | sheet log paste A1
sheet log name ctrl A1:B4000000
sheet log sort 1: A
sheet log show ctrl --format csv > /dev/null   # 167 s
```

It should take seconds. It took 1.3 s before the sort, and the whole sorted sheet, which is twice as
much, prints in 6 s. With 500,000 rows in each series it took 4 s, with a million 14 s, and with two
million 38 s.

**3. `show` takes minutes on a few long values and one far cell,** with the default settings. The far
cell is a slip like the one in the ticket for `trim`:

```sh
sheet genomes init
python3 -c 'for i in range(500): print(f"s{i}," + "ACGT" * 37500)' | sheet genomes paste A1
sheet genomes set C1000000 x
sheet genomes show --format csv > /dev/null   # 127 s
```

It should take about a second. It took 0.2 s before the `set`, which adds only 3 MB of empty rows to
75 MB of output. With sequences of 30,000 letters it took 21 s.

**4. `show` takes minutes after a sort if the pages of the order are large.**

```sh
sheet big init --page-runs 1048576
seq 1000000 | sheet big paste A1
sheet big sort 1: A:desc
sheet big show --format csv > /dev/null   # 145 s
```

It should take about a second, as it takes 0.4 s with the default, and 2 s with 16384. `init --help`
offers this size, README.md doesn't warn against it, and no command changes it later. This is a
different setting from the one in the earlier review's second bug.

**5. A folder that's written with `/.` at its end is refused.** `sheet plants/. check` should act as
`sheet plants check` does, as `.`, `..` and `plants/` all work. It exits with 3, the code for damage or
a failing disk, and prints "an invalid path". So does `set`.

### For the owner to decide
README.md names the first two gaps. The others break no stated rule.
- **A journal from an earlier build destroys a sheet that it's left beside.** With
  src/golden/journals/layout1.journal or layout2.journal beside another sheet of 50,000 values, `set`
  exited with 3, but had by then cut the page file from 389,632 bytes to 7,168 and removed the journal.
- **`show` took 1.3 GB on a sheet of 205 MB,** in which 200,000 shuffled rows of one value came before
  100,000 of 201 values.
- **A byte order mark in the middle of a block can shift a row.** Take a CSV file that starts with the
  mark and then `"plant, id",mass`. `cat a.csv a.csv | sheet s paste A1` exits with 0, but splits the
  second heading at its comma, and puts that row's `mass` in column C.
- **A backup made with `cp -al` changes along with the sheet,** since the two share one page file.

### What I tried
- 2,456 runs of the built program with a kill, EIO, ENOSPC or EINTR at each file call in turn, in a
  paste, delete, sort, trim, move and insert. Each change was whole or absent, as its exit code and
  message said, and the next one worked.
- 600 page files made of old and new pieces at random, as a power cut could leave them, each with its
  journal. All read as the new sheet, before and after the journal was finished.
- A folder replaced while a `set` waited for the lock. The `set` was refused, and changed neither sheet.
- Two dozen odd folder paths, some not UTF-8 or through links, odd files to paste from, every Unicode
  character but NUL through `set` and `show`, and 30 numbers and near-numbers sorted both ways.
- Pastes, deletes, sorts in both directions and a trim, one after another on 200,000 rows of 100
  columns, and a million rows with `--page-runs 2` or `--tile-cells 16`. None took over 7 s.
