import io
import ./address { Address, SortKey }
import ./axis
import ./sheet { Sheet, Window }
import ./spans { Index, Span, SpanSet }
import ./store { Store }

// Opens the folder that the tests use, on their fake disk. This adds nothing to the disk's syncs.
pub fn test_folder() -> io.Folder {
  if io.exists("s") { io.Folder.open_to_edit("s") } else { io.Folder.open_or_create("s") }
}

// Opens the store in that folder.
pub fn test_store() -> Store {
  (opened, _) = store.open(test_folder(), :create)
  opened
}

// Returns the numbers from the lower of these up to, but not including, the higher.
pub fn span_of(a: Index, b: Index) -> Span { Span { start: min(a, b), end: max(a, b) } }

// Returns the numbers in each of these spans in turn.
pub fn numbers(spans: [Span]) -> List<Int> {
  var all = List<Int>()
  for span in spans {
    for number in span.start..span.end { all.push(number) }
  }

  all
}

pub fn at(cell: Str) -> Address { Address.read(cell) else panic("not a cell") }

// Replaces a rectangle that's as wide as the longest of these rows, in one write.
pub fn paste_rows(edit target: Sheet, corner: Str, take rows: List<List<Text>>) {
  width = rows.map(row => row.size).max() else 0
  target.paste_over(Window.of(sheet.block_area(at(corner), width, rows.size)), rows)
}

// Returns each of the sheet's values after its row and column, in reading order.
pub fn all_values(source: Sheet) -> List<(Int, Int, Text)> {
  source.read(Window.of(source.extent())).map(entry => (entry.row, entry.column, entry.value))
}

// Sorts all the rows by a column such as "A", or all the columns by a row such as "2:desc".
pub fn sort_all(edit target: Sheet, written_key: Str) {
  key = SortKey.read(written_key) else panic("not a key")
  direction = key.line.direction.other()
  lines = if direction is :rows { target.extent().rows } else { target.extent().columns }
  target.sort(direction, SpanSet.of([lines]), [key])
}

// The cells in a tile, or the runs in a page of the order.
pub table Sizing | count: axis.Capacity {
  tiny           | 3
  small          | 16
  usual          | 1024
  largest        | 1 << 20
}

// Where a sort puts each row.
pub type Arrangement = as_pasted | reversed | interleaved | in_sevens | shuffled

// The height has to be even, and have no factor in common with these multipliers.
fn Arrangement.place_of(self, row: Int, height: Size) -> Int {
  match self {
    :as_pasted => row
    :reversed => height - 1 - row
    :interleaved => row % (height / 2) * 2 + row / (height / 2)
    :in_sevens => row * 7 % height
    :shuffled => row * 929 % height
  }
}

// Returns a sheet that has been sorted by `height` keys in column A, after `fill` added the rest.
pub fn sorted_sheet<E>(
  tiles: Sizing,
  page_runs: axis.Capacity,
  order: Arrangement,
  height: Size,
  fill: fn(edit Sheet) fails E,
) -> Sheet {
  var made = sheet.create(test_folder(), tiles.count, page_runs)
  paste_rows(edit made, "A1", List.filled_by(height, row => ["{order.place_of(row, height)}"]))
  fill(edit made)
  sort_all(edit made, "A")
  made
}

// What the tests build awkward values and blocks from.
pub table Piece   | text: Str {
  letter          | "a"
  comma           | ","
  tab             | "\t"
  quote           | "\""
  space           | " "
  line_feed       | "\n"
  carriage_return | "\r"
  mark            | "\u{feff}"
}
