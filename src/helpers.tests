import io
import ./address { Address }
import ./sheet { Sheet, Window }
import ./spans { Index, Span }
import ./store { Store }

// Opens the folder that the tests use, on their fake disk. This adds nothing to the disk's syncs.
pub fn test_folder() -> io.Folder {
  if io.exists("s") { io.Folder.open_to_edit("s") } else { io.Folder.open_or_create("s") }
}

// Opens the store in that folder.
pub fn test_store() -> Store {
  (opened, _) = store.open(test_folder(), :create)
  opened
}

// Returns the numbers from the lower of these up to, but not including, the higher.
pub fn span_of(a: Index, b: Index) -> Span { Span { start: min(a, b), end: max(a, b) } }

// Returns the numbers in each of these spans in turn.
pub fn numbers(spans: [Span]) -> List<Int> {
  var all = List<Int>()
  for span in spans {
    for number in span.start..span.end { all.push(number) }
  }

  all
}

pub fn at(cell: Str) -> Address { Address.read(cell) else panic("not a cell") }

// Replaces a rectangle that's as wide as the longest of these rows, in one write.
pub fn paste_rows(edit target: Sheet, corner: Str, take rows: List<List<Text>>) {
  width = rows.map(row => row.size).max() else 0
  target.paste_over(Window.of(sheet.block_area(at(corner), width, rows.size)), rows)
}

// Returns each of the sheet's values after its row and column, in reading order.
pub fn all_values(source: Sheet) -> List<(Int, Int, Text)> {
  source.read(Window.of(source.extent())).map(entry => (entry.row, entry.column, entry.value))
}

// What the tests build awkward values and blocks from.
pub table Piece   | text: Str {
  letter          | "a"
  comma           | ","
  tab             | "\t"
  quote           | "\""
  space           | " "
  line_feed       | "\n"
  carriage_return | "\r"
  mark            | "\u{feff}"
}
