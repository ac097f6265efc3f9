import system { FakeDisk }
import ./sheet { Window }

with Fs, Disk, FileInfo, FileControl = FakeDisk.new()

fn pasted(text: Str, format: Format, batch_size: Size = 100) -> List<(Int, Int, Text)> {
  var target = sheet.create("s", 4, 2)
  parse(text, format).paste_into(edit target, Cell { row: 0, column: 0 }, batch_size)
  target.read(Window.of(target.extent())).map(entry => (entry.row, entry.column, entry.value))
}

table Piece       | text: Str {
  letter          | "a"
  comma           | ","
  tab             | "\t"
  quote           | "\""
  space           | " "
  line_feed       | "\n"
  carriage_return | "\r"
  mark            | "\u{feff}"
}

test "any values read back from their fields" (rows: List<[List<Piece>; 2]>, format: Format) {
  var text = "", expected = List<(Int, Int, Text)>()
  for row, cells in rows {
    for column, pieces in cells {
      value = pieces.map(piece => piece.text).join("")
      if value != "" { expected.push((row, column, value)) }
      text.add(field(value, format))
      text.push(if column == 0 { format.separator } else { '\n' })
    }
  }

  expect pasted(text, format) == expected
}

test "a blank line is a row, whatever the size of a batch" {
  expect pasted("\u{feff}a,b\r\n\r\n,5\" pot", :csv, each(1..6))
    == [(0, 0, "a"), (0, 1, "b"), (2, 1, "5\" pot")]
}
