import system { FakeDisk }
import ./blocks { Format, field }
import ./helpers { Piece, all_values, at, paste_rows, sort_all, test_folder }

with Fs, Disk, FileInfo, FileControl = FakeDisk.new()

type Few = Int where 0 <= it <= 9

test "a block lands in place on sorted rows, whatever the size of a write" (
  keys: [Few; 8],
  top: Few,
  spellings: List<(List<Piece>, List<Piece>?)>,
  write_size: Few,
  format: Format,
  has_cr: Bool,
) {
  var target = sheet.create(test_folder(), 4, 2)
  paste_rows(edit target, "A1", keys.map(key => ["{key}", "old", "old"]))
  sort_all(edit target, "A")

  var grid: List<List<Text>> = keys.sorted().map(each => ["{each}", "old", "old"]), text = ""
  grid.grow_to(top + spellings.size, ["", "", ""])
  width = 1 + Int(spellings.any(row => row.1 is not none))
  for down, (first, second) in spellings {
    values = [first, second else []].map(pieces => pieces.map(piece => piece.text).join(""))
    for across in 0..width { grid[top + down][1 + across] = values[across] }
    fields = values[..1 + Int(second is not none)].map(value => field(value, format, false))
    text.add(fields.join("{Char(format.separator)}") + if has_cr { "\r\n" } else { "\n" })
  }

  block = blocks.parse(text, format, :enclose)
  paste(edit target, block, Address { row: top, column: 1 }, write_size)
  entries = target.read(Window.of(target.extent()))
  expect entries.all(entry => grid[entry.row][entry.column] == entry.value)
  expect entries.size == grid.sum(row => row.count(value => value != ""))
}

type Ragged = List<List<List<Piece>>> where it.size <= 6

test "a ragged block lands in place on sorted columns, whatever the size of a write" (
  keys: [Few; 8],
  left: Few,
  spellings: Ragged,
  write_size: Few,
  format: Format,
  has_cr: Bool,
) {
  var target = sheet.create(test_folder(), 4, 2)
  olds: List<Text> = List.filled(8, "old")
  paste_rows(edit target, "A1", [keys.map(key => "{key}"), olds, olds, olds])
  sort_all(edit target, "1")

  // A row with no fields is written as a blank line, which has one.
  rows = spellings.map(row => row.map(pieces => pieces.map(piece => piece.text).join("")))
  width = rows.map(row => max(row.size, 1)).max() else 0
  var grid: List<List<Text>> = [keys.sorted().map(each => "{each}"), olds, olds, olds], text = ""
  grid.grow_to(1 + rows.size, [])
  for down, row in rows {
    grid[1 + down].grow_to(left + width, "")
    for across in 0..width { grid[1 + down][left + across] = copy row.get(across) else "" }
    fields = row.map(value => field(value, format, false))
    text.add(fields.join("{Char(format.separator)}") + if has_cr { "\r\n" } else { "\n" })
  }

  block = blocks.parse(text, format, :enclose)
  paste(edit target, block, Address { row: 1, column: left }, write_size)
  entries = target.read(Window.of(target.extent()))
  expect entries.all(entry => grid[entry.row][entry.column] == entry.value)
  expect entries.size == grid.sum(row => row.count(value => value != ""))
  expect target.extent().columns.size() == if rows.is_empty() { 8 } else { max(8, left + width) }
}

test "a blank line is a row, whatever the size of a write" {
  var target = sheet.create(test_folder(), 4, 2)
  block = blocks.parse("\u{feff}a,b\r\n\r\n,5\" pot", :csv, none)
  paste(edit target, block, at("A1"), each(1..6))
  expect all_values(target) == [(0, 0, "a"), (0, 1, "b"), (2, 1, "5\" pot")]
}
