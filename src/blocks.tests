import system { FakeDisk }
import ./helpers { Piece, all_values, at, test_folder }
import ./pasting
import ./sheet

with Fs, Disk, FileInfo, FileControl = FakeDisk.new()

fn pasted(text: Str, format: Format, quotes: Quotes? = none) -> List<(Int, Int, Text)> {
  var target = sheet.create(test_folder(), 4, 2)
  pasting.paste(edit target, parse(text, format, quotes), at("A1"), 100)
  all_values(target)
}

test "any values read back from their fields" (rows: List<[List<Piece>; 2]>, format: Format) {
  var text = "", expected = List<(Int, Int, Text)>()
  for row, cells in rows {
    for column, pieces in cells {
      value = pieces.map(piece => piece.text).join("")
      if value != "" { expected.push((row, column, value)) }
      text.add(field(value, format, is_alone_in_row: false))
      text.push(if column == 0 { format.separator } else { '\n' })
    }
  }

  expect pasted(text, format, :enclose) == expected
}

test "a byte order mark in the middle of a block is an ordinary character" {
  expect pasted("\u{feff}\"a,b\"\n".repeat(2), :csv)
    == [(0, 0, "a,b"), (1, 0, "\u{feff}\"a"), (1, 1, `b"`)]
}

test "a plain quote may follow a value's own byte order mark" {
  expect pasted("\u{feff}\u{feff}\"", :csv, :plain) == [(0, 0, "\u{feff}\"")]
}

// Returns what follows a field, if the text starts with that whole field.
fn after_field(text: Str, written: Str, format: Format) -> Text? {
  rest = try text.strip_prefix(written)
  next = rest.get(0) else '\n'
  if next == format.separator or next is '\r' | '\n' { rest } else { none }
}

// Walks the text, and finds each value in its own row and column. A value is either wholly in
// quotes, or is as it's written, and then no separator or line break is part of it.
fn expect_cells_in_place(text: Str, format: Format) {
  entries = pasted(text, format, :enclose) catch csv.ParseError(_) { return }
  var cells = Map.of(entries, ((row, column, value)) => ((row, column), copy value))
  var rest: Text = text.trim_prefix("\u{feff}"), row = 0, column = 0
  while rest != "" {
    value = cells.swap_remove((row, column)) else ""
    if after_field(rest, "\"" + value.replace("\"", "\"\"") + "\"", format) is some(after) {
      rest = after
    } else {
      expect not value.bytes.any(byte => byte == format.separator or byte is '\r' | '\n')
      rest = after_field(rest, value, format) else panic("a value isn't where it was written")
    }

    (row, column) = if rest.get(0) == format.separator { (row, column + 1) } else { (row + 1, 0) }
    rest = copy rest.strip_prefix("\r\n") else rest[min(1, rest.size)..]
  }

  expect cells.is_empty()
}

// With plain quotes, a block is just cut at its line ends and separators.
fn expect_plain_cells(text: Str, format: Format) {
  lines = text.trim_prefix("\u{feff}").replace("\r\n", "\n")
  if lines.has('\r') {
    expect parse(text, format, :plain) fails csv.ParseError { kind: :bare_cr, .. }
    return
  }

  var expected = List<(Int, Int, Text)>()
  for row, line in lines.split('\n').list() {
    for column, value in line.split(format.separator).list() {
      if value != "" { expected.push((row, column, value)) }
    }
  }

  expect pasted(text, format, :plain) == expected
}

// By default, a block reads as it does with `enclose`, unless that gives a value that starts with
// the separator or a line end.
fn expect_default_cells(text: Str, format: Format) {
  entries = pasted(text, format, :enclose) catch csv.ParseError(_) {
    expect parse(text, format, none) fails
    return
  }

  var quoted_line_ends = 0
  for (row, _, value) in entries {
    if value[0] == format.separator or value.starts_with("\n") or value.starts_with("\r\n") {
      line = 1 + row + quoted_line_ends
      expect parse(text, format, none) fails AmbiguousQuote { line: line }
      return
    }

    quoted_line_ends += value.count("\n")
  }

  expect pasted(text, format) == entries
}

fn expect_each_reading(text: Str, format: Format) {
  expect_cells_in_place(text, format)
  expect_plain_cells(text, format)
  expect_default_cells(text, format)
}

test "any block is refused, or has each value in its place" (pieces: List<Piece>, format: Format) {
  expect_each_reading(pieces.map(piece => piece.text).join(""), format)
}

test "so is every short block" {
  set_time_limit(5m)
  format = each(Format.all)
  alphabet: List<Text> = ["a", "\"", "\n", "{Char(format.separator)}"]
  var texts: List<Text> = [""]
  for _ in 0..7 {
    texts = texts.flat_map(text => alphabet.map(last => text + last))
    for text in texts { expect_each_reading(text, format) }
  }
}

test "so is every block of four pieces, with spaces, CRs and byte order marks" {
  format = each(Format.all)
  var texts: List<Text> = [""]
  for _ in 0..4 {
    texts = texts.flat_map(text => Piece.all.map(last => text + last.text))
  }

  for text in texts { expect_each_reading(text, format) }
}

test "stray quotes that can only be read one way are accepted" {
  value = each(`5" pot`, `"big" leaf`, `2" x 3"`, `"a"b"c"`)
  expect pasted("\"x,y\",{value},{value},\"x,\"\"y\"\"\"\r\n{value}", :csv)
    == [(0, 0, "x,y"), (0, 1, value), (0, 2, value), (0, 3, `x,"y"`), (1, 0, value)]
}

test "a later mark may close a field that a stray quote opened, unless quotes are plain" {
  text = "\"wet,2.25\np3,\"\n"
  expect pasted(text, :csv) == [(0, 0, "wet,2.25\np3,")]
  expect pasted(text, :csv, :plain) == [(0, 0, `"wet`), (0, 1, "2.25"), (1, 0, "p3"), (1, 1, `"`)]
}

// A field as someone types it, and what they mean by it. A comma stands for the separator.
table Typed   | written: Str | meant: Str {
  ditto       | `"`          | `"`
  empty       | ""           | ""
  number      | "1.5"        | "1.5"
  inches      | `5"`         | `5"`
  nickname    | `"big" leaf` | `"big" leaf`
  no_text     | `""`         | ""
  list        | `"a,b,"`     | "a,b,"
  inner_quote | `"a,"",b"`   | `a,",b`
  two_lines   | "\"a\nb\n\"" | "a\nb\n"
}

test "lone ditto marks never move a value, wherever they are" (
  rows: List<List<Typed>>,
  format: Format,
  has_cr: Bool,
  has_last_line_end: Bool,
) {
  separator = "{Char(format.separator)}"
  line_end = if has_cr { "\r\n" } else { "\n" }
  var text = rows.map(row => row.map(typed => typed.written).join(",")).join(line_end)
  if has_last_line_end { text.add(line_end) }

  var meant = List<(Int, Int, Text)>()
  for row, fields in rows {
    for column, typed in fields {
      if typed.meant != "" {
        meant.push((row, column, typed.meant.replace(",", separator)))
      }
    }
  }

  entries = pasted(text.replace(",", separator), format) catch _ {
    expect rows.any(row => row.has(:ditto))
    return
  }

  expect entries == meant
}
