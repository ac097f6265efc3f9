// Blocks of cells as CSV or TSV text.
import csv
import ./address { Cell, Position }
import ./sheet { Sheet }
import ./spans { Span, SpanSet }

pub table Format | separator: csv.Separator {
  csv            | ','
  tsv            | '\t'
}

const byte_order_mark = "\u{feff}"

// A large block is pasted in batches of about this many cells, which keeps its memory down.
const batch_cells = 1 << 18

// A block that is known to parse. It's as wide as its longest row.
pub type Block { text: Text, format: Format, width: Size, height: Size }

// A `plain` quote is an ordinary character. With `enclose`, so is one that doesn't enclose a field,
// as in `5" pot`.
pub type Quotes = plain | enclose

// A quote on this line may be a ditto mark, or may open a field.
pub data AmbiguousQuote { line: Int }

// With no choice of `quotes`, they enclose fields, unless one of them could be a ditto mark.
pub fn parse(text: Str, format: Format, quotes: Quotes?) -> Block {
  strict: Text = if quotes == :plain {
    // `csv.repair` steps over one mark, which mustn't be a second one that's part of a value.
    csv.repair(text, format.separator, csv.Leniency { quotes: :off }).trim_prefix(byte_order_mark)
  } else {
    written = text.trim_prefix(byte_order_mark)
    if quotes is none { refuse_ditto_marks(written, format) }
    refuse_joined_cells(written, format)
    csv.repair(written, format.separator, csv.Leniency { quotes: :allow_stray })
  }

  var reader = csv.reader_with_blank_lines(strict, format.separator), width = 0, height = 0
  while reader.next() {
    width = max(width, reader.row.size)
    height += 1
  }

  Block { text: strict, format, width, height }
}

// Where a byte is in its field. `closed` is just after a closing quote, which another would double.
type Spot = start | quoted | closed | bare

fn Spot.after(self, byte: u8, format: Format) -> Spot {
  if self is :quoted {
    return if byte == '"' { :closed } else { :quoted }
  }

  if byte == format.separator or byte is '\r' | '\n' { return :start }
  if byte == '"' and self is :start | :closed { :quoted } else { :bare }
}

fn refuse_ditto_marks(text: Str, format: Format) {
  var spot = Spot.start
  for at, byte in text.bytes {
    if byte == '"' and spot is :start and ends_field(text.bytes[at + 1..], format) {
      fail AmbiguousQuote { line: 1 + text.bytes[..at].count(earlier => earlier == '\n') }
    }

    spot = spot.after(byte, format)
  }
}

// Whether a field that isn't in quotes would end just before `rest`.
fn ends_field(rest: [u8], format: Format) -> Bool {
  next = rest.first() else return true
  next == format.separator or next == '\n' or rest.starts_with("\r\n")
}

// `csv.repair` takes `",5" pot` for one cell, but it's as likely to be a ditto mark and a size. A
// wrong guess would put the rest of the row in the wrong columns.
fn refuse_joined_cells(text: Str, format: Format) {
  var spot = Spot.start, has_quoted_separator = false, line = 1
  for byte in text.bytes {
    if byte == '\n' { line += 1 }

    spot = spot.after(byte, format)
    match spot {
      :start => has_quoted_separator = false
      :quoted => if byte == format.separator { has_quoted_separator = true }
      :closed => {}
      :bare => if has_quoted_separator { fail csv.ParseError { line, kind: :text_after_quote } }
    }
  }
}

// The rows go in the order in which they're stored. After a sort, any other would have each batch
// rewrite most of the tiles.
pub fn Block.paste_into(self, edit target: Sheet, corner: Cell, batch_size: Size = batch_cells) {
  if @height == 0 { return }

  area = sheet.block_area(corner, @width, @height)
  pieces = target.as_stored(:rows, area.rows)
  last_piece = pieces.max_by(piece => piece.start) else panic("the block has rows")
  starts = @row_starts(last_piece.start - corner.row + 1)

  // Each batch reads the order of all the pieces, so it has at least a cell for each.
  full_size = max(batch_size, pieces.size)
  var batch = List<(Position, List<Text>)>(), cell_count = 0
  for piece in pieces {
    rest = @text[starts[piece.start - corner.row]..]
    var reader = csv.reader_with_blank_lines(rest, @format.separator)
    for row in piece.start..piece.end {
      if cell_count >= full_size {
        paste_batch(edit target, area.columns, replace(edit batch, []))
        cell_count = 0
      }

      if not reader.next() { panic("the block's rows were counted") }
      cell_count += reader.row.size
      batch.push((row, copy reader.row))
    }
  }

  paste_batch(edit target, area.columns, batch)
}

// Returns where each of the first `count` rows begins in the text.
fn Block.row_starts(self, count: Size) -> List<Size> {
  var starts: List<Size> = [0], spot = Spot.start
  for at, byte in @text.bytes {
    if starts.size == count { break }
    spot = spot.after(byte, @format)
    if byte == '\n' and spot is :start { starts.push(at + 1) }
  }

  starts
}

fn paste_batch(edit target: Sheet, columns: Span, take batch: List<(Position, List<Text>)>) {
  batch.sort_by_int(each => each.0)
  var positions = SpanSet(), rows = List<List<Text>>()
  for (start, row) in take batch {
    positions.add(Span { start, end: start + 1 })
    rows.push(row)
  }

  target.paste_over(sheet.Window { rows: positions, columns: SpanSet.of([columns]) }, rows)
}

// Returns a value as it's written in a block, so that `parse` gives it back with `enclose`.
pub fn field(value: Str, format: Format, is_alone_in_row: Bool) -> Text {
  // Many CSV readers would skip a blank line.
  if value == "" and is_alone_in_row and format is :csv { return `""` }

  needs_quotes = value.bytes.any(byte => byte == format.separator or byte is '"' | '\r' | '\n')
    or value.starts_with(byte_order_mark)
  if needs_quotes { "\"" + value.replace("\"", "\"\"") + "\"" } else { value }
}
