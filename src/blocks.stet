// Blocks of cells as CSV or TSV text.
import csv
import ./address { Address, Position }
import ./sheet { Sheet, Window }
import ./spans { Span, SpanSet }

pub table Format | separator: csv.Separator {
  csv            | ','
  tsv            | '\t'
}

const byte_order_mark = "\u{feff}"

// A large block is pasted in batches of about this many cells, which keeps its memory down.
const batch_cells = 1 << 18

// A block that is known to parse. It's as wide as its longest row.
pub type Block { text: Text, format: Format, width: Size, height: Size }

// A `plain` quote is an ordinary character. With `enclose`, so is one that doesn't enclose a field,
// as in `5" pot`.
pub type Quotes = plain | enclose

// A quote on this line may be a ditto mark, or may open a field.
pub data AmbiguousQuote { line: Int }

// With no choice of `quotes`, they enclose fields, unless one of them could be a ditto mark.
pub fn parse(text: Str, format: Format, quotes: Quotes?) -> Block {
  strict: Text = if quotes == :plain {
    // `csv.repair` steps over one mark, which mustn't be a second one that's part of a value.
    csv.repair(text, format.separator, csv.Leniency { quotes: :off }).trim_prefix(byte_order_mark)
  } else {
    written = text.trim_prefix(byte_order_mark)
    if quotes is none { refuse_ditto_marks(written, format) }
    refuse_joined_cells(written, format)
    csv.repair(written, format.separator, csv.Leniency { quotes: :allow_stray })
  }

  var reader = csv.reader_with_blank_lines(strict, format.separator), width = 0, height = 0
  while reader.next() {
    width = max(width, reader.row.size)
    height += 1
  }

  Block { text: strict, format, width, height }
}

// Where a byte is in its field. `closed` is just after a closing quote, which another would double.
type Spot = start | quoted | closed | bare

fn Spot.after(self, byte: u8, format: Format) -> Spot {
  if self is :quoted {
    return if byte == '"' { :closed } else { :quoted }
  }

  if byte == format.separator or byte is '\r' | '\n' { return :start }
  if byte == '"' and self is :start | :closed { :quoted } else { :bare }
}

fn refuse_ditto_marks(text: Str, format: Format) {
  var spot = Spot.start
  for at, byte in text.bytes {
    if byte == '"' and spot is :start and ends_field(text.bytes[at + 1..], format) {
      fail AmbiguousQuote { line: 1 + text.bytes[..at].count(earlier => earlier == '\n') }
    }

    spot = spot.after(byte, format)
  }
}

// Whether a field that isn't in quotes would end just before `rest`.
fn ends_field(rest: [u8], format: Format) -> Bool {
  next = rest.first() else return true
  next == format.separator or next == '\n' or rest.starts_with("\r\n")
}

// `csv.repair` takes `",5" pot` for one cell, but it's as likely to be a ditto mark and a size. A
// wrong guess would put the rest of the row in the wrong columns.
fn refuse_joined_cells(text: Str, format: Format) {
  var spot = Spot.start, has_quoted_separator = false, line = 1
  for byte in text.bytes {
    if byte == '\n' { line += 1 }

    spot = spot.after(byte, format)
    match spot {
      :start => has_quoted_separator = false
      :quoted => if byte == format.separator { has_quoted_separator = true }
      :closed => {}
      :bare => if has_quoted_separator { fail csv.ParseError { line, kind: :text_after_quote } }
    }
  }
}

// A batch rewrites each tile that it touches, so it should cover most of each. Lines therefore go
// in the order in which they're stored, and a wide block in batches that are hundreds of rows tall.
pub fn Block.paste_into(self, edit target: Sheet, corner: Address, batch_size: Size = batch_cells) {
  if @height == 0 { return }

  area = sheet.block_area(corner, @width, @height)
  row_pieces = target.as_stored(:rows, area.rows)
  column_pieces = target.as_stored(:columns, area.columns)
  last_piece = row_pieces.max_by(piece => piece.start) else panic("the block has rows")
  starts = @row_starts(last_piece.start - corner.row + 1)

  // Each batch reads the order of all the pieces, so it has at least a cell for each.
  full_size = max(batch_size, row_pieces.size + column_pieces.size)
  var band = Band { left: corner.column }
  for piece in row_pieces {
    var at = starts[piece.start - corner.row]
    for position in piece.start..piece.end {
      if band.cell_count() >= full_size and band.rows.size >= batch_size.isqrt() {
        @paste_band(edit target, edit band, column_pieces, full_size)
      }

      at = @add_row(edit band, position, at)
    }
  }

  @paste_band(edit target, edit band, column_pieces, full_size)
}

// Some of a block's rows, with the column where they begin. It holds places in the text and not
// values, as it may have many batches of cells.
data Band { left: Position, rows: List<Row> = [], edges: List<Size> = [] }

// A row's fields begin at `width` of the band's edges, from `first` on, and one more edge ends it.
data Row { position: Position, first: Size, width: Size }

fn Band.cell_count(self) -> Int { @edges.size - @rows.size }

// Adds the row that begins at `start` in the text, and returns where the next one begins.
fn Block.add_row(self, edit band: Band, position: Position, start: Size) -> Size {
  first = band.edges.size
  band.edges.push(start)

  // By now, each quote either encloses a field or is one of a pair inside it.
  var is_quoted = false, end = start
  for byte in @text.bytes[start..] {
    if byte == '"' { is_quoted = not is_quoted }
    if byte == '\n' and not is_quoted { break }
    end += 1
    if byte == @format.separator and not is_quoted { band.edges.push(end) }
  }

  band.rows.push(Row { position, first, width: band.edges.size - first })
  band.edges.push(end + 1)
  end + 1
}

// Pastes the band's rows, and takes them out of it.
fn Block.paste_band(self, edit target: Sheet, edit band: Band, columns: [Span], full_size: Size) {
  band.rows.sort_by_int(row => row.position)
  positions = SpanSet.of(band.rows.map(row => Span { start: row.position, end: row.position + 1 }))

  // A tall block's band is only just over the full size, and isn't worth cutting.
  for strip in band.strips(columns, 2 * full_size) {
    values = band.rows.map(row => @values(band, row, strip))
    target.paste_over(Window { rows: copy positions, columns: strip }, values)
  }

  band.rows.clear()
  band.edges.clear()
}

// Shares out these columns in turn, starting a new strip once one has `size` of the band's cells.
fn Band.strips(self, columns: [Span], size: Size) -> List<SpanSet> {
  ends = @rows.map(row => @left + row.width).sorted()
  var strips = List<SpanSet>(), strip = List<Span>(), cell_count = 0
  for piece in columns {
    var start = piece.start
    for column in piece.start..piece.end {
      if cell_count >= size {
        strip.push(Span { start, end: column })
        strips.push(SpanSet.of(replace(edit strip, [])))
        (start, cell_count) = (column, 0)
      }

      cell_count += ends.size - ends.partition_point(end => end <= column)
    }

    strip.push(Span { start, end: piece.end })
  }

  strips + [SpanSet.of(strip)]
}

// Returns the row's values in these columns, as far as it reaches.
fn Block.values(self, band: Band, row: Row, columns: SpanSet) -> List<Text> {
  var values = List<Text>()
  for span in columns.within(Span { start: band.left, end: band.left + row.width }) {
    for column in span.start..span.end {
      at = row.first + (column - band.left)
      values.push(value_of(@text[band.edges[at]..band.edges[at + 1] - 1]))
    }
  }

  values
}

// Undoes `field`. The last field of a row may be followed by the CR of its line end.
fn value_of(written: Str) -> Text {
  bare = written.trim_suffix("\r")
  if bare.starts_with("\"") { bare[1..bare.size - 1].replace("\"\"", "\"") } else { bare }
}

// Returns where each of the first `count` rows begins in the text.
fn Block.row_starts(self, count: Size) -> List<Size> {
  var starts: List<Size> = [0], spot = Spot.start
  for at, byte in @text.bytes {
    if starts.size == count { break }
    spot = spot.after(byte, @format)
    if byte == '\n' and spot is :start { starts.push(at + 1) }
  }

  starts
}

// Returns a value as it's written in a block, so that `parse` gives it back with `enclose`.
pub fn field(value: Str, format: Format, is_alone_in_row: Bool) -> Text {
  // Many CSV readers would skip a blank line.
  if value == "" and is_alone_in_row and format is :csv { return `""` }

  needs_quotes = value.bytes.any(byte => byte == format.separator or byte is '"' | '\r' | '\n')
    or value.starts_with(byte_order_mark)
  if needs_quotes { "\"" + value.replace("\"", "\"\"") + "\"" } else { value }
}
