// Blocks of cells as CSV or TSV text.
import csv
import ./address { Cell, Position }
import ./sheet { Refusal, Sheet }

pub table Format | separator: csv.Separator {
  csv            | ','
  tsv            | '\t'
}

const byte_order_mark = "\u{feff}"

// A large block is pasted in batches of about this many cells, which keeps its memory down.
const batch_cells = 1 << 18

// A block that is known to parse. It's as wide as its longest row.
pub type Block { text: Text, format: Format, width: Size }

// A quote that doesn't enclose a cell, as in `5" pot`, is part of the value.
pub fn parse(text: Str, format: Format) -> Block {
  written = text.trim_prefix(byte_order_mark)
  refuse_joined_cells(written, format)
  strict = csv.repair(written, format.separator, csv.Leniency { quotes: :allow_stray })

  var reader = csv.reader_with_blank_lines(strict, format.separator), width = 0
  while reader.next() { width = max(width, reader.row.size) }
  Block { text: strict, format, width }
}

// Where a byte is in its field. At an `edge`, which is the start or just after a closing quote, a
// quote leads into the quoted part.
type Spot = edge | quoted | bare

// `csv.repair` takes `",5" pot` for one cell, but it's as likely to be a ditto mark and a size. A
// wrong guess would put the rest of the row in the wrong columns.
fn refuse_joined_cells(text: Str, format: Format) {
  var spot = Spot.edge, has_quoted_separator = false, line = 1
  for byte in text.bytes {
    if byte == '\n' { line += 1 }

    if spot is :quoted {
      if byte == '"' { spot = :edge }
      if byte == format.separator { has_quoted_separator = true }
    } else if byte == format.separator or byte is '\r' | '\n' {
      (spot, has_quoted_separator) = (:edge, false)
    } else if byte == '"' and spot is :edge {
      spot = :quoted
    } else if has_quoted_separator {
      fail csv.ParseError { line, kind: :text_after_quote }
    } else {
      spot = :bare
    }
  }
}

pub fn Block.paste_into(self, edit sheet: Sheet, corner: Cell, batch_size: Size = batch_cells) {
  var reader = csv.reader_with_blank_lines(@text, @format.separator), top: Int = corner.row
  loop {
    var rows = List<List<Text>>(), cell_count = 0
    while cell_count < batch_size and reader.next() {
      cell_count += reader.row.size
      rows.push(copy reader.row)
    }

    if rows.is_empty() { return }
    row = Position.of(top) else fail Refusal.too_far
    top += rows.size
    sheet.paste(Cell { row, column: corner.column }, @width, rows)
  }
}

// Returns a value as it's written in a block, so that `parse` gives it back.
pub fn field(value: Str, format: Format) -> Text {
  needs_quotes = value.bytes.any(byte => byte == format.separator or byte is '"' | '\r' | '\n')
    or value.starts_with(byte_order_mark)
  if needs_quotes { "\"" + value.replace("\"", "\"\"") + "\"" } else { value }
}
