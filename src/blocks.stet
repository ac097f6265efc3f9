// Blocks of cells as CSV or TSV text.
import csv
import ./address { Cell, Position }
import ./sheet { Refusal, Sheet }

pub table Format | separator: csv.Separator {
  csv            | ','
  tsv            | '\t'
}

const byte_order_mark = "\u{feff}"

// A large block is pasted in batches of about this many cells, which keeps its memory down.
const batch_cells = 1 << 18

// A block that is known to parse. It's as wide as its longest row.
pub type Block { text: Text, format: Format, width: Size }

// A quote that doesn't enclose a cell, as in `5" pot`, is part of the value.
pub fn parse(text: Str, format: Format) -> Block {
  leniency = csv.Leniency { quotes: :allow_stray }
  strict = csv.repair(text.trim_prefix(byte_order_mark), format.separator, leniency)

  var reader = csv.reader_with_blank_lines(strict, format.separator), width = 0
  while reader.next() { width = max(width, reader.row.size) }
  Block { text: strict, format, width }
}

pub fn Block.paste_into(self, edit sheet: Sheet, corner: Cell, batch_size: Size = batch_cells) {
  var reader = csv.reader_with_blank_lines(@text, @format.separator), top: Int = corner.row
  loop {
    var rows = List<List<Text>>(), cell_count = 0
    while cell_count < batch_size and reader.next() {
      cell_count += reader.row.size
      rows.push(copy reader.row)
    }

    if rows.is_empty() { return }
    row = Position.of(top) else fail Refusal.too_far
    top += rows.size
    sheet.paste(Cell { row, column: corner.column }, @width, rows)
  }
}

// Returns a value as it's written in a block, so that `parse` gives it back.
pub fn field(value: Str, format: Format) -> Text {
  needs_quotes = value.bytes.any(byte => byte == format.separator or byte is '"' | '\r' | '\n')
    or value.starts_with(byte_order_mark)
  if needs_quotes { "\"" + value.replace("\"", "\"\"") + "\"" } else { value }
}
