// Blocks of cells as CSV or TSV text: checking it, finding its fields and writing a value as one.
import csv

pub table Format | separator: csv.Separator {
  csv            | ','
  tsv            | '\t'
}

const byte_order_mark = "\u{feff}"

// A block whose text has been made strict, so each quote either encloses a field or is one of a
// pair inside it. It's as wide as its longest row.
pub type Block { text: Text, format: Format, pub readonly width: Size, pub readonly height: Size }

// A `plain` quote is an ordinary character. With `enclose`, so is one that doesn't enclose a field,
// as in `5" pot`.
pub type Quotes = plain | enclose

// A quote on this line may be a ditto mark, or may open a field.
pub data AmbiguousQuote { line: Int }

// With no choice of `quotes`, they enclose fields, unless one of them could be a ditto mark.
pub fn parse(text: Str, format: Format, quotes: Quotes?) -> Block {
  strict: Text = if quotes == :plain {
    // `csv.repair` steps over one mark, which mustn't be a second one that's part of a value.
    csv.repair(text, format.separator, csv.Leniency { quotes: :off }).trim_prefix(byte_order_mark)
  } else {
    written = text.trim_prefix(byte_order_mark)
    if quotes is none { refuse_ditto_marks(written, format) }
    refuse_joined_cells(written, format)
    csv.repair(written, format.separator, csv.Leniency { quotes: :allow_stray })
  }

  var reader = csv.reader_with_blank_lines(strict, format.separator), width = 0, height = 0
  while reader.next() {
    width = max(width, reader.row.size)
    height += 1
  }

  Block { text: strict, format, width, height }
}

// Where a byte is in its field, in text as it was typed, where a quote may be anywhere. `closed` is
// just after a closing quote, which another would double.
type Spot = start | quoted | closed | bare

fn Spot.after(self, byte: u8, format: Format) -> Spot {
  if self is :quoted {
    return if byte == '"' { :closed } else { :quoted }
  }

  if byte == format.separator or byte is '\r' | '\n' { return :start }
  if byte == '"' and self is :start | :closed { :quoted } else { :bare }
}

fn refuse_ditto_marks(text: Str, format: Format) {
  var spot = Spot.start
  for at, byte in text.bytes {
    if byte == '"' and spot is :start and ends_field(text.bytes[at + 1..], format) {
      fail AmbiguousQuote { line: 1 + text.bytes[..at].count(earlier => earlier == '\n') }
    }

    spot = spot.after(byte, format)
  }
}

// Whether a field that isn't in quotes would end just before `rest`.
fn ends_field(rest: [u8], format: Format) -> Bool {
  next = rest.first() else return true
  next == format.separator or next == '\n' or rest.starts_with("\r\n")
}

// `csv.repair` takes `",5" pot` for one cell, but it's as likely to be a ditto mark and a size. A
// wrong guess would put the rest of the row in the wrong columns.
fn refuse_joined_cells(text: Str, format: Format) {
  var spot = Spot.start, has_quoted_separator = false, line = 1
  for byte in text.bytes {
    if byte == '\n' { line += 1 }

    spot = spot.after(byte, format)
    match spot {
      :start => has_quoted_separator = false
      :quoted => if byte == format.separator { has_quoted_separator = true }
      :closed => {}
      :bare => if has_quoted_separator { fail csv.ParseError { line, kind: :text_after_quote } }
    }
  }
}

// Returns where each of the first `count` rows begins in the text.
pub fn Block.row_starts(self, count: Size) -> List<Size> {
  var starts: List<Size> = [0]
  while starts.size < count {
    starts.push(@each_field(starts[starts.size - 1], _ => {}))
  }

  starts
}

// Visits the start of each field in the row that begins at `start`, and returns the next row's.
pub fn Block.each_field(self, start: Size, visit: fn(Size)) -> Size {
  var at = start
  loop {
    visit(at)
    end = @field_end(at)
    at = end + 1
    if @text.get(end) != @format.separator { return at }
  }
}

// Returns the place of the separator or LF that ends this field, or else the text's size. The text
// is strict, so this can jump from quote to quote. Using `Spot` made long values slower to paste.
fn Block.field_end(self, start: Size) -> Size {
  bytes = @text.bytes
  var at = start
  while bytes.get(at) == '"' {
    at += 2 + (bytes[at + 1..].find('"') else panic("quotes are in pairs"))
  }

  while at < bytes.size and bytes[at] != @format.separator and bytes[at] != '\n' { at += 1 }
  at
}

// Returns the value of the field that begins at `start`, given where the next one does. This undoes
// `field`.
pub fn Block.value(self, start: Size, next_start: Size) -> Text {
  // The last field of a row may be followed by the CR of its line end.
  written = @text[start..next_start - 1].trim_suffix("\r")
  if not written.starts_with("\"") { return written }
  written[1..written.size - 1].replace("\"\"", "\"")
}

// Returns a value as it's written in a block, so that `parse` gives it back with `enclose`.
pub fn field(value: Str, format: Format, is_alone_in_row: Bool) -> Text {
  // Many CSV readers would skip a blank line.
  if value == "" and is_alone_in_row and format is :csv { return `""` }

  needs_quotes = value.bytes.any(byte => byte == format.separator or byte is '"' | '\r' | '\n')
    or value.starts_with(byte_order_mark)
  if needs_quotes { "\"" + value.replace("\"", "\"\"") + "\"" } else { value }
}
