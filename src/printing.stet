// What the commands print. A window goes a band of rows at a time, and an empty cell takes no
// memory, so it can be of any size.
import io
import printf
import unicode
import ./address { Direction, Lines, Position, Rectangle, label }
import ./blocks
import ./sheet { Entry, Sheet, Window }
import ./spans { Span, SpanSet }
import ./sweep { Limits, Sweep }

const band_rows = 256
const gutter = 2

// Each band is a table of its own, so a long window repeats its column labels.
pub fn print_table(sheet: Sheet, window: Window, add: fn([u8]) fails io.Error) {
  read_bands(sheet, window, (band, edit entries) => print_band_table(band, edit entries, add))
}

// Prints only the values, exactly, in a form that `paste` reads.
pub fn print_block(
  sheet: Sheet,
  window: Window,
  format: blocks.Format,
  add: fn([u8]) fails io.Error,
) {
  is_one_column = window.columns.spans is [columns] and columns.size() == 1
  read_bands(sheet, window, (band, edit entries) => each_row(band, entries, (_, cells) => {
    var is_first = true
    each_text(band.columns.spans, cells, (_, text) => {
      if not is_first { add([format.separator]) }
      add(blocks.field(text, format, is_one_column))
      is_first = false
    })

    add("\n")
  }))
}

pub fn names_table(sheet: Sheet) -> Text {
  rows: List<List<Text>> = sheet.names().map(((name, window)) => [name, whereabouts(window)])
  unicode.format_table(rows, [])
}

pub fn tiles_table(sheet: Sheet) -> Text {
  var rows: List<List<Text>> = [["form", "cells", "area", "page", "bytes"]]
  for tile in sheet.survey() {
    area = "{tile.area.rows.size()}x{tile.area.columns.size()}"
    rows.push([
      tile.form.name,
      "{tile.cell_count}",
      area,
      "{tile.record.page}",
      "{tile.record.size}",
    ])
  }

  unicode.format_table(rows, [:left, :right, :right, :right, :right])
}

pub fn check_report(sheet: Sheet) -> Text {
  tiles = sheet.survey()
  rows = sheet.extent().rows.size().with_noun("row", "rows")
  columns = sheet.extent().columns.size().with_noun("column", "columns")
  cells = tiles.sum(tile => tile.cell_count).with_noun("value", "values")
  "ok: {rows}, {columns}, {cells} in {tiles.size.with_noun("tile", "tiles")}\n"
}

fn whereabouts(range: Window?) -> Text {
  window = range else return "(deleted)"
  if window.rows.spans is [rows] and window.columns.spans is [columns] {
    return "{Rectangle { rows, columns }}"
  }

  "columns {pieces(:columns, window.columns)} of rows {pieces(:rows, window.rows)}"
}

fn pieces(direction: Direction, lines: SpanSet) -> Text {
  lines.spans.map(positions => "{Lines { direction, positions }}").join(",")
}

// Visits each band with its entries.
fn read_bands<E>(sheet: Sheet, window: Window, visit: fn(Window, edit [Entry]) fails E) {
  var sweep = Sweep(sheet, window, Limits.of(sheet))
  each_band(window.rows, rows => {
    var entries = sweep.read(rows.bounds())
    visit(Window { rows: copy rows, columns: copy window.columns }, edit entries)
  })
}

fn each_band<E>(all: SpanSet, visit: fn(SpanSet) fails E) {
  var rows = SpanSet(), count = 0
  for span in all.spans {
    var start = span.start
    while start < span.end {
      end = min(span.end, start + band_rows - count)
      rows.add(Span { start, end })
      count += end - start
      start = end
      if count == band_rows {
        visit(replace(edit rows, SpanSet()))
        count = 0
      }
    }
  }

  if count > 0 { visit(rows) }
}

// Visits each of the band's rows, even an empty one, with its entries.
fn each_row<E>(band: Window, entries: [Entry], visit: fn(Position, [Entry]) fails E) {
  var next = 0
  band.rows.each(row => {
    first = next
    while next < entries.size and entries[next].row == row { next += 1 }
    visit(row, entries[first..next])
  })
}

// Visits each of the columns with its text in one row.
fn each_text<E>(columns: [Span], row: [Entry], visit: fn(Position, Str) fails E) {
  var next = 0
  for span in columns {
    for column in span.start..span.end {
      if row.get(next) is some(entry) and entry.column == column {
        visit(column, entry.value)
        next += 1
      } else {
        visit(column, "")
      }
    }
  }
}

fn print_band_table(band: Window, edit entries: [Entry], add: fn([u8]) fails io.Error) {
  var widths = Map<Position, Int>()
  for edit entry in entries {
    entry.value = printf.replace_control_chars(entry.value)
    edit width = widths.get_or_insert(entry.column, 0)
    width = max(width, unicode.display_width(entry.value))
  }

  last_rows = band.rows.spans.last() else panic("a band has rows")
  margin = label(:rows, last_rows.end - 1).size

  var line = TableLine { owed_spaces: margin }
  band.columns.each(column => line.add_cell(label(:columns, column), width_of(column, widths), add))
  add("\n")

  each_row(band, entries, (row, cells) => {
    add(label(:rows, row).pad_start(margin))
    line = TableLine {}

    // Nothing is printed for the empty cells that end a row, so they mustn't take any time.
    filled = band.columns.within(Span { start: 0, end: (cells.last()?.column else -1) + 1 })
    each_text(filled, cells, (column, text) => line.add_cell(text, width_of(column, widths), add))
    add("\n")
  })
}

fn width_of(column: Position, widths: Map<Position, Int>) -> Int {
  max(label(:columns, column).size, widths.get(column) else 0)
}

// Padding is only printed once something follows it, so that no line ends in spaces.
data TableLine { owed_spaces: Int = 0 }

fn TableLine.add_cell(edit self, text: Str, width: Int, add: fn([u8]) fails io.Error) {
  @owed_spaces += gutter
  if text != "" {
    for _ in 0..@owed_spaces { add(" ") }
    add(text)
    @owed_spaces = 0
  }

  @owed_spaces += width - unicode.display_width(text)
}
