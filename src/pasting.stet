// The plan for pasting a block, which keeps its memory down and rewrites each tile about once.
//
// The block's rows are taken a *batch* at a time. A batch's columns are cut into *strips*, and each
// strip is one write to the sheet. Only a wide block has more than one strip in a batch.
//
// A write rewrites each tile that it touches, so it should cover most of each. Lines therefore go
// in the order in which they're stored, and a wide block's batches are hundreds of rows tall.
import ./address { Address, Position }
import ./blocks { Block }
import ./sheet { Sheet, Window }
import ./spans { Span, SpanSet }

const cells_per_write = 1 << 18

// Some of a block's rows, with the column where they begin. Its `edges` are where their fields
// begin in the block's text. Values are only made for one strip at a time.
data Batch { left: Position, rows: List<Row> = [], edges: List<Size> = [] }

// A row's fields begin at `width` of the batch's edges, from `first` on, and one more edge ends it.
data Row { position: Position, first: Size, width: Size }

// Pastes the block with its top left at `corner`, about `write_size` cells at a time.
pub fn paste(
  edit target: Sheet,
  block: Block,
  corner: Address,
  write_size: Size = cells_per_write,
) {
  if block.height == 0 { return }

  area = sheet.block_area(corner, block.width, block.height)
  row_spans = target.as_stored(:rows, area.rows)
  column_spans = target.as_stored(:columns, area.columns)
  last_span = row_spans.max_by(span => span.start) else panic("the block has rows")
  starts = block.row_starts(last_span.start - corner.row + 1)

  // Each write may read the order of all those spans, so it has at least a cell for each.
  full_size = max(write_size, row_spans.size + column_spans.size)
  var batch = Batch { left: corner.column }
  for span in row_spans {
    var at = starts[span.start - corner.row]
    for position in span.start..span.end {
      if batch.cell_count() >= full_size and batch.rows.size >= write_size.isqrt() {
        batch.flush(edit target, block, column_spans, full_size)
      }

      at = batch.add_row(block, position, at)
    }
  }

  batch.flush(edit target, block, column_spans, full_size)
}

fn Batch.cell_count(self) -> Int { @edges.size - @rows.size }

// Adds the row that begins at `start` in the block's text, and returns where the next one begins.
fn Batch.add_row(edit self, block: Block, position: Position, start: Size) -> Size {
  first = @edges.size
  next_start = block.each_field(start, edge => @edges.push(edge))
  @rows.push(Row { position, first, width: @edges.size - first })
  @edges.push(next_start)
  next_start
}

// Writes the batch's rows to the sheet, and leaves the batch empty.
fn Batch.flush(edit self, edit target: Sheet, block: Block, columns: [Span], full_size: Size) {
  @rows.sort_by_int(row => row.position)
  positions = SpanSet.of(@rows.map(row => Span { start: row.position, end: row.position + 1 }))

  // A tall block's batch is only just over the full size, and isn't worth cutting.
  for strip in @strips(columns, 2 * full_size) {
    values = @rows.map(row => @values(block, row, strip))
    target.paste_over(Window { rows: copy positions, columns: strip }, values)
  }

  @rows.clear()
  @edges.clear()
}

// Shares out these columns in turn, starting a new strip once one has `size` of the batch's cells.
fn Batch.strips(self, columns: [Span], size: Size) -> List<SpanSet> {
  ends = @rows.map(row => @left + row.width).sorted()
  var strips = List<SpanSet>(), strip = List<Span>(), cell_count = 0
  for span in columns {
    var start = span.start
    for column in span.start..span.end {
      if cell_count >= size {
        strip.push(Span { start, end: column })
        strips.push(SpanSet.of(replace(edit strip, [])))
        (start, cell_count) = (column, 0)
      }

      cell_count += ends.size - ends.partition_point(end => end <= column)
    }

    strip.push(Span { start, end: span.end })
  }

  strips + [SpanSet.of(strip)]
}

// Returns the row's values in the strip, as far as the row reaches.
fn Batch.values(self, block: Block, row: Row, strip: SpanSet) -> List<Text> {
  var values = List<Text>()
  for span in strip.within(Span { start: @left, end: @left + row.width }) {
    for column in span.start..span.end {
      at = row.first + (column - @left)
      values.push(block.value(@edges[at], @edges[at + 1]))
    }
  }

  values
}
