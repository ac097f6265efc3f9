// The edits that put values in cells, or empty them.
part of sheet

// Puts a value in one cell, or empties it if the value is "". The sheet grows to fit.
pub fn Sheet.set(edit self, cell: Address, take value: Text) {
  claim never (fails Refusal)
  claim every records: Records {
    if succeeds and records.describe(old self) {
      @has_grown_to(old self, cell.row + 1, cell.column + 1) and every row: Int {
        every column: Int {
          @text(records, row, column)
            == if row == cell.row and column == cell.column {
              old value
            } else {
              (old self).text(records, row, column)
            }
        }
      }
    }
  }

  area = block_area(cell, 1, 1)
  window = Window.of(area)
  proof runs.index_in_span(window.rows, area.rows)
  proof runs.index_in_span(window.columns, area.columns)
  @paste_over(window, [[value]])
}

// Replaces the window's cells by these values, whose rows and columns go to the window's in turn. A
// cell that they don't reach is emptied, and the sheet grows to fit. The `paste` command calls this
// for each strip of its block (see src/pasting.stet).
pub fn Sheet.paste_over(edit self, window: Window, take rows: List<List<Text>>) {
  claim every records: Records {
    if succeeds and records.describe(old self) {
      @has_grown_to(old self, window.rows.bounds().end, window.columns.bounds().end)
        and every row: Int {
          every column: Int {
            @text(records, row, column)
              == if window.has(row, column) {
                window.text_from(old rows, row, column)
              } else {
                (old self).text(records, row, column)
              }
          }
        }
    }
  }

  @grow_to_hold(Rectangle { rows: window.rows.bounds(), columns: window.columns.bounds() })
  @clear(window)
  @fill(window, rows)
}

pub fn Sheet.clear(edit self, window: Window) {
  claim identical(@catalog, Catalog { ..old @catalog, tiles: @catalog.tiles })
  claim every records: Records {
    if succeeds and records.describe(old self) {
      every row: Int {
        every column: Int {
          @text(records, row, column)
            == if window.has(row, column) { "" } else { (old self).text(records, row, column) }
        }
      }
    }
  }

  @catalog.tiles.erase(edit @store, @select(window))
}

// Returns the cells that a block covers, if its top left is at `corner`.
pub fn block_area(corner: Address, width: Index, height: Size) -> Rectangle {
  claim fails == (corner.row + height > max_index or corner.column + width > max_index)

  Rectangle {
    rows: Span.sized(corner.row, height) else fail Refusal.too_far,
    columns: Span.sized(corner.column, width) else fail Refusal.too_far,
  }
}

// Returns these positions in the order of their lines' identities. Lines past the edge come last.
pub fn Sheet.as_stored(self, direction: Direction, positions: Span) -> List<Span> {
  lines = @catalog.axis(direction)
  var pieces = lines.place(@store, SpanSet.of([positions])).positions()
  if positions.overlap(Span { start: lines.size, end: max_index }) is some(beyond) {
    pieces.push(beyond)
  }

  pieces
}

// Stores those of the block's values that aren't empty.
fn Sheet.fill(edit self, window: Window, take rows: List<List<Text>>) {
  claim identical(@catalog, Catalog { ..old @catalog, tiles: @catalog.tiles })
  claim every records: Records {
    if succeeds and records.describe(old self) {
      every row: Int {
        every column: Int {
          value = window.text_from(old rows, row, column)
          is_stored = window.has(row, column) and value != ""
          @text(records, row, column)
            == if is_stored { value } else { (old self).text(records, row, column) }
        }
      }
    }
  }

  row_ids = @line_ids(:rows, window.rows)
  column_ids = @line_ids(:columns, window.columns)
  @catalog.tiles.put(edit @store, keyed(rows, row_ids, column_ids))
}

fn Sheet.line_ids(self, direction: Direction, positions: SpanSet) -> List<Id> {
  claim every records: Records {
    if succeeds and records.describe(self) {
      are_ids_in_turn(result, positions, @order(records, direction))
    }
  }

  proof runs.ids_of_set(positions)
  each_id(@catalog.axis(direction).ids_at_each(@store, positions.spans))
}

fn each_id(spans: [Span]) -> List<Id> {
  claim result == runs.ids(spans)

  var ids = List<Id>()
  for run in spans {
    for id in run.start..run.end { ids.push(id) }
  }

  ids
}

// Returns a block's cells that aren't empty, each with the identities of its row and column.
fn keyed(take rows: List<List<Text>>, row_ids: [Id], column_ids: [Id]) -> List<tile_tree.Cell> {
  claim every cell in result { is_from(cell, old rows, row_ids, column_ids) }
  claim every down, row in old rows {
    every across, value in row {
      value == "" or any cell in result {
        row_ids.get(down) == cell.key.0 and column_ids.get(across) == cell.key.1
      }
    }
  }

  var cells = List<tile_tree.Cell>()
  for down, row in take rows {
    for across, value in take row {
      if value != "" {
        cells.push(tile_tree.Cell { key: (row_ids[down], column_ids[across]), value })
      }
    }
  }

  cells
}
