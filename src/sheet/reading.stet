// Reading a window's values, either all at once or a part at a time.
part of sheet

pub data Entry { row: Position, column: Position, value: Value }

// A window, with the identities of its lines and where each is shown.
pub type Layout { window: Window, rows: Placement, columns: Placement, selection: Selection }

// Returns the window's cells that aren't empty, in reading order.
pub fn Sheet.read(self, window: Window) -> List<Entry> {
  claim every records: Records {
    if succeeds and records.describe(self) {
      every entry: Entry {
        is_shown = window.has(entry.row, entry.column)
          and @text(records, entry.row, entry.column) == entry.value
        result.count_of(entry) == Int(is_shown)
      }
    }
  }

  claim if succeeds {
    every at in 1..result.size {
      (result[at - 1].row, result[at - 1].column) <= (result[at].row, result[at].column)
    }
  }

  layout = @lay_out(window)
  var entries = @entries(layout, @catalog.tiles.read(@store, layout.selection))
  entries.sort_by(entry => (entry.row, entry.column))
  entries
}

pub fn Sheet.lay_out(self, take window: Window) -> Layout {
  claim if succeeds { identical(result.window, old window) }
  claim every records: Records {
    if succeeds and records.describe(self) { @is_laid_out(records, result) }
  }

  rows = @catalog.rows.place(@store, window.rows)
  columns = @catalog.columns.place(@store, window.columns)
  selection = Selection { rows: rows.ids(), columns: columns.ids() }
  Layout { window, rows, columns, selection }
}

// Returns the parts that the window's values are in, for reading it a little at a time.
pub fn Sheet.parts(self, layout: Layout) -> List<Part> {
  claim every records: Records {
    if succeeds and records.describe(self) and @is_laid_out(records, layout) {
      (every part in result { part.is_sound(records.nodes) }) and every entry: Entry {
        is_shown = layout.window.has(entry.row, entry.column)
          and @text(records, entry.row, entry.column) == entry.value
        holders = if @cell_for(records, layout.window, entry) is some(cell) {
          records.nodes.holders(result, cell)
        } else {
          0
        }

        holders == Int(is_shown)
      }
    }
  }

  @catalog.tiles.parts(@store, layout.selection)
}

// Returns those of the window's values that are in the part, in no particular order.
pub fn Sheet.read_part(self, layout: Layout, part: Part) -> List<Entry> {
  claim every records: Records {
    if succeeds
        and records.describe(self)
        and @is_laid_out(records, layout)
        and part.is_sound(records.nodes) {
      every entry: Entry {
        result.count_of(entry) == Int(
          @cell_for(records, layout.window, entry) is some(cell) and part.has(records.nodes, cell)
        )
      }
    }
  }

  @entries(layout, part.read(@store, layout.selection))
}

// Returns the first of the window's rows that has one of these identities, or else `max_index`.
pub fn Layout.first_row(self, ids: Span) -> Index { @rows.first_position(ids) }

pub fn Sheet.value_count(self) -> Size { @catalog.tiles.cell_count() }

// Returns how many runs the pages of the rows' order have room for.
pub fn Sheet.row_run_room(self) -> Size { @catalog.rows.run_room() }

// Returns how far down from `start` a window can reach, if its layout isn't to be too large.
pub fn Sheet.stretch_end(self, start: Position, run_count: Size) -> Index {
  @catalog.rows.stretch_end(start, run_count)
}

// Returns where each of these cells is shown.
fn Sheet.entries(self, layout: Layout, take cells: List<tile_tree.Cell>) -> List<Entry> {
  claim every records: Records {
    if @is_sound(records) and @is_laid_out(records, layout) {
      every entry: Entry {
        result.count_of(entry)
          == if @cell_for(records, layout.window, entry) is some(cell) {
            (old cells).count_of(cell)
          } else {
            0
          }
      }
    }
  }

  var entries = List<Entry>()
  for done, cell in take cells {
    invariant every records: Records {
      if @is_sound(records) and @is_laid_out(records, layout) {
        every entry: Entry {
          entries.count_of(entry)
            == if @cell_for(records, layout.window, entry) is some(stored) {
              (old cells)[..done].count_of(stored)
            } else {
              0
            }
        }
      }
    }

    entries.push(Entry {
      row: layout.rows.position_of(cell.key.0),
      column: layout.columns.position_of(cell.key.1),
      value: take cell.value,
    })
  }

  entries
}
