// The words that the claims about a sheet use. None of this runs.
part of sheet

// For proofs: what each pointer to a record leads to.
pub spec data Records { orders: axis.Orders, nodes: tile_tree.Nodes }

// The call began with a sound sheet, and each record that it reads or writes is as these have it.
spec fn Records.describe(self, sheet: Sheet) -> Bool {
  @orders.are_stored() and @nodes.are_stored() and sheet.is_sound(self)
}

spec fn Sheet.line_count(self, direction: Direction) -> Int {
  if direction is :rows { @catalog.rows.size } else { @catalog.columns.size }
}

// It has `count` more lines in this direction than it had, and as many in the other.
spec fn Sheet.has_gained(self, before: Sheet, direction: Direction, count: Int) -> Bool {
  every way: Direction {
    @line_count(way) == before.line_count(way) + if way == direction { count } else { 0 }
  }
}

spec fn Sheet.has_grown_to(self, before: Sheet, rows: Int, columns: Int) -> Bool {
  @line_count(:rows) == max(before.line_count(:rows), rows)
    and @line_count(:columns) == max(before.line_count(:columns), columns)
}

// The identity of each row, or of each column.
spec fn Sheet.order(self, records: Records, direction: Direction) -> [Int] {
  if direction is :rows {
    @catalog.rows.order(records.orders)
  } else {
    @catalog.columns.order(records.orders)
  }
}

spec fn Sheet.key_at(self, records: Records, row: Int, column: Int) -> Key? {
  row_id = try @order(records, :rows).get(row)
  column_id = try @order(records, :columns).get(column)
  if 0 <= row_id < max_index and 0 <= column_id < max_index { (row_id, column_id) } else { none }
}

// What a sheet means: the text at each position, which is "" if it's empty or past the edge.
spec fn Sheet.text(self, records: Records, row: Int, column: Int) -> Text {
  key = @key_at(records, row, column) else return ""
  @catalog.tiles.text(records.nodes, key)
}

// The same for the cell that's `along` one row or one column.
spec fn Sheet.text_on(self, records: Records, direction: Direction, line: Int, along: Int) -> Text {
  if direction is :rows { @text(records, line, along) } else { @text(records, along, line) }
}

// Whether the cell at this position is in the range that has this name.
spec fn Sheet.is_in(self, records: Records, name: Text, row: Int, column: Int) -> Bool {
  @catalog.names.get(name) is some(range) and @selects(records, range, row, column)
}

spec fn Sheet.is_in_on(
  self,
  records: Records,
  name: Text,
  direction: Direction,
  line: Int,
  along: Int,
) -> Bool {
  if direction is :rows {
    @is_in(records, name, line, along)
  } else {
    @is_in(records, name, along, line)
  }
}

spec fn Sheet.selects(self, records: Records, range: Selection, row: Int, column: Int) -> Bool {
  @key_at(records, row, column) is some(key) and range.has(key)
}

spec fn Sheet.keeps_range(self, records: Records, name: Text, before: Sheet) -> Bool {
  every row: Int {
    every column: Int {
      @is_in(records, name, row, column) == before.is_in(records, name, row, column)
    }
  }
}

spec fn Sheet.keeps_cells(self, records: Records, before: Sheet) -> Bool {
  every row: Int {
    every column: Int {
      @text(records, row, column) == before.text(records, row, column)
    }
  }
}

// The cell has a value, or is in a named range.
spec fn Sheet.is_in_use(self, records: Records, row: Int, column: Int) -> Bool {
  @text(records, row, column) != "" or any name: Text { @is_in(records, name, row, column) }
}

spec fn Sheet.uses_row(self, records: Records, row: Int) -> Bool {
  any column: Int { @is_in_use(records, row, column) }
}

spec fn Sheet.uses_column(self, records: Records, column: Int) -> Bool {
  any row: Int { @is_in_use(records, row, column) }
}

// The last row and the last column, if there are any, each have a cell that's in use.
spec fn Sheet.is_trimmed(self, records: Records) -> Bool {
  (@line_count(:rows) == 0 or @uses_row(records, @line_count(:rows) - 1))
    and (@line_count(:columns) == 0 or @uses_column(records, @line_count(:columns) - 1))
}

// A new sheet is sound, and each method keeps it so.
spec fn Sheet.is_sound(self, records: Records) -> Bool {
  @catalog.rows.is_sound(records.orders)
    and @catalog.columns.is_sound(records.orders)
    and @catalog.tiles.is_sound(records.nodes)
    and @has_no_stray_cells(records)
    and every _, range in @catalog.names {
      is_below(range.rows, @catalog.rows.next_id)
        and is_below(range.columns, @catalog.columns.next_id)
    }
}

// Each page after the header is either free or in just one record. A new sheet's are all free.
spec fn Sheet.shares_no_page(self, records: Records) -> Bool {
  every page: Int {
    order_uses = @catalog.rows.uses(page) + @catalog.columns.uses(page)
    tile_uses = @catalog.tiles.uses(records.nodes, page)
    @store.frees(page) + order_uses + tile_uses == Int(1 <= page < max_page)
  }
}

// The commit won't touch a page of any tile or branch, unless it was already going to.
spec fn Sheet.spares_tiles(self, records: Records, before: Sheet) -> Bool {
  every page: Int {
    before.catalog.tiles.uses(records.nodes, page) == 0
      or before.store.overwrites(page)
      or not @store.may_touch(page)
  }
}

spec fn is_below(ids: SpanSet, limit: Int) -> Bool {
  every id: Int { id < limit or not ids.holds(id) }
}

// No tile has a cell of a line that was deleted, or of one that's yet to be made.
spec fn Sheet.has_no_stray_cells(self, records: Records) -> Bool {
  every key: Key {
    @catalog.tiles.text(records.nodes, key) == ""
      or (@order(records, :rows).has(key.0) and @order(records, :columns).has(key.1))
  }
}

// The line that's now at `line` has the cells of the one that was at `source`, in the same ranges.
spec fn Sheet.has_line(
  self,
  records: Records,
  direction: Direction,
  line: Int,
  before: Sheet,
  source: Int,
) -> Bool {
  every along: Int {
    @text_on(records, direction, line, along) == before.text_on(records, direction, source, along)
      and every name: Text {
        @is_in_on(records, name, direction, line, along)
          == before.is_in_on(records, name, direction, source, along)
      }
  }
}

// The line is empty, and is in just the ranges that had the lines on both sides of `gap`.
spec fn Sheet.is_new_line(
  self,
  records: Records,
  direction: Direction,
  line: Int,
  before: Sheet,
  gap: Int,
) -> Bool {
  every along: Int {
    @text_on(records, direction, line, along) == "" and every name: Text {
      @is_in_on(records, name, direction, line, along)
        == (before.is_in_on(records, name, direction, gap - 1, along)
          and before.is_in_on(records, name, direction, gap, along))
    }
  }
}

// The range has gained the `fresh` lines if it had both `before` and `after`, and nothing else.
spec fn is_widened(
  was: Selection,
  now: Selection,
  direction: Direction,
  before: Int,
  after: Int,
  fresh: Span,
) -> Bool {
  (had, has) = if direction is :rows { (was.rows, now.rows) } else { (was.columns, now.columns) }
  is_rest_same = if direction is :rows { now.columns == was.columns } else { now.rows == was.rows }
  is_rest_same and every id: Int {
    has.holds(id) == (had.holds(id) or (fresh.has(id) and had.holds(before) and had.holds(after)))
  }
}

// Where the line that's at `line` was, before those in `moved` were taken out and put back at `to`.
spec fn moved_from(moved: Span, to: Int, line: Int) -> Int {
  if to <= line < to + moved.size() { return moved.start + (line - to) }
  among_rest = if line < to { line } else { line - moved.size() }
  if among_rest < moved.start { among_rest } else { among_rest + moved.size() }
}

spec fn Window.has(self, row: Int, column: Int) -> Bool {
  @rows.holds(row) and @columns.holds(column)
}

// The layout has just the window's lines, each at its position, and selects all of its cells.
spec fn Sheet.is_laid_out(self, records: Records, layout: Layout) -> Bool {
  layout.rows.places(layout.window.rows, @order(records, :rows))
    and layout.columns.places(layout.window.columns, @order(records, :columns))
    and every entry: Entry {
      if @cell_for(records, layout.window, entry) is some(cell) { layout.selection.has(cell.key) }
    }
}

// What a tile would have to hold for the window to show this entry.
spec fn Sheet.cell_for(self, records: Records, window: Window, entry: Entry) -> tile_tree.Cell? {
  if not window.has(entry.row, entry.column) { return none }
  tile_tree.Cell { key: try @key_at(records, entry.row, entry.column), value: entry.value }
}

// These are just the identities of the lines at these positions.
spec fn are_ids_at(ids: SpanSet, positions: SpanSet, order: [Int]) -> Bool {
  every id: Int {
    ids.holds(id) == any at, each in order { each == id and positions.holds(at) }
  }
}

// The same for a list, which has them in the order of their positions.
spec fn are_ids_in_turn(ids: [Id], positions: SpanSet, order: [Int]) -> Bool {
  (every id in ids { order.has(id) })
    and (every line: Int {
      if positions.holds(line) {
        0 <= line < order.size and ids.get(runs.index_in(positions, line)) == order[line]
      }
    })
    and every line, id in order {
      every at, each in ids {
        if each == id {
          positions.holds(line) and runs.index_in(positions, line) == at
        }
      }
    }
}

spec fn block_text(rows: [List<Text>], down: Int, across: Int) -> Text {
  if 0 <= down < rows.size and 0 <= across < rows[down].size { rows[down][across] } else { "" }
}

// The text that a block has for a cell of the window.
spec fn Window.text_from(self, rows: [List<Text>], row: Int, column: Int) -> Text {
  block_text(rows, runs.index_in(@rows, row), runs.index_in(@columns, column))
}

// The block has the cell's value, in the row and the column that have its identities.
spec fn is_from(cell: tile_tree.Cell, rows: [List<Text>], row_ids: [Id], column_ids: [Id]) -> Bool {
  any down, row in rows {
    any across, value in row {
      value == cell.value
        and row_ids.get(down) == cell.key.0
        and column_ids.get(across) == cell.key.1
    }
  }
}
