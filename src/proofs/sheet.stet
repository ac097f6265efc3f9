// Why a trim finds just the lines that are in use, and loses nothing by taking off the rest.
part of sheet

// These many rows and columns hold all the cells that are in use, and no fewer would.
spec fn Sheet.just_fits(self, records: Records, height: Int, width: Int) -> Bool {
  height <= @line_count(:rows)
    and width <= @line_count(:columns)
    and (height == 0 or @uses_row(records, height - 1))
    and (width == 0 or @uses_column(records, width - 1))
    and every row: Int {
      every column: Int {
        if @is_in_use(records, row, column) { row < height and column < width }
      }
    }
}

spec fn has_live_cell(range: Selection, live: Selection) -> Bool {
  (any id: Int { range.rows.holds(id) and live.rows.holds(id) })
    and any id: Int { range.columns.holds(id) and live.columns.holds(id) }
}

spec fn adds_ranges(
  before: Selection,
  after: Selection,
  names: Map<Text, Selection>,
  live: Selection,
) -> Bool {
  (every id: Int {
    after.rows.holds(id)
      == (before.rows.holds(id)
        or any _, range in names { has_live_cell(range, live) and range.rows.holds(id) })
  })
    and every id: Int {
      after.columns.holds(id)
        == (before.columns.holds(id)
          or any _, range in names { has_live_cell(range, live) and range.columns.holds(id) })
    }
}

proof fn finds_used_lines(
  sheet: Sheet,
  records: Records,
  live: Selection,
  filled: Selection,
  used: Selection,
) {
  spec rows = sheet.order(records, :rows)
  spec columns = sheet.order(records, :columns)

  require sheet.is_sound(records) and adds_ranges(filled, used, sheet.catalog.names, live)
  require every id: Int { live.rows.holds(id) == rows.has(id) }
  require every id: Int { live.columns.holds(id) == columns.has(id) }
  require sheet.catalog.tiles.fills_just(records.nodes, filled)

  claim every row: Int {
    (rows.get(row) is some(id) and used.rows.holds(id)) == sheet.uses_row(records, row)
  }

  claim every column: Int {
    (columns.get(column) is some(id) and used.columns.holds(id))
      == sheet.uses_column(records, column)
  }

  prove every row, row_id in rows {
    every column, column_id in columns {
      sheet.key_at(records, row, column) == (row_id, column_id)
        and sheet.text(records, row, column)
          == sheet.catalog.tiles.text(records.nodes, (row_id, column_id))
    }
  }

  prove every row, row_id in rows {
    every column, column_id in columns {
      every name, range in sheet.catalog.names {
        if range.rows.holds(row_id) and range.columns.holds(column_id) {
          has_live_cell(range, live)
            and sheet.is_in(records, name, row, column)
            and sheet.is_in_use(records, row, column)
        }
      }
    }
  }

  prove every row, id in rows {
    if filled.rows.holds(id) { sheet.uses_row(records, row) }
  }

  prove every column, id in columns {
    if filled.columns.holds(id) { sheet.uses_column(records, column) }
  }

  prove every row, id in rows {
    if used.rows.holds(id) { sheet.uses_row(records, row) }
  }

  prove every column, id in columns {
    if used.columns.holds(id) { sheet.uses_column(records, column) }
  }
}

proof fn cuts_nothing_in_use(before: Sheet, after: Sheet, records: Records) {
  spec height = after.line_count(:rows)
  spec width = after.line_count(:columns)

  require before.is_sound(records) and before.just_fits(records, height, width)
  require identical(after.catalog.tiles, before.catalog.tiles)
    and identical(after.catalog.names, before.catalog.names)
  require after.catalog.rows.is_start_of(before.catalog.rows, records.orders)
  require after.catalog.columns.is_start_of(before.catalog.columns, records.orders)

  claim after.is_sound(records) and after.keeps_cells(records, before) and after.is_trimmed(records)
  claim every name: Text { after.keeps_range(records, name, before) }

  prove every row: Int {
    every column: Int {
      after.key_at(records, row, column)
        == if row < height and column < width { before.key_at(records, row, column) } else { none }
    }
  }

  prove every row, row_id in before.order(records, :rows) {
    every column, column_id in before.order(records, :columns) {
      if before.catalog.tiles.text(records.nodes, (row_id, column_id)) != "" {
        before.is_in_use(records, row, column)
          and after.order(records, :rows).get(row) == row_id
          and after.order(records, :columns).get(column) == column_id
      }
    }
  }
}
