// Trimming the empty edges off a sheet.
part of sheet

// Takes off the rows and the columns that are past every value and every cell of a named range.
// They're empty, so there's nothing to erase.
pub fn Sheet.trim(edit self) {
  claim every records: Records {
    if succeeds and records.describe(old self) {
      @keeps_cells(records, old self) and @is_trimmed(records)
    }
  }

  // So a second trim changes nothing.
  claim every records: Records {
    if succeeds and records.describe(old self) and (old self).is_trimmed(records) {
      identical(self, old self)
    }
  }

  (height, width) = @size_in_use()
  @catalog.rows.shrink_to(edit @store, height)
  @catalog.columns.shrink_to(edit @store, width)
  prove every records: Records {
    if records.describe(old self) {
      @is_sound(records)
        and @keeps_cells(records, old self)
        and (every name: Text { @keeps_range(records, name, old self) })
        and @is_trimmed(records)
    }
  } by {
    cuts_nothing_in_use(old self, self, records)
  }
}

// Returns the fewest rows and columns that hold every value, and every cell of a named range.
fn Sheet.size_in_use(self) -> (Index, Index) {
  claim every records: Records {
    if succeeds and records.describe(self) { @just_fits(records, result.0, result.1) }
  }

  live = @select(Window.of(@extent()))
  filled = @catalog.tiles.filled_lines(@store)
  used = with_ranges(filled, @catalog.names, live)
  rows = @catalog.rows.scan_for(@store, used.rows)
  columns = @catalog.columns.scan_for(@store, used.columns)
  prove every records: Records {
    if records.describe(self) {
      (every row: Int { rows.holds(row) == @uses_row(records, row) })
        and every column: Int { columns.holds(column) == @uses_column(records, column) }
    }
  } by {
    finds_used_lines(self, records, live, filled, used)
  }

  (rows.bounds().end, columns.bounds().end)
}

// Adds the lines of each range that has a `live` cell. One that has lost all its columns has none,
// though it still lists its rows.
fn with_ranges(lines: Selection, names: Map<Text, Selection>, live: Selection) -> Selection {
  claim adds_ranges(lines, result, names, live)

  var rows = copy lines.rows.spans, columns = copy lines.columns.spans
  for _, range in names {
    invariant every id: Int {
      (any span in rows { span.has(id) })
        == (lines.rows.holds(id) or any name, each in names {
          not _rest.has(name) and has_live_cell(each, live) and each.rows.holds(id)
        })
    }

    invariant every id: Int {
      (any span in columns { span.has(id) })
        == (lines.columns.holds(id) or any name, each in names {
          not _rest.has(name) and has_live_cell(each, live) and each.columns.holds(id)
        })
    }

    if range.rows.meets(live.rows) and range.columns.meets(live.columns) {
      rows.extend(range.rows.spans)
      columns.extend(range.columns.spans)
    }
  }

  Selection { rows: SpanSet.of(rows), columns: SpanSet.of(columns) }
}
