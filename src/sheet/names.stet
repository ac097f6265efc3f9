// Named ranges: giving and forgetting names, and finding where their cells are now.
part of sheet

// Replaces any range that has this name. The sheet grows to fit.
pub fn Sheet.name(edit self, name: Name, cells: Rectangle) {
  claim every records: Records {
    if succeeds and records.describe(old self) {
      @keeps_cells(records, old self)
        and @has_grown_to(old self, cells.rows.end, cells.columns.end)
        and (every other: Text { other == name or @keeps_range(records, other, old self) })
        and every row: Int {
          every column: Int {
            @is_in(records, name, row, column)
              == (cells.rows.has(row) and cells.columns.has(column))
          }
        }
    }
  }

  @grow_to_hold(cells)
  @catalog.names[name] = @select(Window.of(cells))
}

pub fn Sheet.unname(edit self, name: Name) {
  claim fails == not (old @catalog.names).has(name)
  claim identical(self, Sheet {
    ..old self,
    catalog: Catalog { ..old @catalog, names: @catalog.names },
  })

  claim every other: Text {
    if other == name {
      not @catalog.names.has(other)
    } else {
      @catalog.names.get(other) == (old @catalog.names).get(other)
    }
  }

  if @catalog.names.swap_remove(name) is none { fail Refusal.unknown_name(name) }
}

// Returns each name, in order, with where its cells are now, if any are left.
pub fn Sheet.names(self) -> List<(Text, Window?)> {
  claim if succeeds {
    is_permutation(result.map(named => named.0), @catalog.names.keys())
  }

  claim every records: Records {
    if succeeds and records.describe(self) {
      every named in result {
        every row: Int {
          every column: Int {
            @is_in(records, named.0, row, column)
              == (named.1 is some(window) and window.has(row, column))
          }
        }
      }
    }
  }

  // `locate` would read the whole order again for each name.
  rows = @catalog.rows.place_all(@store)
  columns = @catalog.columns.place_all(@store)
  var names = List<(Text, Window?)>()
  for name, range in @catalog.names {
    window = crossing(rows.positions_of(range.rows), columns.positions_of(range.columns))
    prove every records: Records {
      if records.describe(self) {
        every row: Int {
          every column: Int {
            @selects(records, range, row, column)
              == (window is some(found) and found.has(row, column))
          }
        }
      }
    }

    names.push((name, window))
  }

  names.sort_by(named => named.0[..])
  names
}

// Returns none if none of the range's cells are left.
fn Sheet.locate(self, range: Selection) -> Window? {
  claim every records: Records {
    if succeeds and records.describe(self) {
      every row: Int {
        every column: Int {
          @selects(records, range, row, column)
            == (result is some(window) and window.has(row, column))
        }
      }
    }
  }

  rows = @catalog.rows.scan_for(@store, range.rows)
  columns = @catalog.columns.scan_for(@store, range.columns)
  crossing(rows, columns)
}

fn crossing(take rows: SpanSet, take columns: SpanSet) -> Window? {
  if rows.is_empty() or columns.is_empty() { none } else { Window { rows, columns } }
}

// Adds new lines to each range that has the lines on both sides of them.
fn widen_ranges(
  edit names: Map<Text, Selection>,
  direction: Direction,
  before: Index,
  after: Index,
  fresh: Span,
) {
  claim every name: Text {
    match (old names).get(name) {
      some(was) =>
        names.get(name) is some(now) and is_widened(was, now, direction, before, after, fresh)
      none => not names.has(name)
    }
  }

  for _, edit range in names {
    edit members = if direction is :rows { range.rows } else { range.columns }
    if members.has(before) and members.has(after) { members.add(fresh) }
  }
}
