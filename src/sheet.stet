// A sheet as its user sees it, by position. The two axes turn positions into identities, and the
// tiles hold the cells by identity.
//
// The claims compare it with a plain grid, in the words of meaning/sheet.stet. They suppose that
// the store gives back what it was given.
import bytes { Bytes }
import io
import ./address { Direction, Lines, Name, Position, Rectangle, SortKey, SortTarget, Target }
import ./axis { Axis, Placement }
import ./collation { Rank }
import ./journal { Access, Damage, Outcome, max_page }
import ./runs
import ./sorting
import ./spans { Index, Span, SpanSet, max_index }
import ./store { Store }
import ./tile { Id, Key, Value }
import ./tile_tree { Part, Selection, TileSummary, TileTree }

part sheet/reading, sheet/names, sheet/writing, sheet/lines
part meaning/sheet, proofs/sheet

// One transaction on a sheet. Nothing is changed on the disk until `save`.
pub type Sheet { store: Store, catalog: Catalog }
  // These cover any method that's added later, too.
  claim every method {
    every records: Records {
      if succeeds and records.describe(old self) { @is_sound(records) }
    }
  }
  claim every method {
    every records: Records {
      if succeeds and records.describe(old self) and (old self).shares_no_page(records) {
        @shares_no_page(records)
      }
    }
  }
  claim every method {
    @catalog.rows.next_id >= old @catalog.rows.next_id
      and @catalog.columns.next_id >= old @catalog.columns.next_id
  }
  claim every method except [insert, move, sort, delete, name, unname] {
    every records: Records {
      if succeeds and records.describe(old self) {
        every name: Text { @keeps_range(records, name, old self) }
      }
    }
  }

// A named range is kept by identity, so moving or deleting lines doesn't have to update it.
data Catalog { rows: Axis, columns: Axis, tiles: TileTree, names: Map<Text, Selection> = Map() }

Catalog is Bytes { is_saved = true }

claim every catalog: Catalog { bytes.try_decode<Catalog>(bytes.encode(catalog)) == catalog }

// The cells where these rows cross these columns, by position. It may reach past the sheet's edge.
pub data Window { rows: SpanSet, columns: SpanSet }

pub type Refusal =
  | no_sheet
  | already_exists
  | too_far
  | past_the_edge(direction: Direction, line_count: Index)
  | unknown_name(Name)
  | range_deleted(Name)

pub fn Window.of(rectangle: Rectangle) -> Window {
  claim every row: Int { result.rows.holds(row) == rectangle.rows.has(row) }
  claim every column: Int {
    result.columns.holds(column) == rectangle.columns.has(column)
  }

  Window { rows: SpanSet.of([rectangle.rows]), columns: SpanSet.of([rectangle.columns]) }
}

pub fn create(
  take folder: io.Folder,
  tile_cells: tile_tree.Capacity,
  page_runs: axis.Capacity,
) -> Sheet {
  claim every records: Records {
    if succeeds {
      result.is_sound(records)
        and result.shares_no_page(records)
        and result.catalog.rows.size == 0
        and result.catalog.columns.size == 0
    }
  }

  (opened, saved) = store.open(folder, :create)
  if saved is not none { fail Refusal.already_exists }

  catalog = Catalog { rows: Axis(page_runs), columns: Axis(page_runs), tiles: TileTree(tile_cells) }
  Sheet { store: opened, catalog }
}

pub fn open(take folder: io.Folder, access: Access) -> Sheet {
  claim if succeeds {
    any store.open(_, _) returned (opened, some(encoded)) {
      identical(result.store, opened) and bytes.try_decode<Catalog>(encoded) == result.catalog
    }
  }

  (opened, saved) = store.open(folder, access) catch io.Error { reason: :missing, .. } {
    fail Refusal.no_sheet
  }

  encoded = saved else fail Refusal.no_sheet
  catalog = bytes.try_decode<Catalog>(encoded) else fail Damage { part: "the catalog" }
  Sheet { store: opened, catalog }
}

pub fn Sheet.save(take self) -> Outcome {
  claim before Store.commit(_, encoded) { encoded == bytes.encode((old self).catalog) }
  claim if succeeds { Store.commit returned _ }

  (take @store).commit(bytes.encode(@catalog))
}

pub fn Sheet.extent(self) -> Rectangle {
  Rectangle { rows: @catalog.rows.positions(), columns: @catalog.columns.positions() }
}

pub fn Sheet.value_count(self) -> Size { @catalog.tiles.cell_count() }

// Whole rows or columns reach as far as the sheet does.
pub fn Sheet.window(self, target: Target) -> Window {
  // Only a name that has no cells is refused.
  claim every records: Records {
    if fails Refusal and records.describe(self) {
      target is :named(name) and every row: Int {
        every column: Int { not @is_in(records, name, row, column) }
      }
    }
  }

  claim every records: Records {
    if succeeds and records.describe(self) {
      every row: Int {
        every column: Int {
          result.has(row, column) == match target {
            :cells(rectangle) => rectangle.rows.has(row) and rectangle.columns.has(column)
            :lines(lines) => match lines.direction {
              :rows => lines.positions.has(row) and 0 <= column < @catalog.columns.size
              :columns => lines.positions.has(column) and 0 <= row < @catalog.rows.size
            }
            :named(name) => @is_in(records, name, row, column)
          }
        }
      }
    }
  }

  match target {
    :cells(rectangle) => Window.of(rectangle)
    :lines(lines) => match lines.direction {
      :rows => Window.of(Rectangle { ..@extent(), rows: lines.positions })
      :columns => Window.of(Rectangle { ..@extent(), columns: lines.positions })
    }
    :named(name) => {
      range = @catalog.names.get(name) else fail Refusal.unknown_name(name)
      @locate(range) else fail Refusal.range_deleted(name)
    }
  }
}

// Returns the positions of the lines that a sort is asked for. A name gives those in `direction`.
pub fn Sheet.lines(self, target: SortTarget, direction: Direction) -> SpanSet {
  match target {
    :lines(lines) => SpanSet.of([lines.positions])
    :onward(first) => {
      @check_reach(first.direction, first.position + 1)
      SpanSet.of([Span { start: first.position, end: @catalog.axis(first.direction).size }])
    }
    :named(name) => {
      window = @window(:named(name))
      if direction is :rows { window.rows } else { window.columns }
    }
  }
}

// Makes these lines trade places, so that they're in the order of the keys, which cross them.
pub fn Sheet.sort(edit self, direction: Direction, lines: SpanSet, keys: [SortKey]) {
  require keys.all(key => key.line.direction != direction)
  claim (fails Refusal)
    == (lines.bounds().end > (old self).line_count(direction) or any key in keys {
      key.line.position >= (old self).line_count(key.line.direction)
    })

  claim identical(@catalog.tiles, old @catalog.tiles)
  claim tile_tree.write_tile never called
  claim every records: Records {
    if succeeds and (old self).shares_no_page(records) { @spares_tiles(records, old self) }
  }

  claim every records: Records {
    if succeeds and records.describe(old self) {
      @has_gained(old self, direction, 0) and any sorting.sources returned moves {
        sorting.only_trades(lines, moves)
          and (any Sheet.ranks returned ranks { sorting.is_in_order(lines, moves, ranks) })
          and every line: Int {
            @has_line(records, direction, line, old self, sorting.source_of(lines, moves, line))
          }
      }
    }
  }

  @check_reach(direction, lines.bounds().end)
  for key in keys { @check_reach(key.line.direction, key.line.position + 1) }

  sources = sorting.sources(lines, @ranks(direction, lines, keys))
  @catalog.axis(direction).rearrange(edit @store, lines.bounds(), sources)
}

// Only one key's values are in memory at a time.
fn Sheet.ranks(self, direction: Direction, lines: SpanSet, keys: [SortKey]) -> Map<Position, Rank> {
  var ranking = sorting.Ranking()
  for key in keys {
    key_line = SpanSet.of([Span { start: key.line.position, end: key.line.position + 1 }])
    entries = @read(match direction {
      :rows => Window { rows: copy lines, columns: key_line }
      :columns => Window { rows: key_line, columns: copy lines }
    })

    values = entries.map(entry => (entry.line(direction), entry.value[..]))
    ranking.add_key(values, key.is_descending)
  }

  ranking.finish()
}

fn Entry.line(self, direction: Direction) -> Position {
  if direction is :rows { @row } else { @column }
}

// Takes off the rows and the columns that are past every value and every cell of a named range.
// They're empty, so there's nothing to erase.
pub fn Sheet.trim(edit self) {
  claim every records: Records {
    if succeeds and records.describe(old self) {
      @keeps_cells(records, old self) and @is_trimmed(records)
    }
  }

  // So a second trim changes nothing.
  claim every records: Records {
    if succeeds and records.describe(old self) and (old self).is_trimmed(records) {
      identical(self, old self)
    }
  }

  (height, width) = @size_in_use()
  @catalog.rows.shrink_to(edit @store, height)
  @catalog.columns.shrink_to(edit @store, width)
  prove every records: Records {
    if records.describe(old self) {
      @is_sound(records)
        and @keeps_cells(records, old self)
        and (every name: Text { @keeps_range(records, name, old self) })
        and @is_trimmed(records)
    }
  } by {
    cuts_nothing_in_use(old self, self, records)
  }
}

// Returns the fewest rows and columns that hold every value, and every cell of a named range.
fn Sheet.size_in_use(self) -> (Index, Index) {
  claim every records: Records {
    if succeeds and records.describe(self) { @just_fits(records, result.0, result.1) }
  }

  live = @select(Window.of(@extent()))
  filled = @catalog.tiles.filled_lines(@store)
  used = with_ranges(filled, @catalog.names, live)
  rows = @catalog.rows.positions_of(@store, used.rows)
  columns = @catalog.columns.positions_of(@store, used.columns)
  prove every records: Records {
    if records.describe(self) {
      (every row: Int { rows.holds(row) == @uses_row(records, row) })
        and every column: Int { columns.holds(column) == @uses_column(records, column) }
    }
  } by {
    finds_used_lines(self, records, live, filled, used)
  }

  (rows.bounds().end, columns.bounds().end)
}

// Adds the lines of each range that has a `live` cell. One that has lost all its columns has none,
// though it still lists its rows.
fn with_ranges(lines: Selection, names: Map<Text, Selection>, live: Selection) -> Selection {
  claim adds_ranges(lines, result, names, live)

  var rows = copy lines.rows.spans, columns = copy lines.columns.spans
  for _, range in names {
    invariant every id: Int {
      (any span in rows { span.has(id) })
        == (lines.rows.holds(id) or any name, each in names {
          not _rest.has(name) and has_live_cell(each, live) and each.rows.holds(id)
        })
    }

    invariant every id: Int {
      (any span in columns { span.has(id) })
        == (lines.columns.holds(id) or any name, each in names {
          not _rest.has(name) and has_live_cell(each, live) and each.columns.holds(id)
        })
    }

    if range.rows.meets(live.rows) and range.columns.meets(live.columns) {
      rows.extend(range.rows.spans)
      columns.extend(range.columns.spans)
    }
  }

  Selection { rows: SpanSet.of(rows), columns: SpanSet.of(columns) }
}

// Reads every record, and fails unless they agree with each other and with the free pages.
pub fn Sheet.survey(self) -> List<TileSummary> {
  live = Selection { rows: @catalog.rows.survey(@store), columns: @catalog.columns.survey(@store) }
  survey = @catalog.tiles.survey(@store, live)
  tile_records = survey.tiles.map(summary => summary.record)
  order_records = @catalog.rows.records() + @catalog.columns.records()
  @store.check_pages(tile_records + survey.branches + order_records)
  survey.tiles
}

// Fails unless the sheet has at least `needed` lines.
fn Sheet.check_reach(self, direction: Direction, needed: Int) {
  line_count = @catalog.axis(direction).size
  if needed > line_count { fail Refusal.past_the_edge(direction, line_count) }
}

fn Catalog.axis(self, direction: Direction) -> edit Axis {
  match direction {
    :rows => @rows
    :columns => @columns
  }
}

fn Sheet.select(self, window: Window) -> Selection {
  claim every records: Records {
    if succeeds and records.describe(self) {
      are_ids_at(result.rows, window.rows, @order(records, :rows))
        and are_ids_at(result.columns, window.columns, @order(records, :columns))
    }
  }

  Selection {
    rows: @catalog.rows.place(@store, window.rows).ids(),
    columns: @catalog.columns.place(@store, window.columns).ids(),
  }
}

fn Sheet.grow_to_hold(edit self, area: Rectangle) {
  claim identical(@catalog.names, old @catalog.names)
  claim every records: Records {
    if succeeds and records.describe(old self) {
      @has_grown_to(old self, area.rows.end, area.columns.end) and @keeps_cells(records, old self)
    }
  }

  @catalog.rows.grow_to(edit @store, area.rows.end)
  @catalog.columns.grow_to(edit @store, area.columns.end)
}
