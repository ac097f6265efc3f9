// A sheet as its user sees it, by position. The two axes turn positions into identities, and the
// tiles hold the cells by identity.
import bytes { Bytes }
import io
import ./address { Direction, Lines, Name, Position, Rectangle, Target }
import ./axis { Axis }
import ./journal { Access, Damage, Outcome }
import ./spans { Index, Span, SpanSet, max_index }
import ./store { Store }
import ./tile { Id, Value }
import ./tile_tree { Selection, TileSummary, TileTree }

// One transaction on a sheet. Nothing is changed on the disk until `save`.
pub type Sheet { store: Store, catalog: Catalog }

// A named range is kept by identity, so moving or deleting lines doesn't have to update it.
data Catalog { rows: Axis, columns: Axis, tiles: TileTree, names: Map<Text, Selection> = Map() }

Catalog is Bytes { is_saved = true }

// The cells where these rows cross these columns, by position. It may reach past the sheet's edge.
pub data Window { rows: SpanSet, columns: SpanSet }

pub data Entry { row: Position, column: Position, value: Value }

pub type Refusal =
  | no_sheet
  | already_exists
  | too_far
  | past_the_edge(direction: Direction, line_count: Index)
  | unknown_name(Name)
  | range_deleted(Name)

pub fn Window.of(rectangle: Rectangle) -> Window {
  Window { rows: SpanSet.of([rectangle.rows]), columns: SpanSet.of([rectangle.columns]) }
}

pub fn create(folder: Path, tile_cells: tile_tree.Capacity, page_runs: axis.Capacity) -> Sheet {
  (opened, saved) = store.open(folder, :create)
  if saved is not none { fail Refusal.already_exists }

  catalog = Catalog { rows: Axis(page_runs), columns: Axis(page_runs), tiles: TileTree(tile_cells) }
  Sheet { store: opened, catalog }
}

pub fn open(folder: Path, access: Access) -> Sheet {
  (opened, saved) = store.open(folder, access) catch io.Error { reason: :missing, .. } {
    fail Refusal.no_sheet
  }

  encoded = saved else fail Refusal.no_sheet
  catalog = bytes.try_decode<Catalog>(encoded) else fail Damage { part: "the catalog" }
  Sheet { store: opened, catalog }
}

pub fn Sheet.save(take self) -> Outcome { (take @store).commit(bytes.encode(@catalog)) }

pub fn Sheet.extent(self) -> Rectangle {
  Rectangle { rows: @catalog.rows.positions(), columns: @catalog.columns.positions() }
}

// Whole rows or columns reach as far as the sheet does.
pub fn Sheet.window(self, target: Target) -> Window {
  match target {
    :cells(rectangle) => Window.of(rectangle)
    :lines(lines) => match lines.direction {
      :rows => Window.of(Rectangle { ..@extent(), rows: lines.positions })
      :columns => Window.of(Rectangle { ..@extent(), columns: lines.positions })
    }
    :named(name) => {
      range = @catalog.names.get(name) else fail Refusal.unknown_name(name)
      @locate(range) else fail Refusal.range_deleted(name)
    }
  }
}

// Returns none if none of the range's cells are left.
fn Sheet.locate(self, range: Selection) -> Window? {
  rows = @catalog.rows.positions_of(@store, range.rows)
  columns = @catalog.columns.positions_of(@store, range.columns)
  if rows.is_empty() or columns.is_empty() { none } else { Window { rows, columns } }
}

// Returns each name, in order, with where its cells are now, if any are left.
pub fn Sheet.names(self) -> List<(Text, Window?)> {
  var names = List<(Text, Window?)>()
  for name, range in @catalog.names { names.push((name, @locate(range))) }
  names.sort_by(named => named.0[..])
  names
}

// Replaces any range that has this name. The sheet grows to fit.
pub fn Sheet.name(edit self, name: Name, cells: Rectangle) {
  @grow_to_hold(cells)
  @catalog.names[name] = @select(Window.of(cells))
}

pub fn Sheet.unname(edit self, name: Name) {
  if @catalog.names.swap_remove(name) is none { fail Refusal.unknown_name(name) }
}

// Returns the window's cells that aren't empty, in reading order.
pub fn Sheet.read(self, window: Window) -> List<Entry> {
  rows = @catalog.rows.place(@store, window.rows)
  columns = @catalog.columns.place(@store, window.columns)
  cells = @catalog.tiles.read(@store, Selection { rows: rows.ids(), columns: columns.ids() })

  var entries = List<Entry>()
  for cell in take cells {
    entries.push(Entry {
      row: rows.position_of(cell.key.0),
      column: columns.position_of(cell.key.1),
      value: take cell.value,
    })
  }

  entries.sort_by(entry => (entry.row, entry.column))
  entries
}

// Replaces a rectangle of cells, with its top left at `corner`. The rest of a row that's shorter
// than `width` is emptied. The sheet grows to fit.
pub fn Sheet.paste(edit self, corner: address.Cell, width: Index, take rows: List<List<Text>>) {
  area = Rectangle {
    rows: Span.sized(corner.row, rows.size) else fail Refusal.too_far,
    columns: Span.sized(corner.column, width) else fail Refusal.too_far,
  }

  @grow_to_hold(area)
  @clear(Window.of(area))

  row_ids = each_id(@catalog.rows.ids_at(@store, area.rows))
  column_ids = each_id(@catalog.columns.ids_at(@store, area.columns))
  var cells = List<tile_tree.Cell>()
  for down, row in take rows {
    for across, value in take row {
      if value != "" {
        cells.push(tile_tree.Cell { key: (row_ids[down], column_ids[across]), value })
      }
    }
  }

  @catalog.tiles.put(edit @store, cells)
}

pub fn Sheet.clear(edit self, window: Window) { @catalog.tiles.erase(edit @store, @select(window)) }

// Makes empty lines at these positions. The lines that were there move down or to the right.
pub fn Sheet.insert(edit self, lines: Lines) {
  claim identical(@catalog.tiles, old @catalog.tiles)
  claim tile_tree.write_tile never called

  @check_reach(lines.direction, lines.positions.start)
  neighbors = @catalog.axis(lines.direction).neighbors(@store, lines.positions.start)
  fresh = @catalog.axis(lines.direction).insert(edit @store, lines.positions)

  // The new lines join each named range that has the lines on both sides of them.
  (before, after) = neighbors else return
  for _, edit range in @catalog.names {
    edit members = if lines.direction is :rows { range.rows } else { range.columns }
    if members.has(before) and members.has(after) { members.add(fresh) }
  }
}

// Moves lines so that the first of them ends up at position `to`.
pub fn Sheet.move(edit self, lines: Lines, to: Position) {
  claim identical(@catalog.tiles, old @catalog.tiles)
  claim tile_tree.write_tile never called

  @check_reach(lines.direction, max(lines.positions.end, to + lines.positions.size()))
  @catalog.axis(lines.direction).move(edit @store, lines.positions, to)
}

// No line gets these identities again, so their cells could never be seen. They're erased to free
// their space, and so that they don't count towards how full a tile is.
pub fn Sheet.delete(edit self, lines: Lines) {
  @check_reach(lines.direction, lines.positions.end)
  ids = SpanSet.of(@catalog.axis(lines.direction).remove(edit @store, lines.positions))
  every_id = SpanSet.of([Span { start: 0, end: max_index }])
  @catalog.tiles.erase(edit @store, match lines.direction {
    :rows => Selection { rows: ids, columns: every_id }
    :columns => Selection { rows: every_id, columns: ids }
  })
}

// Reads every record, and fails unless they agree with each other and with the free pages.
pub fn Sheet.survey(self) -> List<TileSummary> {
  live = Selection { rows: @catalog.rows.survey(@store), columns: @catalog.columns.survey(@store) }
  survey = @catalog.tiles.survey(@store, live)
  tile_records = survey.tiles.map(summary => summary.record)
  order_records = @catalog.rows.records() + @catalog.columns.records()
  @store.check_pages(tile_records + survey.branches + order_records)
  survey.tiles
}

// Fails unless the sheet has at least `needed` lines.
fn Sheet.check_reach(self, direction: Direction, needed: Int) {
  line_count = @catalog.axis(direction).size
  if needed > line_count { fail Refusal.past_the_edge(direction, line_count) }
}

fn Catalog.axis(self, direction: Direction) -> edit Axis {
  match direction {
    :rows => @rows
    :columns => @columns
  }
}

fn Sheet.select(self, window: Window) -> Selection {
  Selection {
    rows: @catalog.rows.place(@store, window.rows).ids(),
    columns: @catalog.columns.place(@store, window.columns).ids(),
  }
}

fn Sheet.grow_to_hold(edit self, area: Rectangle) {
  @catalog.rows.grow_to(edit @store, area.rows.end)
  @catalog.columns.grow_to(edit @store, area.columns.end)
}

fn each_id(runs: [Span]) -> List<Id> {
  var ids = List<Id>()
  for run in runs {
    for id in run.start..run.end { ids.push(id) }
  }

  ids
}
