// A sheet as its user sees it, by position. The two axes turn positions into identities, and the
// tiles hold the cells by identity.
//
// This file opens, saves and checks a sheet, and has the helpers that its parts share. Each part in
// sheet/ has one kind of read or edit.
//
// The claims compare it with a plain grid, in the words of meaning/sheet.stet. They suppose that
// the store gives back what it was given.
import bytes { Bytes }
import io
import ./address {
  Address, Direction, Lines, Name, Position, Rectangle, SortKey, SortTarget, Target,
}
import ./axis { Axis, Placement }
import ./collation { Rank }
import ./journal { Access, Damage, Outcome, max_page }
import ./runs
import ./sorting
import ./spans { Index, Span, SpanSet, max_index }
import ./store { Store }
import ./tile { Id, Key, Value }
import ./tile_tree { Part, Selection, TileSummary, TileTree }

part sheet/reading, sheet/names, sheet/writing, sheet/lines, sheet/sort, sheet/trim
part meaning/sheet, proofs/sheet

// One transaction on a sheet. Nothing is changed on the disk until `save`.
pub type Sheet { store: Store, catalog: Catalog }
  // These cover any method that's added later, too.
  claim every method {
    every records: Records {
      if succeeds and records.describe(old self) { @is_sound(records) }
    }
  }
  claim every method {
    every records: Records {
      if succeeds and records.describe(old self) and (old self).shares_no_page(records) {
        @shares_no_page(records)
      }
    }
  }
  claim every method {
    @catalog.rows.next_id >= old @catalog.rows.next_id
      and @catalog.columns.next_id >= old @catalog.columns.next_id
  }
  claim every method except [insert, move, sort, delete, name, unname] {
    every records: Records {
      if succeeds and records.describe(old self) {
        every name: Text { @keeps_range(records, name, old self) }
      }
    }
  }

// A named range is kept by identity, so moving or deleting lines doesn't have to update it.
data Catalog { rows: Axis, columns: Axis, tiles: TileTree, names: Map<Text, Selection> = Map() }

Catalog is Bytes { is_saved = true }

claim every catalog: Catalog { bytes.try_decode<Catalog>(bytes.encode(catalog)) == catalog }

// The cells where these rows cross these columns, by position. It may reach past the sheet's edge.
pub data Window { rows: SpanSet, columns: SpanSet }

pub type Refusal =
  | no_sheet
  | already_exists
  | too_far
  | past_the_edge(direction: Direction, line_count: Index)
  | unknown_name(Name)
  | range_deleted(Name)

pub fn Window.of(rectangle: Rectangle) -> Window {
  claim every row: Int { result.rows.holds(row) == rectangle.rows.has(row) }
  claim every column: Int {
    result.columns.holds(column) == rectangle.columns.has(column)
  }

  Window { rows: SpanSet.of([rectangle.rows]), columns: SpanSet.of([rectangle.columns]) }
}

pub fn create(
  take folder: io.Folder,
  tile_cells: tile_tree.Capacity,
  page_runs: axis.Capacity,
) -> Sheet {
  claim every records: Records {
    if succeeds {
      result.is_sound(records)
        and result.shares_no_page(records)
        and result.catalog.rows.size == 0
        and result.catalog.columns.size == 0
    }
  }

  (opened, saved) = store.open(folder, :create)
  if saved is not none { fail Refusal.already_exists }

  catalog = Catalog { rows: Axis(page_runs), columns: Axis(page_runs), tiles: TileTree(tile_cells) }
  Sheet { store: opened, catalog }
}

pub fn open(take folder: io.Folder, access: Access) -> Sheet {
  claim if succeeds {
    any store.open(_, _) returned (opened, some(encoded)) {
      identical(result.store, opened) and bytes.try_decode<Catalog>(encoded) == result.catalog
    }
  }

  (opened, saved) = store.open(folder, access) catch io.Error { reason: :missing, .. } {
    fail Refusal.no_sheet
  }

  encoded = saved else fail Refusal.no_sheet
  catalog = bytes.try_decode<Catalog>(encoded) else fail Damage { part: "the catalog" }
  Sheet { store: opened, catalog }
}

pub fn Sheet.save(take self) -> Outcome {
  claim before Store.commit(_, encoded) { encoded == bytes.encode((old self).catalog) }
  claim if succeeds { Store.commit returned _ }

  (take @store).commit(bytes.encode(@catalog))
}

pub fn Sheet.extent(self) -> Rectangle {
  Rectangle { rows: @catalog.rows.positions(), columns: @catalog.columns.positions() }
}

// Reads every record, and fails unless they agree with each other and with the free pages.
pub fn Sheet.survey(self) -> List<TileSummary> {
  live = Selection { rows: @catalog.rows.survey(@store), columns: @catalog.columns.survey(@store) }
  survey = @catalog.tiles.survey(@store, live)
  tile_records = survey.tiles.map(summary => summary.record)
  order_records = @catalog.rows.records() + @catalog.columns.records()
  @store.check_pages(tile_records + survey.branches + order_records)
  survey.tiles
}

// Whole rows or columns reach as far as the sheet does.
pub fn Sheet.window(self, target: Target) -> Window {
  // Only a name that has no cells is refused.
  claim every records: Records {
    if fails Refusal and records.describe(self) {
      target is :named(name) and every row: Int {
        every column: Int { not @is_in(records, name, row, column) }
      }
    }
  }

  claim every records: Records {
    if succeeds and records.describe(self) {
      every row: Int {
        every column: Int {
          result.has(row, column) == match target {
            :cells(rectangle) => rectangle.rows.has(row) and rectangle.columns.has(column)
            :lines(lines) => match lines.direction {
              :rows => lines.positions.has(row) and 0 <= column < @catalog.columns.size
              :columns => lines.positions.has(column) and 0 <= row < @catalog.rows.size
            }
            :named(name) => @is_in(records, name, row, column)
          }
        }
      }
    }
  }

  match target {
    :cells(rectangle) => Window.of(rectangle)
    :lines(lines) => match lines.direction {
      :rows => Window.of(Rectangle { ..@extent(), rows: lines.positions })
      :columns => Window.of(Rectangle { ..@extent(), columns: lines.positions })
    }
    :named(name) => {
      range = @catalog.names.get(name) else fail Refusal.unknown_name(name)
      @locate(range) else fail Refusal.range_deleted(name)
    }
  }
}

// Fails unless the sheet has at least `needed` lines.
fn Sheet.check_reach(self, direction: Direction, needed: Int) {
  line_count = @catalog.axis(direction).size
  if needed > line_count { fail Refusal.past_the_edge(direction, line_count) }
}

fn Catalog.axis(self, direction: Direction) -> edit Axis {
  match direction {
    :rows => @rows
    :columns => @columns
  }
}

// Returns the identities of the window's lines, apart from any that are past the edge.
fn Sheet.select(self, window: Window) -> Selection {
  claim every records: Records {
    if succeeds and records.describe(self) {
      are_ids_at(result.rows, window.rows, @order(records, :rows))
        and are_ids_at(result.columns, window.columns, @order(records, :columns))
    }
  }

  Selection {
    rows: @catalog.rows.place(@store, window.rows).ids(),
    columns: @catalog.columns.place(@store, window.columns).ids(),
  }
}

fn Sheet.grow_to_hold(edit self, area: Rectangle) {
  claim identical(@catalog.names, old @catalog.names)
  claim every records: Records {
    if succeeds and records.describe(old self) {
      @has_grown_to(old self, area.rows.end, area.columns.end) and @keeps_cells(records, old self)
    }
  }

  @catalog.rows.grow_to(edit @store, area.rows.end)
  @catalog.columns.grow_to(edit @store, area.columns.end)
}
