// Reads a window from top to bottom, without reading a tile again for each band of its rows.
//
// Each part of the tiles is read when the first of its rows is wanted, and its values for later
// rows are held until then. Most sheets need little of that. But after a sort, the first few rows
// may bring in every tile, so there's a limit, and what doesn't fit is left for another pass.
import cursor
import leb128
import sorted { SortedMap }
import ./address { Position }
import ./sheet { Entry, Layout, Sheet, Window }
import ./spans { Index, Span, SpanSet }
import ./tile_tree { Part }

// Values are held in bundles, each for this many rows of the sheet. `pack` gives a value's row in
// its bundle just one byte.
const bundle_rows = Int(u8.max_value()) + 1

// A large, shuffled sheet is read in about this many passes, each of which may hold its share of
// the values and of the order. Fewer would take more memory, and more would take longer, as each
// pass may read every tile.
const pass_count = 8

// A pass may hold this many values, or more if they fit in this many bytes. It keeps track of about
// this many runs of the rows' order.
pub data Limits { values: Size, bytes: Size, runs: Size }

pub fn Limits.of(sheet: Sheet) -> Limits {
  values = max(sheet.value_count() / pass_count, 1 << 18)
  runs = max(sheet.row_run_room().ceil_div(pass_count), 1 << 20)

  // As entries the values would take about 100 bytes each, so the same room is allowed for packed
  // ones, which is enough for a whole sheet of measurements.
  Limits { values, bytes: 100 * values, runs }
}

pub type Sweep { sheet: read Sheet, window: read Window, limits: Limits, pass: Pass? = none }

// One reading of the window's rows up to `end`. Each unread part is listed with the first of those
// rows that it may have, and the next one to read is at the end of the list.
data Pass {
  layout: Layout,
  end: Index,
  unread: List<(Index, Part)>,
  bundles: SortedMap<Index, Bundle> = SortedMap(),
  held_values: Size = 0,
  held_bytes: Size = 0,
}

data Bundle { packed: List<u8> = [], value_count: Size = 0 }

pub fn Sweep.new(sheet: Sheet, window: Window, limits: Limits) -> Sweep {
  Sweep { sheet, window, limits }
}

// Returns the window's values in these rows, in reading order. Each call has to begin at the first
// of the window's rows that's yet to be read.
pub fn Sweep.read(edit self, rows: Span) -> List<Entry> {
  if @pass is some(last) and last.end < rows.end { @pass = none }
  var pass = @pass.take() else @new_pass(rows)

  var entries = List<Entry>()
  for (number, bundle) in take pass.take_bundles(rows.end) {
    var packed = cursor.new(bundle.packed)
    while not packed.is_at_end() {
      pass.deal(unpack(number, edit packed), rows.end, edit entries)
    }
  }

  while pass.unread.last() is some((first_row, part)) and first_row < rows.end {
    _ = pass.unread.pop()
    for entry in take @sheet.read_part(pass.layout, part) {
      pass.deal(entry, rows.end, edit entries)
    }

    pass.keep_to(@limits, rows.end)
  }

  @pass = pass
  entries.sort_by(entry => (entry.row, entry.column))
  entries
}

fn Sweep.new_pass(self, first_rows: Span) -> Pass {
  end = max(first_rows.end, @sheet.stretch_end(first_rows.start, @limits.runs))
  rows = SpanSet.of(@window.rows.within(Span { start: first_rows.start, end }))
  layout = @sheet.lay_out(Window { rows, columns: copy @window.columns })

  // Parts that are side by side have the same rows, which may be in a great many runs.
  var first_row_of = Map<Span, Index>(), unread = List<(Index, Part)>()
  for part in @sheet.parts(layout) {
    first_row = first_row_of.get_or_insert_by(part.rows(), () => layout.first_row(part.rows()))
    unread.push((first_row, part))
  }

  unread.sort_by_int(each => each.0)
  unread.reverse()
  Pass { layout, end, unread }
}

// Adds the entry to `due` if it's above row `end`, and otherwise holds it, if it's in this pass.
fn Pass.deal(edit self, take entry: Entry, end: Index, edit due: List<Entry>) {
  if entry.row < end { return due.push(entry) }
  if entry.row >= @end { return }

  edit bundle = @bundles.get_or_insert(entry.row / bundle_rows, Bundle {})
  size_before = bundle.packed.size
  pack(entry, edit bundle.packed)
  bundle.value_count += 1
  @held_values += 1
  @held_bytes += bundle.packed.size - size_before
}

// Takes out the bundles that begin above row `end`, each with its number.
fn Pass.take_bundles(edit self, end: Index) -> List<(Index, Bundle)> {
  var taken = List<(Index, Bundle)>()
  while @bundles.first()?.key is some(number) and number * bundle_rows < end {
    taken.push((number, @remove(number)))
  }

  taken
}

// Ends the pass sooner while it holds too much, but not before row `earliest`.
fn Pass.keep_to(edit self, limits: Limits, earliest: Index) {
  while @held_values > limits.values and @held_bytes > limits.bytes {
    number = @bundles.last()?.key else panic("what's held is in the bundles")
    _ = @remove(number)
    @end = max(number * bundle_rows, earliest)
  }
}

fn Pass.remove(edit self, number: Index) -> Bundle {
  bundle = @bundles.remove(number) else panic("only a bundle that's held is removed")
  @held_values -= bundle.value_count
  @held_bytes -= bundle.packed.size
  bundle
}

fn pack(entry: Entry, edit packed: List<u8>) {
  packed.push(u8(entry.row % bundle_rows))
  leb128.put(edit packed, u64(entry.column))
  cursor.put_length_prefixed(edit packed, entry.value)
}

fn unpack(number: Index, edit packed: cursor.Cursor) -> Entry {
  Entry {
    row: number * bundle_rows + packed.u8(),
    column: Int(packed.varint()),
    value: packed.length_prefixed().utf8() else panic("a value is packed whole"),
  } catch _ {
    panic("a bundle holds only whole entries")
  }
}
