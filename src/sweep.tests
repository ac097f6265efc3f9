import system { FakeDisk }
import ./address { Address }
import ./helpers { Arrangement, Sizing, paste_rows, sorted_sheet }

with Fs, Disk, FileInfo, FileControl = FakeDisk.new()

const height = 1500

// Adds values of many lengths, a few notes and a far cell.
fn add_values(edit target: Sheet) {
  rows: List<List<Text>> =
    List.filled_by(height, row => ["é".repeat(row % 100), if row % 9 == 0 { "note" } else { "" }])
  paste_rows(edit target, "B1", rows)
  target.set(Address { row: height + 300, column: 1000 }, "far")
}

type Line = Int where 0 <= it <= 2000
type Gaps = List<(Line, u8)> where it.size <= 20
type Step = Int where 20 <= it <= 600
type Few = Int where 0 <= it <= 1000

test "a sweep gives what one read of the window does, and holds no more than it may" (
  tiles: Sizing,
  order: Arrangement,
  gaps: Gaps,
  first_column: Bool,
  step: Step,
  values: Few,
  bytes: u16,
  runs: Few,
) {
  set_time_limit(2m)
  sorted = sorted_sheet(tiles, 8, order, height, add_values)
  var rows = SpanSet.of([Span { start: 0, end: 2000 }])
  for (start, size) in gaps { rows.remove(Span { start, end: start + size }) }
  window = Window { rows, columns: SpanSet.of([Span { start: Int(first_column), end: 2000 }]) }

  var sweep = Sweep(sorted, window, Limits { values, bytes, runs }), seen = List<Entry>()
  for start in 0..2000 by step {
    band = SpanSet.of(window.rows.within(Span { start, end: start + step }))
    if band.is_empty() { continue }

    entries = sweep.read(band.bounds())
    expect entries.all(entry => band.has(entry.row))
    seen.append(entries)

    held = (sweep.pass else panic("no pass")).bundles.values()
    expect held.sum(bundle => bundle.value_count) <= values
      or held.sum(bundle => bundle.packed.size) <= bytes
  }

  expect seen == sorted.read(window)
}

test "a sweep that can hold a third of a shuffled sheet takes only a few passes" {
  sorted = sorted_sheet(each(Sizing.all), 8, :shuffled, height, add_values)
  window = Window.of(sorted.extent())
  var sweep =
    Sweep(sorted, window, Limits { values: sorted.value_count() / 3, bytes: 0, runs: height })
  var passes = 0
  for start in 0..height by 10 {
    if (sweep.pass?.end else 0) < start + 10 { passes += 1 }
    _ = sweep.read(Span { start, end: start + 10 })
  }

  expect 3 <= passes <= 6
}
