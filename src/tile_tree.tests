import system { FakeDisk }
import ./helpers { test_store }
import ./spans { max_index }

with Fs, Disk, FileInfo, FileControl = FakeDisk.new()

type Near = Int where 0 <= it <= 9
type SmallCapacity = Int where 1 <= it <= 8

type Step = fill(Near, Near, Near, Near) | note(Key) | erase(Near, Near, Near, Near)

const every_id = Span { start: 0, end: max_index }

fn select(rows: Span, columns: Span) -> Selection {
  Selection { rows: SpanSet.of([rows]), columns: SpanSet.of([columns]) }
}

fn between(a: Near, b: Near) -> Span { Span { start: min(a, b), end: max(a, b) + 1 } }

fn block(rows: Span, columns: Span, value: Value) -> List<Cell> {
  var cells = List<Cell>()
  for row in rows.start..rows.end {
    for column in columns.start..columns.end { cells.push(Cell { key: (row, column), value }) }
  }

  cells
}

fn lines_of(cells: Cells) -> Selection {
  var rows = SpanSet(), columns = SpanSet()
  for (row, column), _ in cells {
    rows.add(Span { start: row, end: row + 1 })
    columns.add(Span { start: column, end: column + 1 })
  }

  Selection { rows, columns }
}

test "a tree agrees with a plain map" (capacity: SmallCapacity, steps: List<Step>) {
  var store = test_store(), tree = TileTree(capacity), model = Cells()
  for number, step in steps {
    match step {
      :fill(a, b, c, d) => {
        cells = block(between(a, b), between(c, d), "{number}")
        for cell in cells { model[cell.key] = cell.value }
        tree.put(edit store, cells)
      }
      :note(key) => {
        model[key] = "note {number}"
        tree.put(edit store, [Cell { key, value: "note {number}" }])
      }
      :erase(a, b, c, d) => {
        model.retain((key, _) => not (between(a, b).has(key.0) and between(c, d).has(key.1)))
        tree.erase(edit store, select(between(a, b), between(c, d)))
      }
    }

    expect by_key(tree.read(store, select(every_id, every_id))) == model
    expect tree.cell_count() == model.size
    expect tree.filled_lines(store) == lines_of(model)
    survey = tree.survey(store, select(every_id, every_id))
    store.check_pages(survey.branches + survey.tiles.map(summary => summary.record))
  }

  tree.erase(edit store, select(every_id, every_id))
  expect tree.root is none
  store.check_pages([])
}

test "a tile splits when it overflows, and merges again at half" {
  var store = test_store(), tree = TileTree(4)
  tree.put(edit store, block(between(0, 1), between(0, 1), "x"))
  expect tree.root?.kind == :tile
  tree.put(edit store, [Cell { key: (2, 0), value: "x" }])
  expect tree.root?.kind == :branch
  tree.erase(edit store, select(between(0, 0), every_id))
  expect tree.root?.kind == :branch
  tree.erase(edit store, select(every_id, between(1, 1)))
  expect tree.root?.kind == :tile
  expect tree.cell_count() == 2
}

test "a survey finds a cell of a line that's gone" {
  var store = test_store(), tree = TileTree(4)
  tree.put(edit store, block(between(0, 1), between(0, 1), "x"))
  expect tree.survey(store, select(every_id, between(0, 0))) fails Damage { .. }
}
