import system { FakeDisk }
import ./helpers { span_of, test_store }
import ./spans { max_index }

with Fs, Disk, FileInfo, FileControl = FakeDisk.new()

type Near = Int where 0 <= it <= 9
type SmallCapacity = Int where 1 <= it <= 8

// The identities from one of these to the other, including both.
data Ends { a: Near, b: Near }

fn Ends.ids(self) -> Span { span_of(min(@a, @b), max(@a, @b) + 1) }

type Step = fill(rows: Ends, columns: Ends) | note(Key) | erase(rows: Ends, columns: Ends)

const every_id = Span { start: 0, end: max_index }

fn select(rows: Span, columns: Span) -> Selection {
  Selection { rows: SpanSet.of([rows]), columns: SpanSet.of([columns]) }
}

fn block(rows: Span, columns: Span, value: Value) -> List<Cell> {
  var cells = List<Cell>()
  for row in rows.start..rows.end {
    for column in columns.start..columns.end { cells.push(Cell { key: (row, column), value }) }
  }

  cells
}

fn lines_of(cells: Cells) -> Selection {
  var rows = SpanSet(), columns = SpanSet()
  for (row, column), _ in cells {
    rows.add(Span { start: row, end: row + 1 })
    columns.add(Span { start: column, end: column + 1 })
  }

  Selection { rows, columns }
}

test "a tree agrees with a plain map" (capacity: SmallCapacity, steps: List<Step>) {
  var store = test_store(), tree = TileTree(capacity), model = Cells()
  for number, step in steps {
    match step {
      :fill(rows, columns) => {
        cells = block(rows.ids(), columns.ids(), "{number}")
        for cell in cells { model[cell.key] = cell.value }
        tree.put(edit store, cells)
      }
      :note(key) => {
        model[key] = "note {number}"
        tree.put(edit store, [Cell { key, value: "note {number}" }])
      }
      :erase(rows, columns) => {
        model.retain((key, _) => not (rows.ids().has(key.0) and columns.ids().has(key.1)))
        tree.erase(edit store, select(rows.ids(), columns.ids()))
      }
    }

    expect by_key(tree.read(store, select(every_id, every_id))) == model
    expect tree.cell_count() == model.size
    expect tree.filled_lines(store) == lines_of(model)
    survey = tree.survey(store, select(every_id, every_id))
    store.check_pages(survey.branches + survey.tiles.map(summary => summary.record))
  }

  tree.erase(edit store, select(every_id, every_id))
  expect tree.root is none
  store.check_pages([])
}

test "a tile splits when it overflows, and merges again at half" {
  var store = test_store(), tree = TileTree(4)
  tree.put(edit store, block(span_of(0, 2), span_of(0, 2), "x"))
  expect tree.root?.kind == :tile
  tree.put(edit store, [Cell { key: (2, 0), value: "x" }])
  expect tree.root?.kind == :branch
  tree.erase(edit store, select(span_of(0, 1), every_id))
  expect tree.root?.kind == :branch
  tree.erase(edit store, select(every_id, span_of(1, 2)))
  expect tree.root?.kind == :tile
  expect tree.cell_count() == 2
}

test "a survey finds a cell of a line that's gone" {
  var store = test_store(), tree = TileTree(4)
  tree.put(edit store, block(span_of(0, 2), span_of(0, 2), "x"))
  expect tree.survey(store, select(every_id, span_of(0, 1))) fails Damage { .. }
}
