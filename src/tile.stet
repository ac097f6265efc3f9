// The two forms in which a tile's cells are saved, and the choice between them.
import bytes { Bytes }
import ./spans { Span, max_index }

// A row's or a column's permanent identity. It says nothing about where the line is shown.
pub type Id = Int where 0 <= it < max_index

// A cell's row and column.
pub type Key = (Id, Id)

// An empty cell isn't stored, so a dense tile can use "" for a gap.
pub type Value = Text where it != ""

pub type Cells = Map<Key, Value>

// A rectangle of identities.
pub data Area { rows: Span, columns: Span }

// A sparse tile saves each value with its key. A dense one saves a rectangle, gaps and all.
pub type Tile = sparse(Cells) | dense(Grid)

pub data Grid { top: Id, left: Id, rows: List<List<Text>> }

pub Tile is Bytes { is_saved = true }

pub type Form = sparse | dense

pub fn Tile.form(self) -> Form {
  match self {
    :sparse(_) => :sparse
    :dense(_) => :dense
  }
}

// What a tile means: the text of each cell, which is "" if it's empty.
pub spec fn Tile.text(self, key: Key) -> Text {
  match self {
    :sparse(cells) => text_at(cells, key)
    :dense(grid) => grid.text(key)
  }
}

pub spec fn Grid.text(self, key: Key) -> Text {
  down = key.0 - @top
  across = key.1 - @left
  if 0 <= down < @rows.size and 0 <= across < @rows[down].size { @rows[down][across] } else { "" }
}

pub fn Area.has(self, key: Key) -> Bool { @rows.has(key.0) and @columns.has(key.1) }

// Returns the smallest rectangle that holds all the cells.
pub fn bounds(cells: Cells) -> Area {
  require not cells.is_empty()
  claim every key, _ in cells { result.has(key) }
  claim any key, _ in cells { key.0 == result.rows.start }
  claim any key, _ in cells { key.0 == result.rows.end - 1 }
  claim any key, _ in cells { key.1 == result.columns.start }
  claim any key, _ in cells { key.1 == result.columns.end - 1 }

  var top = max_index, left = max_index, bottom = 0, right = 0
  for (row, column), _ in cells {
    invariant top == max_index or any key, _ in cells { key.0 == top }
    invariant bottom == 0 or any key, _ in cells { key.0 == bottom - 1 }
    invariant left == max_index or any key, _ in cells { key.1 == left }
    invariant right == 0 or any key, _ in cells { key.1 == right - 1 }

    (top, bottom) = (min(top, row), max(bottom, row + 1))
    (left, right) = (min(left, column), max(right, column + 1))
  }

  Area { rows: Span { start: top, end: bottom }, columns: Span { start: left, end: right } }
}

// A tile is dense if its cells fill at least half of the rectangle around them.
pub fn form_for(cell_count: Size, area: Area) -> Form {
  slots = i128(area.rows.size()) * i128(area.columns.size())
  if slots <= 2 * cell_count { :dense } else { :sparse }
}

pub fn pack(take cells: Cells) -> Tile {
  require not cells.is_empty()
  claim every key: Key { result.text(key) == text_at(old cells, key) }
  claim (result is :dense(_))
    == (2 * (old cells).size >= bounds(old cells).rows.size() * bounds(old cells).columns.size())

  area = bounds(cells)
  match form_for(cells.size, area) {
    :sparse => :sparse(cells)
    :dense => :dense(grid_of(cells, area))
  }
}

fn grid_of(cells: Cells, area: Area) -> Grid {
  proved require every key, _ in cells { area.has(key) }
  claim every key: Key { result.text(key) == text_at(cells, key) }

  top = area.rows.start
  left = area.columns.start
  rows = List.filled_by(area.rows.size(), down => {
    List.filled_by(area.columns.size(), across => text_at(cells, (top + down, left + across)))
  })

  Grid { top, left, rows }
}

pub fn text_at(cells: Cells, key: Key) -> Text { copy cells.get(key) else "" }

pub fn unpack(take tile: Tile) -> Cells {
  claim every key: Key { text_at(result, key) == (old tile).text(key) }

  match take tile {
    :sparse(cells) => cells
    :dense(grid) => cells_of(grid)
  }
}

fn cells_of(grid: Grid) -> Cells {
  claim every key: Key { text_at(result, key) == grid.text(key) }

  var cells = Cells()
  for down, row in grid.rows {
    for across, text in row {
      invariant every key: Key {
        is_done =
          key.0 < grid.top + down or (key.0 == grid.top + down and key.1 < grid.left + across)
        text_at(cells, key) == if is_done { grid.text(key) } else { "" }
      }

      if text != "" { cells[(grid.top + down, grid.left + across)] = text }
    }
  }

  cells
}

// Whichever form is chosen, every cell comes back with its value, and no other cell appears.
pub proof fn form_keeps_values(cells: Cells, key: Key) {
  require not cells.is_empty()
  claim if unpack(pack(cells)) returns unpacked { unpacked.get(key) == cells.get(key) }
}

claim every tile: Tile { bytes.try_decode<Tile>(bytes.encode(tile)) == tile }
