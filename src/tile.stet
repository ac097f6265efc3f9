// The two forms in which a tile's cells are saved, and the choice between them.
import bytes { Bytes }
import ./spans { Span, max_index }

// A row's or a column's permanent identity. It says nothing about where the line is shown.
pub type Id = Int where 0 <= it < max_index

// A cell's row and column.
pub type Key = (Id, Id)

// An empty cell isn't stored, so a dense tile can use "" for a gap.
pub type Value = Text where it != ""

pub type Cells = Map<Key, Value>

// A rectangle of identities.
pub data Area { rows: Span, columns: Span }

// A sparse tile saves each value with its key. A dense one saves a rectangle, gaps and all.
pub type Tile = sparse(Cells) | dense(Grid)

pub data Grid { top: Id, left: Id, rows: List<List<Text>> }

pub Tile is Bytes { is_saved = true }

pub type Form = sparse | dense

pub fn Tile.form(self) -> Form {
  match self {
    :sparse(_) => :sparse
    :dense(_) => :dense
  }
}

pub fn Area.has(self, key: Key) -> Bool { @rows.has(key.0) and @columns.has(key.1) }

// Returns the smallest rectangle that holds all the cells.
pub fn bounds(cells: Cells) -> Area {
  require not cells.is_empty()

  var top = max_index, left = max_index, bottom = 0, right = 0
  for (row, column), _ in cells {
    (top, bottom) = (min(top, row), max(bottom, row + 1))
    (left, right) = (min(left, column), max(right, column + 1))
  }

  Area { rows: Span { start: top, end: bottom }, columns: Span { start: left, end: right } }
}

// A tile is dense if its cells fill at least half of the rectangle around them.
pub fn form_for(cell_count: Size, area: Area) -> Form {
  slots = i128(area.rows.size()) * i128(area.columns.size())
  if slots <= 2 * cell_count { :dense } else { :sparse }
}

pub fn pack(take cells: Cells) -> Tile {
  require not cells.is_empty()

  area = bounds(cells)
  match form_for(cells.size, area) {
    :sparse => :sparse(cells)
    :dense => :dense(grid_of(cells, area))
  }
}

fn grid_of(cells: Cells, area: Area) -> Grid {
  top = area.rows.start
  left = area.columns.start
  rows = List.filled_by(area.rows.size(), down => {
    List.filled_by(area.columns.size(), across => text_at(cells, (top + down, left + across)))
  })

  Grid { top, left, rows }
}

fn text_at(cells: Cells, key: Key) -> Text { copy cells.get(key) else "" }

pub fn unpack(take tile: Tile) -> Cells {
  match take tile {
    :sparse(cells) => cells
    :dense(grid) => cells_of(grid)
  }
}

fn cells_of(grid: Grid) -> Cells {
  var cells = Cells()
  for down, row in grid.rows {
    for across, text in row {
      if text != "" { cells[(grid.top + down, grid.left + across)] = text }
    }
  }

  cells
}
