// All of a sheet's cells, in a quadtree over row and column identities. Its leaves are tiles.
//
// Nothing here knows where a line is shown, so rearranging lines has no reason to come here.
import bytes { Bytes }
import ./journal { Damage }
import ./spans { Index, Span, SpanSet }
import ./store { Record, Store }
import ./tile { Area, Cells, Form, Key, Tile, Value }

pub type Capacity = Int where 1 <= it <= 1 << 20

// A square's side is 2 to the power of its level.
type Level = Int where 0 <= it <= 60

// The root's square starts at (0, 0), and doubles whenever a cell falls outside it.
pub type TileTree { capacity: Capacity, level: Level = 0, root: Node? = none }

pub TileTree is Bytes

// Points to a Tile or a Branch. A square with no cells has no node.
data Node { kind: Kind, record: Record, cell_count: Size }

type Kind = tile | branch

// The quarters are in reading order: top left, top right, bottom left and bottom right.
data Branch { quarters: [Node?; 4] }

Branch is Bytes { is_saved = true }

data Square { top: Index, left: Index, level: Level }

pub data Cell { key: Key, value: Value }

// The cells where these rows cross these columns, by identity.
pub data Selection { rows: SpanSet, columns: SpanSet }

// `area` is the smallest rectangle that holds the tile's cells.
pub data TileSummary { record: Record, form: Form, cell_count: Size, area: Area }

pub data Survey { tiles: List<TileSummary> = [], branches: List<Record> = [] }

pub fn Selection.has(self, key: Key) -> Bool { @rows.has(key.0) and @columns.has(key.1) }

fn Selection.overlaps(self, area: Area) -> Bool {
  @rows.overlaps(area.rows) and @columns.overlaps(area.columns)
}

fn Square.area(self) -> Area {
  side = 1 << @level
  Area {
    rows: Span { start: @top, end: @top + side },
    columns: Span { start: @left, end: @left + side },
  }
}

fn Square.quarter(self, which: Size) -> Square {
  half = 1 << (@level - 1)
  Square { top: @top + which / 2 * half, left: @left + which % 2 * half, level: @level - 1 }
}

fn Square.quarter_of(self, key: Key) -> Size {
  half = 1 << (@level - 1)
  2 * Int(key.0 >= @top + half) + Int(key.1 >= @left + half)
}

// A tile splits when it would have more than `capacity` cells.
pub fn TileTree.new(capacity: Capacity) -> TileTree { TileTree { capacity } }

fn TileTree.square(self) -> Square { Square { top: 0, left: 0, level: @level } }

pub fn TileTree.cell_count(self) -> Size { @root?.cell_count else 0 }

// Returns the selection's cells that aren't empty, in no particular order.
pub fn TileTree.read(self, store: Store, selection: Selection) -> List<Cell> {
  var found = List<Cell>()
  collect(store, @root, @square(), selection, edit found)
  found
}

fn collect(store: Store, at: Node?, square: Square, selection: Selection, edit found: List<Cell>) {
  node = at else return
  if not selection.overlaps(square.area()) { return }

  match node.kind {
    :tile => for key, value in read_tile(store, node) {
      if selection.has(key) { found.push(Cell { key, value }) }
    }
    :branch => for which, quarter in store.read<Branch>(node.record).quarters {
      collect(store, quarter, square.quarter(which), selection, edit found)
    }
  }
}

// Stores the cells, whose keys have to differ, in place of any that had those keys.
pub fn TileTree.put(edit self, edit store: Store, take cells: List<Cell>) {
  for cell in cells {
    while not @square().area().has(cell.key) { @double(edit store) }
  }

  @root = @put_in(edit store, @root, @square(), cells)
}

fn TileTree.double(edit self, edit store: Store) {
  @level += 1
  if @root is some(node) and node.kind is :branch {
    @root = write_branch(edit store, Branch { quarters: [node, none, none, none] })
  }
}

// Returns the node that takes the place of `at`.
fn TileTree.put_in(
  self,
  edit store: Store,
  at: Node?,
  square: Square,
  take cells: List<Cell>,
) -> Node? {
  if cells.is_empty() { return at }

  var branch = Branch { quarters: [none; 4] }
  if at is some(node) {
    match node.kind {
      :branch => branch = store.read<Branch>(node.record)
      :tile => cells = overlay(read_tile(store, node), cells)
    }

    store.release(node.record)
  }

  if at?.kind is not some(:branch) and cells.size <= @capacity {
    return write_tile(edit store, by_key(cells))
  }

  var parts: [List<Cell>; 4] = [[], [], [], []]
  for cell in take cells { parts[square.quarter_of(cell.key)].push(cell) }
  for which in 0..4 {
    part = replace(edit parts[which], [])
    branch.quarters[which] =
      @put_in(edit store, branch.quarters[which], square.quarter(which), part)
  }

  write_branch(edit store, branch)
}

// Returns the new cells, along with the old ones that they don't replace.
fn overlay(take old_cells: Cells, take new_cells: List<Cell>) -> List<Cell> {
  for cell in new_cells { _ = old_cells.swap_remove(cell.key) }
  for key, value in old_cells { new_cells.push(Cell { key, value }) }
  new_cells
}

fn by_key(take cells: List<Cell>) -> Cells {
  var keyed = Cells()
  for cell in take cells { keyed[cell.key] = take cell.value }
  keyed
}

// Empties the selection. A tile with no cells in it isn't rewritten, unless it's merged.
pub fn TileTree.erase(edit self, edit store: Store, selection: Selection) {
  @root = @erase_in(edit store, @root, @square(), selection)
}

// Returns the node that takes the place of `at`.
fn TileTree.erase_in(
  self,
  edit store: Store,
  at: Node?,
  square: Square,
  selection: Selection,
) -> Node? {
  node = try at
  if not selection.overlaps(square.area()) { return node }

  if node.kind is :tile {
    var cells = read_tile(store, node)
    cells.retain((key, _) => not selection.has(key))
    if cells.size == node.cell_count { return node }
    store.release(node.record)
    return write_tile(edit store, cells)
  }

  var branch = store.read<Branch>(node.record)
  for which in 0..4 {
    quarter = square.quarter(which)
    branch.quarters[which] = @erase_in(edit store, branch.quarters[which], quarter, selection)
  }

  if branch.cell_count() == node.cell_count { return node }
  store.release(node.record)

  // Merging only at half the capacity keeps one cell from splitting and merging a tile in turn.
  if branch.cell_count() > @capacity / 2 { return write_branch(edit store, branch) }
  merge(edit store, branch)
}

// Replaces a branch's quarters by one tile. They are tiles, as each has even fewer cells.
fn merge(edit store: Store, branch: Branch) -> Node? {
  var cells = Cells()
  for quarter in branch.quarters {
    node = quarter else continue
    for key, value in read_tile(store, node) { cells[key] = value }
    store.release(node.record)
  }

  write_tile(edit store, cells)
}

// Reads the whole tree, and fails unless it's well formed and has only cells that are `live`.
pub fn TileTree.survey(self, store: Store, live: Selection) -> Survey {
  var survey = Survey {}
  if @root is some(node) { @survey_in(store, node, @square(), live, edit survey) }
  survey
}

fn TileTree.survey_in(
  self,
  store: Store,
  node: Node,
  square: Square,
  live: Selection,
  edit survey: Survey,
) {
  damage = Damage { part: "the cells under page {node.record.page}" }
  match node.kind {
    :tile => {
      saved = store.read<Tile>(node.record)
      form = saved.form()
      cells = tile.unpack(saved)
      if cells.size != node.cell_count or not 0 < cells.size <= @capacity { fail damage }
      if not cells.all((key, _) => square.area().has(key) and live.has(key)) { fail damage }

      area = tile.bounds(cells)
      if form != tile.form_for(cells.size, area) { fail damage }
      survey.tiles.push(TileSummary { record: node.record, form, cell_count: cells.size, area })
    }
    :branch => {
      branch = store.read<Branch>(node.record)
      if branch.cell_count() != node.cell_count or node.cell_count <= @capacity / 2 { fail damage }

      survey.branches.push(node.record)
      for which, quarter in branch.quarters {
        if quarter is some(child) {
          @survey_in(store, child, square.quarter(which), live, edit survey)
        }
      }
    }
  }
}

fn Branch.cell_count(self) -> Size { @quarters.sum(quarter => quarter?.cell_count else 0) }

fn read_tile(store: Store, node: Node) -> Cells {
  require node.kind is :tile

  tile.unpack(store.read<Tile>(node.record))
}

// This is the only function that writes a tile.
fn write_tile(edit store: Store, take cells: Cells) -> Node? {
  if cells.is_empty() { return none }
  cell_count = cells.size
  Node { kind: :tile, record: store.write(tile.pack(cells)), cell_count }
}

fn write_branch(edit store: Store, branch: Branch) -> Node {
  Node { kind: :branch, record: store.write(branch), cell_count: branch.cell_count() }
}
