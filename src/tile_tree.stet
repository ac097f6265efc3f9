// All of a sheet's cells, in a quadtree over row and column identities. Its leaves are tiles.
//
// Nothing here knows where a line is shown, so rearranging lines has no reason to come here.
//
// The claims say what text each key has. They suppose that the store gives back what it was given.
import bytes { Bytes }
import ./journal { Damage }
import ./spans { Index, Span, SpanSet, max_index }
import ./store { Record, Store }
import ./tile { Area, Cells, Form, Grid, Id, Key, Tile, Value, text_at }

part meaning/tile_tree, proofs/tile_tree

pub type Capacity = Int where 1 <= it <= 1 << 20

// Small tiles are read several at a time, so that a list of parts stays short.
const part_cells = 256

// A square's side is 2 to the power of its level.
type Level = Int where 0 <= it <= 60

// The root's square starts at (0, 0), and doubles whenever a cell falls outside it.
pub type TileTree { capacity: Capacity, level: Level = 0, root: Node? = none }

pub TileTree is Bytes

// Points to a Tile or a Branch. A square with no cells has no node.
data Node { kind: Kind, record: Record, cell_count: Size }

type Kind = tile | branch

// The quarters are in reading order: top left, top right, bottom left and bottom right.
data Branch { quarters: [Node?; 4] }

Branch is Bytes { is_saved = true }

claim every branch: Branch { bytes.try_decode<Branch>(bytes.encode(branch)) == branch }

data Square { top: Index, left: Index, level: Level }
  where top + (1 << level) <= max_index and left + (1 << level) <= max_index

// A cell that isn't empty, by the identities of its row and column.
pub data Cell { key: Key, value: Value }

// The cells where these rows cross these columns, by identity.
pub data Selection { rows: SpanSet, columns: SpanSet }

// A part of the tree that's read in one go: a tile, or a branch that has few cells.
pub type Part { node: Node, square: Square }

// `area` is the smallest rectangle that holds the tile's cells.
pub data TileSummary { record: Record, form: Form, cell_count: Size, area: Area }

pub data Survey { tiles: List<TileSummary> = [], branches: List<Record> = [] }

pub fn Selection.has(self, key: Key) -> Bool {
  claim result == (@rows.holds(key.0) and @columns.holds(key.1))

  @rows.has(key.0) and @columns.has(key.1)
}

fn Selection.overlaps(self, area: Area) -> Bool {
  @rows.overlaps(area.rows) and @columns.overlaps(area.columns)
}

spec fn Square.has(self, key: Key) -> Bool { @area().has(key) }

fn Square.area(self) -> Area {
  side = 1 << @level
  Area {
    rows: Span { start: @top, end: @top + side },
    columns: Span { start: @left, end: @left + side },
  }
}

fn Square.quarter(self, which: Size) -> Square {
  require @level > 0 and which < 4
  claim result.level == @level - 1

  // The quarters share out the square's cells, as `quarter_of` says.
  claim every key: Key { result.has(key) == (@has(key) and @quarter_of(key) == which) }

  half = 1 << (@level - 1)
  Square { top: @top + which / 2 * half, left: @left + which % 2 * half, level: @level - 1 }
}

fn Square.quarter_of(self, key: Key) -> Size {
  require @level > 0
  claim result < 4

  half = 1 << (@level - 1)
  2 * Int(key.0 >= @top + half) + Int(key.1 >= @left + half)
}

// A tile splits when it would have more than `capacity` cells.
pub fn TileTree.new(capacity: Capacity) -> TileTree { TileTree { capacity } }

fn TileTree.square(self) -> Square { Square { top: 0, left: 0, level: @level } }

pub fn TileTree.cell_count(self) -> Size { @root?.cell_count else 0 }

// Returns the selection's cells that aren't empty, in no particular order.
pub fn TileTree.read(self, store: Store, selection: Selection) -> List<Cell> {
  claim every nodes: Nodes {
    if succeeds and nodes.are_stored() and @is_sound(nodes) {
      every cell: Cell {
        result.count_of(cell)
          == Int(selection.has(cell.key) and @text(nodes, cell.key) == cell.value)
      }
    }
  }

  var found = List<Cell>()
  collect(store, @root, @square(), selection, edit found)
  found
}

fn collect(store: Store, at: Node?, square: Square, selection: Selection, edit found: List<Cell>) {
  claim every nodes: Nodes {
    if succeeds and nodes.are_stored() and nodes.is_sound(at, square) {
      every cell: Cell {
        is_found = selection.has(cell.key) and nodes.text(at, square, cell.key) == cell.value
        found.count_of(cell) == (old found).count_of(cell) + Int(is_found)
      }
    }
  }

  node = at else return
  if not selection.overlaps(square.area()) { return }

  match node.kind {
    :tile => match take store.read<Tile>(node.record) {
      :sparse(cells) => collect_from(cells, selection, edit found)
      :dense(grid) => collect_from_grid(grid, selection, edit found)
    }
    :branch => for which, quarter in store.read<Branch>(node.record).quarters {
      collect(store, quarter, square.quarter(which), selection, edit found)
    }
  }
}

fn collect_from(cells: Cells, selection: Selection, edit found: List<Cell>) {
  claim every cell: Cell {
    is_found = selection.has(cell.key) and cells.get(cell.key) == cell.value
    found.count_of(cell) == (old found).count_of(cell) + Int(is_found)
  }

  for key, value in cells {
    invariant every cell: Cell {
      is_found =
        selection.has(cell.key) and cells.get(cell.key) == cell.value and not _rest.has(cell.key)
      found.count_of(cell) == (old found).count_of(cell) + Int(is_found)
    }

    if selection.has(key) { found.push(Cell { key, value }) }
  }
}

// Unpacking the tile first would copy and hash each of its values, however few are selected.
fn collect_from_grid(take grid: Grid, selection: Selection, edit found: List<Cell>) {
  claim every cell: Cell {
    is_found = selection.has(cell.key) and (old grid).text(cell.key) == cell.value
    found.count_of(cell) == (old found).count_of(cell) + Int(is_found)
  }

  (top, left) = (grid.top, grid.left)

  // After a sort, the selection may have a million spans to search for each row.
  rows = SpanSet.of(selection.rows.within(Span { start: top, end: top + grid.rows.size }))
  for down, row in take grid.rows {
    if not rows.has(top + down) { continue }
    for across, value in take row {
      invariant every cell: Cell {
        is_done =
          cell.key.0 < top + down or (cell.key.0 == top + down and cell.key.1 < left + across)
        is_found = selection.has(cell.key) and (old grid).text(cell.key) == cell.value and is_done
        found.count_of(cell) == (old found).count_of(cell) + Int(is_found)
      }

      if value != "" and selection.columns.has(left + across) {
        found.push(Cell { key: (top + down, left + across), value })
      }
    }
  }
}

// Returns the parts that the selection's values are in. Each value is in just one.
pub fn TileTree.parts(self, store: Store, selection: Selection) -> List<Part> {
  claim every nodes: Nodes {
    if succeeds and nodes.are_stored() and @is_sound(nodes) {
      (every part in result { part.is_sound(nodes) }) and every cell: Cell {
        if selection.has(cell.key) {
          nodes.holders(result, cell) == Int(@text(nodes, cell.key) == cell.value)
        }
      }
    }
  }

  var parts = List<Part>()
  collect_parts(store, @root, @square(), selection, edit parts)
  parts
}

fn collect_parts(
  store: Store,
  at: Node?,
  square: Square,
  selection: Selection,
  edit parts: List<Part>,
) {
  claim every nodes: Nodes {
    if succeeds and nodes.are_stored() and nodes.is_sound(at, square) {
      (every part in parts { part.is_sound(nodes) or (old parts).has(part) }) and every cell: Cell {
        if selection.has(cell.key) {
          nodes.holders(parts, cell)
            == nodes.holders(old parts, cell) + Int(nodes.text(at, square, cell.key) == cell.value)
        }
      }
    }
  }

  node = at else return
  if not selection.overlaps(square.area()) { return }
  if node.kind is :tile or node.cell_count <= part_cells {
    return parts.push(Part { node, square })
  }

  for which, quarter in store.read<Branch>(node.record).quarters {
    collect_parts(store, quarter, square.quarter(which), selection, edit parts)
  }
}

// Returns the identities of the rows that the part may have cells in.
pub fn Part.rows(self) -> Span { @square.area().rows }

// Returns those of the part's values that are in the selection, in no particular order.
pub fn Part.read(self, store: Store, selection: Selection) -> List<Cell> {
  claim every nodes: Nodes {
    if succeeds and nodes.are_stored() and @is_sound(nodes) {
      every cell: Cell {
        result.count_of(cell) == Int(selection.has(cell.key) and @has(nodes, cell))
      }
    }
  }

  var found = List<Cell>()
  collect(store, @node, @square, selection, edit found)
  found
}

// Returns the rows that have a value, and the columns that have one. It reads every tile.
pub fn TileTree.filled_lines(self, store: Store) -> Selection {
  claim every nodes: Nodes {
    if succeeds and nodes.are_stored() and @is_sound(nodes) { @fills_just(nodes, result) }
  }

  var rows = Set<Id>(), columns = Set<Id>()
  collect_lines(store, @root, @square(), edit rows, edit columns)
  Selection { rows: as_spans(rows), columns: as_spans(columns) }
}

fn collect_lines(
  store: Store,
  at: Node?,
  square: Square,
  edit rows: Set<Id>,
  edit columns: Set<Id>,
) {
  claim every nodes: Nodes {
    if succeeds and nodes.are_stored() and nodes.is_sound(at, square) {
      every id: Id {
        rows.has(id) == ((old rows).has(id) or nodes.fills_row(at, square, id))
          and columns.has(id) == ((old columns).has(id) or nodes.fills_column(at, square, id))
      }
    }
  }

  node = at else return
  match node.kind {
    :tile => add_lines(read_tile(store, node), edit rows, edit columns)
    :branch => for which, quarter in store.read<Branch>(node.record).quarters {
      collect_lines(store, quarter, square.quarter(which), edit rows, edit columns)
    }
  }
}

fn add_lines(cells: Cells, edit rows: Set<Id>, edit columns: Set<Id>) {
  claim every id: Id {
    rows.has(id) == ((old rows).has(id) or any key, _ in cells { key.0 == id })
      and columns.has(id) == ((old columns).has(id) or any key, _ in cells { key.1 == id })
  }

  for (row, column), _ in cells {
    rows.add(row)
    columns.add(column)
  }
}

fn as_spans(ids: Set<Id>) -> SpanSet {
  claim every id: Int { result.holds(id) == (0 <= id < max_index and ids.has(id)) }

  SpanSet.of(ids.map(id => Span { start: id, end: id + 1 }))
}

// Stores the cells, whose keys have to differ, in place of any that had those keys.
pub fn TileTree.put(edit self, edit store: Store, take cells: List<Cell>) {
  claim every nodes: Nodes {
    if succeeds and nodes.are_stored() and (old self).is_sound(nodes) {
      @is_sound(nodes)
        and @keeps_to_own_pages(nodes, store, old self, old store)
        and every key: Key {
          @text(nodes, key) == (text_among(old cells, key) else (old self).text(nodes, key))
        }
    }
  }

  for done, cell in cells {
    invariant every nodes: Nodes {
      if nodes.are_stored() {
        @is_like(old self, nodes) and @keeps_to_own_pages(nodes, store, old self, old store)
      }
    }

    while not @square().area().has(cell.key) {
      invariant every each in cells[..done] { @square().has(each.key) }

      @double(edit store)
    }
  }

  @root = @put_in(edit store, @root, @square(), cells)
}

spec fn TileTree.is_like(self, before: TileTree, nodes: Nodes) -> Bool {
  not before.is_sound(nodes)
    or (@is_sound(nodes) and every key: Key { @text(nodes, key) == before.text(nodes, key) })
}

fn TileTree.double(edit self, edit store: Store) {
  claim every key: Key {
    if (old self).square().has(key) { @square().has(key) }
  }

  claim every nodes: Nodes {
    if nodes.are_stored() {
      @is_like(old self, nodes) and @keeps_to_own_pages(nodes, store, old self, old store)
    }
  }

  @level += 1
  if @root is some(node) and node.kind is :branch {
    @root = write_branch(edit store, Branch { quarters: [node, none, none, none] })
  }
}

spec fn are_within(cells: [Cell], square: Square) -> Bool {
  every key: Key { text_among(cells, key) is none or square.has(key) }
}

// Returns the node that takes the place of `at`.
fn TileTree.put_in(
  self,
  edit store: Store,
  at: Node?,
  square: Square,
  take cells: List<Cell>,
) -> Node? {
  claim every nodes: Nodes {
    if succeeds
        and nodes.are_stored()
        and nodes.is_sound(at, square)
        and are_within(old cells, square) {
      nodes.is_sound(result, square)
        and nodes.trade(at, result, square.level, old store, store)
        and every key: Key {
          nodes.text(result, square, key)
            == (text_among(old cells, key) else nodes.text(at, square, key))
        }
    }
  }

  if cells.is_empty() { return at }

  var branch = Branch { quarters: [none; 4] }
  if at is some(node) {
    match node.kind {
      :branch => branch = store.read<Branch>(node.record)
      :tile => cells = overlay(read_tile(store, node), cells)
    }

    store.release(node.record)
  }

  prove every nodes: Nodes {
    if nodes.are_stored() and nodes.is_sound(at, square) and are_within(old cells, square) {
      are_within(cells, square) and every key: Key {
        below = if at?.kind is some(:branch) { nodes.text(at, square, key) } else { "" }
        (text_among(cells, key) else below)
          == (text_among(old cells, key) else nodes.text(at, square, key))
      }
    }
  }

  if at?.kind is not some(:branch) and cells.size <= @capacity {
    return write_tile(edit store, by_key(cells))
  }

  spec before = branch
  var parts = by_quarter(cells, square)
  spec shares = parts
  for which in 0..4 {
    invariant every rest in which..4 {
      parts[rest] == shares[rest] and branch.quarters[rest] == before.quarters[rest]
    }

    invariant every nodes: Nodes {
      if nodes.are_stored() and nodes.is_sound(at, square) and are_within(old cells, square) {
        nodes.are_put_in(before, branch, which, square, shares)
          and nodes.is_opened(at, branch, square.level, old store, store)
      }
    }

    part = replace(edit parts[which], [])
    branch.quarters[which] =
      @put_in(edit store, branch.quarters[which], square.quarter(which), part)
  }

  write_branch(edit store, branch)
}

fn by_quarter(take cells: List<Cell>, square: Square) -> [List<Cell>; 4] {
  require square.level > 0
  claim every which in 0..4 {
    every key: Key {
      text_among(result[which], key)
        == if square.quarter_of(key) == which { text_among(old cells, key) } else { none }
    }
  }

  var parts: [List<Cell>; 4] = [[], [], [], []]
  for cell in take cells { parts[square.quarter_of(cell.key)].push(cell) }
  parts
}

// Returns the new cells, along with the old ones that they don't replace.
fn overlay(take old_cells: Cells, take new_cells: List<Cell>) -> List<Cell> {
  claim every key: Key {
    (text_among(result, key) else "")
      == (text_among(old new_cells, key) else text_at(old old_cells, key))
  }

  for done, cell in new_cells {
    invariant every key: Key {
      old_cells.get(key)
        == if text_among(new_cells[..done], key) is none { (old old_cells).get(key) } else { none }
    }

    _ = old_cells.swap_remove(cell.key)
  }

  for key, value in old_cells {
    invariant every each: Key {
      is_done = old_cells.has(each) and not _rest.has(each)
      text_among(new_cells, each)
        == if is_done { old_cells.get(each) } else { text_among(old new_cells, each) }
    }

    new_cells.push(Cell { key, value })
  }

  new_cells
}

fn by_key(take cells: List<Cell>) -> Cells {
  claim every key: Key { text_at(result, key) == (text_among(old cells, key) else "") }

  var keyed = Cells()
  for cell in take cells { keyed[cell.key] = take cell.value }
  keyed
}

// Empties the selection. A tile with no cells in it isn't rewritten, unless it's merged.
pub fn TileTree.erase(edit self, edit store: Store, selection: Selection) {
  claim every nodes: Nodes {
    if succeeds and nodes.are_stored() and (old self).is_sound(nodes) {
      @is_sound(nodes)
        and @keeps_to_own_pages(nodes, store, old self, old store)
        and every key: Key {
          @text(nodes, key) == if selection.has(key) { "" } else { (old self).text(nodes, key) }
        }
    }
  }

  @root = @erase_in(edit store, @root, @square(), selection)
}

// `after` is `before` without the selection. If it has as many cells, it's the very same node.
spec fn Nodes.is_erased(
  self,
  before: Node?,
  after: Node?,
  square: Square,
  selection: Selection,
) -> Bool {
  @is_sound(after, square)
    and (count_in(after) < count_in(before) or after == before)
    and every key: Key {
      @text(after, square, key) == if selection.has(key) { "" } else { @text(before, square, key) }
    }
}

// Returns the node that takes the place of `at`.
fn TileTree.erase_in(
  self,
  edit store: Store,
  at: Node?,
  square: Square,
  selection: Selection,
) -> Node? {
  claim every nodes: Nodes {
    if succeeds and nodes.are_stored() and nodes.is_sound(at, square) {
      nodes.is_erased(at, result, square, selection)
        and nodes.trade(at, result, square.level, old store, store)
    }
  }

  node = try at
  if not selection.overlaps(square.area()) { return node }

  if node.kind is :tile {
    cells = without(read_tile(store, node), selection)
    if cells.size == node.cell_count { return node }
    store.release(node.record)
    return write_tile(edit store, cells)
  }

  var branch = store.read<Branch>(node.record)
  spec before = branch
  for which in 0..4 {
    invariant every rest in which..4 { branch.quarters[rest] == before.quarters[rest] }
    invariant every nodes: Nodes {
      if nodes.are_stored() and nodes.is_sound(at, square) {
        nodes.are_erased(before, branch, which, square, selection)
          and nodes.trade_quarters(before, branch, square.level, old store, store)
      }
    }

    quarter = square.quarter(which)
    branch.quarters[which] = @erase_in(edit store, branch.quarters[which], quarter, selection)
  }

  prove every nodes: Nodes {
    if nodes.are_stored() and nodes.is_sound(at, square) {
      nodes.are_sound(branch, square) and (branch.total() < node.cell_count or branch == before)
    }
  }

  if branch.cell_count() == node.cell_count { return node }
  store.release(node.record)

  // Merging only at half the capacity keeps one cell from splitting and merging a tile in turn.
  if branch.cell_count() > @capacity / 2 { return write_branch(edit store, branch) }
  merge(edit store, branch)
}

fn without(take cells: Cells, selection: Selection) -> Cells {
  claim every key: Key {
    text_at(result, key) == if selection.has(key) { "" } else { text_at(old cells, key) }
  }

  claim result.size < (old cells).size or result == old cells

  cells.retain((key, _) => not selection.has(key))
  cells
}

// Replaces a branch's quarters by one tile. They are tiles, as each has even fewer cells.
fn merge(edit store: Store, branch: Branch) -> Node? {
  claim every nodes: Nodes {
    every square: Square {
      if succeeds and nodes.are_stored() and nodes.are_sound(branch, square) {
        nodes.is_sound(result, square)
          and count_in(result) <= branch.total()
          and (every key: Key {
            nodes.text(result, square, key) == nodes.text_under(branch, square, key)
          })
          and every page: Int {
            had = nodes.quarters_use(branch, square.level, page)
            store.has_traded(old store, page, had, nodes.uses(result, square.level, page))
          }
      }
    }
  }

  cells = gather(store, branch)
  release_quarters(edit store, branch)
  write_tile(edit store, cells)
}

fn gather(store: Store, branch: Branch) -> Cells {
  claim if succeeds {
    branch.quarters.all(quarter => quarter?.kind is not some(:branch))
  }

  claim every nodes: Nodes {
    every square: Square {
      if succeeds and nodes.are_stored() and nodes.are_sound(branch, square) {
        result.size <= branch.total() and every key: Key {
          text_at(result, key) == nodes.text_under(branch, square, key)
            and (square.has(key) or text_at(result, key) == "")
        }
      }
    }
  }

  var cells = Cells()
  for done, quarter in branch.quarters {
    invariant every nodes: Nodes {
      every square: Square {
        if nodes.are_stored() and nodes.are_sound(branch, square) {
          nodes.are_gathered(branch, done, square, cells)
        }
      }
    }

    if quarter is some(node) { add_cells(edit cells, read_tile(store, node)) }
  }

  cells
}

fn release_quarters(edit store: Store, branch: Branch) {
  claim every page: Int {
    had = own_use(branch.quarters[0], page)
      + own_use(branch.quarters[1], page)
      + own_use(branch.quarters[2], page)
      + own_use(branch.quarters[3], page)
    store.has_traded(old store, page, had, 0)
  }

  for quarter in branch.quarters {
    if quarter is some(node) { store.release(node.record) }
  }
}

fn add_cells(edit cells: Cells, more: Cells) {
  claim cells.size <= (old cells).size + more.size
  claim every key: Key { cells.get(key) == (more.get(key) else (old cells).get(key)) }

  for key, value in more { cells[key] = value }
}

// Reads the whole tree, and fails unless it's well formed and has only cells that are `live`.
pub fn TileTree.survey(self, store: Store, live: Selection) -> Survey {
  var survey = Survey {}
  if @root is some(node) { @survey_in(store, node, @square(), live, edit survey) }
  survey
}

fn TileTree.survey_in(
  self,
  store: Store,
  node: Node,
  square: Square,
  live: Selection,
  edit survey: Survey,
) {
  damage = Damage { part: "the cells under page {node.record.page}" }
  match node.kind {
    :tile => {
      saved = store.read<Tile>(node.record)
      form = saved.form()
      cells = tile.unpack(saved)
      if cells.size != node.cell_count or not 0 < cells.size <= @capacity { fail damage }
      if not cells.all((key, _) => square.area().has(key) and live.has(key)) { fail damage }

      area = tile.bounds(cells)
      if form != tile.form_for(cells.size, area) { fail damage }
      survey.tiles.push(TileSummary { record: node.record, form, cell_count: cells.size, area })
    }
    :branch => {
      branch = store.read<Branch>(node.record)
      if branch.cell_count() != node.cell_count or node.cell_count <= @capacity / 2 { fail damage }

      survey.branches.push(node.record)
      for which, quarter in branch.quarters {
        if quarter is some(child) {
          @survey_in(store, child, square.quarter(which), live, edit survey)
        }
      }
    }
  }
}

fn Branch.cell_count(self) -> Size { @quarters.sum(quarter => quarter?.cell_count else 0) }

fn read_tile(store: Store, node: Node) -> Cells {
  require node.kind is :tile
  claim every nodes: Nodes {
    if succeeds and nodes.are_stored() { result == nodes.cells(node.record) }
  }

  tile.unpack(store.read<Tile>(node.record))
}

// This is the only function that writes a tile.
fn write_tile(edit store: Store, take cells: Cells) -> Node? {
  claim result is none or result?.kind is some(:tile)
  claim every page: Int { store.has_traded(old store, page, 0, own_use(result, page)) }

  claim count_in(result) == (old cells).size
  claim every nodes: Nodes {
    if nodes.are_stored() {
      match result {
        some(node) => node.kind is :tile and nodes.cells(node.record) == old cells
        none => (old cells).is_empty()
      }
    }
  }

  if cells.is_empty() { return none }
  cell_count = cells.size
  Node { kind: :tile, record: store.write(tile.pack(cells)), cell_count }
}

fn write_branch(edit store: Store, branch: Branch) -> Node {
  claim every page: Int {
    store.has_traded(old store, page, 0, result.record.uses(page))
  }

  claim result.kind is :branch and result.cell_count == branch.total()
  claim every nodes: Nodes {
    if nodes.are_stored() { nodes.branch(result.record) == branch }
  }

  Node { kind: :branch, record: store.write(branch), cell_count: branch.cell_count() }
}
