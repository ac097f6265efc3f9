// The words that the claims about a tile tree use. None of this runs.
part of tile_tree

// For proofs: the tile's cells, or the branch, that each pointer leads to (see `axis.Orders`).
pub spec data Nodes { tiles: SpecMap<Record, Cells>, branches: SpecMap<Record, Branch> }

spec fn Nodes.cells(self, record: Record) -> Cells { @tiles.get(record) else Cells() }

spec fn Nodes.branch(self, record: Record) -> Branch {
  @branches.get(record) else Branch { quarters: [none; 4] }
}

spec fn has_cells(saved: Tile, cells: Cells) -> Bool {
  every key: Key { saved.text(key) == text_at(cells, key) }
}

// Each tile and branch that the call reads or writes is as this table has it.
pub spec fn Nodes.are_stored(self) -> Bool {
  (every Store.read<Tile>(_, record) returned saved { has_cells(saved, @cells(record)) })
    and (every Store.write<Tile>(_, saved) returned record { has_cells(saved, @cells(record)) })
    and (every Store.read<Branch>(_, record) returned branch { branch == @branch(record) })
    and every Store.write<Branch>(_, branch) returned record { branch == @branch(record) }
}

// What a node means: the text of each cell, which is "" if it's empty.
spec fn Nodes.text(self, at: Node?, square: Square, key: Key) -> Text {
  decreases square.level

  node = at else return ""
  if not square.has(key) { return "" }
  if node.kind is :tile { return text_at(@cells(node.record), key) }
  if square.level == 0 { return "" }

  which = square.quarter_of(key)
  @text(@branch(node.record).quarters[which], square.quarter(which), key)
}

// Whether the node has a value in the row, or the column, that has this identity.
spec fn Nodes.fills_row(self, at: Node?, square: Square, id: Int) -> Bool {
  any key: Key { key.0 == id and @text(at, square, key) != "" }
}

spec fn Nodes.fills_column(self, at: Node?, square: Square, id: Int) -> Bool {
  any key: Key { key.1 == id and @text(at, square, key) != "" }
}

// Each tile has only cells of its own square, and each node counts the cells under it.
spec fn Nodes.is_sound(self, at: Node?, square: Square) -> Bool {
  decreases square.level

  node = at else return true
  if node.kind is :tile {
    cells = @cells(node.record)
    return node.cell_count == cells.size
      and every key: Key { square.has(key) or text_at(cells, key) == "" }
  }

  branch = @branch(node.record)
  square.level > 0
    and node.cell_count == branch.total()
    and every which in 0..4 { @is_sound(branch.quarters[which], square.quarter(which)) }
}

spec fn Nodes.are_sound(self, branch: Branch, square: Square) -> Bool {
  square.level > 0
    and every which in 0..4 { @is_sound(branch.quarters[which], square.quarter(which)) }
}

spec fn Nodes.text_under(self, branch: Branch, square: Square, key: Key) -> Text {
  if square.level == 0 { return "" }
  which = square.quarter_of(key)
  @text(branch.quarters[which], square.quarter(which), key)
}

spec fn count_in(at: Node?) -> Int { at?.cell_count else 0 }

spec fn Branch.total(self) -> Int {
  count_in(@quarters[0]) + count_in(@quarters[1]) + count_in(@quarters[2]) + count_in(@quarters[3])
}

pub spec fn TileTree.text(self, nodes: Nodes, key: Key) -> Text {
  nodes.text(@root, @square(), key)
}

// These are just the rows that have a value, and the columns that have one.
pub spec fn TileTree.fills_just(self, nodes: Nodes, lines: Selection) -> Bool {
  (every id: Int {
    lines.rows.holds(id) == nodes.fills_row(@root, @square(), id)
  })
    and every id: Int {
      lines.columns.holds(id) == nodes.fills_column(@root, @square(), id)
    }
}

pub spec fn TileTree.is_sound(self, nodes: Nodes) -> Bool { nodes.is_sound(@root, @square()) }

pub spec fn Part.is_sound(self, nodes: Nodes) -> Bool { nodes.is_sound(@node, @square) }

pub spec fn Part.has(self, nodes: Nodes, cell: Cell) -> Bool {
  nodes.text(@node, @square, cell.key) == cell.value
}

// How many of these parts have the cell.
pub spec fn Nodes.holders(self, parts: [Part], cell: Cell) -> Int {
  parts.count(part => part.has(self, cell))
}

spec fn own_use(at: Node?, page: Int) -> Int { at?.record.uses(page) else 0 }

// How many of the tiles and branches under a node have this page of the file.
spec fn Nodes.uses(self, at: Node?, level: Level, page: Int) -> Int {
  decreases (level, 1)
  claim result >= 0

  node = at else return 0
  below = if node.kind is :tile { 0 } else { @quarters_use(@branch(node.record), level, page) }
  node.record.uses(page) + below
}

spec fn Nodes.quarters_use(self, branch: Branch, level: Level, page: Int) -> Int {
  decreases (level, 0)
  claim result >= 0

  if level == 0 { return 0 }
  @uses(branch.quarters[0], level - 1, page)
    + @uses(branch.quarters[1], level - 1, page)
    + @uses(branch.quarters[2], level - 1, page)
    + @uses(branch.quarters[3], level - 1, page)
}

pub spec fn TileTree.uses(self, nodes: Nodes, page: Int) -> Int { nodes.uses(@root, @level, page) }

// An edit used no pages of the file but its own and free ones, and lost none.
spec fn TileTree.keeps_to_own_pages(
  self,
  nodes: Nodes,
  store: Store,
  before: TileTree,
  store_before: Store,
) -> Bool {
  every page: Int {
    store.has_traded(store_before, page, before.uses(nodes, page), @uses(nodes, page))
  }
}

// The same for one node, which `after` has replaced.
spec fn Nodes.trade(
  self,
  before: Node?,
  after: Node?,
  level: Level,
  store_before: Store,
  store: Store,
) -> Bool {
  every page: Int {
    store.has_traded(store_before, page, @uses(before, level, page), @uses(after, level, page))
  }
}

// The text of the last of these cells that has the key.
pub spec fn text_among(cells: [Cell], key: Key) -> Text? {
  claim (result is none) == every cell in cells { cell.key != key }
  claim if result is some(text) {
    any cell in cells { cell.key == key and cell.value == text }
  }

  last = try cells.last()
  if last.key == key { last.value } else { text_among(cells[..cells.size - 1], key) }
}
