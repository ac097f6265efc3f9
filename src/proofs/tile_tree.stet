// What the loops over a branch's quarters have done, after the first `done` of them.
part of tile_tree

spec fn Nodes.are_put_in(
  self,
  before: Branch,
  after: Branch,
  done: Int,
  square: Square,
  shares: [List<Cell>; 4],
) -> Bool {
  require 0 <= done <= 4 and square.level > 0

  every which in 0..done {
    quarter = square.quarter(which)
    @is_sound(after.quarters[which], quarter) and every key: Key {
      @text(after.quarters[which], quarter, key)
        == (text_among(shares[which], key) else @text(before.quarters[which], quarter, key))
    }
  }
}

spec fn Nodes.are_erased(
  self,
  before: Branch,
  after: Branch,
  done: Int,
  square: Square,
  selection: Selection,
) -> Bool {
  require 0 <= done <= 4 and square.level > 0

  every which in 0..done {
    @is_erased(before.quarters[which], after.quarters[which], square.quarter(which), selection)
  }
}

spec fn Nodes.are_gathered(self, branch: Branch, done: Int, square: Square, cells: Cells) -> Bool {
  require 0 <= done <= 4 and square.level > 0

  cells.size <= branch.quarters[..done].sum(each => count_in(each)) and every key: Key {
    text_at(cells, key)
      == if square.quarter_of(key) < done { @text_under(branch, square, key) } else { "" }
  }
}

// The node has been released, and the quarters of a branch that's yet to be written are in its
// place.
spec fn Nodes.is_opened(
  self,
  at: Node?,
  branch: Branch,
  level: Level,
  store_before: Store,
  store: Store,
) -> Bool {
  every page: Int {
    store.has_traded(store_before, page, @uses(at, level, page), @quarters_use(branch, level, page))
  }
}

spec fn Nodes.trade_quarters(
  self,
  before: Branch,
  after: Branch,
  level: Level,
  store_before: Store,
  store: Store,
) -> Bool {
  every page: Int {
    had = @quarters_use(before, level, page)
    store.has_traded(store_before, page, had, @quarters_use(after, level, page))
  }
}
