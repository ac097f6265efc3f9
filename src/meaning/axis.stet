// The words that the claims about an axis use. None of this runs.
part of axis

// For proofs: the identities in the order page that each pointer leads to. One table does for
// before and after an edit, since a pointer has the checksum of what it points to.
pub spec data Orders { pages: SpecMap<Record, [Int]> }

spec fn Orders.at(self, record: Record) -> [Int] { @pages.get(record) else [] }

// Each order page that the call reads or writes is as this table has it.
pub spec fn Orders.are_stored(self) -> Bool {
  (every Store.read<OrderPage>(_, record) returned page { runs.ids(page.runs) == @at(record) })
    and every Store.write<OrderPage>(_, page) returned record { runs.ids(page.runs) == @at(record) }
}

spec fn Orders.of(self, pages: [PageEntry]) -> [Int] { pages.flat_map(page => @at(page.record)) }

spec fn Orders.are_counted(self, pages: [PageEntry]) -> Bool {
  every page in pages { @at(page.record).size == page.line_count }
}

spec fn lines_in(pages: [PageEntry]) -> Int { pages.sum(page => page.line_count) }

// What an axis means: the identity of the line at each position.
pub spec fn Axis.order(self, orders: Orders) -> [Int] { orders.of(@pages) }

spec fn Axis.is_counted(self, orders: Orders) -> Bool {
  orders.are_counted(@pages) and @order(orders).size == @size
}

// The index agrees with the pages, and each line has its own identity, which has been given out.
pub spec fn Axis.is_sound(self, orders: Orders) -> Bool {
  @is_counted(orders)
    and runs.are_distinct(@order(orders))
    and every id in @order(orders) { 0 <= id < @next_id }
}

// It's a sound axis that has the first lines of `whole`, and no others.
pub spec fn Axis.is_start_of(self, whole: Axis, orders: Orders) -> Bool {
  @is_sound(orders)
    and @next_id == whole.next_id
    and @size <= whole.order(orders).size
    and @order(orders) == whole.order(orders)[..@size]
}

spec fn uses_in(pages: [PageEntry], page: Int) -> Int {
  pages.sum(entry => entry.record.uses(page))
}

// How many of the order's records have this page of the file.
pub spec fn Axis.uses(self, page: Int) -> Int { uses_in(@pages, page) }

// An edit used no pages of the file but its own and free ones, and lost none.
spec fn Axis.keeps_to_own_pages(self, store: Store, before: Axis, store_before: Store) -> Bool {
  every page: Int {
    store.has_traded(store_before, page, before.uses(page), @uses(page))
  }
}

spec fn PlacedRun.has(self, id: Int, position: Int) -> Bool {
  @ids.start <= id < @ids.end and position == @position + (id - @ids.start)
}

pub spec fn Placement.has(self, id: Int, position: Int) -> Bool {
  any run in @runs { run.has(id, position) }
}

// It has just the lines that are at these positions of the order.
pub spec fn Placement.places(self, positions: SpanSet, order: [Int]) -> Bool {
  every id: Int {
    every position: Int {
      @has(id, position) == (positions.holds(position) and order.get(position) == id)
    }
  }
}
