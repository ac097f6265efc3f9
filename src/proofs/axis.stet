part of axis

// The lines of some pages are those of any three parts of them, one after another.
proof fn splits_at_pages(pages: [PageEntry], first: Int, past: Int) {
  require 0 <= first <= past <= pages.size
  claim every orders: Orders {
    orders.of(pages)
      == orders.of(pages[..first]) + orders.of(pages[first..past]) + orders.of(pages[past..])
  }

  claim every orders: Orders {
    if orders.are_counted(pages) {
      orders.of(pages).size == lines_in(pages)
        and orders.of(pages[..first]).size == lines_in(pages[..first])
        and orders.of(pages[..first]).size + orders.of(pages[first..past]).size
          == lines_in(pages[..past])
    }
  }

  prove every orders: Orders {
    if orders.are_counted(pages) {
      orders.of(pages).size == lines_in(pages)
        and orders.of(pages[..first]).size == lines_in(pages[..first])
        and orders.of(pages[..past]).size == lines_in(pages[..past])
    }
  } by {
    has_counted_size(orders, pages)
  }
}

proof fn has_counted_size(orders: Orders, pages: [PageEntry]) {
  claim if orders.are_counted(pages) { orders.of(pages).size == lines_in(pages) }
}

// The runs place just the lines that are in `spans`, or at the positions `from..to`.
spec fn places(placed: [PlacedRun], order: [Int], spans: [Span], from: Int, to: Int) -> Bool {
  every id: Int {
    every position: Int {
      is_wanted = from <= position < to or any span in spans { span.has(position) }
      (any run in placed { run.has(id, position) }) == (is_wanted and order.get(position) == id)
    }
  }
}
