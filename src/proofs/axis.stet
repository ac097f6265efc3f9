part of axis

// The lines of some pages are those of any three parts of them, one after another.
proof fn splits_at_pages(pages: [PageEntry], first: Int, past: Int) {
  require 0 <= first <= past <= pages.size
  claim every orders: Orders {
    orders.of(pages)
      == orders.of(pages[..first]) + orders.of(pages[first..past]) + orders.of(pages[past..])
  }

  claim every orders: Orders {
    if orders.are_counted(pages) {
      orders.of(pages).size == lines_in(pages)
        and orders.of(pages[..first]).size == lines_in(pages[..first])
        and orders.of(pages[..first]).size + orders.of(pages[first..past]).size
          == lines_in(pages[..past])
    }
  }

  prove every orders: Orders {
    if orders.are_counted(pages) {
      orders.of(pages).size == lines_in(pages)
        and orders.of(pages[..first]).size == lines_in(pages[..first])
        and orders.of(pages[..past]).size == lines_in(pages[..past])
    }
  } by {
    has_counted_size(orders, pages)
  }
}

proof fn has_counted_size(orders: Orders, pages: [PageEntry]) {
  claim if orders.are_counted(pages) { orders.of(pages).size == lines_in(pages) }
}

// The runs place just the lines that are in `spans`, or at the positions `from..to`.
spec fn places(placed: [PlacedRun], order: [Int], spans: [Span], from: Int, to: Int) -> Bool {
  every id: Int {
    every position: Int {
      is_wanted = from <= position < to or any span in spans { span.has(position) }
      (any run in placed { run.has(id, position) }) == (is_wanted and order.get(position) == id)
    }
  }
}

// The runs put one of these lines at the position.
spec fn shows_at(placed: [PlacedRun], ids: Span, position: Int) -> Bool {
  any run in placed {
    id = run.ids.start + (position - run.position)
    run.ids.start <= id < run.ids.end and ids.start <= id < ids.end
  }
}

spec fn adds_positions(before: [Span], after: [Span], placed: [PlacedRun], ids: Span) -> Bool {
  every position: Int {
    (any span in after { span.has(position) })
      == (shows_at(placed, ids, position) or any span in before { span.has(position) })
  }
}

proof fn shows_set_at(placement: Placement, ids: SpanSet) {
  claim every position: Int {
    (any span in ids.spans { shows_at(placement.runs, span, position) })
      == any id: Int { ids.holds(id) and placement.has(id, position) }
  }

  prove every position: Int {
    every run in placement.runs {
      id = run.ids.start + (position - run.position)
      if run.ids.start <= id < run.ids.end and ids.holds(id) {
        placement.has(id, position)
          and any other: Int { ids.holds(other) and placement.has(other, position) }
      }
    }
  }
}
