part of axis

// The lines of some pages are those of any three parts of them, one after another.
proof fn splits_at_pages(pages: [PageEntry], first: Int, past: Int) {
  require 0 <= first <= past <= pages.size
  claim every orders: Orders {
    orders.of(pages)
      == orders.of(pages[..first]) + orders.of(pages[first..past]) + orders.of(pages[past..])
  }

  claim every orders: Orders {
    if orders.are_counted(pages) {
      orders.of(pages).size == lines_in(pages)
        and orders.of(pages[..first]).size == lines_in(pages[..first])
        and orders.of(pages[..first]).size + orders.of(pages[first..past]).size
          == lines_in(pages[..past])
    }
  }

  prove every orders: Orders {
    if orders.are_counted(pages) {
      orders.of(pages).size == lines_in(pages)
        and orders.of(pages[..first]).size == lines_in(pages[..first])
        and orders.of(pages[..past]).size == lines_in(pages[..past])
    }
  } by {
    has_counted_size(orders, pages)
  }
}

proof fn has_counted_size(orders: Orders, pages: [PageEntry]) {
  claim if orders.are_counted(pages) { orders.of(pages).size == lines_in(pages) }
}

// The runs place the first `count` of these identities at as many of the positions, and no others.
spec fn are_paired(placed: [PlacedRun], positions: [Int], ids: [Int], count: Int) -> Bool {
  every id: Int {
    every position: Int {
      (any run in placed { run.has(id, position) })
        == any at in 0..count { positions.get(at) == position and ids.get(at) == id }
    }
  }
}

proof fn pairs_run(placed: [PlacedRun], run: PlacedRun, positions: [Int], ids: [Int], count: Int) {
  require 0 <= count and are_paired(placed, positions, ids, count)
  require every at in count..count + run.ids.size() {
    positions.get(at) == run.position + (at - count) and ids.get(at) == run.ids.start + (at - count)
  }

  claim are_paired(placed + [run], positions, ids, count + run.ids.size())

  prove every id: Int {
    every position: Int {
      at = count + (id - run.ids.start)
      if run.has(id, position) { positions.get(at) == position and ids.get(at) == id }
    }
  }
}

// The runs place just the lines that are at these positions.
spec fn places(placed: [PlacedRun], order: [Int], spans: [Span]) -> Bool {
  every id: Int {
    every position: Int {
      is_wanted = any span in spans { span.has(position) }
      (any run in placed { run.has(id, position) }) == (is_wanted and order.get(position) == id)
    }
  }
}

proof fn pairing_places(placed: [PlacedRun], spans: [Span], ids: [Int], order: [Int]) {
  require runs.are_picked(ids, order, 0, runs.ids(spans))
  require are_paired(placed, runs.ids(spans), ids, runs.ids(spans).size)
  claim places(placed, order, spans)

  runs.ids_members(spans)
}

// The first `next` runs have `count` identities, and then those of `rest`.
spec fn is_rest(rest: Span, all: [Span], next: Int, count: Int) -> Bool {
  0 <= next <= all.size
    and 0 <= count
    and count + rest.size() == runs.ids(all[..next]).size
    and every at in count..count + rest.size() {
      runs.ids(all).get(at) == rest.start + (at - count)
    }
}

// The runs put one of these lines at the position.
spec fn shows_at(placed: [PlacedRun], ids: Span, position: Int) -> Bool {
  any run in placed {
    id = run.ids.start + (position - run.position)
    run.ids.start <= id < run.ids.end and ids.start <= id < ids.end
  }
}

spec fn adds_positions(before: [Span], after: [Span], placed: [PlacedRun], ids: Span) -> Bool {
  every position: Int {
    (any span in after { span.has(position) })
      == (shows_at(placed, ids, position) or any span in before { span.has(position) })
  }
}

proof fn shows_set_at(placement: Placement, ids: SpanSet) {
  claim every position: Int {
    (any span in ids.spans { shows_at(placement.runs, span, position) })
      == any id: Int { ids.holds(id) and placement.has(id, position) }
  }

  prove every position: Int {
    every run in placement.runs {
      id = run.ids.start + (position - run.position)
      if run.ids.start <= id < run.ids.end and ids.holds(id) {
        placement.has(id, position)
          and any other: Int { ids.holds(other) and placement.has(other, position) }
      }
    }
  }
}

// `now` is `was`, with the identities at these positions picked in a shuffled order and put back.
spec fn is_shuffled(was: [Int], now: [Int], positions: Span, moves: [Int], picked: [Int]) -> Bool {
  positions.end <= was.size
    and runs.is_shuffle(moves, positions)
    and runs.are_picked(picked, was, 0, moves)
    and now == was[..positions.start] + picked + was[positions.end..]
}

spec fn has_each_once(was: [Int], now: [Int]) -> Bool {
  runs.are_distinct(now) and (every id in was { now.has(id) }) and every id in now { was.has(id) }
}

// A shuffle loses no line and repeats none.
proof fn shuffle_keeps_lines(
  before: Axis,
  after: Axis,
  positions: Span,
  sources: [Span],
  picked: [Span],
) {
  spec moves = runs.ids(sources)
  claim every orders: Orders {
    if before.is_sound(orders)
        and is_shuffled(
          before.order(orders),
          after.order(orders),
          positions,
          moves,
          runs.ids(picked),
        ) {
      has_each_once(before.order(orders), after.order(orders))
    }
  } by {
    spec was = before.order(orders)
    spec now = after.order(orders)
    prove every move in moves { positions.start <= move < positions.end }
    prove every at in positions.start..positions.end { moves.has(at) and now.has(was[at]) }
  }
}
