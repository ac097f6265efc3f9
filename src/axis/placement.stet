// A placement answers many questions about the same lines, without reading the order again.
part of axis

// Where some lines are shown, sorted by identity.
pub type Placement { runs: List<PlacedRun> }
  where every i in 1..runs.size { runs[i - 1].ids.end <= runs[i].ids.start }

data PlacedRun { ids: Span, position: Index }

// Finds the lines at these positions. A position past the end has none.
pub fn Axis.place(self, store: Store, positions: SpanSet) -> Placement {
  claim every orders: Orders {
    if succeeds and orders.are_stored() and @is_counted(orders) {
      result.places(positions, @order(orders))
    }
  }

  wanted = positions.within(@positions())
  found = @ids_at_each(store, wanted)
  var placed = pair_up(wanted, found)
  prove every orders: Orders {
    if orders.are_stored() and @is_counted(orders) { places(placed, @order(orders), wanted) }
  } by {
    pairing_places(placed, wanted, runs.ids(found), @order(orders))
  }

  placed.sort_by(run => run.ids.start)
  Placement { runs: placed }
}

// Gives these positions the identities in turn, cutting a run wherever a span of positions ends.
fn pair_up(positions: [Span], ids: [Span]) -> List<PlacedRun> {
  claim are_paired(result, runs.ids(positions), runs.ids(ids), runs.ids(positions).size)

  // `rest` is what's left of the run before `next`.
  var placed = List<PlacedRun>(), next = 0, rest = Span { start: 0, end: 0 }
  for done, span in positions {
    invariant is_rest(rest, ids, next, runs.ids(positions[..done]).size)

    proof runs.ids_of_run(positions, done)
    spec first = runs.ids(positions[..done]).size
    var position = span.start
    while position < span.end {
      invariant span.start <= position <= span.end
      invariant is_rest(rest, ids, next, first + (position - span.start))

      // Each position before this one has been given its identity.
      invariant are_paired(
        placed,
        runs.ids(positions),
        runs.ids(ids),
        first + (position - span.start),
      )

      if rest.is_empty() {
        rest = ids[next]
        proof runs.ids_of_run(ids, next)
        next += 1
      }

      size = min(rest.size(), span.end - position)
      run = PlacedRun { ids: Span { start: rest.start, end: rest.start + size }, position }
      proof pairs_run(
        placed,
        run,
        runs.ids(positions),
        runs.ids(ids),
        first + (position - span.start),
      )
      placed.push(run)
      position += size
      rest.start += size
    }
  }

  placed
}

// Finds every line, which takes reading and sorting the whole order.
pub fn Axis.place_all(self, store: Store) -> Placement {
  claim every orders: Orders {
    if succeeds and orders.are_stored() and @is_counted(orders) {
      (every position, id in @order(orders) { result.has(id, position) }) and every id: Int {
        every position: Int {
          if result.has(id, position) { @order(orders).get(position) == id }
        }
      }
    }
  }

  @place(store, SpanSet.of([@positions()]))
}

pub fn Placement.ids(self) -> SpanSet {
  claim every id: Int {
    result.holds(id) == any position: Int { @has(id, position) }
  }

  prove every run in @runs {
    every id in run.ids.start..run.ids.end { @has(id, run.position + (id - run.ids.start)) }
  }

  SpanSet.of(@runs.map(run => run.ids))
}

// Returns the positions of all the lines, in the order of their identities.
pub fn Placement.positions(self) -> List<Span> {
  @runs.map(run => Span { start: run.position, end: run.position + run.ids.size() })
}

pub fn Placement.position_of(self, id: Index) -> Index {
  claim @has(id, result)

  run = @runs[@runs.partition_point(each => each.ids.end <= id)]
  if not run.ids.has(id) { panic("only a line that was placed is asked for") }
  run.position + (id - run.ids.start)
}

// Returns the lowest position of any of these lines, or `max_index` if none of them was placed.
pub fn Placement.first_position(self, ids: Span) -> Index {
  var first: Index = max_index
  for run in @runs[@runs.partition_point(each => each.ids.end <= ids.start)..] {
    part = run.ids.overlap(ids) else break
    first = min(first, run.position + (part.start - run.ids.start))
  }

  first
}

// Returns where these lines are. Those that weren't placed are left out. Unlike `Axis.scan_for`,
// this only looks at the runs that have them, so it can be called for each of many sets.
pub fn Placement.positions_of(self, ids: SpanSet) -> SpanSet {
  claim every position: Int {
    result.holds(position) == any id: Int { ids.holds(id) and @has(id, position) }
  }

  var found = List<Span>()
  for done, span in ids.spans {
    invariant every position: Int {
      (any each in found { each.has(position) })
        == any wanted in ids.spans[..done] { shows_at(@runs, wanted, position) }
    }

    @add_positions(span, edit found)
  }

  proof shows_set_at(self, ids)
  SpanSet.of(found)
}

fn Placement.add_positions(self, ids: Span, edit found: List<Span>) {
  claim adds_positions(old found, found, @runs, ids)

  first = @runs.partition_point(run => run.ids.end <= ids.start)
  past = @runs.partition_point(run => run.ids.start <= ids.end)
  prove every run in @runs[..first] { run.ids.end <= ids.start }
  near = @runs[first..past]
  for run in near {
    part = run.ids.overlap(ids) else continue
    start = run.position + (part.start - run.ids.start)
    found.push(Span { start, end: start + part.size() })
  }
}
