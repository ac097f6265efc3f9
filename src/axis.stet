// The rows, or the columns, of a sheet: their identities, in the order in which they're shown.
//
// The order is a paged list. An edit rewrites only the pages that it touches, and the index of
// pages that's kept here. Positions count from 0.
//
// To look lines up:
// - `ids_at_each` gives the identities at some positions, as a list in the same order.
// - `place` gives them as a `Placement`, which can also say where each of those lines is.
// - `scan_for` gives the positions of one set of identities, by reading the whole order.
//
// The claims compare it with a plain list. They suppose that the store gives back what it was
// given.
import bytes { Bytes }
import ./journal { Damage }
import ./runs
import ./spans { Index, Span, SpanSet, max_index }
import ./store { Record, Store }

part axis/placement
part meaning/axis, proofs/axis

pub type Capacity = Int where 2 <= it <= 1 << 20

// Looking up a span walks the index of pages from its start. Reading a page costs as much as very
// roughly a thousand of those steps, so more lookups than this would cost more than reading them
// all.
const max_lookups = 1024

pub type Axis {
  capacity: Capacity,
  pages: List<PageEntry> = [],
  pub readonly size: Index = 0,
  // Every identity below this has been given to a line, which may since have been deleted.
  pub readonly next_id: Index = 0,
}
  claim every method { @next_id >= old @next_id }

pub Axis is Bytes

data PageEntry { record: Record, line_count: Index }

data OrderPage { runs: List<Span> }

OrderPage is Bytes { is_saved = true }

claim every page: OrderPage { bytes.try_decode<OrderPage>(bytes.encode(page)) == page }

// Neighboring pages, by their places in the index, and the position of their first line.
data PageRange { first: Size, past: Size, position: Index }

// All `max_index` identities have been used.
pub data OutOfIds {}

// A page splits when it would have more than `capacity` runs.
pub fn Axis.new(capacity: Capacity) -> Axis {
  claim result.size == 0 and every orders: Orders { result.is_sound(orders) }

  Axis { capacity }
}

pub fn Axis.positions(self) -> Span { Span { start: 0, end: @size } }

// Returns how many runs the order's pages have room for.
pub fn Axis.run_room(self) -> Size { @pages.size * @capacity }

// Returns where a stretch of the order ends, if it has the line at `start`, and pages with room for
// `run_count` runs. The last stretch has no end.
pub fn Axis.stretch_end(self, start: Index, run_count: Size) -> Index {
  range = @pages_holding(Span { start, end: start })
  past = range.first + max(run_count.ceil_div(@capacity), 1)
  if past >= @pages.size { return max_index }
  range.position + @pages[range.first..past].sum(page => page.line_count)
}

// Returns the identities at each of these spans of positions in turn.
pub fn Axis.ids_at_each(self, store: Store, spans: [Span]) -> List<Span> {
  require spans.all(span => span.end <= @size)
  claim every orders: Orders {
    if succeeds and orders.are_stored() and @is_counted(orders) {
      runs.are_picked(runs.ids(result), @order(orders), 0, runs.ids(spans))
    }
  }

  start = spans.map(span => span.start).min() else 0
  end = spans.map(span => span.end).max() else 0
  range = @pages_holding(Span { start, end })

  // Speed needs both of these ways. A few spans may be far apart, with many pages between them. But
  // a sort can leave so many spans that it's quicker to read all of those pages once.
  if spans.size > min(range.past - range.first, max_lookups) {
    return runs.pick(@ids_at(store, Span { start, end }), start, spans)
  }

  var picked = List<Span>()
  for span in spans {
    found = @ids_at(store, span)
    proof runs.ids_join(picked, found)
    picked.append(found)
  }

  picked
}

// The same for one span. It reads only the pages that the span is in.
fn Axis.ids_at(self, store: Store, positions: Span) -> List<Span> {
  require positions.end <= @size
  claim every orders: Orders {
    if succeeds and orders.are_stored() and @is_counted(orders) {
      runs.ids(result) == @order(orders)[positions.start..positions.end]
    }
  }

  claim if succeeds {
    every run in result { not run.is_empty() }
  }

  range = @pages_holding(positions)
  proof splits_at_pages(@pages, range.first, range.past)

  // allow(slow-guard): it only adds up the pages that were just read.
  runs.slice(read_runs(store, @pages[range.first..range.past]), range.relative(positions))
}

// Returns the identities on either side of the gap before `position`, or none at either end.
pub fn Axis.neighbors(self, store: Store, position: Index) -> (Index, Index)? {
  claim every orders: Orders {
    if succeeds and orders.are_stored() and @is_counted(orders) {
      order = @order(orders)
      match result {
        some((before, after)) =>
          0 < position < @size and before == order[position - 1] and after == order[position]
        none => not 0 < position < @size
      }
    }
  }

  if not 0 < position < @size { return none }

  pair = @ids_at(store, Span { start: position - 1, end: position + 1 })
  proof runs.ids_ends(pair)
  (pair[0].start, pair[pair.size - 1].end - 1)
}

// Returns where these lines are now. Those that have been deleted are left out. For one set, this
// is several times as fast as `place_all`, which has to sort the order. For many, use that.
pub fn Axis.scan_for(self, store: Store, ids: SpanSet) -> SpanSet {
  claim every orders: Orders {
    if succeeds and orders.are_stored() {
      every position: Int {
        result.holds(position) == (@order(orders).get(position) is some(id) and ids.holds(id))
      }
    }
  }

  var found = SpanSet(), position = 0
  all = read_runs(store, @pages)
  for at, run in all {
    invariant position == runs.ids(all[..at]).size
    invariant every place: Int {
      found.holds(place)
        == (place < position and runs.ids(all).get(place) is some(id) and ids.holds(id))
    }

    proof runs.ids_of_run(all, at)
    spec before = found
    parts = ids.within(run)
    for done, part in parts {
      invariant every place: Int {
        found.holds(place)
          == (before.holds(place) or any each in parts[..done] {
            each.start <= run.start + (place - position) < each.end
          })
      }

      start = position + (part.start - run.start)
      found.add(Span { start, end: start + part.size() })
    }

    position += run.size()
  }

  found
}

// Makes new lines at these positions, and returns their identities.
pub fn Axis.insert(edit self, edit store: Store, positions: Span) -> Span {
  require positions.start <= @size
  claim if succeeds { @keeps_to_own_pages(store, old self, old store) }

  // No identity is given out twice.
  claim if succeeds { result.start == old @next_id and result.end == @next_id }
  claim before Axis.splice(_, _, _, added) {
    every run in added { run.start >= old @next_id }
  }

  claim every orders: Orders {
    if succeeds and orders.are_stored() and (old self).is_sound(orders) {
      was = (old self).order(orders)
      @is_sound(orders)
        and result.size() == positions.size()
        and @order(orders)
          == was[..positions.start] + range_list(result.start, result.end) + was[positions.start..]
    }
  }

  fresh = Span.sized(@next_id, positions.size()) else fail OutOfIds {}
  @next_id = fresh.end
  @splice(edit store, Span { start: positions.start, end: positions.start }, [fresh])
  fresh
}

// Adds lines at the end until there are at least `size`.
pub fn Axis.grow_to(edit self, edit store: Store, size: Index) {
  claim if succeeds { @keeps_to_own_pages(store, old self, old store) }
  claim every orders: Orders {
    if succeeds and orders.are_stored() and (old self).is_sound(orders) {
      @is_sound(orders)
        and @size == max(size, old @size)
        and @order(orders) == (old self).order(orders) + range_list(old @next_id, @next_id)
    }
  }

  if size > @size { _ = @insert(edit store, Span { start: @size, end: size }) }
}

// Takes lines off the end until there are at most `size`.
pub fn Axis.shrink_to(edit self, edit store: Store, size: Index) {
  claim @next_id == old @next_id
  claim if succeeds { @keeps_to_own_pages(store, old self, old store) }
  claim every orders: Orders {
    if succeeds and orders.are_stored() and (old self).is_sound(orders) {
      @is_start_of(old self, orders) and @size == min(size, old @size)
    }
  }

  claim if size >= old @size { identical(self, old self) and identical(store, old store) }

  if size < @size { _ = @remove(edit store, Span { start: size, end: @size }) }
}

// Takes these lines out of the order, and returns their identities.
pub fn Axis.remove(edit self, edit store: Store, positions: Span) -> List<Span> {
  require positions.end <= @size
  claim @next_id == old @next_id
  claim if succeeds { @keeps_to_own_pages(store, old self, old store) }
  claim every orders: Orders {
    if succeeds and orders.are_stored() and (old self).is_sound(orders) {
      was = (old self).order(orders)
      @is_sound(orders)
        and runs.ids(result) == was[positions.start..positions.end]
        and @order(orders) == was[..positions.start] + was[positions.end..]
    }
  }

  // The lines that are left are those that weren't returned.
  claim every orders: Orders {
    if succeeds and orders.are_stored() and (old self).is_sound(orders) {
      every id: Int {
        @order(orders).has(id)
          == ((old self).order(orders).has(id) and not any run in result { run.has(id) })
      }
    }
  }

  removed = @ids_at(store, positions)
  proof runs.ids_members(removed)
  @splice(edit store, positions, [])
  removed
}

// Moves these lines so that the first of them ends up at position `to`.
pub fn Axis.move(edit self, edit store: Store, positions: Span, to: Index) {
  require positions.end <= @size and to + positions.size() <= @size
  claim @next_id == old @next_id
  claim if succeeds { @keeps_to_own_pages(store, old self, old store) }
  claim every orders: Orders {
    if succeeds and orders.are_stored() and (old self).is_sound(orders) {
      was = (old self).order(orders)
      rest = was[..positions.start] + was[positions.end..]
      @is_sound(orders)
        and @order(orders) == rest[..to] + was[positions.start..positions.end] + rest[to..]
    }
  }

  // No line is lost.
  claim every orders: Orders {
    if succeeds and orders.are_stored() and (old self).is_sound(orders) {
      is_permutation(@order(orders), (old self).order(orders))
    }
  }

  moved = @remove(edit store, positions)
  @splice(edit store, Span { start: to, end: to }, moved)
}

// Puts the lines at these positions in a new order. `sources` lists where each of them is now.
pub fn Axis.rearrange(edit self, edit store: Store, positions: Span, sources: [Span]) {
  require positions.end <= @size
  claim @next_id == old @next_id
  claim if succeeds { @keeps_to_own_pages(store, old self, old store) }
  claim every orders: Orders {
    moves = runs.ids(sources)
    if succeeds
        and orders.are_stored()
        and (old self).is_sound(orders)
        and runs.is_shuffle(moves, positions) {
      was = (old self).order(orders)
      @is_sound(orders)
        and @size == old @size
        and (every at: Int {
          @order(orders).get(at) == was.get(moves.get(at - positions.start) else at)
        })
        and every id in was { @order(orders).has(id) }
    }
  }

  picked = @ids_at_each(store, sources)
  @splice(edit store, positions, picked)
  proof shuffle_keeps_lines(old self, self, positions, sources, picked)
}

pub fn Axis.records(self) -> List<Record> { @pages.map(page => page.record) }

// Returns every line's identity, and fails unless the pages are well formed and none is repeated.
pub fn Axis.survey(self, store: Store) -> SpanSet {
  var all = List<(Span, Record)>()
  for page in @pages {
    page_runs = read_runs(store, [page])
    if runs.length(page_runs) != page.line_count { fail damage_at(page.record) }
    for run in page_runs { all.push((run, page.record)) }
  }

  // A large set is only quick to add to at its end.
  all.sort_by_int(each => each.0.start)
  var live = SpanSet()
  for (run, record) in all {
    if live.overlaps(run) or run.end > @next_id { fail damage_at(record) }
    live.add(run)
  }

  if runs.length(live.spans) != @size { fail Damage { part: "the number of lines" } }
  live
}

fn damage_at(record: Record) -> Damage { Damage { part: "the order at page {record.page}" } }

// Puts `added` in place of the lines at these positions.
fn Axis.splice(edit self, edit store: Store, positions: Span, added: [Span]) {
  require positions.end <= @size
  claim @next_id == old @next_id
  claim if succeeds { @keeps_to_own_pages(store, old self, old store) }
  claim every orders: Orders {
    if succeeds and orders.are_stored() and (old self).is_counted(orders) {
      was = (old self).order(orders)
      @is_counted(orders)
        and @order(orders) == was[..positions.start] + runs.ids(added) + was[positions.end..]
    }
  }

  var range = @pages_holding(positions)
  proof splits_at_pages(@pages, range.first, range.past)
  old_runs = read_runs(store, @pages[range.first..range.past])

  // allow(slow-guard): it only adds up the pages that were just read.
  var new_runs = runs.splice(old_runs, range.relative(positions), added)

  // What would be less than half a page is joined to the next, so only the last page is that short.
  if 0 < new_runs.size < @capacity / 2 and range.past < @pages.size {
    new_runs.append(read_runs(store, [@pages[range.past]]))
    range.past += 1
  }

  proof splits_at_pages(@pages, range.first, range.past)
  release_pages(edit store, @pages[range.first..range.past])
  written = write_pages(edit store, new_runs, @capacity)
  @pages = @pages[..range.first] + written + @pages[range.past..]
  @size = @size - positions.size() + runs.length(added)
}

// For an empty span, this returns the page where a line at that position would go, if there is one.
fn Axis.pages_holding(self, positions: Span) -> PageRange {
  claim result.first <= result.past <= @pages.size
  claim result.position == lines_in(@pages[..result.first]) and result.position <= positions.start
  claim min(positions.end, lines_in(@pages)) <= lines_in(@pages[..result.past])

  var first = 0, position = 0
  while first + 1 < @pages.size and position + @pages[first].line_count <= positions.start {
    position += @pages[first].line_count
    first += 1
  }

  var past = first, end = position
  while past < @pages.size and (past == first or end < positions.end) {
    end += @pages[past].line_count
    past += 1
  }

  PageRange { first, past, position }
}

fn PageRange.relative(self, positions: Span) -> Span {
  Span { start: positions.start - @position, end: positions.end - @position }
}

fn read_runs(store: Store, pages: [PageEntry]) -> List<Span> {
  claim every orders: Orders {
    if succeeds and orders.are_stored() { runs.ids(result) == orders.of(pages) }
  }

  var all = List<Span>()
  for page in pages { all.append(store.read<OrderPage>(page.record).runs) }
  all
}

fn release_pages(edit store: Store, pages: [PageEntry]) {
  claim every page: Int { store.has_traded(old store, page, uses_in(pages, page), 0) }

  for page in pages { store.release(page.record) }
}

// Shares the runs evenly among as few pages as will hold them.
fn write_pages(edit store: Store, all: [Span], capacity: Capacity) -> List<PageEntry> {
  claim every page: Int { store.has_traded(old store, page, 0, uses_in(result, page)) }
  claim every orders: Orders {
    if orders.are_stored() {
      orders.of(result) == runs.ids(all) and orders.are_counted(result)
    }
  }

  page_count = all.size.ceil_div(capacity)
  var pages = List<PageEntry>()
  for page in 0..page_count {
    invariant every orders: Orders {
      done = if page == 0 { 0 } else { all.size * page / page_count }
      0 <= done <= all.size
        and if orders.are_stored() {
          orders.of(pages) == runs.ids(all[..done]) and orders.are_counted(pages)
        }
    }

    share = all[all.size * page / page_count..all.size * (page + 1) / page_count]
    proof runs.ids_join(all[..all.size * page / page_count], share)
    record = store.write(OrderPage { runs: copy share })
    pages.push(PageEntry { record, line_count: runs.length(share) })
  }

  pages
}
