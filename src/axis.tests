import system { FakeDisk }
import ./helpers { numbers, test_store }
import ./spans { max_index }

with Fs, Disk, FileInfo, FileControl = FakeDisk.new()

type SmallCapacity = Int where 2 <= it <= 6
type Count = Int where 1 <= it <= 5
type Step = insert(u8, Count) | remove(u8, Count) | move(u8, Count, u8) | shuffle(List<u8>)

// Chooses up to `count` of the positions below `size`.
fn choose_span(size: Size, choice: u8, count: Count) -> Span {
  start = Int(choice) % (size + 1)
  Span { start, end: min(start + count, size) }
}

test "an axis agrees with a plain list" (capacity: SmallCapacity, steps: List<Step>) {
  var store = test_store(), axis = Axis(capacity), model = List<Int>(), made = 0
  marked = SpanSet.of([Span { start: 1, end: 4 }, Span { start: 6, end: 9 }])
  for step in [Step.insert(0, 5), Step.insert(2, 5)] + steps {
    match step {
      :insert(choice, count) => {
        start = Int(choice) % (model.size + 1)
        _ = axis.insert(edit store, Span { start, end: start + count })
        for offset in 0..count { model.insert(start + offset, made + offset) }
        made += count
      }
      :remove(choice, count) => {
        gone = choose_span(model.size, choice, count)
        removed = axis.remove(edit store, gone)
        expect numbers(removed) == model[gone.start..gone.end]
        model.remove_range(gone.start, gone.end)
      }
      :move(choice, count, target) => {
        from = choose_span(model.size, choice, count)
        to = Int(target) % (model.size - from.size() + 1)
        axis.move(edit store, from, to)
        rest = model[..from.start] + model[from.end..]
        model = rest[..to] + model[from.start..from.end] + rest[to..]
      }
      :shuffle(choices) => {
        var chosen = List<Int>()
        for choice in choices {
          if not model.is_empty() { chosen.push_unique(Int(choice) % model.size) }
        }

        ordered = chosen.map(start => Span { start, end: start + 1 })
        positions = SpanSet.of(ordered)
        axis.rearrange(edit store, positions.bounds(), runs.deal(ordered, positions))
        ids = chosen.map(position => model[position])
        for at, position in chosen.sorted() { model[position] = ids[at] }
      }
    }

    expect numbers(axis.ids_at(store, axis.positions())) == model
    expect numbers(axis.scan_for(store, marked).spans)
      == numbers([axis.positions()]).filter(at => marked.has(model[at]))
    expect axis.place(store, SpanSet.of([axis.positions()])).positions_of(marked).spans
      == axis.scan_for(store, marked).spans
    singles = List.filled_by(model.size, start => Span { start, end: start + 1 })
    expect numbers(axis.ids_at_each(store, singles + [axis.positions()])) == model + model
    expect numbers(axis.ids_at_each(store, singles.last_items(1) + singles.first_items(1)))
      == model.last_items(1) + model.first_items(1)

    // Here `marked` stands for positions.
    placed = axis.place(store, marked)
    wanted = numbers(marked.within(axis.positions()))
    expect numbers(placed.ids().spans).map(id => placed.position_of(id))
      == wanted.sorted_by(at => model[at])
    for at, page in axis.pages {
      run_count = read_runs(store, [page]).size
      expect run_count <= capacity and (run_count >= capacity / 2 or at == axis.pages.size - 1)
    }

    expect numbers(axis.survey(store).spans) == model.sorted()
    store.check_pages(axis.records())
  }
}

test "an insert rewrites just one page of a long order" {
  var store = test_store(), axis = Axis(8)
  for _ in 0..200 { _ = axis.insert(edit store, Span { start: 0, end: 1 }) }
  before = copy axis.pages
  _ = axis.insert(edit store, Span { start: 100, end: 101 })
  expect before.size >= 25
  expect before.count(page => not axis.pages.has(page)) == 1
}

test "stretches with an eighth of an order's room cover it in eight steps" {
  var store = test_store(), axis = Axis(2)
  axis.grow_to(edit store, 64)
  backwards = List.filled_by(64, at => Span { start: 63 - at, end: 64 - at })
  axis.rearrange(edit store, axis.positions(), backwards)
  expect List.filled_by(8, step => axis.stretch_end(8 * step, axis.run_room() / 8))
    == [8, 16, 24, 32, 40, 48, 56, max_index]
  expect axis.stretch_end(5, 0) == 6
}

test "identities run out, and aren't used again" {
  var store = test_store(), axis = Axis(2)
  axis.grow_to(edit store, max_index)
  _ = axis.remove(edit store, axis.positions())
  expect axis.grow_to(edit store, 1) fails OutOfIds {}
}

test "a survey finds a line that's repeated, or was never made" {
  var store = test_store(), axis = Axis(2)
  for _ in 0..6 { _ = axis.insert(edit store, Span { start: 0, end: 2 }) }
  start = each(0, 7, 11, 12)
  axis.splice(edit store, Span { start: 2, end: 3 }, [Span { start, end: start + 1 }])
  expect axis.survey(store) fails Damage { .. }
}
