// A sequence of identities, written as runs of consecutive ones. Lines that were made together take
// one run however many they are, until something comes between them.
import ./spans { Index, Span, SpanSet }

// The sequence that some runs stand for.
pub spec fn ids(runs: [Span]) -> [Int] {
  last = runs.last() else return []
  ids(runs[..runs.size - 1]) + range_list(last.start, last.end)
}

pub proof fn ids_join(front: [Span], back: [Span]) {
  claim ids(front + back) == ids(front) + ids(back)
}

pub proof fn ids_of_run(runs: [Span], at: Int) {
  require 0 <= at < runs.size

  spec start = ids(runs[..at]).size
  claim ids(runs[..at + 1]).size == start + runs[at].size() <= ids(runs).size
  claim every i in start..start + runs[at].size() { ids(runs)[i] == runs[at].start + (i - start) }
}

pub proof fn ids_members(runs: [Span]) {
  claim every id: Int {
    ids(runs).has(id) == any run in runs { run.has(id) }
  }

  if runs.last() is some(last) {
    ids_members(runs[..runs.size - 1])
    prove every id in last.start..last.end {
      ids(runs)[ids(runs[..runs.size - 1]).size + (id - last.start)] == id
    }
  }
}

pub proof fn ids_ends(runs: [Span]) {
  require every run in runs { not run.is_empty() }
  claim ids(runs).first() == runs.first()?.start
  claim if runs.last() is some(last) { ids(runs).last() == last.end - 1 }
}

pub spec fn are_distinct(numbers: [Int]) -> Bool {
  every j in 0..numbers.size {
    every i in 0..j { numbers[i] != numbers[j] }
  }
}

// The numbers are those of the span, each once, in any order.
pub spec fn is_shuffle(numbers: [Int], span: Span) -> Bool {
  numbers.size == span.size()
    and are_distinct(numbers)
    and every number: Int { numbers.has(number) == span.has(number) }
}

// Which of the set's numbers this is, counting from 0.
pub spec fn index_in(set: SpanSet, number: Int) -> Int {
  ids(set.spans).find_where(each => each == number) else -1
}

pub proof fn ids_of_set(set: SpanSet) {
  spec all = ids(set.spans)
  claim every j in 0..all.size {
    every i in 0..j { all[i] < all[j] }
  }

  claim every at, number in all { set.holds(number) and index_in(set, number) == at }
  claim every number: Int {
    if set.holds(number) { all.get(index_in(set, number)) == number }
  }

  ids_members(set.spans)
  ids_ascend(set.spans)
}

pub proof fn index_in_span(set: SpanSet, span: Span) {
  require every number: Int { set.holds(number) == span.has(number) }
  claim every number in span.start..span.end { index_in(set, number) == number - span.start }

  ids_of_set(set)
  if set.spans.first() is some(first) {
    prove set.holds(first.start)
      and set.holds(first.end - 1)
      and set.holds(span.start)
      and not set.holds(first.end)
    ids_of_run(set.spans, 0)
    prove every number in span.start..span.end { ids(set.spans)[number - span.start] == number }
  }
}

proof fn ids_ascend(runs: [Span]) {
  require every i in 1..runs.size { runs[i - 1].end <= runs[i].start }
  claim every j in 0..ids(runs).size {
    every i in 0..j { ids(runs)[i] < ids(runs)[j] }
  }

  claim every id in ids(runs) { runs.last() is some(last) and id < last.end }

  if runs.size > 0 { ids_ascend(runs[..runs.size - 1]) }
}

pub fn length(runs: [Span]) -> Index {
  claim result == ids(runs).size

  var total: Index = 0
  for run in runs { total += run.size() }

  total
}

// Adds a run at the end, as part of the last one if it carries straight on from it.
fn push(edit runs: List<Span>, run: Span) {
  claim ids(runs) == ids(old runs) + range_list(run.start, run.end)
  claim if (old runs).all(each => not each.is_empty()) { runs.all(each => not each.is_empty()) }

  if runs.last() is some(last) and last.end == run.start {
    runs[runs.size - 1] = Span { start: last.start, end: run.end }
  } else if not run.is_empty() {
    runs.push(run)
  }
}

pub fn of(numbers: [Int]) -> List<Span> {
  claim ids(result) == numbers

  var runs = List<Span>()
  for start in numbers { push(edit runs, Span { start, end: start + 1 }) }
  runs
}

fn extend(edit runs: List<Span>, more: [Span]) {
  claim ids(runs) == ids(old runs) + ids(more)

  for run in more { push(edit runs, run) }
}

// Returns the first `count` identities, and the rest.
fn split(runs: [Span], count: Index) -> (List<Span>, List<Span>) {
  claim ids(result.0) + ids(result.1) == ids(runs)
  claim ids(result.0).size == min(count, ids(runs).size)
  claim every run in result.1 { not run.is_empty() }

  var front = List<Span>(), back = List<Span>(), left = count
  for run in runs {
    invariant ids(front).size + left == count

    taken = min(left, run.size())
    push(edit front, Span { start: run.start, end: run.start + taken })
    push(edit back, Span { start: run.start + taken, end: run.end })
    left -= taken
  }

  (front, back)
}

// Returns the identities at these positions.
pub fn slice(runs: [Span], positions: Span) -> List<Span> {
  require positions.end <= length(runs)
  claim ids(result) == ids(runs)[positions.start..positions.end]
  claim every run in result { not run.is_empty() }

  (front, _) = split(runs, positions.end)
  split(front, positions.start).1
}

// Returns the sequence with `added` in place of the identities at these positions.
pub fn splice(runs: [Span], positions: Span, added: [Span]) -> List<Span> {
  require positions.end <= length(runs)
  claim ids(result) == ids(runs)[..positions.start] + ids(added) + ids(runs)[positions.end..]

  var spliced = split(runs, positions.start).0
  extend(edit spliced, added)
  extend(edit spliced, split(runs, positions.end).1)
  spliced
}

// Some runs, and the position at which each ends, for taking many slices of them.
type Indexed { runs: [Span], ends: List<Index> }
  claim @ends.size == @runs.size
  claim every at, end in @ends { end == ids(@runs[..at + 1]).size }

fn Indexed.new(runs: [Span]) -> Indexed {
  claim result.runs == runs

  var ends = List<Index>(), end: Index = 0
  for run in runs {
    end += run.size()
    ends.push(end)
  }

  Indexed { runs, ends }
}

// Adds the identities at these positions to the end of `copied`.
fn Indexed.copy_slice(self, positions: Span, edit copied: List<Span>) {
  require positions.end <= (@ends.last() else 0)
  claim ids(copied) == ids(old copied) + ids(@runs)[positions.start..positions.end]

  var position = positions.start
  while position < positions.end {
    invariant positions.start <= position <= positions.end
    invariant ids(copied) == ids(old copied) + ids(@runs)[positions.start..position]

    at = @ends.partition_point(each => each <= position)
    end = @ends[at]
    proof ids_of_run(@runs, at)
    start = @runs[at].end - (end - position)
    count = min(end, positions.end) - position
    push(edit copied, Span { start, end: start + count })
    position += count
  }
}

pub spec fn are_picked(picked: [Int], whole: [Int], first: Int, positions: [Int]) -> Bool {
  picked.size == positions.size
    and every at, position in positions { whole.get(position - first) == picked[at] }
}

// Returns the identities at each of these spans of positions in turn. The runs begin at position
// `first`. This indexes them once, where `slice` would go through them all again for each span.
pub fn pick(runs: [Span], first: Index, positions: [Span]) -> List<Span> {
  claim are_picked(ids(result), ids(runs), first, ids(positions))

  indexed = Indexed(runs)
  var picked = List<Span>()
  for done, span in positions {
    invariant are_picked(ids(picked), ids(runs), first, ids(positions[..done]))

    indexed.copy_slice(Span { start: span.start - first, end: span.end - first }, edit picked)
  }

  picked
}

pub spec fn is_dealt(dealt: [Int], numbers: [Int], places: SpanSet, end: Int) -> Bool {
  start = places.bounds().start
  dealt.size == end - start and every at, number in dealt {
    if places.holds(start + at) {
      numbers.get(index_in(places, start + at)) == number
    } else {
      number == start + at
    }
  }
}

// Returns a number for each one in the bounds of `places`. The places get the sequence's numbers in
// turn, and those between them keep their own.
pub fn deal(runs: [Span], places: SpanSet) -> List<Span> {
  require length(runs) == length(places.spans)
  claim is_dealt(ids(result), ids(runs), places, places.bounds().end)

  indexed = Indexed(runs)
  var dealt = List<Span>(), count = 0, next = places.bounds().start
  proof ids_of_set(places)
  for done, span in places.spans {
    invariant count == ids(places.spans[..done]).size
    invariant next == if done == 0 { places.bounds().start } else { places.spans[done - 1].end }
    invariant is_dealt(ids(dealt), ids(runs), places, next)

    proof ids_of_run(places.spans, done)
    proof spans.gap_is_empty(places, done)
    prove every number in span.start..span.end {
      ids(places.spans)[count + (number - span.start)] == number
        and places.holds(number)
        and index_in(places, number) == count + (number - span.start)
    }

    push(edit dealt, Span { start: next, end: span.start })
    indexed.copy_slice(Span { start: count, end: count + span.size() }, edit dealt)
    count += span.size()
    next = span.end
  }

  dealt
}

const sample = [Span { start: 0, end: 3 }, Span { start: 9, end: 10 }, Span { start: 3, end: 5 }]

expect length(sample) == 6
expect slice(sample, Span { start: 2, end: 4 }) == [Span { start: 2, end: 3 }, sample[1]]
expect splice(sample, Span { start: 3, end: 4 }, []) == [Span { start: 0, end: 5 }]

expect pick(sample, 10, [Span { start: 13, end: 16 }, Span { start: 10, end: 13 }])
  == [sample[1], sample[2], sample[0]]

expect deal([Span { start: 3, end: 5 }], SpanSet.of([Span { start: 6, end: 7 }, sample[1]]))
  == [Span { start: 3, end: 4 }, Span { start: 7, end: 9 }, Span { start: 4, end: 5 }]
