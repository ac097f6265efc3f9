// Stretches of consecutive numbers, and sets made of them. They stand for positions on the sheet,
// for the identities of lines, and for pages of the file.
import bytes { Bytes }

// The file format's numbers stop here, so that adding a few of them can't overflow.
pub const max_index = 1 << 60

pub type Index = Int where 0 <= it <= max_index

// The numbers from `start` up to, but not including, `end`.
pub data Span { start: Index, end: Index } where start <= end

// Returns none if the span would reach past `max_index`.
pub fn Span.sized(start: Index, size: Index) -> Span? {
  Span { start, end: try Index.of(start + size) }
}

pub fn Span.size(self) -> Index { @end - @start }

pub fn Span.is_empty(self) -> Bool { @start == @end }

pub fn Span.has(self, number: Int) -> Bool { @start <= number < @end }

// Returns the numbers that are in both spans, or none if there aren't any.
pub fn Span.overlap(self, other: Span) -> Span? {
  start = max(@start, other.start)
  end = min(@end, other.end)
  if start < end { Span { start, end } } else { none }
}

// A set of numbers.
pub type SpanSet { pub readonly spans: List<Span> = [] }
  claim every span in @spans { span.start < span.end }
  claim every i in 1..@spans.size { @spans[i - 1].end < @spans[i].start }

pub spec fn SpanSet.holds(self, number: Int) -> Bool {
  any span in @spans { span.start <= number < span.end }
}

// The set has nothing between this span and the one before it.
pub proof fn gap_is_empty(set: SpanSet, at: Int) {
  require 0 <= at < set.spans.size
  claim every number: Int {
    if number < set.spans[at].start and (at == 0 or set.spans[at - 1].end <= number) {
      not set.holds(number)
    }
  }
}

pub SpanSet is Bytes

pub fn SpanSet.new() -> SpanSet { SpanSet {} }

pub fn SpanSet.of(spans: [Span]) -> SpanSet {
  claim every number: Int {
    result.holds(number) == any span in spans { span.has(number) }
  }

  var set = SpanSet()
  for span in spans.sorted_by(each => each.start) { set.add(span) }
  set
}

pub fn SpanSet.is_empty(self) -> Bool { @spans.is_empty() }

// Returns the smallest span that holds all the numbers.
pub fn SpanSet.bounds(self) -> Span {
  claim every span in @spans { result.start <= span.start and span.end <= result.end }
  claim if @is_empty() { result.end == 0 } else { @holds(result.start) and @holds(result.end - 1) }

  if @is_empty() { return Span { start: 0, end: 0 } }
  Span { start: @spans[0].start, end: @spans[@spans.size - 1].end }
}

// Visits the numbers in order.
pub fn SpanSet.each<E>(self, visit: fn(Index) fails E) {
  for span in @spans {
    for number in span.start..span.end { visit(number) }
  }
}

// Returns the place of the first span that has `number` or a higher one.
fn SpanSet.first_reaching(self, number: Int) -> Size {
  @spans.partition_point(span => span.end <= number)
}

pub fn SpanSet.has(self, number: Int) -> Bool {
  claim result == @holds(number)

  @spans.get(@first_reaching(number)) is some(span) and span.start <= number
}

pub fn SpanSet.overlaps(self, other: Span) -> Bool {
  claim result == any number in other.start..other.end { @holds(number) }

  prove every span in @spans {
    if span.overlap(other) is some(both) { other.has(both.start) and @holds(both.start) }
  }

  @spans.get(@first_reaching(other.start)) is some(span) and span.overlap(other) is not none
}

pub fn SpanSet.meets(self, other: SpanSet) -> Bool {
  claim result == any number: Int { @holds(number) and other.holds(number) }

  @spans.any(span => other.overlaps(span))
}

// Returns the parts of the set that are inside `bounds`, in order.
pub fn SpanSet.within(self, bounds: Span) -> List<Span> {
  claim every part in result { bounds.start <= part.start and part.end <= bounds.end }
  claim every number: Int {
    (any part in result { part.has(number) }) == (@holds(number) and bounds.has(number))
  }

  var parts = List<Span>()
  for span in @spans[@first_reaching(bounds.start)..] {
    parts.push(span.overlap(bounds) else break)
  }

  parts
}

// Returns the numbers that aren't in `other`.
pub fn SpanSet.without(self, other: SpanSet) -> SpanSet {
  claim every number: Int {
    result.holds(number) == (@holds(number) and not other.holds(number))
  }

  // Each step only changes the end of a set, so it has no spans to shift.
  var gaps = SpanSet.of([@bounds()])
  for done, span in other.spans {
    invariant every number: Int {
      gaps.holds(number)
        == (@bounds().has(number) and not any each in other.spans[..done] { each.has(number) })
    }

    gaps.remove(span)
  }

  var parts = List<Span>()
  for done, gap in gaps.spans {
    invariant every number: Int {
      (any part in parts { part.has(number) })
        == (@holds(number) and any each in gaps.spans[..done] { each.has(number) })
    }

    parts.append(@within(gap))
  }

  SpanSet.of(parts)
}

pub fn SpanSet.add(edit self, added: Span) {
  claim every number: Int {
    @holds(number) == ((old self).holds(number) or added.has(number))
  }

  if added.is_empty() { return }

  first = @spans.partition_point(span => span.end < added.start)
  past = @spans.partition_point(span => span.start <= added.end)
  if first == past { return @spans.insert(first, added) }

  @spans[first] = Span {
    start: min(added.start, @spans[first].start),
    end: max(added.end, @spans[past - 1].end),
  }

  @spans.remove_range(first + 1, past)
}

pub fn SpanSet.remove(edit self, removed: Span) {
  claim every number: Int {
    @holds(number) == ((old self).holds(number) and not removed.has(number))
  }

  if removed.is_empty() { return }

  first = @first_reaching(removed.start)
  past = @spans.partition_point(span => span.start < removed.end)
  prove every span in @spans[..first] { span.end <= removed.start }
  prove every span in @spans[past..] { removed.end <= span.start }
  if first == past { return }

  start = @spans[first].start
  end = @spans[past - 1].end
  @spans.remove_range(first, past)
  if removed.end < end { @spans.insert(first, Span { start: removed.end, end }) }
  if start < removed.start { @spans.insert(first, Span { start, end: removed.start }) }
  prove every span in @spans { span.end <= removed.start or removed.end <= span.start }
}
