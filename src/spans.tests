import ./helpers { numbers, span_of }

type Small = Int where 0 <= it <= 12
type Step = add(Small, Small) | remove(Small, Small)

test "a SpanSet agrees with a plain set" (steps: List<Step>, low: Small, high: Small) {
  var set = SpanSet(), model = Set<Int>()
  probe = span_of(low, high)
  probed = numbers([probe])
  for step in steps {
    match step {
      :add(a, b) => {
        set.add(span_of(a, b))
        model.extend(numbers([span_of(a, b)]))
      }
      :remove(a, b) => {
        set.remove(span_of(a, b))
        model.retain(number => not min(a, b) <= number < max(a, b))
      }
    }

    expect numbers(set.spans) == model.keys().sorted()
    expect set.spans.all(span => not span.is_empty() and not model.has(span.end))
    expect set.has(low) == model.has(low)
    expect set.overlaps(probe) == probed.any(number => model.has(number))
    expect numbers(set.within(probe)) == probed.filter(number => model.has(number))
    expect numbers(SpanSet.of([probe]).without(set).spans)
      == probed.filter(number => not model.has(number))
    expect numbers(set.without(SpanSet.of([probe])).spans)
      == model.keys().sorted().filter(number => not probed.has(number))
  }
}

expect SpanSet.of([span_of(5, 7), span_of(0, 2), span_of(2, 3)]).spans
  == [span_of(0, 3), span_of(5, 7)]

expect Span.sized(max_index - 1, 1) == Span { start: max_index - 1, end: max_index }
expect Span.sized(max_index, 1) is none
