// The words that the claims about a sort use. None of this runs.
part of sorting

// Where the line that a sort puts at `line` was before it.
pub spec fn source_of(lines: SpanSet, moves: [Span], line: Int) -> Int {
  runs.ids(moves).get(line - lines.bounds().start) else line
}

// The lines trade places, with none lost or repeated, and all others stay where they are.
pub spec fn only_trades(lines: SpanSet, moves: [Span]) -> Bool {
  runs.is_shuffle(runs.ids(moves), lines.bounds()) and every line: Int {
    source = source_of(lines, moves, line)
    if lines.holds(line) { lines.holds(source) } else { source == line }
  }
}

pub spec fn is_in_order(lines: SpanSet, moves: [Span], ranks: Map<Position, Rank>) -> Bool {
  every a: Int {
    every b: Int {
      if a < b and lines.holds(a) and lines.holds(b) {
        comes_before(ranks, source_of(lines, moves, a), source_of(lines, moves, b))
      }
    }
  }
}

spec fn comes_before(ranks: Map<Position, Rank>, a: Int, b: Int) -> Bool {
  match (rank_at(ranks, a), rank_at(ranks, b)) {
    (some(first), some(second)) => first < second or (first == second and a < b)
    (some(_), none) => true
    (none, some(_)) => false
    (none, none) => a < b
  }
}

spec fn rank_at(ranks: Map<Position, Rank>, line: Int) -> Rank? {
  if 0 <= line < max_index { ranks.get(line) } else { none }
}
