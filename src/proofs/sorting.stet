part of sorting

spec fn are_ordered(lines: [Int], ranks: Map<Position, Rank>) -> Bool {
  every j in 0..lines.size {
    every i in 0..j { comes_before(ranks, lines[i], lines[j]) }
  }
}

proof fn dealing_sorts(lines: SpanSet, ranks: Map<Position, Rank>, ordered: [Int], moves: [Span]) {
  require are_ordered(ordered, ranks), ordered.size == runs.ids(lines.spans).size
  require every line: Int { ordered.has(line) == lines.holds(line) }
  require runs.is_dealt(runs.ids(moves), ordered, lines, lines.bounds().end)
  claim only_trades(lines, moves)
  claim is_in_order(lines, moves, ranks)

  runs.ids_of_set(lines)
  spec dealt = runs.ids(moves)
  spec start = lines.bounds().start
  prove every line in ordered { lines.holds(line) }
  prove every line: Int {
    if lines.holds(line) {
      ordered.get(runs.index_in(lines, line)) == source_of(lines, moves, line)
    } else {
      source_of(lines, moves, line) == line
    }
  }

  prove runs.are_distinct(ordered)
  prove runs.are_distinct(dealt)
  prove every at, line in ordered { dealt.get(runs.ids(lines.spans)[at] - start) == line }
  prove every line in start..lines.bounds().end { lines.holds(line) or dealt[line - start] == line }
  prove every line in start..lines.bounds().end { dealt.has(line) }
}
