// Works out a sort's new order from the values of its keys. A line whose keys are all empty is
// never looked at, so a stretch of those costs the same however long it is.
import ./address { Position }
import ./collation { Rank }
import ./runs
import ./spans { Span, SpanSet, max_index }

// A line's rank has each key that isn't empty there: the key's number, and then its value's rank.
// So a line that lacks a key comes after one that has it, if they tie on the keys before it.
pub type Ranking { ranks: Map<Position, Rank>, key_count: u32 }

// This ends a line's rank, and stands for all the keys that it lacks after its last.
const no_more_keys = u32.max_value()

pub fn Ranking.new() -> Ranking { Ranking { ranks: Map(), key_count: 0 } }

// Adds a key that settles the ties so far. A line has at most one of its values.
pub fn Ranking.add_key(edit self, values: [(Position, Str)], is_descending: Bool) {
  for (line, value) in values {
    value_rank = collation.rank(value, is_descending) else continue
    edit rank = @ranks.get_or_insert(line, [])
    rank.put_be32(@key_count)
    rank.extend(value_rank)
  }

  @key_count += 1
}

// Returns the rank of each line that has a value for some key.
pub fn Ranking.finish(take self) -> Map<Position, Rank> {
  for _, edit rank in @ranks { rank.put_be32(no_more_keys) }
  take @ranks
}

// Where the line that a sort puts at `line` was before it.
pub spec fn source_of(lines: SpanSet, moves: [Span], line: Int) -> Int {
  runs.ids(moves).get(line - lines.bounds().start) else line
}

// The lines trade places, with none lost or repeated, and all others stay where they are.
pub spec fn only_trades(lines: SpanSet, moves: [Span]) -> Bool {
  runs.is_shuffle(runs.ids(moves), lines.bounds()) and every line: Int {
    source = source_of(lines, moves, line)
    if lines.holds(line) { lines.holds(source) } else { source == line }
  }
}

pub spec fn is_in_order(lines: SpanSet, moves: [Span], ranks: Map<Position, Rank>) -> Bool {
  every a: Int {
    every b: Int {
      if a < b and lines.holds(a) and lines.holds(b) {
        comes_before(ranks, source_of(lines, moves, a), source_of(lines, moves, b))
      }
    }
  }
}

spec fn comes_before(ranks: Map<Position, Rank>, a: Int, b: Int) -> Bool {
  match (rank_at(ranks, a), rank_at(ranks, b)) {
    (some(first), some(second)) => first < second or (first == second and a < b)
    (some(_), none) => true
    (none, some(_)) => false
    (none, none) => a < b
  }
}

spec fn rank_at(ranks: Map<Position, Rank>, line: Int) -> Rank? {
  if 0 <= line < max_index { ranks.get(line) } else { none }
}

spec fn are_ordered(lines: [Int], ranks: Map<Position, Rank>) -> Bool {
  every j in 0..lines.size {
    every i in 0..j { comes_before(ranks, lines[i], lines[j]) }
  }
}

proof fn dealing_sorts(lines: SpanSet, ranks: Map<Position, Rank>, ordered: [Int], moves: [Span]) {
  require are_ordered(ordered, ranks), ordered.size == runs.ids(lines.spans).size
  require every line: Int { ordered.has(line) == lines.holds(line) }
  require runs.is_dealt(runs.ids(moves), ordered, lines, lines.bounds().end)
  claim only_trades(lines, moves)
  claim is_in_order(lines, moves, ranks)

  runs.ids_of_set(lines)
  spec dealt = runs.ids(moves)
  spec start = lines.bounds().start
  prove every line in ordered { lines.holds(line) }
  prove every line: Int {
    if lines.holds(line) {
      ordered.get(runs.index_in(lines, line)) == source_of(lines, moves, line)
    } else {
      source_of(lines, moves, line) == line
    }
  }

  prove runs.are_distinct(ordered)
  prove runs.are_distinct(dealt)
  prove every at, line in ordered { dealt.get(runs.ids(lines.spans)[at] - start) == line }
  prove every line in start..lines.bounds().end { lines.holds(line) or dealt[line - start] == line }
  prove every line in start..lines.bounds().end { dealt.has(line) }
}

// For each position in the bounds of `lines`, returns the present position of the line that belongs
// there. The lines with no rank come last.
pub fn sources(lines: SpanSet, ranks: Map<Position, Rank>) -> List<Span> {
  claim only_trades(lines, result) and is_in_order(lines, result, ranks)

  ordered = in_order(lines, ranks)
  moves = runs.deal(ordered, lines)
  proof dealing_sorts(lines, ranks, runs.ids(ordered), moves)
  moves
}

fn in_order(lines: SpanSet, ranks: Map<Position, Rank>) -> List<Span> {
  require ranks.all((line, _) => lines.has(line))
  claim are_ordered(runs.ids(result), ranks)
  claim every line: Int { runs.ids(result).has(line) == lines.holds(line) }

  ranked = runs.of(by_rank(ranks))
  unranked = lines.without(SpanSet.of(ranked))
  proof runs.ids_members(ranked)
  proof runs.ids_members(unranked.spans)
  proof runs.ids_of_set(unranked)
  proof runs.ids_join(ranked, unranked.spans)
  ranked + unranked.spans
}

// Lines that tie stay in the order of their positions.
fn by_rank(ranks: Map<Position, Rank>) -> List<Int> {
  claim are_ordered(result, ranks)
  claim every line: Int { result.has(line) == (rank_at(ranks, line) is not none) }

  var pairs = List<([u8], Int)>()
  for line, rank in ranks { pairs.push((rank[..], line)) }
  pairs.sort()
  pairs.map(pair => pair.1)
}
