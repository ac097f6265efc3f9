// Works out a sort's new order from the values of its keys. A line whose keys are all empty is
// never looked at, so a stretch of those costs the same however long it is.
import ./address { Position }
import ./collation { Rank }
import ./runs
import ./spans { Span, SpanSet, max_index }

part meaning/sorting, proofs/sorting

// A line's rank has each key that isn't empty there: the key's number, and then its value's rank.
// So a line that lacks a key comes after one that has it, if they tie on the keys before it.
pub type Ranking { ranks: Map<Position, Rank>, key_count: u32 }

// This ends a line's rank, and stands for all the keys that it lacks after its last.
const no_more_keys = u32.max_value()

pub fn Ranking.new() -> Ranking { Ranking { ranks: Map(), key_count: 0 } }

// Adds a key that settles the ties so far. A line has at most one of its values.
pub fn Ranking.add_key(edit self, values: [(Position, Str)], is_descending: Bool) {
  for (line, value) in values {
    value_rank = collation.rank(value, is_descending) else continue
    edit rank = @ranks.get_or_insert(line, [])
    rank.put_be32(@key_count)
    rank.extend(value_rank)
  }

  @key_count += 1
}

// Returns the rank of each line that has a value for some key.
pub fn Ranking.finish(take self) -> Map<Position, Rank> {
  for _, edit rank in @ranks { rank.put_be32(no_more_keys) }
  take @ranks
}

// For each position in the bounds of `lines`, returns the present position of the line that belongs
// there. The lines with no rank come last.
pub fn sources(lines: SpanSet, ranks: Map<Position, Rank>) -> List<Span> {
  claim only_trades(lines, result) and is_in_order(lines, result, ranks)

  ordered = in_order(lines, ranks)
  moves = runs.deal(ordered, lines)
  proof dealing_sorts(lines, ranks, runs.ids(ordered), moves)
  moves
}

fn in_order(lines: SpanSet, ranks: Map<Position, Rank>) -> List<Span> {
  require ranks.all((line, _) => lines.has(line))
  claim are_ordered(runs.ids(result), ranks)
  claim every line: Int { runs.ids(result).has(line) == lines.holds(line) }

  ranked = runs.of(by_rank(ranks))
  unranked = lines.without(SpanSet.of(ranked))
  proof runs.ids_members(ranked)
  proof runs.ids_of_set(unranked)
  proof runs.ids_join(ranked, unranked.spans)
  ranked + unranked.spans
}

// Lines that tie stay in the order of their positions.
fn by_rank(ranks: Map<Position, Rank>) -> List<Int> {
  claim are_ordered(result, ranks)
  claim every line: Int { result.has(line) == (rank_at(ranks, line) is not none) }

  var pairs = List<([u8], Int)>()
  for line, rank in ranks { pairs.push((rank[..], line)) }
  pairs.sort()
  pairs.map(pair => pair.1)
}
