// Works out a sort's new order from the values of its keys. A line whose keys are all empty is
// never looked at, so a stretch of those costs the same however long it is.
import ./address { Position }
import ./collation { Rank }
import ./runs
import ./spans { Span, SpanSet }

// A line's rank has each key that isn't empty there: the key's number, and then its value's rank.
// So a line that lacks a key comes after one that has it, if they tie on the keys before it.
pub type Ranking { ranks: Map<Position, Rank>, key_count: u32 }

// This ends a line's rank, and stands for all the keys that it lacks after its last.
const no_more_keys = u32.max_value()

pub fn Ranking.new() -> Ranking { Ranking { ranks: Map(), key_count: 0 } }

// Adds a key that settles the ties so far. A line has at most one of its values.
pub fn Ranking.add_key(edit self, values: [(Position, Str)], is_descending: Bool) {
  for (line, value) in values {
    value_rank = collation.rank(value, is_descending) else continue
    edit rank = @ranks.get_or_insert(line, [])
    rank.put_be32(@key_count)
    rank.extend(value_rank)
  }

  @key_count += 1
}

// Returns the rank of each line that has a value for some key.
pub fn Ranking.finish(take self) -> Map<Position, Rank> {
  for _, edit rank in @ranks { rank.put_be32(no_more_keys) }
  take @ranks
}

// For each position in the bounds of `lines`, returns the present position of the line that belongs
// there. The lines with no rank come last.
pub fn sources(lines: SpanSet, ranks: Map<Position, Rank>) -> List<Span> {
  ranked = by_rank(ranks).map(start => Span { start, end: start + 1 })
  unranked = lines.without(SpanSet.of(ranked))
  runs.deal(ranked + unranked.spans, lines)
}

// Lines that tie stay in the order of their positions.
fn by_rank(ranks: Map<Position, Rank>) -> List<Position> {
  var pairs = List<([u8], Position)>()
  for line, rank in ranks { pairs.push((rank[..], line)) }
  pairs.sort()
  pairs.map(pair => pair.1)
}
