// Sorting rows or columns. This reads the keys and rewrites the order, and src/sorting.stet works
// out where each line goes.
part of sheet

// Returns the positions of the lines that a sort is asked for. A name gives those in `direction`.
pub fn Sheet.lines(self, target: SortTarget, direction: Direction) -> SpanSet {
  match target {
    :lines(lines) => SpanSet.of([lines.positions])
    :onward(first) => {
      @check_reach(first.direction, first.position + 1)
      SpanSet.of([Span { start: first.position, end: @catalog.axis(first.direction).size }])
    }
    :named(name) => {
      window = @window(:named(name))
      if direction is :rows { window.rows } else { window.columns }
    }
  }
}

// Makes these lines trade places, so that they're in the order of the keys, which cross them.
pub fn Sheet.sort(edit self, direction: Direction, lines: SpanSet, keys: [SortKey]) {
  require keys.all(key => key.line.direction != direction)
  claim (fails Refusal)
    == (lines.bounds().end > (old self).line_count(direction) or any key in keys {
      key.line.position >= (old self).line_count(key.line.direction)
    })

  claim identical(@catalog.tiles, old @catalog.tiles)
  claim tile_tree.write_tile never called
  claim every records: Records {
    if succeeds and (old self).shares_no_page(records) { @spares_tiles(records, old self) }
  }

  claim every records: Records {
    if succeeds and records.describe(old self) {
      @has_gained(old self, direction, 0) and any sorting.sources returned moves {
        sorting.only_trades(lines, moves)
          and (any Sheet.ranks returned ranks { sorting.is_in_order(lines, moves, ranks) })
          and every line: Int {
            @has_line(records, direction, line, old self, sorting.source_of(lines, moves, line))
          }
      }
    }
  }

  @check_reach(direction, lines.bounds().end)
  for key in keys { @check_reach(key.line.direction, key.line.position + 1) }

  sources = sorting.sources(lines, @ranks(direction, lines, keys))
  @catalog.axis(direction).rearrange(edit @store, lines.bounds(), sources)
}

// Only one key's values are in memory at a time.
fn Sheet.ranks(self, direction: Direction, lines: SpanSet, keys: [SortKey]) -> Map<Position, Rank> {
  var ranking = sorting.Ranking()
  for key in keys {
    key_line = SpanSet.of([Span { start: key.line.position, end: key.line.position + 1 }])
    entries = @read(match direction {
      :rows => Window { rows: copy lines, columns: key_line }
      :columns => Window { rows: key_line, columns: copy lines }
    })

    values = entries.map(entry => (entry.line(direction), entry.value[..]))
    ranking.add_key(values, key.is_descending)
  }

  ranking.finish()
}

fn Entry.line(self, direction: Direction) -> Position {
  if direction is :rows { @row } else { @column }
}
