// Inserting, moving and deleting rows or columns.
part of sheet

// Makes empty lines at these positions. The lines that were there move down or to the right.
pub fn Sheet.insert(edit self, lines: Lines) {
  claim (fails Refusal) == (lines.positions.start > (old self).line_count(lines.direction))
  claim identical(@catalog.tiles, old @catalog.tiles)
  claim tile_tree.write_tile never called
  claim every records: Records {
    if succeeds and (old self).shares_no_page(records) { @spares_tiles(records, old self) }
  }

  claim every records: Records {
    if succeeds and records.describe(old self) {
      @has_gained(old self, lines.direction, lines.positions.size()) and every line: Int {
        if lines.positions.has(line) {
          @is_new_line(records, lines.direction, line, old self, lines.positions.start)
        } else {
          source = if line < lines.positions.start { line } else { line - lines.positions.size() }
          @has_line(records, lines.direction, line, old self, source)
        }
      }
    }
  }

  @check_reach(lines.direction, lines.positions.start)
  neighbors = @catalog.axis(lines.direction).neighbors(@store, lines.positions.start)
  fresh = @catalog.axis(lines.direction).insert(edit @store, lines.positions)

  if neighbors is some((before, after)) {
    widen_ranges(edit @catalog.names, lines.direction, before, after, fresh)
  }
}

// Moves lines so that the first of them ends up at position `to`.
pub fn Sheet.move(edit self, lines: Lines, to: Position) {
  claim (fails Refusal)
    == (max(lines.positions.start, to) + lines.positions.size()
      > (old self).line_count(lines.direction))
  claim identical(@catalog.tiles, old @catalog.tiles)
  claim tile_tree.write_tile never called
  claim every records: Records {
    if succeeds and (old self).shares_no_page(records) { @spares_tiles(records, old self) }
  }

  claim every records: Records {
    if succeeds and records.describe(old self) {
      @has_gained(old self, lines.direction, 0) and every line: Int {
        @has_line(records, lines.direction, line, old self, moved_from(lines.positions, to, line))
      }
    }
  }

  @check_reach(lines.direction, max(lines.positions.end, to + lines.positions.size()))
  @catalog.axis(lines.direction).move(edit @store, lines.positions, to)
}

// No line gets these identities again, so their cells could never be seen. They're erased to free
// their space, and so that they don't count towards how full a tile is.
pub fn Sheet.delete(edit self, lines: Lines) {
  claim (fails Refusal) == (lines.positions.end > (old self).line_count(lines.direction))
  claim every records: Records {
    if succeeds and records.describe(old self) {
      @has_gained(old self, lines.direction, -lines.positions.size()) and every line: Int {
        source = if line < lines.positions.start { line } else { line + lines.positions.size() }
        @has_line(records, lines.direction, line, old self, source)
      }
    }
  }

  @check_reach(lines.direction, lines.positions.end)
  ids = SpanSet.of(@catalog.axis(lines.direction).remove(edit @store, lines.positions))
  every_id = SpanSet.of([Span { start: 0, end: max_index }])
  @catalog.tiles.erase(edit @store, match lines.direction {
    :rows => Selection { rows: ids, columns: every_id }
    :columns => Selection { rows: every_id, columns: ids }
  })
}
