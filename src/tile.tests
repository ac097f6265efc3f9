type Near = Int where 0 <= it <= 3

fn cells_at(keys: [Key]) -> Cells { Map.of(keys, key => (key, "{key}")) }

fn reads_back(cells: Cells) -> Bool {
  bytes.try_decode<Tile>(bytes.encode(pack(cells))) is some(saved) and unpack(saved) == cells
}

test "crowded cells read back" (first: (Near, Near, Value), rest: List<(Near, Near, Value)>) {
  expect reads_back(Map.of([first] + rest, ((row, column, value)) => ((row + 7, column), value)))
}

test "scattered cells read back" (first: (Key, Value), rest: List<(Key, Value)>) {
  expect reads_back(Map.of_pairs([first] + rest))
}

test "a tile is dense from half full" {
  expect pack(cells_at([(5, 5), (6, 7)])).form() is :sparse
  expect pack(cells_at([(5, 5), (6, 7), (6, 6)])).form() is :dense
  expect pack(cells_at([(9, 9)])).form() is :dense
  expect pack(cells_at([(0, 0), (max_index - 1, max_index - 1)])).form() is :sparse
}
