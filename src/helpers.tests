import ./store { Store }

// Opens the store that the tests use, on their fake disk.
pub fn test_store() -> Store {
  (opened, _) = store.open("s", :create)
  opened
}

// What the tests build awkward values and blocks from.
pub table Piece   | text: Str {
  letter          | "a"
  comma           | ","
  tab             | "\t"
  quote           | "\""
  space           | " "
  line_feed       | "\n"
  carriage_return | "\r"
  mark            | "\u{feff}"
}
