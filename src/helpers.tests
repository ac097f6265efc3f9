import io
import ./store { Store }

// Opens the folder that the tests use, on their fake disk. This adds nothing to the disk's syncs.
pub fn test_folder() -> io.Folder {
  if io.exists("s") { io.Folder.open_to_edit("s") } else { io.Folder.open_or_create("s") }
}

// Opens the store in that folder.
pub fn test_store() -> Store {
  (opened, _) = store.open(test_folder(), :create)
  opened
}

// What the tests build awkward values and blocks from.
pub table Piece   | text: Str {
  letter          | "a"
  comma           | ","
  tab             | "\t"
  quote           | "\""
  space           | " "
  line_feed       | "\n"
  carriage_return | "\r"
  mark            | "\u{feff}"
}
