import ./store { Store }

// Opens the store that the tests use, on their fake disk.
pub fn test_store() -> Store {
  (opened, _) = store.open("s", :create)
  opened
}
