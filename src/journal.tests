import system { FakeDisk }
import ./helpers { test_folder }

with Fs, Disk, FileInfo, FileControl = FakeDisk.new()

// Writes the same word to two pages that aren't neighbors.
fn twice(word: Str) -> Change {
  Change { writes: Map.of_pairs([(0, copy word.bytes), (5, copy word.bytes)]), page_count: 6 }
}

fn words(access: Access) -> Text {
  pages = open(test_folder(), access)
  [0, 5].map(page => (pages.read(page, 3) else []).utf8_lossy()).join(" ")
}

test "a change is applied, and its journal is removed" {
  expect open(test_folder(), :create).is_blank()
  expect open(test_folder(), :write).commit(twice("old")) is :applied
  expect not io.exists("s/sheet.journal")
  expect words(:read) == "old old"
  expect not open(test_folder(), :read).is_blank()
}

test "after a power cut, a change is whole or absent, and lasts if it was confirmed" {
  _ = open(test_folder(), :create).commit(twice("old"))
  Disk.power_loss_after = each(0..14)
  outcome: Outcome? = open(test_folder(), :write).commit(twice("new")) catch _ { none }
  Disk.restart(each(0..10))

  seen = words(:read)
  expect seen == "new new" or (seen == "old old" and outcome is none)
  expect words(:write) == seen
  expect not io.exists("s/sheet.journal")
}

test "a change that can't be copied yet is read from the journal, and copied later" {
  _ = open(test_folder(), :create).commit(twice("old"))
  Disk.resize.answer_next(:failed(:full))
  expect open(test_folder(), :write).commit(twice("new")) is :journaled(_)
  expect io.read("s/sheet.pages").starts_with("old")
  expect words(:read) == "new new"
  expect words(:write) == "new new"
  expect io.read("s/sheet.pages").starts_with("new")
}

test "a power cut while an earlier run's journal is being copied loses nothing" {
  _ = open(test_folder(), :create).commit(twice("old"))
  Disk.resize.answer_next(:failed(:full))
  expect open(test_folder(), :write).commit(twice("new")) is :journaled(_)

  // The run that finishes the copy is cut short, and so is the one after it.
  for _ in 0..2 {
    Disk.power_loss_after = each(0..8)
    _ = words(:write) catch _ { "" }
    Disk.restart(each(0..4))
    expect words(:read) == "new new"
  }

  expect words(:write) == "new new"
  expect not io.exists("s/sheet.journal")
}

test "a change is finished however much of its first page was copied" {
  is_first_change = each(true, false)
  _ = open(test_folder(), :create)
  if not is_first_change { _ = open(test_folder(), :write).commit(header_change('o')) }

  change = header_change('n')
  Disk.resize.answer_next(:failed(:full))
  expect open(test_folder(), :write).commit(change) is :journaled(_)
  io.open_to_write("s/sheet.pages").write_at(0, change.writes[0][..each(0..=page_bytes)])

  for access in Access.all {
    expect open(test_folder(), access).read(0, page_bytes) == change.writes[0]
  }

  expect not io.exists("s/sheet.journal")
}

fn header_change(filler: u8) -> Change {
  Change {
    writes: Map.of_pairs([(0, with_checksum(List.filled(page_bytes - checksum_bytes, filler)))]),
    page_count: 1,
  }
}

// Writes a word in the given page of a file that's many of the disk's blocks long.
fn long_change(page: Page, word: Str) -> Change {
  Change { writes: Map.of_pairs([(page, copy word.bytes)]), page_count: max(page + 1, 100) }
}

test "a copy whose sync failed is made to last by the next writer" {
  _ = open(test_folder(), :create).commit(long_change(0, "old"))

  // The first change wrote one of these pages, passed over one, and stopped short of the last.
  page = each(0, 50, 200)
  Disk.syncs_before_failure = 2
  expect open(test_folder(), :write).commit(long_change(page, "new")) is :journaled(_)
  Disk.syncs_before_failure = none
  if each(false, true) { Disk.drop_cache() }

  _ = open(test_folder(), :write)
  expect not io.exists("s/sheet.journal")
  Disk.restart(0)
  expect open(test_folder(), :read).read(page, 3) == "new".bytes
}

test "a damaged journal is reported, and isn't applied" {
  _ = open(test_folder(), :create).commit(twice("old"))
  var saved = with_checksum(bytes.encode(twice("new")))
  saved[each(0..saved.size)] ^= 1
  io.save("s/sheet.journal", saved)
  expect words(each(Access.all)) fails Damage { part: "the journal" }
  expect io.read("s/sheet.pages").starts_with("old")
}

expect without_checksum([1, 2, 3]) is none
