import io
import system { FakeDisk }
import ./helpers { test_folder, test_store }

with Fs, Disk, FileInfo, FileControl = FakeDisk.new()

data Note is Bytes { text: Text }

type Length = Int where 0 <= it <= 2000
type Step = write(Length) | release(u8) | commit(Ending)

// Whether a commit is copied to the page file, or how it's left in the journal.
type Ending = applied | resize_fails | sync_fails

fn expect_stored(kept: [(Record, Note)]) {
  (reader, _) = open(test_folder(), :read)
  for (record, note) in kept { expect reader.read<Note>(record) == note }
}

// The proofs about cells suppose this of the store.
test "records keep their contents as others come and go" (steps: List<Step>) {
  var store = test_store(), kept = List<(Record, Note)>()
  for number, step in steps {
    match step {
      :write(length) => {
        note = Note { text: "{number % 10}".repeat(length) }
        kept.push((store.write(note), note))
      }
      :release(choice) => if not kept.is_empty() {
        store.release(kept.remove(Int(choice) % kept.size).0)
      }
      :commit(ending) => {
        match ending {
          :applied => {}
          :resize_fails => Disk.resize.answer_next(:failed(:full))
          :sync_fails => Disk.syncs_before_failure = 2  // The first two are the journal's.
        }

        expect (store.commit([]) is :applied) == (ending is :applied)
        Disk.syncs_before_failure = none
        expect_stored(kept)
        _ = test_store()
        Disk.restart(0)
        store = test_store()
      }
    }

    for (record, note) in kept { expect store.read<Note>(record) == note }
    store.check_pages(kept.map(((record, _)) => record))
  }
}

test "the catalog comes back, and a transaction that's dropped leaves nothing" {
  expect open(test_folder(), :create).1 is none
  _ = test_store().commit([1, 2])
  before = io.read("s/sheet.pages")

  var store = test_store()
  _ = store.write(Note { text: "dropped" })
  _ = take store
  expect io.read("s/sheet.pages") == before
  expect open(test_folder(), :read).1 == [1, 2]
}

test "the file shrinks when its last records are released" {
  var store = test_store()
  record = store.write(Note { text: "x".repeat(100_000) })
  _ = store.commit([])
  store = test_store()
  store.release(record)
  _ = store.commit([])
  expect io.read("s/sheet.pages").size == 2 * page_bytes
}

test "a changed byte in a record, and a page that's lost or shared, are reported" {
  var store = test_store()
  record = store.write(Note { text: "12.5" })
  expect store.check_pages([]) fails Damage { part: "the list of free pages" }
  expect store.check_pages([record, record]) fails Damage { part: "the use of page 1" }
  _ = store.commit([])

  at = page_bytes + each(0..record.size)
  Fs.files["s/sheet.pages"][at] ^= 1
  expect test_store().read<Note>(record) fails Damage { part: "the record at page 1" }
}
