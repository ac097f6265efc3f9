// A sheet's folder: a file of pages, and the journal that protects each change to it.
//
// A change is first saved whole as the journal, and counts as made from that moment. Then it's
// copied into the page file, and the journal is removed. If a run finds a journal, the run before
// it was cut short. A writer finishes the copy, and a reader just looks in the journal first.
//
// The first page stands for the whole file: it ends in its own checksum, and differs whenever the
// sheet does. That's how a journal is matched with its page file.
import bytes { Bytes }
import crc
import io
import ./spans { Index, Span, SpanSet }

pub const page_bytes = 512

// The size of the u32 that `with_checksum` adds.
pub const checksum_bytes = 4

// What a page file holds until its first change. It's never empty, so one that is has been damaged.
const blank = "no sheet yet\n"

// Page numbers stop here so that a page's place in bytes fits the file calls.
pub const max_page = 1 << 50

pub type Page = Int where 0 <= it <= max_page

// Each write starts at the page that is its key, and may run on into the pages after it.
// `commit` fills in the page file's size in bytes and its first page, as they are without this
// change. A journal from an earlier build may not have them.
pub data Change {
  writes: Map<Page, List<u8>>,
  page_count: Page,
  size_before: Size? = none,
  first_page_before: List<u8>? = none,
}

Change is Bytes { is_saved = true }

claim every change: Change { bytes.try_decode<Change>(bytes.encode(change)) == change }

// Whether the change writes over the page, or cuts it off.
pub spec fn Change.touches(self, page: Int) -> Bool {
  page >= @page_count
    or any start, written in @writes { start <= page < start + pages_for(written.size) }
}

// The files don't hold what this program wrote. `part` says where, in a few words.
pub data Damage { part: Text }

// A change reached the journal, but the disk wouldn't confirm that it will last.
pub data Unconfirmed { cause: io.Error }

// A change that is `journaled` is safe too, but it's left to the next writer to copy it.
pub type Outcome = applied | journaled(io.Error)

pub type Access = read | write | create

// An open page file. Readers share the folder's lock, and a writer has it alone. The folder stays
// open, so the journal goes beside this file whatever becomes of the folder's name.
pub type PageFile {
  folder: io.Folder,
  lock: io.Lock,
  file: io.File,
  unapplied: Map<Page, List<u8>>,
}

const pages_name = "sheet.pages"
const journal_name = "sheet.journal"

pub fn open(take folder: io.Folder, access: Access) -> PageFile {
  claim before PageFile.apply(_, _) { read_journal returned some(_) and io.Folder.sync returned _ }
  claim if access is :read { PageFile.apply never called }
  claim before PageFile.apply(_, _) { PageFile.is_foreign_to returned false }

  // Nothing is looked at before the lock is taken, and only a reader shares it.
  claim before io.Folder.exists(_, _) { io.Folder.lock returned _ }
  claim before read_journal(_) { io.Folder.lock returned _ }
  claim before io.Folder.lock(_, _, is_shared) { is_shared == (access is :read) }

  // No command gives up waiting for it.
  claim before io.Folder.lock(_, wait, _) { wait == forever }

  lock = folder.lock(shared: access is :read)
  if not folder.exists(pages_name) {
    if folder.exists(journal_name) { fail Damage { part: "the page file, which is missing" } }
    if access is :create { folder.save_new(pages_name, blank) }
  }

  file = if access is :read {
    folder.open(pages_name)
  } else {
    folder.open_to_write(pages_name, access is :create)
  }

  var pages = PageFile { folder, lock, file, unapplied: Map() }
  change = read_journal(pages.folder) else return pages
  if pages.is_foreign_to(change) {
    fail Damage { part: "the page file, which isn't the one that the journal was made for" }
  }

  if access is :read {
    pages.unapplied = take change.writes
  } else {
    // The last run may have been stopped before the journal's name was on the disk.
    pages.folder.sync()
    pages.apply(change)
  }

  pages
}

fn read_journal(folder: io.Folder) -> Change? {
  // A journal is only believed if it has its checksum, and only passed over if it isn't there.
  claim if succeeds {
    match result {
      some(_) => any io.Folder.read(_, _, _) returned saved {
        has_checksum(saved)
          and bytes.try_decode<Change>(saved[..saved.size - checksum_bytes]) == result
      }
      none => any io.Folder.read(_, _, _) failed error { error.reason is :missing }
    }
  }

  saved = folder.read(journal_name) catch io.Error { reason: :missing, .. } { return none }
  body = without_checksum(saved) else fail Damage { part: "the journal" }
  change = bytes.try_decode<Change>(body) else fail Damage { part: "the journal" }
  change
}

// Returns true for a file that no try at copying the change could have left, such as a backup.
fn PageFile.is_foreign_to(self, change: Change) -> Bool {
  before = change.first_page_before else return false
  first = @first_page()

  // A torn write never shortens the page, but a blank file's may not have reached its full size.
  is_torn = first.size >= before.size and without_checksum(first) is none
  not (first == before or change.writes.get(0) == first or is_torn)
}

// Returns as much of the first page as the file has.
fn PageFile.first_page(self) -> List<u8> {
  @file.read_exact(0, min(@file.size(), page_bytes)) else fail @file.error(:changed)
}

// Returns whether no change has ever been made.
pub fn PageFile.is_blank(self) -> Bool { @unapplied.is_empty() and @first_page() == blank.bytes }

// Reads back what one write began at `page`. Returns none if the file ends too soon.
pub fn PageFile.read(self, page: Page, size: Index) -> List<u8>? {
  if @unapplied.get(page) is some(written) { return copy try written.slice(0, size) }
  @file.read_exact(page * page_bytes, size)
}

pub fn PageFile.commit(self, take change: Change) -> Outcome {
  // The page file isn't touched until that same change has been saved, in a way that lasts.
  claim before PageFile.apply(_, applied) {
    any io.Folder.save(_, _, saved, _, _) returned _ {
      has_checksum(saved) and saved[..saved.size - checksum_bytes] == bytes.encode(applied)
    }
  }

  claim before io.Folder.save(_, _, _, _, is_durable) { is_durable }
  claim if succeeds { io.Folder.save returned _ }

  claim before PageFile.apply(_, applied) {
    applied.writes == (old change).writes
      and applied.page_count == (old change).page_count
      and any io.File.size returned size { applied.size_before == size }
      and any PageFile.first_page returned first { applied.first_page_before == first }
  }

  change.size_before = @file.size()
  change.first_page_before = @first_page()
  @folder.save(journal_name, with_checksum(bytes.encode(change))) catch cause {
    may_be_saved = @folder.exists(journal_name) catch _ { true }
    if may_be_saved { fail Unconfirmed { cause } }
    fail cause
  }

  @apply(change) catch cause { return :journaled(cause) }
  :applied
}

spec fn was_written(page: Int, contents: [u8]) -> Bool {
  any io.File.write_at(_, at, written) returned _ {
    at == page * page_bytes and written == contents
  }
}

// Copies a journaled change into the page file. It's safe to repeat after any part of it.
fn PageFile.apply(self, change: Change) {
  // The journal stays until the page file has been synced, and nothing is written after that.
  claim before io.Folder.remove(_, _, _) { io.File.sync returned _ }
  claim before io.File.write_at(_, _, _) { io.File.sync never called }
  claim before io.File.resize(_, _) { io.File.sync never called }
  claim if succeeds {
    io.File.write_at never failed and io.File.resize never failed
  }

  // By then, none of the change has been left out.
  claim before io.Folder.remove(_, _, _) {
    every page, written in change.writes { was_written(page, written) }
  }

  // Of what was in the file, only the pages that the change touches are written or cut off.
  claim before io.File.write_at(_, at, written) {
    (at % page_bytes == 0 and change.writes.get(at / page_bytes) == written)
      or (change.size_before is some(before) and at >= before)
  }

  claim before io.File.resize(_, size) {
    size == change.page_count * page_bytes or size == change.size_before
  }

  // If an earlier try's sync failed, the space that it added stays lost, even if it's written and
  // synced again, until it has been cut off.
  size = change.page_count * page_bytes
  if change.size_before is some(before) and before < size { @file.resize(before) }
  @file.resize(size)
  for gap in change.gaps().spans {
    @file.write_at(gap.start * page_bytes, List.filled(gap.size() * page_bytes, 0))
  }

  for page, written in change.writes { @file.write_at(page * page_bytes, written) }
  @file.sync()
  @folder.remove(journal_name)
}

// Returns the pages that a change adds to the file but doesn't write. Left as holes, they'd be new
// space to a later change, in a place where it couldn't be cut off.
fn Change.gaps(self) -> SpanSet {
  claim every gap in result.spans {
    @size_before is some(before) and gap.start * page_bytes >= before
  }

  before = @size_before else return SpanSet()
  var gaps = SpanSet.of([Span { start: min(pages_for(before), @page_count), end: @page_count }])
  for page, written in @writes {
    gaps.remove(Span { start: page, end: page + pages_for(written.size) })
  }

  gaps
}

pub fn pages_for(size: Size) -> Size {
  claim size <= result * page_bytes < size + page_bytes

  size.ceil_div(page_bytes)
}

pub fn checksum(body: [u8]) -> u32 { crc.crc32c(0, body) }

pub spec fn has_checksum(saved: [u8]) -> Bool {
  saved.size >= checksum_bytes
    and saved.le32(saved.size - checksum_bytes) == checksum(saved[..saved.size - checksum_bytes])
}

pub fn with_checksum(take body: List<u8>) -> List<u8> {
  claim has_checksum(result) and result[..result.size - checksum_bytes] == old body

  body.put_le32(checksum(body))
  body
}

// Returns none if the bytes don't end in their own checksum.
pub fn without_checksum(saved: [u8]) -> [u8]? {
  claim (result is not none) == has_checksum(saved)
  claim if result is some(body) { body == saved[..saved.size - checksum_bytes] }

  expected = try saved.le32(saved.size - checksum_bytes)
  body = saved[..saved.size - checksum_bytes]
  if checksum(body) == expected { body } else { none }
}
