// Records of any size, kept in the pages of a sheet's file.
//
// Page 0 is the header, which points to the root record. That has the list of free pages and the
// caller's catalog, from which every other record is reached. A pointer carries the checksum of
// what it points to, so a damaged or misplaced page can't be taken for the right one.
import bytes { Bytes }
import io
import ./journal {
  Access, Damage, Outcome, Page, PageFile, checksum_bytes, max_page, page_bytes, pages_for,
}
import ./spans { Span, SpanSet }

const magic = "paged measurement sheet 1\n"

// Where a record is. It takes whole pages, one after another.
pub data Record { page: Page, size: Size, checksum: u32 }

Record is Bytes { is_saved = true }

// `free` includes the root's own pages, since every commit writes a new root.
data Root { free: SpanSet, catalog: List<u8> }

Root is Bytes { is_saved = true }

claim every root: Root { bytes.try_decode<Root>(bytes.encode(root)) == root }

// One transaction. Its writes stay in memory until `commit`, so dropping it changes nothing.
// The last span of `free` is all the pages past the end of the file.
pub type Store { file: PageFile, free: SpanSet, writes: Map<Page, List<u8>> = Map() }

pub fn Record.pages(self) -> Span { Span { start: @page, end: @page + pages_for(@size) } }

// These count a page as 1 or 0, so that a claim can add up all of its uses.
pub spec fn Record.uses(self, page: Int) -> Int { Int(@page <= page < @page + pages_for(@size)) }

pub spec fn Store.frees(self, page: Int) -> Int { Int(@free.holds(page)) }

// Whether the commit will write one of this transaction's records to the page.
pub spec fn Store.overwrites(self, page: Int) -> Bool {
  any start, body in @writes { start <= page < start + pages_for(body.size) }
}

// The commit also writes the header, puts the root in free pages, and cuts free ones off the end.
pub spec fn Store.may_touch(self, page: Int) -> Bool {
  page == 0 or page >= max_page or @free.holds(page) or @overwrites(page)
}

// A structure that `had` the page now `has` it, by trading only with the free list. The page has
// only been written if it was free, or was that structure's own.
pub spec fn Store.has_traded(self, before: Store, page: Int, had: Int, has: Int) -> Bool {
  @frees(page) + has == before.frees(page) + had
    and (before.overwrites(page) or before.frees(page) + had > 0 or not @overwrites(page))
}

fn all_record_pages() -> SpanSet { SpanSet.of([Span { start: 1, end: max_page }]) }

// Returns the store and its catalog, which is none if nothing has been committed yet.
pub fn open(take folder: io.Folder, access: Access) -> (Store, List<u8>?) {
  claim if succeeds {
    every page: Int { not result.0.overwrites(page) }
  }

  claim if succeeds {
    match result.1 {
      some(catalog) => any Store.read<Root>(_, _) returned root {
        root.catalog == catalog and root.free == result.0.free
      }
      none => every page: Int { result.0.frees(page) == Int(1 <= page < max_page) }
    }
  }

  var store = Store { file: journal.open(folder, access), free: all_record_pages() }
  if store.file.is_blank() { return (store, none) }

  header = store.file.read(0, page_bytes) else fail Damage { part: "the header" }
  root_record = decode_header(header) else fail Damage { part: "the header" }
  Root { free, catalog } = store.read<Root>(root_record)
  store.free = free
  (store, catalog)
}

fn encode_header(root: Record) -> List<u8> {
  claim result.size == page_bytes

  var header = concat([magic, bytes.encode(root)])
  if header.size > page_bytes - checksum_bytes { panic("one pointer fits in a page") }
  header.grow_to(page_bytes - checksum_bytes, 0)
  journal.with_checksum(header)
}

fn decode_header(header: [u8]) -> Record? {
  claim result is none or journal.has_checksum(header)

  body = try (try journal.without_checksum(header)).strip_prefix(magic)
  var at = 0
  bytes.try_decode_at<Record>(body, edit at)
}

pub fn Store.read<T: Bytes<bytes.Anywhere> + Owned>(self, record: Record) -> T {
  claim before Store.read_body(_, wanted) { wanted == record }
  claim if succeeds { Store.read_body returned _ }

  bytes.try_decode<T>(@read_body(record)) else fail record.damage()
}

fn Store.read_body(self, record: Record) -> List<u8> {
  // Only bytes that have the pointer's checksum get past here.
  claim if succeeds { journal.checksum(result) == record.checksum }

  saved = if @writes.get(record.page) is some(written) {
    some(copy written)
  } else {
    @file.read(record.page, record.size)
  }

  body = saved else fail record.damage()
  if journal.checksum(body) != record.checksum { fail record.damage() }
  body
}

fn Record.damage(self) -> Damage { Damage { part: "the record at page {@page}" } }

pub fn Store.write<T: Bytes<bytes.Anywhere>>(edit self, value: T) -> Record {
  claim @writes.get(result.page) is some(body)
    and body.size == result.size
    and journal.checksum(body) == result.checksum
  claim every page: Page {
    page == result.page or @writes.get(page) == (old @writes).get(page)
  }

  claim every page: Int { @has_traded(old self, page, 0, result.uses(page)) }

  body = bytes.encode(value)
  pages = allocate(edit @free, pages_for(body.size))
  record = Record { page: pages.start, size: body.size, checksum: journal.checksum(body) }
  @writes[record.page] = body
  record
}

// Takes the first stretch of free pages that's long enough, which keeps the file short.
fn allocate(edit free: SpanSet, count: Size) -> Span {
  // Only free pages are given out, and then they're no longer free.
  claim result.size() == count
  claim every page: Int {
    if result.has(page) {
      (old free).holds(page) and not free.holds(page)
    } else {
      free.holds(page) == (old free).holds(page)
    }
  }

  start = free.spans.first_where(span => span.size() >= count)?.start
    else panic("no disk has max_page pages")
  pages = Span { start, end: start + count }
  free.remove(pages)
  pages
}

// The record's pages can be used again at once, because nothing is overwritten before the commit.
pub fn Store.release(edit self, record: Record) {
  claim every page: Page {
    page == record.page or @writes.get(page) == (old @writes).get(page)
  }

  claim every page: Int { @has_traded(old self, page, record.uses(page), 0) }

  if @free.overlaps(record.pages()) { panic("a record is only released once") }

  _ = @writes.swap_remove(record.page)
  @free.add(record.pages())
}

pub fn Store.commit(take self, take catalog: List<u8>) -> Outcome {
  claim before Store.write<Root>(_, root) {
    root.free == (old self).free and root.catalog == old catalog
  }

  claim before PageFile.commit(_, change) {
    every page: Int { (old self).may_touch(page) or not change.touches(page) }
  }

  claim if succeeds { PageFile.commit returned _ }

  root = @write(Root { free: @free, catalog })
  @writes[0] = encode_header(root)
  past_the_end = @free.spans.last() else panic("no disk has max_page pages")
  if past_the_end.end != max_page { panic("no disk has max_page pages") }
  @file.commit(journal.Change { writes: take @writes, page_count: past_the_end.start })
}

// Fails unless every page is either free or in exactly one of these records.
pub fn Store.check_pages(self, records: [Record]) {
  var accounted = copy @free
  for record in records.sorted_by(each => each.page) {
    if accounted.overlaps(record.pages()) { fail Damage { part: "the use of page {record.page}" } }
    accounted.add(record.pages())
  }

  if accounted.spans != all_record_pages().spans { fail Damage { part: "the list of free pages" } }
}
