import system { FakeDisk }
import ./address { Address, SortKey, Target }
import ./helpers { paste_rows, test_folder }
import ./axis

with Fs, Disk, FileInfo, FileControl = FakeDisk.new()

const height = 3000

// Where a sort puts each row.
type Arrangement = as_pasted | reversed | interleaved | shuffled

fn Arrangement.place_of(self, row: Int) -> Int {
  match self {
    :as_pasted => row
    :reversed => height - 1 - row
    :interleaved => row % (height / 2) * 2 + row / (height / 2)
    :shuffled => row * 1853 % height
  }
}

table Sizing | count: axis.Capacity {
  small      | 16
  usual      | 1024
  largest    | 1 << 20
}

table Shown  | target: Str {
  everything | "A:C"
  one_column | "B"
  some_rows  | "700:2300"
  named      | "half"
}

// Returns a sheet that has been saved, so that all of it has to come from the disk.
fn saved_sheet(tiles: Sizing, pages: Sizing, order: Arrangement, notes: [u16]) -> Sheet {
  var made = sheet.create(test_folder(), tiles.count, pages.count)
  rows = List.filled_by(height, row => ["{order.place_of(row)}", "v{row}"].map(text => copy text))
  paste_rows(edit made, "A1", rows)
  for row in notes { made.set(Address { row, column: 2 }, "ACGT".repeat(5000)) }

  made.name("half", Rectangle.read("A1:B{height / 2}") else panic("not cells"))
  made.sort(:rows, SpanSet.of([made.extent().rows]), [SortKey.read("A") else panic("not a key")])
  _ = made.save()
  sheet.open(test_folder(), :read)
}

// Returns how many bytes `work` reads from the disk.
fn bytes_read(work: fn()) -> Int {
  earlier = Disk.read_at.calls.size
  work()
  Disk.read_at.calls[earlier..].sum(call => if call.result is :ok(size) { size } else { 0 })
}

type Notes = List<u16> where it.size <= 3

test "printing a window reads about as much as checking the sheet, or less" (
  tiles: Sizing,
  pages: Sizing,
  order: Arrangement,
  notes: Notes,
  shown: Shown,
  is_table: Bool,
) {
  set_time_limit(2m)
  saved = saved_sheet(tiles, pages, order, notes)
  window = saved.window(Target.read(shown.target) else panic("not a window"))
  whole = bytes_read(() => _ = check_report(saved))
  printed = bytes_read(() => if is_table {
    print_table(saved, window, _ => {})
  } else {
    print_block(saved, window, :csv, _ => {})
  })

  expect 0 < printed <= 2 * whole
}
