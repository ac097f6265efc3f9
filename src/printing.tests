import system { FakeDisk }
import ./address { Address, Target }
import ./helpers { Arrangement, Sizing, paste_rows, sorted_sheet, test_folder }

with Fs, Disk, FileInfo, FileControl = FakeDisk.new()

const height = 3000

table Shown  | target: Str {
  everything | "A:C"
  one_column | "B"
  some_rows  | "700:2300"
  named      | "half"
}

// Returns how many bytes `work` reads from the disk.
fn bytes_read(work: fn()) -> Int {
  earlier = Disk.read_at.calls.size
  work()
  Disk.read_at.calls[earlier..].sum(call => if call.result is :ok(size) { size } else { 0 })
}

type Notes = List<u16> where it.size <= 3

test "printing a window reads about as much as checking the sheet, or less" (
  tiles: Sizing,
  pages: Sizing,
  order: Arrangement,
  notes: Notes,
  shown: Shown,
  is_table: Bool,
) {
  set_time_limit(2m)
  made = sorted_sheet(tiles, pages.count, order, height, (edit unsorted) => {
    paste_rows(edit unsorted, "B1", List.filled_by(height, row => ["v{row}"]))
    for row in notes {
      unsorted.set(Address { row, column: 2 }, "ACGT".repeat(5000))
    }

    unsorted.name("half", Rectangle.read("A1:B{height / 2}") else panic("not cells"))
  })

  // Once it's saved, all of it has to come from the disk.
  _ = made.save()
  saved = sheet.open(test_folder(), :read)
  window = saved.window(Target.read(shown.target) else panic("not a window"))
  whole = bytes_read(() => _ = check_report(saved))
  printed = bytes_read(() => if is_table {
    print_table(saved, window, _ => {})
  } else {
    print_block(saved, window, :csv, _ => {})
  })

  expect 0 < printed <= 2 * whole
}
