import system { FakeDisk }
import ./helpers { at, paste_rows, sort_all, test_folder }

with Fs, Disk, FileInfo, FileControl = FakeDisk.new()

fn contents(sheet: Sheet, cells: Str) -> Text {
  window = Window.of(Rectangle.read(cells) else panic("not cells"))
  sheet.read(window)
    .map(entry => {
      "{Address { row: entry.row, column: entry.column }}={entry.value}"
    })
    .join(" ")
}

test "a block replaces its whole rectangle, and is there when the sheet is opened again" {
  var sheet = create(test_folder(), 2, 2)
  paste_rows(edit sheet, "B2", [["a", "b", "c"], ["d", "e", "f"]])
  paste_rows(edit sheet, "C2", [["x"], ["", "y"]])
  _ = sheet.save()

  saved = open(test_folder(), :read)
  expect "{saved.extent()}" == "A1:D3"
  expect contents(saved, "A1:Z99") == "B2=a C2=x B3=d D3=y"
  expect contents(saved, "C1:D2") == "C2=x"
}

test "a block can be pasted over a window that's in pieces" {
  var sheet = create(test_folder(), 2, 2)
  paste_rows(edit sheet, "A1", [["a", "b", "c"], ["d", "e", "f"], ["g", "h", "i"]])
  lines = SpanSet.of([Span { start: 0, end: 1 }, Span { start: 2, end: 4 }])
  sheet.paste_over(Window { rows: lines, columns: lines }, [["1", "", "2"], ["3"], ["", "4"]])
  expect contents(sheet, "A1:Z99") == "A1=1 B1=b D1=2 A2=d B2=e C2=f A3=3 B3=h C4=4"
}

test "a sheet has to be created, and only once" {
  expect open(test_folder(), :write) fails Refusal.no_sheet
  _ = create(test_folder(), 2, 2)
  expect open(test_folder(), :read) fails Refusal.no_sheet
  _ = create(test_folder(), 2, 2).save()
  expect create(test_folder(), 2, 2) fails Refusal.already_exists
}

test "a block can reach the last row, but not pass it" {
  var sheet = create(test_folder(), 2, 2)
  last = "A1152921504606846976"
  sheet.set(at(last), "x")
  expect contents(sheet, "A1:{last}") == "{last}=x"
  expect paste_rows(edit sheet, last, [["x"], ["y"]]) fails Refusal.too_far
}

type Place = Int where 0 <= it <= 5

type Rearrangement =
  | insert(Direction, Place)
  | move(Direction, Place, to: Place)
  | sort(Direction, key: Place, is_descending: Bool)

fn line(direction: Direction, start: Place) -> Lines {
  Lines { direction, positions: Span { start, end: start + 1 } }
}

test "a sort passes over empty lines, and moves cells however far out they are" {
  var sheet = create(test_folder(), 2, 2)
  paste_rows(edit sheet, "A2", [["b"], [" ", "spaces"], ["a"]])
  sheet.set(at("ZZZZZZZZZZZZ4"), "wide")
  sheet.set(at("B1000000000"), "note")
  sheet.set(at("A1152921504606846976"), "7")
  sort_all(edit sheet, "A")
  expect contents(sheet, "{sheet.extent()}")
    == "A1=7 A2=a ZZZZZZZZZZZZ2=wide A3=b A5=  B5=spaces B1000000001=note"

  sort_all(edit sheet, "2:desc")
  expect contents(sheet, "{sheet.extent()}")
    == "B1=7 A2=wide B2=a B3=b B5=  C5=spaces C1000000001=note"
}

test "inserts, moves and sorts write no byte of any tile" (steps: List<Rearrangement>) {
  var filled = create(test_folder(), 4, 2)
  paste_rows(
    edit filled,
    "A1",
    List.filled_by(7, row => List.filled_by(7, column => "1.{(row + 2) * (column + 3) % 7}")),
  )
  filled.set(at("Z40"), "note")
  filled.delete(line(:columns, 2))  // This leaves free pages among the tiles.
  tiles = filled.survey()
  _ = filled.save()

  earlier_writes = Disk.write_at.calls.size
  for step in steps {
    var sheet = open(test_folder(), :write)
    match step {
      :insert(direction, place) => sheet.insert(line(direction, place))
      :move(direction, place, to) => sheet.move(line(direction, place), to)
      :sort(direction, place, is_descending) => {
        key = address.label(direction.other(), place)
        sort_all(edit sheet, if is_descending { "{key}:desc" } else { key })
      }
    }

    _ = sheet.save()
  }

  expect open(test_folder(), :read).survey() == tiles
  var journals = 0
  for call in Disk.write_at.calls[earlier_writes..] {
    // The page file starts with its header, so this write was to the other file.
    if call.args.at == 0 and not call.args.data.starts_with("paged measurement sheet") {
      journals += 1
      continue
    }

    written = Span { start: call.args.at, end: call.args.at + call.args.data.size }
    for tile in tiles {
      start = tile.record.page * journal.page_bytes
      expect written.overlap(Span { start, end: start + tile.record.size }) is none
    }
  }

  expect journals == steps.size
}
