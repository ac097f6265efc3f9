// Compares the whole program with a model: a plain grid that really moves its cells. The model
// shares no code with the program.
import server/scenarios { CommandResult, run_command }
import ../main { failure, ok, output, values, with_sheet }
import ../plain_order

data Model { grid: List<List<Text>> = [], width: Size = 0, ranges: Map<Word, Range> = Map() }

// A named range has a flag for each line of the sheet, which says whether the line is in it.
data Range { rows: List<Bool>, columns: List<Bool> }

// These are in the order in which `names` lists them.
type Word = ash | elm | oak

type Place = Int where 0 <= it <= 7
type Count = Int where 1 <= it <= 4
type Way = down | across

data Patch { top: Place, left: Place, height: Count, width: Count }

type Step =
  | paste(Patch, holes: u16)
  | clear(Patch)
  | name(Word, Patch)
  | unname(Word)
  | clear_named(Word)
  | insert(Way, Place, Count)
  | move(Way, Place, Count, to: Place)
  | delete(Way, Place, Count)
  | measure([[Sample; 4]; 4])
  | sort(Way, Chosen, Keys)
  | trim

table Sample | text: Str {
  empty      | ""
  spaces     | "  "
  three      | "3.1"
  also_three | " 3.10"
  ten        | "1e1"
  plant      | "p2"
  same_plant | "P02"
  missing    | "NA"
}

type Chosen = lines(Place, Count) | onward(Place) | named(Word)
type KeyPlace = Int where 0 <= it <= 4
type Keys = List<(KeyPlace, Bool)> where 1 <= it.size <= 3

fn line_name(way: Way, place: Int) -> Text {
  if way is :down { return "{place + 1}" }

  letter = "{Char(u8('A' + place % 26))}"
  if place < 26 { letter } else { line_name(way, place / 26 - 1) + letter }
}

fn lines_name(way: Way, first: Place, count: Count) -> Text {
  "{line_name(way, first)}:{line_name(way, first + count - 1)}"
}

fn cell_name(row: Int, column: Int) -> Text { line_name(:across, column) + line_name(:down, row) }

fn Patch.text(self) -> Text {
  "{cell_name(@top, @left)}:{cell_name(@top + @height - 1, @left + @width - 1)}"
}

fn Patch.has(self, row: Int, column: Int) -> Bool {
  @top <= row < @top + @height and @left <= column < @left + @width
}

fn Range.flags(self, way: Way) -> edit List<Bool> {
  if way is :down { @rows } else { @columns }
}

fn Range.has_cells(self) -> Bool { @rows.has(true) and @columns.has(true) }

// Returns each stretch of lines that are flagged, as its first and last.
fn stretches(flags: [Bool]) -> List<(Int, Int)> {
  var found = List<(Int, Int)>(), first = 0
  for at, flag in flags {
    if not flag { first = at + 1 }
    if flag and flags.get(at + 1) != true { found.push((first, at)) }
  }

  found
}

fn from_to(first: Str, last: Str) -> Text {
  if first == last { first } else { "{first}:{last}" }
}

fn Range.pieces(self, way: Way) -> Text {
  stretches(@flags(way))
    .map(((first, last)) => from_to(line_name(way, first), line_name(way, last)))
    .join(",")
}

fn Range.whereabouts(self) -> Text {
  if not @has_cells() { return "(deleted)" }
  if stretches(@rows) is [(top, bottom)] and stretches(@columns) is [(left, right)] {
    return from_to(cell_name(top, left), cell_name(bottom, right))
  }

  "columns {@pieces(:across)} of rows {@pieces(:down)}"
}

fn Model.size(self, way: Way) -> Size {
  if way is :down { @grid.size } else { @width }
}

// Replaces the lines by those that `sources` lists, where none stands for a new, empty line. New
// lines all go in one gap, and join the ranges that have the lines on both sides of it.
fn Model.rearrange(edit self, way: Way, sources: [Int?]) {
  if way is :down {
    @grid = rearranged(@grid, sources, List.filled(@width, ""))
  } else {
    for edit row in @grid { row = rearranged(row, sources, "") }
    @width = sources.size
  }

  gap = sources.find_where(source => source is none) else 0
  for _, edit range in @ranges {
    edit flags = range.flags(way)
    flags = rearranged(flags, sources, flags.get(gap - 1) == true and flags.get(gap) == true)
  }
}

fn rearranged<T: Copy>(items: [T], sources: [Int?], fresh: T) -> List<T> {
  sources.map(source => if source is some(at) { copy items[at] } else { copy fresh })
}

fn kept(from: Int, to: Int) -> List<Int?> { List.filled_by(to - from, at => some(from + at)) }

fn Model.grow(edit self, patch: Patch) {
  while @grid.size < patch.top + patch.height { @rearrange(:down, kept(0, @grid.size) + [none]) }
  while @width < patch.left + patch.width { @rearrange(:across, kept(0, @width) + [none]) }
}

fn Model.range_of(self, patch: Patch) -> Range {
  Range {
    rows: List.filled_by(@grid.size, row => patch.has(row, patch.left)),
    columns: List.filled_by(@width, column => patch.has(patch.top, column)),
  }
}

fn Model.fill(edit self, range: Range, text_for: fn(Int, Int) -> Text) {
  for row, edit cells in @grid {
    for column, edit text in cells {
      if range.rows[row] and range.columns[column] { text = text_for(row, column) }
    }
  }
}

fn Model.text(self, has_row: fn(Int) -> Bool, has_column: fn(Int) -> Bool) -> Text {
  var text = ""
  for row, cells in @grid {
    if not has_row(row) { continue }
    var shown = List<Text>()
    for column, value in cells {
      if has_column(column) { shown.push(value) }
    }

    text.add(if shown is [""] { "\"\"\n" } else { shown.join(",") + "\n" })
  }

  text
}

// Takes the step in both the model and the program.
fn Model.take_step(edit self, step: Step, number: Int) {
  match step {
    :paste(patch, holes) => {
      @grow(patch)
      @fill(@range_of(patch), (row, column) => {
        if (holes >> (row % 4 * 4 + column % 4)) % 2 == 1 { "" } else { "{number}.{row}{column}" }
      })

      block = @text(row => patch.has(row, patch.left), column => patch.has(patch.top, column))

      // A blank line clears a cell, just as `""` does.
      written = if number % 2 == 0 { block.replace(`""`, "") } else { block }
      ok("paste {cell_name(patch.top, patch.left)}", written)
    }
    :clear(patch) => {
      @fill(@range_of(patch), (_, _) => "")
      ok("clear {patch.text()}")
    }
    :name(word, patch) => {
      @grow(patch)
      @ranges[word] = @range_of(patch)
      ok("name {word} {patch.text()}")
    }
    :unname(word) => _ = is_accepted("unname {word}", @ranges.swap_remove(word) is not none)
    :clear_named(word) => {
      range = @ranges.get(word) else Range { rows: [], columns: [] }
      if is_accepted("clear {word}", range.has_cells()) { @fill(range, (_, _) => "") }
    }
    :insert(way, at, count) => {
      size = @size(way)
      if not is_accepted("insert {lines_name(way, at, count)}", at <= size) { return }
      fresh: List<Int?> = List.filled(count, none)
      @rearrange(way, kept(0, at) + fresh + kept(at, size))
    }
    :move(way, at, count, to) => {
      size = @size(way)
      command = "move {lines_name(way, at, count)} {line_name(way, to)}"
      if not is_accepted(command, max(at, to) + count <= size) { return }
      rest = kept(0, at) + kept(at + count, size)
      @rearrange(way, rest[..to] + kept(at, at + count) + rest[to..])
    }
    :delete(way, at, count) => {
      size = @size(way)
      if not is_accepted("delete {lines_name(way, at, count)}", at + count <= size) { return }
      @rearrange(way, kept(0, at) + kept(at + count, size))
    }
    :measure(samples) => {
      patch = Patch { top: 1, left: 1, height: 4, width: 4 }
      @grow(patch)
      @fill(@range_of(patch), (row, column) => samples[row - 1][column - 1].text)
      ok("paste B2", @text(row => patch.has(row, 1), column => patch.has(1, column)))
    }
    :sort(way, chosen, keys) => @sort(way, chosen, keys)
    :trim => {
      for way in Way.all {
        while @size(way) > 0 and @is_spare(way, @size(way) - 1) {
          @rearrange(way, kept(0, @size(way) - 1))
        }
      }

      ok("trim")
    }
  }
}

// Whether the line has no value, and no cell of a named range.
fn Model.is_spare(self, way: Way, line: Int) -> Bool {
  cells = if way is :down { copy @grid[line] } else { @grid.map(row => copy row[line]) }
  cells.all(text => text == "")
    and not @ranges.any((_, range) => range.has_cells() and range.flags(way)[line])
}

fn Model.sort(edit self, way: Way, chosen: Chosen, keys: Keys) {
  all = List.filled_by(@size(way), line => line)
  (what, lines, is_there) = match chosen {
    :lines(at, count) => (
      lines_name(way, at, count),
      all.filter(line => at <= line < at + count),
      at + count <= all.size,
    )
    :onward(at) => ("{line_name(way, at)}:", all.filter(line => at <= line), at < all.size)
    :named(word) => {
      range = @ranges.get(word) else Range { rows: [], columns: [] }
      ("{word}", all.filter(line => range.flags(way).get(line) == true), range.has_cells())
    }
  }

  key_way: Way = if way is :down { :across } else { :down }
  var command = "sort {what}"
  for (key, is_descending) in keys {
    command.add(" {line_name(key_way, key)}{if is_descending { ":desc" } else { "" }}")
  }

  if not is_accepted(command, is_there and keys.all(key => key.0 < @size(key_way))) { return }

  // Neighbors only swap if they're out of order, so ties stay as they were.
  for _ in lines {
    for at in 1..lines.size {
      if @belongs_after(way, lines[at - 1], lines[at], keys) {
        var sources = kept(0, all.size)
        sources.swap(lines[at - 1], lines[at])
        @rearrange(way, sources)
      }
    }
  }
}

fn Model.belongs_after(self, way: Way, a: Int, b: Int, keys: Keys) -> Bool {
  for (key, is_descending) in keys {
    order = match way {
      :down => plain_order.compare(@grid[a][key], @grid[b][key], is_descending)
      :across => plain_order.compare(@grid[key][a], @grid[key][b], is_descending)
    }

    if order != 0 { return order > 0 }
  }

  false
}

// Runs a command that has to be refused unless it `fits`, and returns that.
fn is_accepted(command: Str, fits: Bool) -> Bool {
  expect run_command("s {command}").exit_code == if fits { 0 } else { 1 }
  fits
}

// Expects the program to show the model's cells, and each of its ranges.
fn Model.compare(self) {
  expect values() == @text(_ => true, _ => true)

  var listing = ""
  for word in Word.all {
    range = @ranges.get(word) else continue
    listing.add("{word}  {range.whereabouts()}\n")
    shown = run_command("s show {word} --format csv")
    if range.has_cells() {
      stdout = @text(row => range.rows[row], column => range.columns[column])
      expect shown == CommandResult { stdout }
    } else {
      expect shown == failure(1, "all the cells of {word} have been deleted")
    }
  }

  expect output("names") == listing
}

// Each step runs the program up to six times, so a longer list would take too long.
type Steps = List<Step> where it.size <= 30

fn compare_with_model(steps: Steps) {
  start = [
    Step.paste(Patch { top: 0, left: 0, height: 4, width: 4 }, 0),
    Step.name(:elm, Patch { top: 1, left: 1, height: 4, width: 4 }),
    Step.name(:ash, Patch { top: 0, left: 2, height: 3, width: 4 }),
  ]
  with_sheet(() => {
    var model = Model {}
    for number, step in start + steps {
      model.take_step(step, number)
      model.compare()
    }

    expect output("check").starts_with("ok")
  })
}

test "the program agrees with a plain grid" (steps: Steps) with scenarios {
  set_time_limit(5m)
  compare_with_model(steps)
}

test "it agrees on sorts of mixed values, with ranges that are in pieces" (
  samples: [[Sample; 4]; 4],
  way: Way,
  keys: [Keys; 3],
) with scenarios {
  set_time_limit(5m)
  compare_with_model([
    :measure(samples),
    :move(way, 0, 1, 2),
    :sort(way, :named(:elm), keys[0]),
    :sort(way, :onward(0), keys[1]),
    :sort(way, :named(:ash), keys[2]),
  ])
}

test "it agrees on trims after a sort and a move, with names and without" (
  samples: [[Sample; 4]; 4],
  cleared: Patch,
  way: Way,
  keys: Keys,
  moved: Place,
  to: Place,
) with scenarios {
  set_time_limit(5m)
  compare_with_model([
    :measure(samples),
    :paste(Patch { top: 7, left: 7, height: 1, width: 1 }, u16.max_value()),
    :clear(cleared),
    :sort(way, :onward(0), keys),
    :move(way, moved, 1, to),
    :trim,
    :unname(:elm),
    :trim,
    :unname(:ash),
    :trim,
    :trim,
  ])
}

test "it agrees when ranges are pushed past column Z" with scenarios {
  compare_with_model([1, 2, 2, 4, 2, 4, 2, 4].map(count => Step.insert(:across, 0, count)))
}
