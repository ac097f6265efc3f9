// How people name places on the sheet: the cell B2, the cells B2:D9, the columns C:E, the row 7.
//
// Columns are always in capitals, which leaves every other word free to be a range's name.
import unicode
import ./spans { Index, Span, max_index }

// A line's place, counting from 0.
pub type Position = Int where 0 <= it < max_index

pub table Direction | noun: Str {
  rows              | "row"
  columns           | "column"
}

pub fn Direction.other(self) -> Direction {
  if self is :rows { :columns } else { :rows }
}

pub data Line { direction: Direction, position: Position }

pub data Lines { direction: Direction, positions: Span }

// Where a cell is shown, such as B2.
pub data Address { row: Position, column: Position }

pub data Rectangle { rows: Span, columns: Span }

pub type Name = Text
  where is_name(it),
    "has to be a word of letters, digits, _, - and ., that starts with a letter and doesn't look like a cell or a column"

// What a command prints or clears.
pub type Target = cells(Rectangle) | lines(Lines) | named(Name)

// What `sort` rearranges. `onward` reaches from its line to the sheet's last.
pub type SortTarget = lines(Lines) | onward(Line) | named(Name)

// A line whose values decide a sort.
pub data SortKey { line: Line, is_descending: Bool }

const capitals = ascii_set_where(c => c is 'A'..='Z')

fn is_name(text: Str) -> Bool {
  chars = text.char_list()
  chars.first() is some(first)
    and unicode.is_letter(first)
    and chars.all(c => unicode.is_letter(c) or c is '0'..='9' | '_' | '-' | '.')
    and not chars.all(c => c is 'A'..='Z' | '0'..='9')
}

pub fn label(direction: Direction, position: Position) -> Text {
  if direction is :rows { return "{position + 1}" }

  var letters = "", rest = position + 1
  while rest > 0 {
    letters = "{Char(u8('A' + (rest - 1) % 26))}{letters}"
    rest = (rest - 1) / 26
  }

  letters
}

fn parse_row(text: Str) -> Position? {
  number = try Index.of(try text.parse_digits(10))
  Position.of(number - 1)
}

fn parse_column(text: Str) -> Position? {
  var number = 0
  for letter in text.bytes {
    if not capitals.has(letter) { return none }
    number = try (try number.checked_mul(26)).checked_add(Int(letter - 'A') + 1)
  }

  Position.of(number - 1)
}

// Reads "FIRST:LAST", or one item that is both.
fn ends(text: Str) -> (Str, Str) {
  (first, last) = text.cut(':')
  (first, last else first)
}

// The two ends may come in either order.
fn between(a: Position, b: Position) -> Span { Span { start: min(a, b), end: max(a, b) + 1 } }

fn joined(first: Str, last: Str) -> Text {
  if first == last { first } else { "{first}:{last}" }
}

pub Line is Shown, FromText {
  misfit = "has to be a column such as C, or a row such as 7"

  fn text(self) -> Text { label(@direction, @position) }

  fn read(text: Str) -> Line? {
    if parse_row(text) is some(position) { return Line { direction: :rows, position } }
    Line { direction: :columns, position: try parse_column(text) }
  }
}

pub Lines is Shown, FromText {
  misfit = "has to be columns such as C or C:E, or rows such as 7 or 7:9"

  fn text(self) -> Text {
    joined(label(@direction, @positions.start), label(@direction, @positions.end - 1))
  }

  fn read(text: Str) -> Lines? {
    (first_text, last_text) = ends(text)
    first = try Line.read(first_text)
    last = try Line.read(last_text)
    if first.direction != last.direction { return none }
    Lines { direction: first.direction, positions: between(first.position, last.position) }
  }
}

pub Address is Shown, FromText {
  misfit = "has to be a cell such as B2"

  fn text(self) -> Text { label(:columns, @column) + label(:rows, @row) }

  fn read(text: Str) -> Address? {
    letters = text.skip(0, capitals)
    Address { row: try parse_row(text[letters..]), column: try parse_column(text[..letters]) }
  }
}

pub Rectangle is Shown, FromText {
  misfit = "has to be cells such as B2 or B2:D9"

  fn text(self) -> Text {
    first = Address { row: @rows.start, column: @columns.start }
    last = Address { row: @rows.end - 1, column: @columns.end - 1 }
    joined("{first}", "{last}")
  }

  fn read(text: Str) -> Rectangle? {
    (first_text, last_text) = ends(text)
    first = try Address.read(first_text)
    last = try Address.read(last_text)
    Rectangle { rows: between(first.row, last.row), columns: between(first.column, last.column) }
  }
}

pub Target is Shown, FromText {
  misfit = "has to be cells such as B2:D9, columns such as C:E, rows such as 7:9, or a name"

  fn text(self) -> Text {
    match self {
      :cells(rectangle) => "{rectangle}"
      :lines(lines) => "{lines}"
      :named(name) => name
    }
  }

  fn read(text: Str) -> Target? {
    if Rectangle.read(text) is some(rectangle) { return :cells(rectangle) }
    if Lines.read(text) is some(lines) { return :lines(lines) }
    :named(try Name.of(text))
  }
}

// Returns none for a name, which has both rows and columns.
pub fn SortTarget.direction(self) -> Direction? {
  match self {
    :lines(lines) => lines.direction
    :onward(line) => line.direction
    :named(_) => none
  }
}

pub SortTarget is Shown, FromText {
  misfit = "has to be rows such as 2:50 or 2:, columns such as C:H or C:, or a name"

  fn text(self) -> Text {
    match self {
      :lines(lines) => "{lines}"
      :onward(line) => "{line}:"
      :named(name) => name
    }
  }

  fn read(text: Str) -> SortTarget? {
    if text.strip_suffix(":") is some(first) { return :onward(try Line.read(first)) }
    if Lines.read(text) is some(lines) { return :lines(lines) }
    :named(try Name.of(text))
  }
}

pub SortKey is Shown, FromText {
  misfit = "has to be a column such as C or C:desc, or a row such as 1 or 1:desc"

  fn text(self) -> Text {
    if @is_descending { "{@line}:desc" } else { "{@line}" }
  }

  fn read(text: Str) -> SortKey? {
    line = try Line.read(text.trim_suffix(":desc"))
    SortKey { line, is_descending: text.ends_with(":desc") }
  }
}
