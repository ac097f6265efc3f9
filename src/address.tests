expect [0, 25, 26, 701, 702, 16383].map(column => label(:columns, column)).join(" ")
  == "A Z AA ZZ AAA XFD"

expect Address.read("C12") == Address { row: 11, column: 2 }
expect Lines.read("E:C") == Lines { direction: :columns, positions: Span { start: 2, end: 5 } }
expect Lines.read("7") == Lines { direction: :rows, positions: Span { start: 6, end: 7 } }
expect Rectangle.read("D2:B9") == Rectangle.read("B2:D9")

test "what is printed reads back" (a: Address, b: Address, direction: Direction) {
  rectangle = Rectangle { rows: between(a.row, b.row), columns: between(a.column, b.column) }
  lines = Lines { direction, positions: rectangle.rows }
  expect Address.read("{a}") == a
  expect Rectangle.read("{rectangle}") == rectangle
  expect Lines.read("{lines}") == lines
}

test "anything else is refused" {
  text = each(
    "",
    ":",
    "0",
    "A0",
    "b2",
    "c",
    "2B",
    "A:3",
    "A1:",
    "A1:B",
    "A:B:C",
    "-1",
    "+1",
    "Aé1",
    "A 1",
    "A1152921504606846977",
    "99999999999999999999999",
    "ZZZZZZZZZZZZZ",
    "ZZZZZZZZZZZZZZZZZZZZ1",
  )
  expect Rectangle.read(text) is none and Lines.read(text) is none
}

test "a name can't be mistaken for an address" {
  expect Target.read(each("pH", "week1", "OD_600", "Größe")) is some(:named(_))
  expect Name.of(each("", "CO2", "MASS", "7", "2nd", "a b", "a:b", "-a")) is none
}
