import ./plain_order

fn compare(a: Str, b: Str, is_descending: Bool) -> Int {
  match (rank(a, is_descending), rank(b, is_descending)) {
    (some(x), some(y)) => {
      expect x == y or not (x.starts_with(y) or y.starts_with(x))
      Int(x > y) - Int(x < y)
    }
    (x, y) => Int(x is none) - Int(y is none)
  }
}

// These ascend, and the values that share a line tie.
const numbers: List<Text> = [
  "-1e999",
  "-9007199254740993",
  "-9007199254740992",
  "-10|-1e1|-010.0",
  "-1.25",
  "-1.2",
  "-1e-999",
  "0|-0|+0.00|.0|0.|0e999|-0E-5",
  "1e-999",
  "1.2e-3|.0012|12E-004",
  ".5|+0.50",
  "3.1|3.10|  3.1 ",
  "5.|5|5.e0|.5e+1",
  "1.02e1",
  "12",
  "99999999999999999999999999999999999999998",
  "99999999999999999999999999999999999999999",
  "1e41",
  "1e999",
  "10e999",
]

const texts: List<Text> = [
  "0x1",
  "1 2",
  "1,5",
  "1.2.3",
  "1e",
  "1e0001",
  "1e1000",
  "1e+",
  "\u{0}",
  "\t",
  "\t1",
  "+",
  "+-1",
  "-",
  ".",
  ".e1",
  "<0.1",
  "_",
  "e1",
  "NA|na| Na ",
  "NaN",
  "p",
  "p0|p00",
  "p2|P02",
  "p2a",
  "p10",
  "p99999999999999999999999999999999999999999",
  "p100000000000000000000000000000000000000000",
  "p 1",
  "Z",
  "É",
  "é",
  "٣",
  "\u{ffff}",
  "\u{10ffff}",
]

test "numbers come first, then text, then empty cells, in both directions" {
  is_descending = each(false, true)
  var values = List<(Text, (Int, Int))>()
  for kind, ladder in [numbers, texts, ["| |   "]] {
    for step, ties in ladder {
      place = (kind, if is_descending { -step } else { step })
      for value in ties.split('|') { values.push((value, place)) }
    }
  }

  for (a, a_place) in values {
    for (b, b_place) in values {
      expected = Int(a_place > b_place) - Int(a_place < b_place)
      expect compare(a, b, is_descending) == expected
      expect plain_order.compare(a, b, is_descending) == expected
    }
  }
}

test "a number or a run may have any number of digits" {
  (prefix, zeros) = (each("", "p"), "0".repeat(each(255, 65_535, 70_000)))
  expect compare("{prefix}9{zeros}", "{prefix}10{zeros}", false) == -1
  expect compare("{prefix}1{zeros}1", "{prefix}1{zeros}2", false) == -1
  expect compare("{prefix}{zeros}7", "{prefix}7", false) == 0
  expect compare(".{zeros}09", ".{zeros}1", false) == -1
}

const symbols: List<Text> = ["0", "1", "9", "00", ".", "-", "+", "e", "E", " ", "p", "é"]

type Symbol = Int where 0 <= it < 12
type Spelling = List<Symbol> where it.size <= 5

fn spelled(spelling: Spelling) -> Text { spelling.map(symbol => symbols[symbol]).join("") }

test "ranks agree with the rules" (start: Spelling, a: Spelling, b: Spelling, is_descending: Bool) {
  (first, second) = (spelled(start) + spelled(a), spelled(start) + spelled(b))
  expect compare(first, second, is_descending) == plain_order.compare(first, second, is_descending)
}

test "so do those of all short values" {
  var values: List<Text> = [""]
  for _ in 0..4 {
    values = [""] + values.flat_map(text => symbols.map(last => text + last))
  }

  values.sort_by(value => rank(value, false) else [])
  for at in 1..values.size {
    (a, b) = (values[at - 1], values[at])
    expect compare(a, b, false) == plain_order.compare(a, b, false)
  }
}
