// The order of values, worked out slowly from the rules in NOTES.md. It shares no code with the
// program.
import big { Integer }

// Returns -1 if `a` comes before `b`, 1 if it comes after, and 0 if they tie.
pub fn compare(a: Str, b: Str, is_descending: Bool) -> Int {
  way = if is_descending { -1 } else { 1 }
  match (meaning(a), meaning(b)) {
    (:number(x), :number(y)) => way * compare_numbers(x, y)
    (:text(x), :text(y)) => way * compare_texts(x, y)
    (:empty, :empty) => 0
    (:number(_), _) | (_, :empty) => -1
    else => 1
  }
}

type Meaning = number(Scaled) | text(List<TextPiece>) | empty

// It stands for `whole` times ten to the `power`.
data Scaled { whole: Integer, power: Int }

type TextPiece = run(Text) | character(Char)

fn meaning(value: Str) -> Meaning {
  if value.strip_prefix(" ") is some(rest) { return meaning(rest) }
  if value.strip_suffix(" ") is some(rest) { return meaning(rest) }
  if value == "" { return :empty }
  if number_in(value) is some(number) { return :number(number) }

  var pieces = List<TextPiece>(), run = ""
  for c in value.chars {
    if c is '0'..='9' {
      run.push_char(c)
    } else {
      if run != "" { pieces.push(:run(replace(edit run, ""))) }
      pieces.push(:character(c.lower_ascii()))
    }
  }

  if run != "" { pieces.push(:run(run)) }
  :text(pieces)
}

fn number_in(text: Str) -> Scaled? {
  // In the text's shape, each sign is a +, and each run of digits a 9.
  lower = text.lower_ascii()
  var shape = ""
  for c in lower.chars {
    match c {
      '0'..='9' => if not shape.ends_with("9") { shape.push('9') }
      '-' => shape.push('+')
      else => shape.push_char(c)
    }
  }

  (front, back) = shape.trim_prefix("+").cut('e')
  if front is not "9" | "9." | ".9" | "9.9" or (back else "9") is not "9" | "+9" { return none }

  (mantissa, exponent) = lower.cut('e')
  if (exponent else "").bytes.count(byte => byte.is_digit()) > 3 { return none }
  places = (mantissa.cut('.').1 else "").size
  Scaled { whole: integer(mantissa), power: (try (exponent else "0").to_int()) - places }
}

// Reads the digits and the sign, and passes over any point.
fn integer(text: Str) -> Integer {
  var total = Integer.from_int(0)
  for byte in text.bytes {
    if byte.is_digit() { total = total.mul_int(10).add_int(Int(byte - '0')) }
  }

  if text.starts_with("-") { total.neg() } else { total }
}

fn compare_numbers(a: Scaled, b: Scaled) -> Int {
  if a.power < b.power { return -compare_numbers(b, a) }
  a.whole.mul(Integer.from_int(10).pow(a.power - b.power)).compare(b.whole)
}

fn compare_texts(a: [TextPiece], b: [TextPiece]) -> Int {
  if a.is_empty() or b.is_empty() { return (a.size - b.size).sign() }

  first = match (a[0], b[0]) {
    (:run(x), :run(y)) => integer(x).compare(integer(y))
    (:run(_), :character(_)) => -1
    (:character(_), :run(_)) => 1
    (:character(x), :character(y)) => (Int(x) - Int(y)).sign()
  }

  if first == 0 { compare_texts(a[1..], b[1..]) } else { first }
}
