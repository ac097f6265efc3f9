// The order in which `sort` puts values.
//
// A value is read just once, to make its rank: bytes that compare as the values should. Values that
// tie have the same rank. No rank is the start of another, so flipping their bits reverses their
// order, and the ranks for several keys can be joined.

pub type Rank = List<u8>

const digits = ascii_set("0123456789")
const exponent_marks = ascii_set("eE")

// A rank's first byte, which `:desc` leaves alone.
const number_tag: u8 = 0
const text_tag: u8 = 1

// These come before any character of a text, and `end_mark` before any digit of a number.
const end_mark: u8 = 0
const run_mark: u8 = 1

// It's 0.DIGITS times ten to the `exponent`. The digits have no 0 at either end, so zero has none.
data Number { is_negative: Bool, digits: Text, exponent: Int }

// Returns none if the value counts as empty.
pub fn rank(value: Str, is_descending: Bool) -> Rank? {
  trimmed = value.trim_chars(" ")
  if trimmed == "" { return none }

  var ranked = if parse_number(trimmed) is some(number) {
    number.rank()
  } else {
    text_rank(trimmed)
  }

  if is_descending { flip(edit ranked[1..]) }
  ranked
}

fn flip(edit bytes: [u8]) {
  for edit byte in bytes { byte = ~byte }
}

fn parse_number(text: Str) -> Number? {
  mark = text.find_in(exponent_marks) else text.size
  (whole, fraction) = unsigned(text[..mark]).cut('.')
  written = whole + (fraction else "")
  if not is_digits(written) { return none }

  shift = if mark < text.size { try parse_exponent(text[mark + 1..]) } else { 0 }
  Number {
    is_negative: text.starts_with("-"),
    digits: written.trim_chars("0"),
    exponent: whole.size - written.skip(0, "0") + shift,
  }
}

fn parse_exponent(text: Str) -> Int? {
  if is_digits(unsigned(text)) and unsigned(text).size <= 3 { text.to_int() } else { none }
}

fn unsigned(text: Str) -> Str { text.strip_prefix("-") else text.trim_prefix("+") }

fn is_digits(text: Str) -> Bool { text != "" and text.skip(0, digits) == text.size }

fn Number.rank(self) -> Rank {
  sign = if @digits == "" { 0 } else if @is_negative { -1 } else { 1 }
  var ranked: Rank = [number_tag, u8(sign + 1)]
  if sign == 0 { return ranked }

  // With its sign bit flipped, a negative exponent comes before the others.
  ranked.put_be64(u64.wrap(@exponent) ^ (1 << 63))
  ranked.extend(@digits)
  ranked.push(end_mark)
  if @is_negative { flip(edit ranked[2..]) }
  ranked
}

fn text_rank(text: [u8]) -> Rank {
  var ranked: Rank = [text_tag], at = 0
  while at < text.size {
    if digits.has(text[at]) {
      // Without its leading zeros, a longer run is a larger number.
      start = text.skip(at, "0")
      at = text.skip(start, digits)
      ranked.push(run_mark)
      ranked.put_be64(u64(at - start))
      ranked.extend(text[start..at])
    } else {
      // UTF-8 bytes compare as their characters' numbers do, and none is above 0xf4.
      ranked.push(text[at].lower_ascii() + run_mark + 1)
      at += 1
    }
  }

  ranked.push(end_mark)
  ranked
}
