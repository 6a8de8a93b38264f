// Reads numbers as spreadsheets and accounting programs write them, with no rounding.

pub table DecimalMark | byte: u8 {
  point               | '.'
  comma               | ','
}

// A number's parts as they were written. `whole` may have separators between its thousands.
pub type Number { pub readonly is_negative: Bool, whole: Str, fraction: Str, exponent: Str }

const digits = ascii_set("0123456789")
const thousands_separators: List<Text> = [",", ".", " ", "'", "’", "\u{a0}", "\u{202f}"]

// With a plus before it, a run of this many digits is far likelier to be a phone number.
const phone_digits = 7

// Digits such as 007.
pub spec fn has_leading_zero(cell: Str) -> Bool {
  cell.size > 1 and cell[0] == '0' and every byte in cell.bytes { '0' <= byte <= '9' }
}

// After any sign, it begins with a zero and another digit, as -01.5 and (007) do.
pub spec fn is_padded(cell: Str) -> Bool {
  at = if cell.starts_with("−") {
    "−".size
  } else if cell.get(0) is some('+' | '-' | '(') {
    1
  } else {
    0
  }

  begins_with_padding(cell.bytes, at)
}

pub spec fn begins_with_padding(text: [u8], at: Int) -> Bool {
  text.get(at) == '0' and text.get(at + 1) is some('0'..='9')
}

// It's a digit, or a byte of a decimal mark or a separator.
pub spec fn is_of_digits(byte: u8) -> Bool {
  byte is '0'..='9' | ',' | '.' | ' ' | '\'' | 0xe2 | 0x80 | 0x99 | 0xc2 | 0xa0 | 0xaf
}

// The same, or it's a byte of a sign or an exponent.
pub spec fn is_of_number(byte: u8) -> Bool {
  is_of_digits(byte) or byte is '+' | '-' | '(' | ')' | 0x88 | 0x92 | 'e' | 'E'
}

// Returns none for a code such as 007, since it wouldn't come back from a number as it was.
pub fn read(cell: Str, mark: DecimalMark) -> Number? {
  claim if is_padded(cell) { result is none }
  claim if result is not none {
    every byte in cell.bytes { is_of_number(byte) }
  }

  number = try take_apart(cell, mark)
  if number.has_padding() or is_phone(cell) or is_ip_address(cell) { none } else { number }
}

// Reads the digits of an amount, which come without their sign. They may be padded.
pub fn quantity(unsigned: Str, mark: DecimalMark, is_negative: Bool) -> Number? {
  claim if result is some(number) {
    number.is_negative == is_negative
      and (every byte in unsigned.bytes { is_of_digits(byte) })
      and if begins_with_padding(unsigned.bytes, 0) { number.has_padding() }
  }

  number = try take_unsigned(unsigned, mark, is_negative)
  if number.exponent.is_empty() { number } else { none }
}

pub fn Number.has_padding(self) -> Bool { @whole.size > 1 and @whole[0] == '0' }

// +34 612 345 678 has the form of a number with spaces between its thousands.
fn is_phone(cell: Str) -> Bool {
  rest = cell.bytes.strip_prefix("+") else return false
  rest.all(byte => byte.is_digit() or byte == ' ')
    and rest.count(byte => byte.is_digit()) >= phone_digits
}

// 192.168.100.101 has the form of a number with points between its thousands.
fn is_ip_address(cell: Str) -> Bool {
  cell.count(".") == 3
    and cell.split('.')
      .all(part => part.bytes.parse_digits_max(10, 255) is some(n) and "{n}" == part)
}

// Whether this is a number or a code, with either decimal mark.
pub fn is_numeric(cell: Str) -> Bool {
  take_apart(cell, :point) is not none or take_apart(cell, :comma) is not none
}

fn take_apart(cell: Str, mark: DecimalMark) -> Number? {
  claim if is_padded(cell) and result is some(number) {
    number.whole.size > 1 and number.whole[0] == '0'
  }

  claim if result is not none {
    every byte in cell.bytes { is_of_number(byte) }
  }

  (is_negative, unsigned) = split_sign(cell)
  take_unsigned(unsigned, mark, is_negative)
}

fn take_unsigned(unsigned: Str, mark: DecimalMark, is_negative: Bool) -> Number? {
  claim if unsigned.get(0) == '(' { result is none }
  claim if result is some(number) {
    number.is_negative == is_negative
      and (if begins_with_padding(unsigned.bytes, 0) { number.has_padding() })
      and every byte in unsigned.bytes {
        is_of_digits(byte) or (is_of_number(byte) and not number.exponent.is_empty())
      }
  }

  whole_end = try end_of_whole(unsigned, mark)

  var end = whole_end, fraction = unsigned[..0]
  if unsigned.get(end) == mark.byte {
    end = unsigned.bytes.skip(whole_end + 1, digits)
    fraction = unsigned[whole_end + 1..end]
    if fraction.is_empty() { return none }
  }

  if end == 0 { return none }
  exponent = try exponent_of(unsigned[end..], not fraction.is_empty())

  // Nobody groups thousands before an exponent, so the point of 1.234e+05 is a decimal mark.
  if not exponent.is_empty() and unsigned.bytes.skip(0, digits) < whole_end { return none }
  Number { is_negative, whole: unsigned[..whole_end], fraction, exponent }
}

// Accountants write a negative amount as (5) or 5-.
fn split_sign(cell: Str) -> (Bool, Str) {
  claim if is_padded(cell) {
    begins_with_padding(result.1.bytes, 0) or result.1.get(0) == '('
  }

  claim if result.1.bytes.all(byte => is_of_number(byte)) {
    every byte in cell.bytes { is_of_number(byte) }
  }

  if cell.strip_prefix("+") is some(rest) { return (false, rest) }
  magnitude = cell.strip_prefix("-")
    else cell.strip_prefix("−")
    else cell.strip_suffix("-")
    else cell.strip_prefix("(")?.strip_suffix(")")
  (magnitude is not none, magnitude else cell)
}

// Returns where the whole part ends, or none if its digits are grouped in a way that nobody writes.
fn end_of_whole(text: Str, mark: DecimalMark) -> Int? {
  claim if begins_with_padding(text.bytes, 0) and result is some(end) { end > 1 }
  claim if text.get(0) == '(' { result == 0 }
  claim if result is some(end) {
    0 <= end <= text.size and every at in 0..end { is_of_digits(text[at]) }
  }

  first_end = text.bytes.skip(0, digits)
  if first_end == 0 or first_end == text.size or text[first_end] == mark.byte { return first_end }
  separator = thousands_separators.first_where(each => text[first_end..].starts_with(each))
    else return first_end

  var end = first_end, group_size = 0
  while text[end..].starts_with(separator) {
    invariant every at in 0..end { is_of_digits(text[at]) }

    start = end + separator.size
    end = text.bytes.skip(start, digits)
    group_size = end - start
    is_indian_group = group_size == 2 and separator == ","  // As in 12,34,567.
    if group_size != 3 and not is_indian_group { return none }
  }

  if first_end <= 3 and group_size == 3 { end } else { none }
}

// Returns "" if there's no exponent. One needs a sign or a fraction, since 12E3 is a part number.
fn exponent_of(rest: Str, has_fraction: Bool) -> Str? {
  claim if result is some(exponent) {
    exponent.is_empty() == rest.is_empty() and every byte in rest.bytes { is_of_number(byte) }
  }

  if rest.is_empty() { return rest }
  exponent = try (rest.strip_prefix("e") else rest.strip_prefix("E"))
  has_sign = exponent.get(0) is some('+' | '-')
  size = exponent[if has_sign { 1 } else { 0 }..]

  // No float has an exponent of four digits.
  is_valid = 1 <= size.size <= 3 and size.bytes.all(byte => byte.is_digit())
  if is_valid and (has_sign or has_fraction) { exponent } else { none }
}

// The same number as SQL and Go read it, as in -1234.50 or 1.5e-07. Every digit is kept.
pub fn Number.plain(self) -> Text {
  claim if @is_negative { result.starts_with("-") }

  var text = if @is_negative { "-" } else { "" }
  if @whole.is_empty() { text.add("0") }
  for byte in @whole.bytes {
    if byte.is_digit() { text.push(byte) }
  }

  if not @fraction.is_empty() { text.add(".{@fraction}") }
  if not @exponent.is_empty() { text.add("e{@exponent}") }
  text
}

// Returns none if it has a fraction or an exponent, or doesn't fit in 64 bits.
pub fn Number.integer(self) -> Int? {
  claim if @is_negative and result is some(n) { n <= 0 }

  if @fraction.is_empty() and @exponent.is_empty() { @plain().to_int() } else { none }
}
