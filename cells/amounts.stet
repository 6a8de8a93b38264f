// Reads amounts of money and percentages, such as -$4.50, 12,50 € and 45.2%.

import unicode
import ./numbers { DecimalMark, Number, begins_with_padding, is_of_digits, is_padded }

// In UTF-8, each symbol ends in a byte that's in no other, and in no number.
pub table Symbol | text: Str | last_byte: u8 {
  dollar         | "$"       | '$'
  euro           | "€"       | 0xac
  pound          | "£"       | 0xa3
  yen            | "¥"       | 0xa5
  percent        | "%"       | '%'
}

// `digits` has any separators and decimal mark, which are yet to be checked.
data Parts { symbol: Symbol, is_negative: Bool, digits: Str }

// A tab is no space here, since that would make one amount of the two cells in `5<tab>€`.
const spaces: List<Text> = [" ", "\u{a0}", "\u{2007}", "\u{2009}", "\u{202f}"]
const number_starts = ascii_set("0123456789.,")

// The cell has the column's symbol and no other, or none if the column has none.
pub spec fn has_only(cell: Str, symbol: Symbol?) -> Bool {
  every each: Symbol { cell.bytes.has(each.last_byte) == (symbol == each) }
}

// It has a minus or a bracket, anywhere. 0x92 is the last byte of −.
pub spec fn shows_negative(cell: Str) -> Bool {
  any byte in cell.bytes { byte is '-' | 0x92 | '(' | ')' }
}

// Its digits begin with a zero and another digit, as in -$01.50.
pub spec fn has_padded_digits(cell: Str) -> Bool {
  any at in 0..cell.size - 1 {
    cell[at] == '0' and '0' <= cell[at + 1] <= '9' and every before in 0..at {
      not ('0' <= cell[before] <= '9' or cell[before] is '.' | ',')
    }
  }
}

// Reads a cell of a column that has this symbol, or a bare number if the column has none. Returns
// none for an amount such as $007, which would lose its zeros.
pub fn read(cell: Str, mark: DecimalMark, symbol: Symbol?) -> Number? {
  claim if is_padded(cell) { result is none }
  claim if symbol is not none and has_padded_digits(cell) { result is none }
  claim if result is not none { has_only(cell, symbol) }
  claim if symbol is not none and result is some(number) {
    number.is_negative == shows_negative(cell)
  }

  if symbol is none { return numbers.read(cell, mark) }
  parts = try take_apart(cell)
  number = try parts.number(mark)
  if parts.symbol == symbol and not number.has_padding() { number } else { none }
}

// Returns none unless the cell is an amount, with either decimal mark.
pub fn symbol_of(cell: Str) -> Symbol? {
  parts = try take_apart(unicode.trim(cell))
  is_amount = parts.number(:point) is not none or parts.number(:comma) is not none
  if is_amount { parts.symbol } else { none }
}

fn Parts.number(self, mark: DecimalMark) -> Number? {
  numbers.quantity(@digits, mark, @is_negative)
}

fn take_apart(cell: Str) -> Parts? {
  claim if result is some(parts) and parts.digits.bytes.all(byte => is_of_digits(byte)) {
    has_only(cell, parts.symbol) and parts.is_negative == shows_negative(cell)
  }

  claim if result is some(parts) and (is_padded(cell) or has_padded_digits(cell)) {
    begins_with_padding(parts.digits.bytes, 0)
  }

  symbol = try first_symbol(cell)
  start = try cell.find_in(number_starts)
  end = 1 + try cell.bytes.find_last_where(byte => byte.is_digit())
  if end <= start { return none }

  (before, digits, after) = (cell[..start], cell[start..end], cell[end..])
  Parts { symbol, is_negative: try sign_around(symbol, before, after), digits }
}

// Whether what's around the digits makes them negative, or none unless it's the symbol and any
// sign.
fn sign_around(symbol: Symbol, before: Str, after: Str) -> Bool? {
  claim if result is some(is_negative) {
    is_negative == (shows_negative(before) or shows_negative(after)) and every each: Symbol {
      (before.bytes.has(each.last_byte) or after.bytes.has(each.last_byte)) == (each == symbol)
    }
  }

  if sign_beside(symbol, before) is some(opening) { return negates(opening, after) }
  negates(before, try sign_beside(symbol, after))
}

// A quick test, which most text that has no amounts fails.
pub fn could_be_in(text: Str) -> Bool { first_symbol(text) is not none }

fn first_symbol(cell: Str) -> Symbol? {
  for byte in cell.bytes {
    if Symbol.all.first_where(symbol => symbol.last_byte == byte) is some(symbol) { return symbol }
  }

  none
}

// What's left of one side of an amount without its symbol, and the spaces that set that off.
fn sign_beside(symbol: Symbol, side: Str) -> Str? {
  claim if result is some(sign) {
    shows_negative(side) == shows_negative(sign) and every each: Symbol {
      side.bytes.has(each.last_byte) == (each == symbol or sign.bytes.has(each.last_byte))
    }
  }

  (before, after) = side.cut_text(symbol.text)
  (left, right) = (without_last_spaces(before), without_first_spaces(try after))
  if left.is_empty() { right } else if right.is_empty() { left } else { none }
}

fn without_first_spaces(text: Str) -> Str {
  claim are_alike(result, text)

  var rest = text
  while spaces.first_where(space => rest.starts_with(space)) is some(space) {
    decreases rest.size

    rest = rest[space.size..]
  }

  rest
}

fn without_last_spaces(text: Str) -> Str {
  claim are_alike(result, text)

  var rest = text
  while spaces.first_where(space => rest.ends_with(space)) is some(space) {
    decreases rest.size

    rest = rest[..rest.size - space.size]
  }

  rest
}

// They have the same symbols and signs.
spec fn are_alike(a: Str, b: Str) -> Bool {
  shows_negative(a) == shows_negative(b)
    and every each: Symbol { a.bytes.has(each.last_byte) == b.bytes.has(each.last_byte) }
}

// The signs that a number may have before and after it.
table negates(opening: Str, closing: Str) -> Bool? {
  "" or "+"  | ""  => false
  "-" or "−" | ""  => true
  ""         | "-" => true
  "("        | ")" => true
  _          | _   => none
}
