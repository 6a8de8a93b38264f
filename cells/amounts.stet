// Reads amounts of money and percentages, such as -$4.50, 12,50 € and 45.2%.

import unicode
import ./numbers { DecimalMark, Number }

// In UTF-8, each symbol ends in a byte that's in no other, and in no number.
pub table Symbol | text: Str | last_byte: u8 {
  dollar         | "$"       | '$'
  euro           | "€"       | 0xac
  pound          | "£"       | 0xa3
  yen            | "¥"       | 0xa5
  percent        | "%"       | '%'
}

// `digits` has any separators and decimal mark, which are yet to be checked.
data Parts { symbol: Symbol, is_negative: Bool, digits: Str }

const number_starts = ascii_set("0123456789.,")

// Reads a cell of a column that has this symbol, or a bare number if the column has none. Returns
// none for an amount such as $007, which would lose its zeros.
pub fn read(cell: Str, mark: DecimalMark, symbol: Symbol?) -> Number? {
  if symbol is none { return numbers.read(cell, mark) }
  parts = try take_apart(cell)
  number = try parts.number(mark)
  if parts.symbol == symbol and not number.has_padding() { number } else { none }
}

// Returns none unless the cell is an amount, with either decimal mark.
pub fn symbol_of(cell: Str) -> Symbol? {
  parts = try take_apart(unicode.trim(cell))
  is_amount = parts.number(:point) is not none or parts.number(:comma) is not none
  if is_amount { parts.symbol } else { none }
}

fn Parts.number(self, mark: DecimalMark) -> Number? {
  numbers.quantity(@digits, mark, @is_negative)
}

fn take_apart(cell: Str) -> Parts? {
  symbol = try first_symbol(cell)
  start = try cell.find_in(number_starts)
  end = 1 + try cell.bytes.find_last_where(byte => byte.is_digit())
  if end <= start { return none }

  is_negative = if sign_beside(symbol, cell[..start]) is some(opening) {
    try negates(opening, cell[end..])
  } else {
    try negates(cell[..start], try sign_beside(symbol, cell[end..]))
  }

  Parts { symbol, is_negative, digits: cell[start..end] }
}

// A quick test, which most text that has no amounts fails.
pub fn could_be_in(text: Str) -> Bool { first_symbol(text) is not none }

fn first_symbol(cell: Str) -> Symbol? {
  for byte in cell.bytes {
    if Symbol.all.first_where(symbol => symbol.last_byte == byte) is some(symbol) { return symbol }
  }

  none
}

// What's left of one side of an amount without its symbol, and the spaces that set that off.
fn sign_beside(symbol: Symbol, side: Str) -> Str? {
  (before, after) = side.cut_text(symbol.text)
  (_, right) = unicode.split_prefix_where(try after, is_space)
  (left, _) = unicode.split_suffix_where(before, is_space)
  if left.is_empty() { right } else if right.is_empty() { left } else { none }
}

// Not a tab, since that would make one amount of the two cells in `5<tab>€`.
fn is_space(char: Char) -> Bool {
  char is ' ' | '\u{a0}' | '\u{2000}'..='\u{200a}' | '\u{202f}'
}

// The signs that a number may have before and after it.
table negates(opening: Str, closing: Str) -> Bool? {
  "" or "+"  | ""  => false
  "-" or "−" | ""  => true
  ""         | "-" => true
  "("        | ")" => true
  _          | _   => none
}
