// Tells a comma that's part of a number, a timestamp or prose from one that may be a delimiter.

import unicode
import /cells/amounts
import /cells/dates
import /cells/numbers
import /cells/shapes { shape_of }

// The usual test, which the next two build on. Any comma in the text is a decimal mark or sets off
// thousands, and it may be a code such as 01,5. An amount only counts in a column of them.
pub fn is_number(text: Str, is_among_amounts: Bool) -> Bool {
  numbers.is_numeric(text) or (is_among_amounts and amounts.symbol_of(text) is not none)
}

// For a whole line, which is in no column. This only adds doubts, so any amount counts.
pub fn is_line_of_one_number(line: Str) -> Bool {
  line.has(',') and is_number(line.trim(), is_among_amounts: true)
}

// For a cell that another delimiter has split off. So it's trimmed as any cell is, of no-break
// spaces too, and may be a timestamp such as `1/2/2026, 10:00`. A date such as `Jan 5, 2026`
// doesn't count.
pub fn is_number_or_timestamp(cell: Str, is_among_amounts: Bool) -> Bool {
  text = unicode.trim(cell)
  is_number(text, is_among_amounts)
    or (dates.parse(text)?.time is not none and shape_of(text).family is :date)
}

// This is stricter than `is_number`. The line must give a value with its comma as the decimal mark,
// so `1,100.5` and `01,5` don't count. It only adds a doubt, so any amount does.
pub fn is_line_of_one_decimal(line: Str) -> Bool {
  text = unicode.trim(line)
  amounts.read(text, :comma, amounts.symbol_of(text)) is not none
}

// Whether each comma has a space after it, as in `Smith, J`.
pub fn are_prose(text: Str) -> Bool {
  for at, byte in text.bytes {
    if byte == ',' and text.get(at + 1) != ' ' { return false }
  }

  true
}
