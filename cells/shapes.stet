// What one cell looks like. An amount is text by itself, and only a number in a column of amounts.

import unicode
import ./amounts { Symbol }
import ./columns { needs_an_order, reads_as_date }
import ./dates { EarliestYear }
import ./numbers

pub type Family = nothing | boolean | number | date | text

pub table Shape      | family: Family {
  blank              | :nothing
  missing_marker     | :nothing
  boolean            | :boolean
  code               | :number
  plain_number       | :number
  point_number       | :number
  comma_number       | :number
  either_mark_number | :number
  plain_date         | :date
  day_first_date     | :date
  month_first_date   | :date
  either_order_date  | :date
  text               | :text
}

// A number, a date or a boolean.
pub fn Shape.is_value(self) -> Bool { @family is not (:text | :nothing) }

const missing_markers: List<Text> = ["null", "na", "n/a", `\N`]

pub fn shape_of(cell: Str, earliest: EarliestYear? = none) -> Shape {
  claim (result is :plain_date | :either_order_date | :day_first_date)
    == reads_as_date(cell, :day_first, earliest)
  claim (result is :plain_date | :either_order_date | :month_first_date)
    == reads_as_date(cell, :month_first, earliest)
  claim (result.family is :date and result is not :plain_date) == needs_an_order(cell, earliest)

  text = unicode.trim(cell)
  if date_shape(text, earliest) is some(shape) { return shape }
  if number_shape(text, none) is some(shape) { return shape }
  if text.is_empty() { return :blank }
  if is_missing_marker(text) { return :missing_marker }
  if read_boolean(text) is not none { :boolean } else { :text }
}

// In a column that has a symbol, the amounts with it are the only numbers.
pub fn shape_in_column(cell: Str, earliest: EarliestYear?, symbol: Symbol?) -> Shape {
  claim (result is :plain_date | :either_order_date | :day_first_date)
    == reads_as_date(cell, :day_first, earliest)
  claim (result is :plain_date | :either_order_date | :month_first_date)
    == reads_as_date(cell, :month_first, earliest)
  claim (result.family is :date and result is not :plain_date) == needs_an_order(cell, earliest)
  claim if shape_of(cell, earliest).family is :text | :number {
    result.family is :text | :number
  } else {
    result == shape_of(cell, earliest)
  }

  shape = shape_of(cell, earliest)
  if symbol is none or shape.family is not (:text | :number) { return shape }
  number_shape(unicode.trim(cell), symbol) else :text
}

// For finding the delimiter and the header, where any amount in a column of amounts is a number.
pub fn shape_for_layout(cell: Str, is_among_amounts: Bool) -> Shape {
  shape_in_column(cell, none, if is_among_amounts { amounts.symbol_of(cell) } else { none })
}

// The century matters to 29/02/00, since 1900 was no leap year.
fn date_shape(text: Str, earliest: EarliestYear?) -> Shape? {
  written = try dates.parse(text)
  match (
    written.date(:day_first, earliest) is not none,
    written.date(:month_first, earliest) is not none,
  ) {
    (true, true) => if written.needs_order { :either_order_date } else { :plain_date }
    (true, false) => :day_first_date
    (false, true) => :month_first_date
    (false, false) => none
  }
}

fn number_shape(text: Str, symbol: Symbol?) -> Shape? {
  claim if result is some(shape) { shape.family is :number }

  match (
    amounts.read(text, :point, symbol) is not none,
    amounts.read(text, :comma, symbol) is not none,
  ) {
    (true, true) => if text.has('.') or text.has(',') { :either_mark_number } else { :plain_number }
    (true, false) => :point_number
    (false, true) => :comma_number
    (false, false) => {
      is_code = if symbol is none {
        numbers.is_numeric(text)
      } else {
        amounts.symbol_of(text) == symbol
      }

      if is_code { :code } else { none }
    }
  }
}

pub fn is_missing_marker(text: Str) -> Bool {
  missing_markers.any(marker => text.bytes.equals_no_case_ascii(marker))
}

pub fn read_boolean(text: Str) -> Bool? {
  if text.bytes.equals_no_case_ascii("true") or text.bytes.equals_no_case_ascii("yes") {
    return true
  }

  if text.bytes.equals_no_case_ascii("false") or text.bytes.equals_no_case_ascii("no") {
    return false
  }

  none
}
