// Reads a cell as its column's type.

import time { Date }
import unicode
import ./amounts { has_only, has_padded_digits, shows_negative }
import ./columns { Format }
import ./dates { Time }
import ./numbers { has_leading_zero, is_padded }
import ./shapes

pub data Timestamp { date: Date, time: Time }

pub type Value =
  // A blank cell, or a marker such as NULL in a column that isn't text.
  | empty
  | text(Text)
  | boolean(Bool)
  | integer(Int)
  // An exact number, spelled as in -1234.50 or 1.5e-07.
  | decimal(Text)
  | date(Date)
  | timestamp(Timestamp)
  // A cell that doesn't fit its column's type, as it was written.
  | misfit(Text)

const midnight = Time { hour: 0, minute: 0, second: 0, nanosecond: 0, offset_minutes: none }

spec fn is_as_written(value: Value, cell: Str) -> Bool {
  match value {
    :text(text) | :misfit(text) => text == cell
    else => false
  }
}

// The value is what this cell says, in its column's format. Only a blank cell or a marker is empty.
pub spec fn is_reading_of(value: Value, cell: Str, format: Format) -> Bool {
  text = unicode.trim(cell)
  mark = format.decimal_mark else :point
  order = format.date_order else :day_first
  match value {
    :empty => text.is_empty() or (format.kind is not :text and shapes.is_missing_marker(text))
    :text(written) => format.kind is :text and written == cell
    :misfit(written) => written == cell and not fits(text, format)
    :boolean(truth) => format.kind is :boolean and shapes.read_boolean(text) == truth
    :integer(n) =>
      format.kind is :integer and amounts.read(text, mark, format.symbol)?.integer() == n
    :decimal(digits) =>
      format.kind is :decimal and amounts.read(text, mark, format.symbol)?.plain() == digits
    :date(date) => format.kind is :date
      and dates.parse(text) is some(written)
      and written.date(order, format.earliest_year) == date
      and written.time is none
    :timestamp(stamp) => format.kind is :timestamp
      and dates.parse(text) is some(written)
      and written.date(order, format.earliest_year) == stamp.date
      and stamp.time == (written.time else midnight)
  }
}

// A blank cell and a marker fit any column.
spec fn fits(text: Str, format: Format) -> Bool {
  if text.is_empty() or shapes.is_missing_marker(text) { return true }
  mark = format.decimal_mark else :point
  match format.kind {
    :empty => false
    :text => true
    :boolean => shapes.read_boolean(text) is not none
    :integer => amounts.read(text, mark, format.symbol)?.integer() is not none
    :decimal => amounts.read(text, mark, format.symbol) is not none
    :date | :timestamp => dates.parse(text) is some(written)
      and written.date(format.date_order else :day_first, format.earliest_year) is not none
      and (format.kind is :timestamp or written.time is none)
  }
}

// Digits with a leading zero come back as they were written, and no padded cell becomes a number.
pub spec fn keeps_zeros(value: Value, cell: Str) -> Bool {
  (if has_leading_zero(cell) { is_as_written(value, cell) })
    and if is_padded(unicode.trim(cell)) { value is not (:integer(_) | :decimal(_)) }
}

// A number had its column's symbol and no other. An amount keeps its minus, and isn't padded.
spec fn keeps_amount(value: Value, text: Str, format: Format) -> Bool {
  opaque
  is_negative = match value {
    :integer(n) => n <= 0
    :decimal(digits) => digits.starts_with("-")
    else => return true
  }

  has_only(text, format.symbol)
    and if format.symbol is not none {
      not has_padded_digits(text) and if shows_negative(text) { is_negative }
    }
}

// Leading zeros, text and misfits come back as they were written, and a text column has only text.
pub spec fn is_faithful(value: Value, cell: Str, format: Format) -> Bool {
  keeps_zeros(value, cell)
    and keeps_amount(value, unicode.trim(cell), format)
    and (if value is :text(_) | :misfit(_) { is_as_written(value, cell) })
    and if format.kind is :text { value is :text(_) | :empty }
}

pub fn read_value(take cell: Text, format: Format) -> Value {
  claim is_faithful(result, old cell, format)
  claim is_reading_of(result, old cell, format)

  text = unicode.trim(cell)
  if text.is_empty() { return :empty }
  if format.kind is :text { return :text(cell) }
  if read_typed(text, format) is some(value) { return value }
  if shapes.is_missing_marker(text) { :empty } else { :misfit(cell) }
}

fn read_typed(text: Str, format: Format) -> Value? {
  claim if has_leading_zero(text) { result is none }
  claim if is_padded(text) { result is not some(:integer(_) | :decimal(_)) }
  claim if result is some(value) { keeps_amount(value, text, format) }
  claim result is not some(:text(_) | :misfit(_))

  // A column has no mark or order only if its cells read the same with either.
  mark = format.decimal_mark else :point
  order = format.date_order else :day_first

  match format.kind {
    :empty | :text => none
    :boolean => :boolean(try shapes.read_boolean(text))
    :integer => :integer(try amounts.read(text, mark, format.symbol)?.integer())
    :decimal => :decimal(try amounts.read(text, mark, format.symbol)?.plain())
    :date => {
      written = try dates.parse(text)
      if written.time is none { :date(try written.date(order, format.earliest_year)) } else { none }
    }
    :timestamp => {
      written = try dates.parse(text)
      :timestamp(Timestamp {
        date: try written.date(order, format.earliest_year),
        time: written.time else midnight,
      })
    }
  }
}
