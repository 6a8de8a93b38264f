// Reads a cell as its column's type.

import time { Date }
import unicode
import ./columns { Format }
import ./dates { Time }
import ./numbers { has_leading_zero }
import ./shapes

pub data Timestamp { date: Date, time: Time }

pub type Value =
  // A blank cell, or a marker such as NULL in a column that isn't text.
  | empty
  | text(Text)
  | boolean(Bool)
  | integer(Int)
  // An exact number, spelled as in -1234.50 or 1.5e-07.
  | decimal(Text)
  | date(Date)
  | timestamp(Timestamp)
  // A cell that doesn't fit its column's type, as it was written.
  | misfit(Text)

const midnight = Time { hour: 0, minute: 0, second: 0, nanosecond: 0, offset_minutes: none }

spec fn is_as_written(value: Value, cell: Str) -> Bool {
  match value {
    :text(text) | :misfit(text) => text == cell
    else => false
  }
}

// Leading zeros, text and misfits come back as they were written, and a text column has only text.
pub spec fn is_faithful(value: Value, cell: Str, format: Format) -> Bool {
  (if has_leading_zero(cell) or value is :text(_) | :misfit(_) { is_as_written(value, cell) })
    and if format.kind is :text { value is :text(_) | :empty }
}

pub fn read_value(take cell: Text, format: Format) -> Value {
  claim is_faithful(result, old cell, format)

  text = unicode.trim(cell)
  if text.is_empty() { return :empty }
  if format.kind is :text { return :text(cell) }
  if read_typed(text, format) is some(value) { return value }
  if shapes.is_missing_marker(text) { :empty } else { :misfit(cell) }
}

fn read_typed(text: Str, format: Format) -> Value? {
  claim if has_leading_zero(text) { result is none }
  claim result is not some(:text(_) | :misfit(_))

  // A column has no mark or order only if its cells read the same with either.
  mark = format.decimal_mark else :point
  order = format.date_order else :day_first

  match format.kind {
    :empty | :text => none
    :boolean => :boolean(try shapes.read_boolean(text))
    :integer => :integer(try numbers.read(text, mark)?.integer())
    :decimal => :decimal(try numbers.read(text, mark)?.plain())
    :date => :date(try dates.parse(text)?.date(order))
    :timestamp => {
      written = try dates.parse(text)
      :timestamp(Timestamp { date: try written.date(order), time: written.time else midnight })
    }
  }
}
