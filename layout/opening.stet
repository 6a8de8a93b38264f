// Finds a table's first ten rows of data. With those it has begun, whatever comes further down.

import ./profile { Profile, Row }

const rows_to_begin = 10

// Returns the place in `rows` just after the tenth row of data, or their end if there are fewer.
pub fn end(rows: [Row], body: Profile) -> Size {
  // A header of years reads as numbers too, but isn't one of the ten.
  top = rows.first_where(row => not body.look_at(row.record.cells).is_note) else return rows.size
  is_top_header = body.look_at(top.record.cells).has_years

  var count = 0
  for i, row in rows {
    cells = row.record.cells[..]
    if is_top_header and cells == top.record.cells { continue }
    if body.reads(cells) and not body.look_at(cells).is_note { count += 1 }
    if count == rows_to_begin { return i + 1 }
  }

  rows.size
}
