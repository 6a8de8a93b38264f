// Finds a table's first ten rows of data. With those it has begun, whatever comes further down.

import /cells/shapes { Family }
import ./grid { Row }
import ./profile { Profile, names_by_years, reach }

pub const rows_to_begin = 10

// Returns the place in `rows` just after the tenth row of data, or their end if there are fewer.
pub fn end(rows: [Row], body: Profile) -> Size { end_of_data(rows, body, rows_to_begin) }

// What the table's rows hold. That's what its `middle` does, unless that belongs to a second table.
pub fn body_of(rows: [Row], take middle: Profile) -> Profile {
  earlier_table(rows, middle) else middle
}

// Returns what a first table holds, if it has ten rows of other types before the middle's table
// could begin.
fn earlier_table(rows: [Row], middle: Profile) -> Profile? {
  // Any row reads as text, so then ten more leave room for a header and some odd rows.
  is_text = middle.typed_columns() == 0
  limit = end_of_data(rows, middle, if is_text { 2 * rows_to_begin } else { rows_to_begin })
  alike = try first_alike(rows[..limit], middle)
  if not is_text and alike.count(row => middle.reads(row.record.cells)) * 2 > alike.size {
    return none
  }

  // Settings such as `Gain,5,dB,` are only padded to the table's width.
  last = alike[alike.size - 1].at
  if rows.all(row => row.at > last or reach(row.record.cells) < middle.used_columns) { return none }
  Profile(alike, middle.amount_columns)
}

fn end_of_data(rows: [Row], body: Profile, wanted: Int) -> Size {
  // A header of years reads as numbers too, but isn't a row of data. Only the rows right below it
  // get a say in that, since those further down may be another table's.
  at = rows.find_where(row => not body.is_note(row.record.cells)) else 0
  first_row = rows[at].record.cells[..]
  is_header_of_years =
    names_by_years(first_row, rows[at + 1..].first_items(rows_to_begin - 1), body.amount_columns)

  var count = 0
  for i, row in rows {
    cells = row.record.cells[..]
    if is_header_of_years and cells == first_row { continue }
    if body.is_row_of_data(cells) { count += 1 }
    if count == wanted { return i + 1 }
  }

  rows.size
}

// The first ten rows to have numbers, dates or booleans in the same column.
fn first_alike(rows: [Row], middle: Profile) -> List<Row>? {
  others = rows.filter(row => not could_be_note(row.record.cells, middle))
  var counts = Map<(Size, Family), Int>()
  for i, row in others {
    for column in 0..row.record.cells.size {
      family = middle.shape_at(row.record.cells, column).family
      if family is :text | :nothing { continue }
      edit count = counts.get_or_insert((column, family), 0)
      count += 1
      if count == rows_to_begin {
        return others[..i + 1].filter(
          each => middle.shape_at(each.record.cells, column).family == family
        )
      }
    }
  }

  none
}

// Above a table of two columns, a label and its value have no padding to show what they are.
fn could_be_note(cells: [Text], middle: Profile) -> Bool {
  middle.is_note(cells) or (reach(cells) == 2 and middle.shape_at(cells, 0) is :text)
}
