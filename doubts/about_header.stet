// Every reason to doubt which row, if any, is the header.

import /layout/grid { Grid, Row }
import /layout/header { Finding }
import /layout/profile { Profile, filled_count, reach }

// Whether the search that found the table's start left it unsure.
pub fn is_unsure(grid: Grid, found: Finding) -> Bool {
  first_row = grid.records[found.placement.start].cells[..]
  found.is_middle_text
    or found.candidates.count(each => each.look.values == 0 and not each.look.is_note) > 1
    or (if found.placement.has_header {
      is_weak(grid, found)
    } else {
      could_be_missed(grid, found)
    })
    or has_header_below_notes(grid, found, first_row)
    or has_second_header(grid, found, first_row)
}

// Whether the header that was found could be data, or lacks a column that some row fills.
fn is_weak(grid: Grid, found: Finding) -> Bool {
  names = grid.records[found.placement.start].cells.size
  not found.is_by_names
    or not found.look.is_surely_header()
    or grid.rows.any(row => reach(row.record.cells) > names)
}

// Whether a table in which no header was found could have one after all.
fn could_be_missed(grid: Grid, found: Finding) -> Bool {
  // A header with too many or too few cells would have been skipped with the preamble.
  grid.records_above(found.placement.start).any(record => not record.is_blank())
    or could_hide_header(grid.rows[found.placement.titles..], found.body)
    or has_early_header(grid.rows[..found.begun], found.body)
}

// Whether the first of the rows could be a header that looks like data, or is below notes that do.
fn could_hide_header(rows: [Row], body: Profile) -> Bool {
  first = rows.first() else return false
  body.has_only_blanks_above_values(first.record.cells) or has_years_below_notes(rows, body)
}

// Notes such as `Account,123,,` could be short rows of data, or a preamble to the years below them.
fn has_years_below_notes(rows: [Row], body: Profile) -> Bool {
  notes = rows.find_where(row => not body.is_note(row.record.cells)) else return false
  notes > 0 and body.is_named_by_years(rows[notes].record.cells)
}

// A note such as `Account,123` may read as data, and hide the header that's right below it.
fn has_early_header(opening_rows: [Row], body: Profile) -> Bool {
  opening_rows.any(row => body.look_at(row.record.cells).is_surely_header())
}

// Whether a row that follows a gap, before the table has begun, could be the real header.
fn has_header_below_notes(grid: Grid, found: Finding, first_row: [Text]) -> Bool {
  for i, row in grid.first_half().first_items(found.begun) {
    cells = row.record.cells[..]
    if row.at <= found.placement.start or not grid.follows_gap(i) or cells == first_row { continue }
    if found.body.look_at(cells).could_be_header()
        or found.body.has_only_blanks_above_values(cells)
        or found.body.could_name_next_row(cells, grid.rows[i + 1].record.cells) {
      return true
    }
  }

  false
}

// Whether a row could head another table, once this one has begun. One that repeats the first row
// only starts a page.
fn has_second_header(grid: Grid, found: Finding, first_row: [Text]) -> Bool {
  for i in found.begun..grid.rows.size {
    cells = grid.rows[i].record.cells[..]
    if not grid.opens_block(i) or cells == first_row { continue }
    if found.body.look_at(cells).is_surely_header() or found.body.is_named_by_years(cells) {
      return true
    }
  }

  false
}

// Whether a row of the preamble would do as the header. Then the table's first row may only be a
// row with misfits.
pub fn could_be_skipped(grid: Grid, found: Finding) -> Bool {
  first_row = grid.records[found.placement.start].cells[..]
  grid.records_above(found.placement.start)
    .any(record => could_replace(record.cells, first_row, grid.columns, found.body))
}

fn could_replace(cells: [Text], first_row: [Text], columns: Size, body: Profile) -> Bool {
  is_padded = body.is_note(cells) and reach(cells) < body.used_columns
  if filled_count(cells) == 0 or is_padded or not body.lines_up(cells) { return false }
  if is_prose(cells) and not is_prose(first_row) { return false }
  body.look_at(cells).could_be_header()
    or body.is_named_by_years(cells)
    or (cells.size == columns and body.has_only_blanks_above_values(cells))
}

// A title such as `Orders, as of March` splits into cells that begin with a space.
fn is_prose(cells: [Text]) -> Bool {
  cells.size > 1 and cells[1..].all(cell => cell.starts_with(" "))
}
