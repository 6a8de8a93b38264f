// Every reason to doubt which row, if any, is the header.

import /cells/amounts { symbol_of }
import /cells/rows { Column, Row }
import /cells/shapes { shape_of }
import /layout/grid { Grid }
import /layout/header { Finding, Placement }
import /layout/profile { Profile, filled_count, reach }

// Whether the search that found the table's start left it unsure.
pub fn is_unsure(grid: Grid, found: Finding) -> Bool {
  first_row = grid.records[found.placement.start].cells[..]
  found.is_middle_text
    or found.candidates.count(each => each.look.values == 0 and not each.look.is_note) > 1
    or (if found.placement.has_header {
      is_weak(grid, found)
    } else {
      could_be_missed(grid, found)
    })
    or has_header_below_notes(grid, found, first_row)
    or has_second_header(grid, found, first_row)
}

// Whether the header that was found could be data, or lacks a column that some row fills.
fn is_weak(grid: Grid, found: Finding) -> Bool {
  names = grid.records[found.placement.start].cells.size
  not found.is_by_names
    or not found.look.is_surely_header()
    or grid.rows.any(row => reach(row.record.cells) > names)
}

// Whether a table in which no header was found could have one after all.
fn could_be_missed(grid: Grid, found: Finding) -> Bool {
  // A header with too many or too few cells would have been skipped with the preamble.
  grid.records_above(found.placement.start).any(record => not record.is_blank())
    or has_blanks_on_top(grid, found)
    or has_years_below_notes(grid, found)
    or has_early_header(grid, found)
}

// The first row after any titles could be a header such as `,name`.
fn has_blanks_on_top(grid: Grid, found: Finding) -> Bool {
  first = grid.rows.get(found.placement.titles) else return false
  found.body.has_only_blanks_above_values(first.record.cells)
}

// Notes such as `Account,123,,` could be short rows of data, or a preamble to the years below them.
fn has_years_below_notes(grid: Grid, found: Finding) -> Bool {
  below_titles = grid.rows[found.placement.titles..]
  notes = below_titles.find_where(row => not found.body.is_note(row.record.cells)) else return false
  notes > 0 and found.body.is_named_by_years(below_titles[notes].record.cells)
}

// A note such as `Account,123` may read as data, and hide the header that's right below it.
fn has_early_header(grid: Grid, found: Finding) -> Bool {
  grid.rows[..found.begun].any(row => found.body.look_at(row.record.cells).is_surely_header())
}

// Whether a row that follows a gap, before the table has begun, could be the real header.
fn has_header_below_notes(grid: Grid, found: Finding, first_row: [Text]) -> Bool {
  for i, row in grid.first_half().first_items(found.begun) {
    cells = row.record.cells[..]
    if row.at <= found.placement.start or not grid.follows_gap(i) or cells == first_row { continue }
    if found.body.look_at(cells).could_be_header()
        or found.body.has_only_blanks_above_values(cells)
        or found.body.could_name_next_row(cells, grid.rows[i + 1].record.cells) {
      return true
    }
  }

  false
}

// Whether a row could head another table, once this one has begun. One that repeats the first row
// only starts a page.
fn has_second_header(grid: Grid, found: Finding, first_row: [Text]) -> Bool {
  for i in found.begun..grid.rows.size {
    cells = grid.rows[i].record.cells[..]
    if not grid.opens_block(i) or cells == first_row { continue }
    if found.body.look_at(cells).is_surely_header() or found.body.is_named_by_years(cells) {
      return true
    }
  }

  false
}

// Whether a row of the preamble would do as the header. Then the table's first row may only be a
// row with misfits.
pub fn could_be_skipped(grid: Grid, found: Finding) -> Bool {
  first_row = grid.records[found.placement.start].cells[..]
  grid.records_above(found.placement.start)
    .any(record => could_replace(record.cells, first_row, grid.columns, found.body))
}

fn could_replace(cells: [Text], first_row: [Text], columns: Size, body: Profile) -> Bool {
  is_padded = body.is_note(cells) and reach(cells) < body.used_columns
  if filled_count(cells) == 0 or is_padded or not body.lines_up(cells) { return false }
  if is_prose(cells) and not is_prose(first_row) { return false }
  body.look_at(cells).could_be_header()
    or body.is_named_by_years(cells)
    or (cells.size == columns and body.has_only_blanks_above_values(cells))
}

// A title such as `Orders, as of March` splits into cells that begin with a space.
fn is_prose(cells: [Text]) -> Bool {
  cells.size > 1 and cells[1..].all(cell => cell.starts_with(" "))
}

// The search judged the header from a sample. Whether the types of the whole columns put it in
// doubt.
pub fn is_unsure_by_types(rows: [Row], table_columns: [Column], placement: Placement) -> Bool {
  claim if starts_with_text_misfit(rows, table_columns, placement.has_header) { result }
  claim if is_named_by_money(table_columns) { result }

  (not placement.has_header and has_text_on_top(rows, table_columns, placement.titles))
    or are_all_text(table_columns)
    or table_columns.any(column => has_money_above_numbers(column))
}

// The first row is data, and has text that doesn't fit its column.
pub spec fn starts_with_text_misfit(
  rows: [Row],
  table_columns: [Column],
  has_header: Bool,
) -> Bool {
  not has_header and rows.size > 0 and has_text_misfit(rows[0], table_columns)
}

// An amount of money names a column of numbers.
pub spec fn is_named_by_money(table_columns: [Column]) -> Bool {
  any column in table_columns {
    column.format.kind is :integer | :decimal
      and symbol_of(column.name) is some(:dollar | :euro | :pound | :yen)
  }
}

// Over such columns, nothing tells a header from a row.
fn are_all_text(table_columns: [Column]) -> Bool {
  not table_columns.is_empty() and not table_columns.any(column => column.evidence.has_values())
}

// A statement may have its currency on only its first row. A percentage is likelier to be a name.
fn has_money_above_numbers(column: Column) -> Bool {
  symbol = symbol_of(column.name) else return false
  symbol is not :percent
    and (column.format.kind is :integer | :decimal or column.evidence.has_numbers())
}

// Whether the first row, or one of the next `titles`, has text in a column of numbers, dates or
// booleans.
fn has_text_on_top(rows: [Row], table_columns: [Column], titles: Size) -> Bool {
  claim if rows.size > 0 and has_text_misfit(rows[0], table_columns) { result }

  first_rows = rows.first_items(titles + 1)
  first_rows.any(row => has_text_among_values(row, table_columns, first_rows.size))
}

spec fn has_text_misfit(row: Row, table_columns: [Column]) -> Bool {
  any at, value in row.values {
    value is :misfit(cell)
      and shape_of(cell) is :text
      and at < table_columns.size
      and not is_own_amount(table_columns[at], cell)
  }
}

// Such a cell is no text, even if it's a misfit or a tie leaves its column as it was written.
fn is_own_amount(column: Column, cell: Str) -> Bool {
  column.evidence.symbol is not none and symbol_of(cell) == column.evidence.symbol
}

fn has_text_among_values(row: Row, table_columns: [Column], top_rows: Size) -> Bool {
  claim if has_text_misfit(row, table_columns) { result }

  for at, value in row.values {
    column = table_columns[at]
    is_text = match value {
      // A word such as No is only a boolean in a column of them.
      :misfit(cell) => shape_of(cell) is :text | :boolean and not is_own_amount(column, cell)
      :text(cell) => shape_of(cell) is :text
        and not is_own_amount(column, cell)
        and column.evidence.has_values_below(cell, top_rows)
      else => false
    }

    if is_text { return true }
  }

  false
}
