// Amounts far down can make a header such as `Item,25%` look like data, against rule 8 in NOTES.md.
// So a table is also searched without them, and keeps the header that it has then.

import /cells/amounts
import ./grid { Grid, Row }
import ./header { Finding }
import ./opening { rows_to_begin }

// Returns the headers that the grid's first rows have, and that the search of the `whole` grid
// lost. There's seldom one. If there are several, each is further down, and replaces the one
// before.
pub fn lost_headers(grid: Grid, whole: Finding) -> List<Finding> {
  var lost = List<Finding>()
  if not whole.body.amount_columns.has_any_amount { return lost }

  for end in ends_above_amounts(grid, whole) {
    early = header.find(grid.cut_after(end))
    so_far = lost.last()?.placement else whole.placement
    is_lost = early.placement.has_header
      and grid.rows[..end].count(row => row.at > early.placement.start) >= rows_to_begin
      and (not so_far.has_header or so_far.start < early.placement.start)
    if is_lost and could_unseat_header(grid.rows[end..], early) { lost.push(early) }
  }

  lost
}

// For each place where a lost header's rows could begin, returns that of the first row below ten of
// them that has an amount. The header is the very first row, or is where data begins, at first or
// after a gap. In each place it may read as a row itself, or be right above one.
fn ends_above_amounts(grid: Grid, whole: Finding) -> List<Size> {
  var beginnings: List<Size> = [0, 1], has_data = false
  for i, row in grid.rows[..whole.begun] {
    if not whole.body.is_row_of_data(row.record.cells) { continue }
    if not has_data or grid.follows_gap(i) { beginnings.extend([i, i + 1]) }
    has_data = true
  }

  var ends = List<Size>()
  for beginning in beginnings {
    var end = max(beginning + rows_to_begin, ends.last() else 0)
    while end < grid.rows.size and not has_amount(grid.rows[end]) { end += 1 }
    if end >= grid.rows.size { break }
    ends.push_unique(end)
  }

  ends
}

fn has_amount(row: Row) -> Bool {
  row.record.cells.any(cell => amounts.symbol_of(cell) is not none)
}

// Any percentage in the `later` rows could. Money only counts where it's new to its column, and not
// below rows of only text, which don't count above plain numbers either.
fn could_unseat_header(later: [Row], early: Finding) -> Bool {
  has_values = early.placement.evidence.typed_columns > 0
  for row in later {
    for column, cell in row.record.cells {
      symbol = amounts.symbol_of(cell) else continue
      if symbol is :percent or (has_values and not early.body.amount_columns.has(column)) {
        return true
      }
    }
  }

  false
}
