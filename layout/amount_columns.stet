// Says which columns hold amounts, since only there does an amount count as a number in finding the
// delimiter and the header. That's asked in two ways, because less is known for the delimiter.

import /cells/amounts
import /cells/symbols
import ./grid { Grid }
import ./lines { Source }
import ./opening
import ./records { Dialect, Splitter }

// For the delimiter. The table's width and start aren't known yet, so the rows of each width are
// judged apart, from a sample of the file.
pub type AmountColumnsByWidth { places: Set<(Size, Size)> }

// The sample is short, since it's read again for each dialect.
const lines_to_sample = 1000

pub fn AmountColumnsByWidth.new(
  source: Source,
  first_line: Size,
  dialect: Dialect,
) -> AmountColumnsByWidth {
  var found = AmountColumnsByWidth { places: Set() }
  sample = source.lines[first_line..].first_items(lines_to_sample)
  if not sample.any(line => amounts.could_be_in(source.text_of(line))) { return found }

  var splitter = Splitter(source, dialect), by_width = Map<Size, List<List<Str>>>()
  var end = first_line, has_symbols = false
  while end < first_line + sample.size {
    end = splitter.read(end)
    cells = splitter.spans.map(span => source.text[span.start..span.end])
    has_symbols = has_symbols or cells.any(cell => amounts.could_be_in(cell))
    if not cells.all(cell => cell.is_blank()) {
      by_width.get_or_insert(cells.size, []).push(cells)
    } else if not has_symbols {
      by_width = Map()  // The rows above this gap may be a preamble.
    }
  }

  for width, rows in by_width {
    for column in 0..width {
      if symbols.end_in_amounts(rows.map(cells => cells[column])) {
        found.places.add((width, column))
      }
    }
  }

  found
}

pub fn AmountColumnsByWidth.has(self, width: Size, column: Size) -> Bool {
  // Most files have no amounts, and hashing would cost them time for each cell.
  not @places.is_empty() and @places.has((width, column))
}

// For the header. The width is known, and each column is judged from all of a grid's rows.
pub type AmountColumns {
  flags: List<Bool>,
  // Some cell of the grid is an amount, in one of these columns or in another.
  pub readonly has_any_amount: Bool,
}

// The columns that have even one amount, for when it isn't known where the data starts.
pub fn AmountColumns.possible_in(grid: Grid) -> AmountColumns {
  // This goes row by row, which is much quicker than searching each column.
  var flags = List.filled(grid.columns, false)
  for row in grid.rows {
    for column, cell in row.record.cells {
      flags[column] = flags[column] or amounts.symbol_of(cell) is not none
    }
  }

  AmountColumns { has_any_amount: flags.has(true), flags }
}

// Those of these columns that hold amounts in a table that begins at record `start`.
pub fn AmountColumns.in_table(self, grid: Grid, start: Size, has_header: Bool) -> AmountColumns {
  first_data = grid.rows.partition_point(row => row.at < start + if has_header { 1 } else { 0 })
  AmountColumns {
    flags: List.filled_by(
      @width(),
      column => @has(column) and holds_amounts(grid, first_data, column),
    ),
    has_any_amount: @has_any_amount,
  }
}

pub fn AmountColumns.has(self, column: Size) -> Bool { @flags.get(column) == true }

// How many columns the table has, of any kind.
pub fn AmountColumns.width(self) -> Size { @flags.size }

// The first rows of data, from row `first_data` on, count by their own types, whatever comes
// further down.
fn holds_amounts(grid: Grid, first_data: Size, column: Size) -> Bool {
  cells = grid.rows.map(row => row.record.cells[column][..])
  first_amount = cells.find_where(cell => amounts.symbol_of(cell) is not none) else return false
  if symbols.begin_with_amounts(cells[first_data..], opening.rows_to_begin) { return true }

  // The real header may follow a gap, below notes that were taken for the table's top.
  for i in reverse first_data..min(first_amount + 1, grid.first_half().size) {
    if grid.follows_gap(i) {
      return symbols.begin_with_amounts(cells[min(i + 1, first_amount)..], opening.rows_to_begin)
    }
  }

  false
}
