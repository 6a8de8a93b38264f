// Compares a row with the body of its table, to tell names and titles from data.

import unicode
import /cells/shapes { Family, Shape, shape_for_layout }
import ./amount_columns { AmountColumns }
import ./grid { Row }

// What the body of a table holds.
pub type Profile {
  // For each column, the family of at least half of its filled cells, or else text.
  families: List<Family>,
  // For each column, whether at least half of its filled cells are years.
  holds_years: List<Bool>,
  // The columns whose amounts count as numbers. The sample has no say in this.
  pub readonly amount_columns: AmountColumns,
  // The columns up to the last one that holds anything.
  pub readonly used_columns: Int,
  // At least half of the rows have nothing after their second cell.
  has_short_rows: Bool,
}

// How a row's cells compare with the columns that aren't text.
pub data Look {
  // Cells that are of their column's family, and cells that aren't.
  values: Int,
  labels: Int,
  // Some of the labels are years, as in `Country,2025,2026`, which could be data as well.
  has_years: Bool,
  filled: Int,
  is_note: Bool,
}

const typed_families: [Family; 3] = [:number, :date, :boolean]

// The body's rows must all have a cell for each column.
pub fn Profile.new(body: [Row], amount_columns: AmountColumns) -> Profile {
  var families = List<Family>(), holds_years = List<Bool>()
  for column in 0..amount_columns.width() {
    is_among_amounts = amount_columns.has(column)
    found = body
      .map(row => shape_for_layout(row.record.cells[column], is_among_amounts).family)
      .filter(family => family is not :nothing)
    families.push(
      typed_families.first_where(
        typed => found.has(typed) and found.count(family => family == typed) * 2 >= found.size
      ) else Family.text
    )
    holds_years.push(body.count(row => is_year(row.record.cells[column])) * 2 >= found.size)
  }

  reaches = body.map(row => reach(row.record.cells))
  Profile {
    families,
    holds_years,
    amount_columns,
    used_columns: reaches.max() else 0,
    has_short_rows: reaches.count(cells => cells <= 2) * 2 >= body.size,
  }
}

pub fn Profile.typed_columns(self) -> Int { @families.count(family => family is not :text) }

pub fn Profile.shape_at(self, cells: [Text], column: Size) -> Shape {
  shape_for_layout(cells[column], @amount_columns.has(column))
}

pub fn Profile.look_at(self, cells: [Text]) -> Look {
  var values = 0, labels = 0, has_years = false
  for column in 0..min(cells.size, @families.size) {
    if @families[column] is :text { continue }
    family = @shape_at(cells, column).family
    if are_successive_years(cells, column) or are_successive_years(cells, column - 1) {
      has_years = true
      labels += 1
    } else if family == @families[column] {
      values += 1
    } else if family is not :nothing {
      labels += 1
    }
  }

  Look { values, labels, has_years, filled: filled_count(cells), is_note: @is_note(cells) }
}

// A header such as `,name` leaves its column of row numbers unnamed, so it looks like data.
pub fn Profile.has_only_blanks_above_values(self, cells: [Text]) -> Bool {
  for column, family in @families {
    if family is not :text and not cells[column].is_blank() { return false }
  }

  true
}

// Whether a row has the table's cells, give or take some empty ones at its end.
pub fn Profile.lines_up(self, cells: [Text]) -> Bool {
  columns = @families.size
  cells.size >= @used_columns and cells.size >= columns - 1 and reach(cells) <= columns
}

// Whether a row has one cell, or a label and a value, and then only padding.
pub fn Profile.is_note(self, cells: [Text]) -> Bool {
  (filled_count(cells) == 1 and @used_columns > 1) or (reach(cells) <= 2 and @used_columns > 2)
}

// Whether a row reads as the table's types: it has no cell of the wrong family, or more that are of
// the right one. Unlike `look_at`, this takes years as the numbers that they are.
pub fn Profile.reads(self, cells: [Text]) -> Bool {
  (fits, misfits) = @fits_and_misfits(cells)
  misfits == 0 or fits > misfits
}

// Whether a row counts as one of the table's first ten. One that's as short as a note does if it
// has a value of its column's type, and either has no label or is as full as the table's rows are.
pub fn Profile.is_row_of_data(self, cells: [Text]) -> Bool {
  if not @reads(cells) { return false }
  if not @is_note(cells) { return true }
  (fits, _) = @fits_and_misfits(cells)
  fits > 0 and (@has_short_rows or @shape_at(cells, 0) is not :text)
}

fn Profile.fits_and_misfits(self, cells: [Text]) -> (Int, Int) {
  var fits = 0, misfits = 0
  for column, expected in @families {
    if expected is :text { continue }
    family = @shape_at(cells, column).family
    if family == expected { fits += 1 } else if family is not :nothing { misfits += 1 }
  }

  (fits, misfits)
}

// Whether a row has years above the typed columns, and otherwise only text. A year above a column
// of years is just another value.
pub fn Profile.is_named_by_years(self, cells: [Text]) -> Bool {
  var has_years = false
  for column in 0..min(cells.size, @families.size) {
    if @families[column] is :text { continue }
    family = @shape_at(cells, column).family
    if is_year(cells[column]) and not @holds_years[column] {
      has_years = true
    } else if family is :number | :date or family == @families[column] {
      return false
    }
  }

  has_years
}

// The same, for the rows `below`. Typing them all is slow, so first it looks for a year that could
// count.
pub fn names_by_years(cells: [Text], below: [Row], amount_columns: AmountColumns) -> Bool {
  for column, cell in cells.first_items(amount_columns.width()) {
    if is_year(cell) and below.count(row => is_year(row.record.cells[column])) * 2 < below.size {
      return Profile(below, amount_columns).is_named_by_years(cells)
    }
  }

  false
}

// A title has one cell. So has the header `,2026`, but that leaves only its corner empty.
pub fn Profile.is_title(self, cells: [Text]) -> Bool {
  filled_count(cells) == 1 and @used_columns > if cells[0].is_blank() { 2 } else { 1 }
}

pub fn Look.is_data(self) -> Bool { @values > @labels }

pub fn Look.could_be_header(self) -> Bool { @labels > 0 and not @is_data() }

pub fn Look.is_surely_header(self) -> Bool {
  @labels > 0 and @values == 0 and not @has_years and not @is_note
}

pub fn filled_count(cells: [Text]) -> Int { cells.count(cell => not cell.is_blank()) }

// How many cells there are, up to the last that's filled.
pub fn reach(cells: [Text]) -> Int {
  cells.find_last_where(cell => not cell.is_blank()).map(at => at + 1) else 0
}

// Whether a cell could name the one right below it, as text can a value, or a year anything else.
// This doesn't depend on which rows were sampled.
pub fn Profile.could_name_next_row(self, cells: [Text], next: [Text]) -> Bool {
  for column, cell in cells {
    if is_year(cell) and not is_year(next[column]) { return true }
    if @shape_at(cells, column) is :text and @shape_at(next, column).is_value() { return true }
  }

  false
}

fn is_year(cell: Str) -> Bool {
  digits = unicode.trim(cell)
  digits.size == 4 and digits.to_int() is some(year) and 1900 <= year <= 2100
}

fn are_successive_years(cells: [Text], first: Int) -> Bool {
  year = cells.get(first)?.trim().to_int() else return false
  1900 <= year <= 2100 and cells.get(first + 1)?.trim().to_int() == year + 1
}
