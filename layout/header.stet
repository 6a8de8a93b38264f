// Finds where the table starts, and whether its first row names the columns.

import ./amount_columns { AmountColumns }
import ./grid { Grid, Row }
import ./opening
import ./profile { Look, Profile, filled_count, names_by_years }
import ./records { Record }

// Why the table's first row was taken as a header, or wasn't.
pub data HeaderEvidence {
  // The columns that hold numbers, dates or booleans further down.
  typed_columns: Int,
  // The first row's cells in those columns that are of another type, and those that are of the
  // same.
  labels: Int,
  values: Int,
}

// The table begins at the record numbered `start`, which is its header if it has one.
pub data Placement {
  start: Size,
  has_header: Bool,
  evidence: HeaderEvidence,
  // How many of the rows at the top are titles. With no header below them, they're data.
  titles: Size = 0,
}

// The first record has filled cells, and one for each column unless it's the header.
pub spec fn Placement.is_on_row(self, records: [Record], columns: Int) -> Bool {
  records.get(@start) is some(first)
    and not first.is_blank()
    and not first.is_broken()
    and (@has_header or first.cells.size == columns)
}

// What one search of a grid found, with all that the doubts about it need.
pub data Finding {
  placement: Placement,
  // What the table's rows hold, and how the record at its start compares with them.
  body: Profile,
  look: Look,
  // Only the rows before this one can be preamble or the header.
  begun: Size,
  // The grid's sample has no column of numbers, dates or booleans, though `body` may.
  is_middle_text: Bool,
  // The rows that could name the columns of numbers, dates and booleans.
  candidates: List<HeaderCandidate>,
  // There's a header, and it was found by its text and not by its years.
  is_by_names: Bool,
}

// `at` is its place among the records.
pub data HeaderCandidate { at: Size, look: Look }

// The grid must have a row.
pub fn find(grid: Grid) -> Finding {
  // Which columns hold amounts depends on where the data starts. So a trial first finds that with
  // every amount as a number. It stands unless some of them turn out to be text.
  possible = AmountColumns.possible_in(grid)
  trial = find_with(grid, possible)
  actual = possible.in_table(grid, trial.placement.start, trial.placement.has_header)
  if actual == possible { trial } else { find_with(grid, actual) }
}

fn find_with(grid: Grid, amount_columns: AmountColumns) -> Finding {
  middle = Profile(grid.sample(), amount_columns)
  is_middle_text = middle.typed_columns() == 0
  body = opening.body_of(grid.rows, middle)
  begun = opening.end(grid.rows, body)
  titles = grid.rows.find_where(row => not body.is_title(row.record.cells)) else grid.rows.size

  uneven = uneven_row(grid, body)
  candidates = candidates_over_values(grid, begun, body)
  by_names = if body.typed_columns() > 0 {
    header_over_values(grid, candidates, uneven, body)
  } else {
    uneven else header_over_text(grid, begun, body)
  }

  header = by_names else header_of_years(grid, uneven, titles, amount_columns)
  start = header else grid.rows[0].at
  look = body.look_at(grid.records[start].cells)
  placement = Placement {
    start,
    has_header: header is not none,
    evidence: evidence_of(look, body),
    titles,
  }

  Finding {
    placement,
    body,
    look,
    begun,
    is_middle_text,
    candidates,
    is_by_names: by_names is not none,
  }
}

// Picks the first candidate that names the most columns, or else the uneven row if it could be one.
fn header_over_values(
  grid: Grid,
  candidates: [HeaderCandidate],
  uneven: Size?,
  body: Profile,
) -> Size? {
  if candidates.min_by(each => -each.look.filled) is some(fullest) { return fullest.at }
  if body.look_at(grid.records[try uneven].cells).could_be_header() { uneven } else { none }
}

// The rows above the first row of data that have text in a column of numbers, dates or booleans.
fn candidates_over_values(grid: Grid, begun: Size, body: Profile) -> List<HeaderCandidate> {
  var candidates = List<HeaderCandidate>()
  if body.typed_columns() == 0 { return candidates }
  for row in grid.rows[last_block(grid, begun, body)..begun] {
    look = body.look_at(row.record.cells)
    if look.is_data() and not look.is_note { break }
    if look.could_be_header() { candidates.push(HeaderCandidate { at: row.at, look }) }
  }

  candidates
}

// A preamble can have as many cells as the table. Returns the last place in the first half of
// the rows, and before `begun`, where a gap is followed by a new header and its data, or else 0.
fn last_block(grid: Grid, begun: Size, body: Profile) -> Size {
  rows = grid.rows[..]
  for i in reverse 0..min(grid.first_half().size, begun) {
    if grid.opens_block(i)
        and rows[i].record.cells != rows[0].record.cells
        and body.look_at(rows[i].record.cells).is_surely_header()
        and body.look_at(rows[i + 1].record.cells).is_data() {
      return first_copy(rows, i)
    }
  }

  0
}

// A report that's printed in pages repeats its header.
fn first_copy(rows: [Row], i: Size) -> Size {
  rows.find_where(row => row.record.cells == rows[i].record.cells) else panic("a row equals itself")
}

// With only text below it, a header can't be proved. Most tables have one, so the first row after
// any titles is taken, unless it holds a value, or a name that turns up again in its column.
fn header_over_text(grid: Grid, begun: Size, body: Profile) -> Size? {
  is_narrow = body.used_columns <= 1
  row = grid.first_half().first_where(row => is_narrow or filled_count(row.record.cells) > 1)
    else grid.rows[0]
  names = row.record.cells[..]

  for column in 0..names.size {
    if body.shape_at(names, column).family is :number | :date { return none }
  }

  for offset, other in grid.sample() {
    // A second table's header may well share a name with the first's.
    i = grid.middle() + offset
    if i >= begun and grid.opens_block(i) { continue }

    // A whole row of the same names is the header again, at the top of a page.
    if other.at == row.at or (not is_narrow and other.record.cells == names) { continue }
    for column, name in names {
      if not name.is_blank() and other.record.cells[column] == name { return none }
    }
  }

  row.at
}

// Years can name columns as well as words can, in the uneven row or the first one after the titles.
// A sorted column may have all its years at one end, so this goes by every row and not the sample.
fn header_of_years(
  grid: Grid,
  uneven: Size?,
  titles: Size,
  amount_columns: AmountColumns,
) -> Size? {
  rows = grid.rows[titles..]
  if uneven is some(at) and names_by_years(grid.records[at].cells, rows, amount_columns) {
    return at
  }

  first = try rows.first()
  if names_by_years(first.record.cells, rows[1..], amount_columns) { first.at } else { none }
}

// Some programs end each row with a delimiter but not the header, or the other way around. Returns
// the record right above the grid's rows, if it differs from them in just that way.
fn uneven_row(grid: Grid, body: Profile) -> Size? {
  at = grid.rows[0].at - 1
  if at < grid.first { return none }
  cells = grid.records[at].cells[..]
  if body.lines_up(cells) and filled_count(cells) > 1 { at } else { none }
}

// The evidence about a table that's known to begin at record `start`, and to have a regular row.
pub fn evidence_for(
  records: [Record],
  start: Size,
  has_header: Bool,
  columns: Size,
) -> HeaderEvidence {
  grid = Grid(records, start, columns)
  amount_columns = AmountColumns.possible_in(grid).in_table(grid, start, has_header)
  body = opening.body_of(grid.rows, Profile(grid.sample(), amount_columns))
  evidence_of(body.look_at(records[start].cells), body)
}

fn evidence_of(look: Look, body: Profile) -> HeaderEvidence {
  HeaderEvidence { typed_columns: body.typed_columns(), labels: look.labels, values: look.values }
}
