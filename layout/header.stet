// Finds where the table starts, and whether its first row names the columns.

import /cells/amounts
import /cells/shapes { shape_for_layout }
import /cells/symbols
import /doubts { Question }
import ./amount_columns { AmountColumns }
import ./grid { Grid, Row }
import ./opening
import ./profile { Look, Profile, filled_count, names_by_years, reach }
import ./records { Record }

// Why the table's first row was taken as a header, or wasn't.
pub data HeaderEvidence {
  // The columns that hold numbers, dates or booleans further down.
  typed_columns: Int,
  // The first row's cells in those columns that are of another type, and those that are of the
  // same.
  labels: Int,
  values: Int,
}

// The table begins at the record numbered `start`, which is its header if it has one.
pub data Placement {
  start: Size,
  has_header: Bool,
  evidence: HeaderEvidence,
  // How many of the rows at the top are titles. With no header below them, they're data.
  titles: Size = 0,
}

// The first record has filled cells, and one for each column unless it's the header.
pub spec fn Placement.is_on_row(self, records: [Record], columns: Int) -> Bool {
  records.get(@start) is some(top)
    and not top.is_blank()
    and not top.is_broken()
    and (@has_header or top.cells.size == columns)
}

// A preamble with more rows than this may well be a table itself.
const long_preamble = 20

// Notes often have two values of a kind in a row, such as From and To, and seldom more.
const alike_values = 3

pub fn place(grid: Grid, edit doubts: List<Question>) -> Placement {
  rows = grid.rows[..]
  if rows.is_empty() {
    return Placement {
      start: grid.first,
      has_header: false,
      evidence: HeaderEvidence { typed_columns: 0, labels: 0, values: 0 },
    }
  }

  amount_columns = guess_amounts(grid)
  var placement = place_rows(grid, amount_columns, edit doubts)
  if not amount_columns.has_any_amount { return placement }

  // Amounts far down can make a header such as `Item,25%` look like data. So the table is also read
  // without them, and keeps the header that it has then.
  for end in ends_above_amounts(grid, body_of(grid, amount_columns)) {
    early = grid.cut_after(end)
    early_amounts = guess_amounts(early)
    var early_doubts: List<Question> = [:header]
    alone = place_rows(early, early_amounts, edit early_doubts)
    is_lost = alone.has_header
      and early.rows.count(row => row.at > alone.start) >= opening.rows_to_begin
      and (not placement.has_header or placement.start < alone.start)
    if is_lost and could_unseat_header(rows[end..], early_amounts, alone.evidence) {
      placement = alone
      for question in early_doubts { doubts.push_unique(question) }
    }
  }

  placement
}

// Which columns hold amounts depends on where the data starts. So that's first found with every
// amount as a number.
fn guess_amounts(grid: Grid) -> AmountColumns {
  possible = AmountColumns.possible_in(grid)
  if not possible.has_any_amount { return possible }
  var trial_doubts = List<Question>()
  trial = place_rows(grid, possible, edit trial_doubts)
  possible.in_table(grid, trial.start, trial.has_header)
}

// For each place where a lost header's rows could begin, returns that of the first row below ten of
// them that has an amount. The header is at the very top, or where data begins, at first or after a
// gap. In each place it may read as a row itself, or be right above one.
fn ends_above_amounts(grid: Grid, body: Profile) -> List<Size> {
  rows = grid.rows[..]
  var tops: List<Size> = [0, 1], has_data = false
  for i, row in rows[..opening.end(rows, body)] {
    if not body.is_row_of_data(row.record.cells) { continue }
    if not has_data or grid.follows_gap(i) { tops.extend([i, i + 1]) }
    has_data = true
  }

  var ends = List<Size>()
  for top in tops {
    var end = max(top + opening.rows_to_begin, ends.last() else 0)
    while end < rows.size and not has_amount(rows[end]) { end += 1 }
    if end >= rows.size { break }
    ends.push_unique(end)
  }

  ends
}

fn has_amount(row: Row) -> Bool {
  row.record.cells.any(cell => amounts.symbol_of(cell) is not none)
}

// Any percentage in the `later` rows could. Money only counts where it's new to its column, and not
// below rows of only text, which don't count above plain numbers either.
fn could_unseat_header(later: [Row], early_amounts: AmountColumns, early: HeaderEvidence) -> Bool {
  for row in later {
    for column, cell in row.record.cells {
      symbol = amounts.symbol_of(cell) else continue
      if symbol is :percent or (early.typed_columns > 0 and not early_amounts.has(column)) {
        return true
      }
    }
  }

  false
}

fn place_rows(grid: Grid, amount_columns: AmountColumns, edit doubts: List<Question>) -> Placement {
  (records, rows, columns) = (grid.records, grid.rows[..], grid.columns)
  middle = middle_of(grid, amount_columns)
  if middle.typed_columns() == 0 { doubts.push(:header) }
  body = opening.earlier_table(rows, middle) else middle

  // Only the rows before this one can be preamble or the header.
  begun = opening.end(rows, body)
  titles = rows.find_where(row => not body.is_title(row.record.cells)) else rows.size
  uneven = uneven_row(grid, body)
  by_names = header_of_names(grid, uneven, begun, body, edit doubts)
  header = by_names else header_of_years(records, uneven, rows[titles..], amount_columns)
  start = header else rows[0].at
  top = records[start].cells[..]
  look = body.look_at(top)
  above = records[grid.first..start]

  // A header with too many or too few cells would have been skipped with the preamble.
  is_sure = if header is none {
    above.all(record => record.is_blank())
      and not could_hide_header(rows[titles..], body)
      and not has_early_header(rows[..begun], body)
  } else {
    by_names is not none
      and look.is_surely_header()
      and rows.all(row => reach(row.record.cells) <= top.size)
  }

  has_rival = has_header_below_notes(grid, start, begun, top, body)
    or has_second_header(grid, begun, top, body)
  if not is_sure or has_rival { doubts.push_unique(:header) }

  if holds_data(above, columns, body) or holds_table(above) {
    doubts.push(:preamble)
  } else if above.any(record => could_be_skipped_header(record.cells, top, columns, body)) {
    doubts.push_unique(:header)
  }

  Placement { start, has_header: header is not none, evidence: evidence_of(look, body), titles }
}

// The evidence about a table that's known to begin at record `start`, and to have a regular row.
pub fn evidence_for(
  records: [Record],
  start: Size,
  has_header: Bool,
  columns: Size,
) -> HeaderEvidence {
  grid = Grid(records, start, columns)
  body = body_of(grid, AmountColumns.possible_in(grid).in_table(grid, start, has_header))
  evidence_of(body.look_at(records[start].cells), body)
}

fn evidence_of(top: Look, body: Profile) -> HeaderEvidence {
  HeaderEvidence { typed_columns: body.typed_columns(), labels: top.labels, values: top.values }
}

fn body_of(grid: Grid, amount_columns: AmountColumns) -> Profile {
  middle = middle_of(grid, amount_columns)
  opening.earlier_table(grid.rows, middle) else middle
}

fn middle_of(grid: Grid, amount_columns: AmountColumns) -> Profile {
  Profile(grid.sample().map(row => row.record), amount_columns)
}

// Looks for a header by the text in it.
fn header_of_names(
  grid: Grid,
  uneven: Size?,
  begun: Size,
  body: Profile,
  edit doubts: List<Question>,
) -> Size? {
  if body.typed_columns() == 0 { return uneven else header_over_text(grid, begun, body) }
  block = grid.rows[last_block(grid, begun, body)..begun]
  if header_over_values(block, body, edit doubts) is some(at) { return at }
  if body.look_at(grid.records[try uneven].cells).could_be_header() { uneven } else { none }
}

// A preamble can have as many cells as the table. Returns the last place in the first half of
// the rows, and before `begun`, where a gap is followed by a new header and its data, or else 0.
fn last_block(grid: Grid, begun: Size, body: Profile) -> Size {
  rows = grid.rows[..]
  for i in reverse 0..min(grid.first_half().size, begun) {
    if grid.opens_block(i)
        and rows[i].record.cells != rows[0].record.cells
        and body.look_at(rows[i].record.cells).is_surely_header()
        and body.look_at(rows[i + 1].record.cells).is_data() {
      return first_copy(rows, i)
    }
  }

  0
}

// Whether a place that `last_block` passed over, below record `start`, could still be the header.
fn has_header_below_notes(
  grid: Grid,
  start: Size,
  begun: Size,
  top: [Text],
  body: Profile,
) -> Bool {
  rows = grid.rows[..]
  for i in 0..min(grid.first_half().size, begun) {
    cells = rows[i].record.cells[..]
    if rows[i].at <= start or not grid.follows_gap(i) or cells == top { continue }
    if body.look_at(cells).could_be_header()
        or body.has_only_blanks_above_values(cells)
        or body.could_name_next_row(cells, rows[i + 1].record.cells) {
      return true
    }
  }

  false
}

// Whether a row from `begun` on could head another table. One that repeats `top` starts a page.
fn has_second_header(grid: Grid, begun: Size, top: [Text], body: Profile) -> Bool {
  for i in begun..grid.rows.size {
    cells = grid.rows[i].record.cells[..]
    if not grid.opens_block(i) or cells == top { continue }
    if body.look_at(cells).is_surely_header() or body.is_named_by_years(cells) { return true }
  }

  false
}

// A report that's printed in pages repeats its header.
fn first_copy(rows: [Row], i: Size) -> Size {
  rows.find_where(row => row.record.cells == rows[i].record.cells) else panic("a row equals itself")
}

// Of the rows above the first row of data, picks the first that names the most columns.
fn header_over_values(rows: [Row], body: Profile, edit doubts: List<Question>) -> Size? {
  var candidates = List<(Size, Look)>()
  for row in rows {
    look = body.look_at(row.record.cells)
    if look.is_data() and not look.is_note { break }
    if look.could_be_header() { candidates.push((row.at, look)) }
  }

  if candidates.count(((_, look)) => look.values == 0 and not look.is_note) > 1 {
    doubts.push_unique(:header)
  }

  candidates.min_by(((_, look)) => -look.filled).map(((at, _)) => at)
}

// With only text below it, a header can't be proved. Most tables have one, so the first row after
// any titles is taken, unless it holds a value, or a name that turns up again in its column.
fn header_over_text(grid: Grid, begun: Size, body: Profile) -> Size? {
  is_narrow = body.used_columns <= 1
  row = grid.first_half().first_where(row => is_narrow or filled_count(row.record.cells) > 1)
    else grid.rows[0]
  names = row.record.cells[..]

  for column in 0..names.size {
    if body.shape_at(names, column).family is :number | :date { return none }
  }

  for offset, other in grid.sample() {
    // A second table's header may well share a name with the first's.
    i = grid.middle() + offset
    if i >= begun and grid.opens_block(i) { continue }

    // A whole row of the same names is the header again, at the top of a page.
    if other.at == row.at or (not is_narrow and other.record.cells == names) { continue }
    for column, name in names {
      if not name.is_blank() and other.record.cells[column] == name { return none }
    }
  }

  row.at
}

// Years can name columns as well as words can. `rows` begin after any titles. A sorted column may
// have all its years at one end, so this goes by every row and not by the sample.
fn header_of_years(
  records: [Record],
  uneven: Size?,
  rows: [Row],
  amount_columns: AmountColumns,
) -> Size? {
  if uneven is some(at) and names_by_years(records[at].cells, rows, amount_columns) { return at }
  top = try rows.first()
  if names_by_years(top.record.cells, rows[1..], amount_columns) { top.at } else { none }
}

// Whether the top of a table in which no header was found could be one after all.
fn could_hide_header(rows: [Row], body: Profile) -> Bool {
  top = rows.first() else return false
  body.has_only_blanks_above_values(top.record.cells) or has_years_below_notes(rows, body)
}

// A note such as `Account,123` may read as data, and hide the header that's right below it.
fn has_early_header(opening_rows: [Row], body: Profile) -> Bool {
  opening_rows.any(row => body.look_at(row.record.cells).is_surely_header())
}

// Notes such as `Account,123,,` could be short rows of data, or a preamble to the years below them.
fn has_years_below_notes(rows: [Row], body: Profile) -> Bool {
  notes = rows.find_where(row => not body.is_note(row.record.cells)) else return false
  notes > 0 and body.is_named_by_years(rows[notes].record.cells)
}

// Some programs end each row with a delimiter but not the header, or the other way around. Returns
// the record right above the grid's rows, if it differs from them in just that way.
fn uneven_row(grid: Grid, body: Profile) -> Size? {
  at = grid.rows[0].at - 1
  if at < grid.first { return none }
  cells = grid.records[at].cells[..]
  if lines_up(cells, grid.columns, body) and filled_count(cells) > 1 { at } else { none }
}

// Whether a row has the table's cells, give or take some empty ones at its end.
fn lines_up(cells: [Text], columns: Size, body: Profile) -> Bool {
  cells.size >= body.used_columns and cells.size >= columns - 1 and reach(cells) <= columns
}

// Whether a row of the preamble would do as the header. Then `top` may only be a row with misfits.
fn could_be_skipped_header(cells: [Text], top: [Text], columns: Size, body: Profile) -> Bool {
  is_padded = body.is_note(cells) and reach(cells) < body.used_columns
  if filled_count(cells) == 0 or is_padded or not lines_up(cells, columns, body) { return false }
  if is_prose(cells) and not is_prose(top) { return false }
  body.look_at(cells).could_be_header()
    or body.is_named_by_years(cells)
    or (cells.size == columns and body.has_only_blanks_above_values(cells))
}

// A title such as `Orders, as of March` splits into cells that begin with a space.
fn is_prose(cells: [Text]) -> Bool {
  cells.size > 1 and cells[1..].all(cell => cell.starts_with(" "))
}

// Whether a preamble has rows that could belong to the table.
fn holds_data(above: [Record], columns: Size, body: Profile) -> Bool {
  for at, record in above {
    if record.cells.size != columns { continue }
    look = body.look_at(record.cells)
    if look.is_data() and (not look.is_note or at == above.size - 1) { return true }
  }

  false
}

// Whether a preamble has more than titles and notes, and so may be a table of its own.
fn holds_table(above: [Record]) -> Bool {
  if above.count(record => not record.is_blank()) > long_preamble { return true }
  if above.count(record => is_more_than_note(record.cells)) > 1 { return true }
  for end in alike_values..above.size {
    if names_values(above[end - alike_values..end + 1]) { return true }
  }

  false
}

// A note begins with its label, and has at most one value.
fn is_more_than_note(cells: [Text]) -> Bool {
  first = cells.first_where(cell => not cell.is_blank()) else return false
  filled_count(cells) > 2 or shape_for_layout(first, true).is_value()
}

// Whether the rows' second cells are a name, and then values of one type.
fn names_values(run: [Record]) -> Bool {
  cells = run.map(record => if record.cells.size > 1 { record.cells[1][..] } else { "" })
  is_among_amounts = symbols.commonest(cells[1..]).1 is not none
  shapes = cells.map(cell => shape_for_layout(cell, is_among_amounts))
  shapes[0] is :text
    and shapes[1].is_value()
    and shapes[1..].all(shape => shape.family == shapes[1].family)
}
