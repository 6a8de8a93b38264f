// Scores one dialect by how regular it makes a file's rows.

import /cells/shapes { shape_for_layout }
import ./amount_columns { AmountColumnsByWidth }
import ./commas
import ./lines { Source }
import ./profile { reach }
import ./records { Dialect, Quoting, Span, Splitter }

// The delimiters that are tried. Those that are rarer in ordinary text come first, and win ties.
pub const delimiters: [u8; 4] = ['\t', '|', ';', ',']

// What a dialect makes of a file. Blank lines are left out of every count of lines and rows.
pub data Candidate {
  dialect: Dialect,
  // How many cells a regular row has.
  columns: Int,
  regular_rows: Int,
  // The lines of those rows, which may have several each.
  regular_lines: Int,
  // Lines before the first regular row. They may be a preamble, so they cost nothing.
  lines_above: Int,
  // The other lines, and how many of those have no delimiter.
  irregular_lines: Int,
  undelimited_lines: Int,
  // Regular lines with a cell that's still in quotes, or that another delimiter would split.
  lines_with_stray_quotes: Int,
  lines_with_other_delimiters: Int,
  // The most numbers, dates and booleans in any one of the first regular rows.
  typed_cells: Int,
  // These three are counted over the whole file.
  quoted_cells: Int,
  escaped_cells: Int,
  broken_lines: Int,
  // Roughly, how many lines it explains. Higher is better.
  score: F64,
}

// What's settled before any dialect is scored.
pub data Given {
  // The lines before this one, counted from 0, are left out.
  first_line: Size = 0,
  // What that line is, if it's the answered start.
  top: Top? = none,
  // The delimiter that a `sep=` line names, and whether that or an answer has settled it.
  declared: u8? = none,
  is_delimiter_settled: Bool = false,
  // The answered style. Any quotes that it leaves in cells are known to be text.
  quoting: Quoting? = none,
  // A row needn't have the delimiter to be regular.
  allows_one_column: Bool = false,
  // How many cells a regular row has.
  columns: Int? = none,
}

pub type Top = header | data

// The rows that have one number of cells.
type Tally {
  lines_above: Int,
  undelimited_above: Int,
  rows: Int = 0,
  lines: Int = 0,
  // Rows that follow another of this width.
  repeats: Int = 0,
  // Rows whose last cell is empty.
  padded: Int = 0,
  in_double_quotes: Int = 0,
  in_single_quotes: Int = 0,
  with_other_delimiters: Int = 0,
  typed_cells: Int = 0,
}

// Typed cells only break ties, so they aren't worth looking for in more rows than this.
const rows_to_type = 100

pub fn score(source: Source, given: Given, dialect: Dialect) -> Candidate {
  claim result.dialect == dialect

  text = source.text[..]
  amount_columns = AmountColumnsByWidth(source, given.first_line, dialect)
  var splitter = Splitter(source, dialect), tallies = Map<Int, Tally>()
  var seen = 0, undelimited = 0, quoted_cells = 0, escaped_cells = 0, broken_lines = 0
  var end = given.first_line, last_width = 0

  while end < source.lines.size {
    first = end
    end = splitter.read(first)
    spans = splitter.spans[..]
    quoted_cells += spans.count(span => span.is_quoted)
    if not spans.is_empty() and spans.all(span => is_empty_in_some_style(text, span)) { continue }

    line_count = source.lines[first..end].count(line => not source.text_of(line).is_blank())
    if spans.is_empty() {
      broken_lines += 1
    } else if given.is_undelimited(spans.size, dialect) {
      undelimited += line_count
    } else {
      edit tally = tallies.get_or_insert(spans.size, Tally {
        lines_above: seen,
        undelimited_above: undelimited,
      })

      tally.add_row(text, spans, line_count, amount_columns)
      if spans.size == last_width { tally.repeats += 1 }
      if is_empty_in_some_style(text, spans[spans.size - 1]) { tally.padded += 1 }
    }

    seen += line_count
    last_width = spans.size
    escaped_cells += spans.count(span => span.has_escapes)
  }

  columns = given.columns
    else answered_width(source, given, dialect, tallies)
    else table_width(tallies)
    else 1
  regular = copy tallies.get(columns) else Tally { lines_above: 0, undelimited_above: 0 }
  irregular_lines = seen - regular.lines_above - regular.lines
  Candidate {
    dialect,
    columns,
    regular_rows: regular.rows,
    regular_lines: regular.lines,
    lines_above: regular.lines_above,
    irregular_lines,
    undelimited_lines: undelimited - regular.undelimited_above,
    lines_with_stray_quotes: regular.with_stray_quotes(),
    lines_with_other_delimiters: regular.with_other_delimiters,
    typed_cells: regular.typed_cells,
    quoted_cells,
    escaped_cells,
    broken_lines,
    score: regular.score(irregular_lines, given.quoting is not none),
  }
}

// A row such as `"",""` would otherwise count for the styles that don't see its quotes.
fn is_empty_in_some_style(text: Str, span: Span) -> Bool {
  cell = text[span.start..span.end]
  cell.is_blank() or (not span.is_quoted and cell is `""` | "''")
}

// Picks the width that has the most delimiters in runs of equal rows. So a short table outweighs a
// longer list of labels and values above it, and one very wide row counts for nothing.
fn table_width(tallies: Map<Int, Tally>) -> Int? {
  tallies
    .map((width, tally) => (width, tally))
    .min_by(((width, tally)) => (-tally.repeats * (width - 1), -tally.rows))
    .map(((width, _)) => width)
}

// The row at an answered start sets the width, unless this dialect makes no row of it. A header may
// differ from the rows by a trailing delimiter.
fn answered_width(
  source: Source,
  given: Given,
  dialect: Dialect,
  tallies: Map<Int, Tally>,
) -> Int? {
  top = try given.top
  cells = records.cells_at(source, dialect, given.first_line)
  filled = reach(cells)
  if filled == 0 or given.is_undelimited(cells.size, dialect) { return none }
  if top is :data { return cells.size }

  var fitting = copy tallies
  fitting.retain((width, tally) => {
    filled <= width <= cells.size or (width == cells.size + 1 and tally.padded * 2 >= tally.rows)
  })

  table_width(fitting) else cells.size
}

fn Given.is_undelimited(self, cells: Size, dialect: Dialect) -> Bool {
  cells == 1 and dialect.delimiter is not none and not @allows_one_column
}

fn Tally.add_row(
  edit self,
  text: Str,
  spans: [Span],
  line_count: Int,
  amount_columns: AmountColumnsByWidth,
) {
  var in_double_quotes = false, in_single_quotes = false, has_other_delimiter = false
  var has_opening_apostrophe = false
  for column, span in spans {
    if span.is_quoted { continue }
    cell = text[span.start..span.end].trim()
    in_double_quotes = in_double_quotes or is_in_double_quotes(cell)

    // A delimiter may come between the two, as in '1,5'.
    inner = cell.trim_prefix("'")
    has_opening_apostrophe = has_opening_apostrophe or inner.size < cell.size
    in_single_quotes = in_single_quotes or (has_opening_apostrophe and inner.ends_with("'"))
    has_other_delimiter = has_other_delimiter
      or (has_delimiter(cell)
        and not commas.is_number(cell, amount_columns.has(spans.size, column)))
  }

  if @rows < rows_to_type {
    var typed = 0
    for column, span in spans {
      shape = shape_for_layout(text[span.start..span.end], amount_columns.has(spans.size, column))
      if shape.is_value() { typed += 1 }
    }

    @typed_cells = max(@typed_cells, typed)
  }

  @rows += 1
  @lines += line_count
  if in_double_quotes {
    @in_double_quotes += line_count
  } else if in_single_quotes {
    @in_single_quotes += line_count
  }

  if has_other_delimiter { @with_other_delimiters += line_count }
}

// This includes a quote that's never closed, but not `"Best" pizza`.
fn is_in_double_quotes(cell: Str) -> Bool {
  cell.starts_with(`"`) and (cell.ends_with(`"`) or cell.count(`"`) % 2 == 1)
}

const delimiter_set = ascii_set_where(byte => delimiters.has(byte))
const not_commas = ascii_set_where(byte => delimiters.has(byte) and byte != ',')

// The commas of prose don't count.
fn has_delimiter(cell: Str) -> Bool {
  from = cell.find_in(delimiter_set) else return false
  rest = cell[from..]
  rest[0] != ',' or not commas.are_prose(rest) or rest.find_in(not_commas) is not none
}

// People put the odd word in apostrophes, so those only count if most lines have them.
fn Tally.with_stray_quotes(self) -> Int {
  @in_double_quotes + if @in_single_quotes * 2 > @lines { @in_single_quotes } else { 0 }
}

// The regular lines that have no stray quotes, scaled by the share of the table that's regular,
// and by as little as a half for other delimiters.
fn Tally.score(self, irregular_lines: Int, is_quoting_known: Bool) -> F64 {
  if @lines == 0 { return 0.0 }
  regularity = F64(@lines) / F64(@lines + irregular_lines)
  tidiness = 1.0 - F64(@with_other_delimiters) / F64(2 * @lines)
  stray = if is_quoting_known { 0 } else { @with_stray_quotes() }
  F64(@lines - stray) * regularity * tidiness
}
