// Every reason to doubt the quoting.

import /layout/dialects { Contest }
import /layout/lines { Source }
import /layout/records { Dialect, Record }
import /layout/scoring { Candidate }

// Whether another style, with the same delimiter, fits nearly as well.
pub fn has_rival(contest: Contest) -> Bool {
  contest.candidates.any(other => is_rival(other, contest.chosen))
}

fn is_rival(other: Candidate, chosen: Candidate) -> Bool {
  if other.dialect.delimiter != chosen.dialect.delimiter or other == chosen { return false }
  if differ_only_outside_table(other, chosen) { return false }

  reads_as_many_lines = other.regular_lines - other.lines_with_stray_quotes
    >= chosen.regular_lines - chosen.lines_with_stray_quotes

  // Two stray quotes can pair up, and make one cell of all the good rows between them.
  finds_swallowed_rows =
    other.regular_lines >= chosen.regular_lines and other.regular_rows > chosen.regular_rows
  explains_stray_quotes =
    other.quoted_cells > 0 and other.lines_with_stray_quotes < chosen.lines_with_stray_quotes

  // A few cells in apostrophes don't count as stray, but may be all that needed quotes.
  finds_quotes = chosen.quoted_cells == 0 and other.quoted_cells > other.broken_lines
  mends_broken_lines =
    other.broken_lines < chosen.broken_lines and other.quoted_cells >= chosen.quoted_cells
  reads_as_many_lines
    or finds_swallowed_rows
    or explains_stray_quotes
    or finds_quotes
    or mends_broken_lines
}

// A title may be the only thing in double quotes. If a regular row had a quoted cell, the unquoted
// style would have counted it as stray.
fn differ_only_outside_table(a: Candidate, b: Candidate) -> Bool {
  [a, b].all(each => {
    each.dialect.quoting is :double | :unquoted
      and each.lines_with_stray_quotes == 0
      and (each.broken_lines == 0 or each.irregular_lines == 0)
  }) and (a.columns, a.lines_above, a.regular_lines) == (b.columns, b.lines_above, b.regular_lines)
}

// `first..end` is several lines, and each is blank or has the delimiters of two or more `columns`.
pub spec fn look_like_rows(
  source: Source,
  first: Int,
  end: Int,
  dialect: Dialect,
  columns: Int,
) -> Bool {
  opaque
  delimiter = dialect.delimiter else return false
  columns >= 2 and end - first >= 2 and every at, line in source.lines {
    if first <= at < end and not source.text_of(line).is_blank() {
      source.text_of(line).bytes.count(byte => byte == delimiter) >= columns - 1
    }
  }
}

// Two stray quotes that happen to pair up make one record of the rows between them.
pub fn could_be_several_rows(record: Record, source: Source, dialect: Dialect) -> Bool {
  claim result == look_like_rows(source, record.first, record.end, dialect, record.cells.size)

  delimiter = dialect.delimiter else return false
  record.cells.size > 1
    and record.end - record.first > 1
    and source.lines[record.first..record.end].all(line => {
      written = source.text_of(line)
      written.is_blank() or written.bytes.count(byte => byte == delimiter) >= record.cells.size - 1
    })
}
