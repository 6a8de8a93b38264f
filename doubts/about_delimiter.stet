// Every reason to doubt the delimiter.

import /layout/amount_columns { AmountColumnsByWidth }
import /layout/commas
import /layout/dialects { Contest }
import /layout/lines { Line, Source }
import /layout/records { Dialect, Record, Span, Splitter }
import /layout/scoring { Candidate, Given }

// Whether the scores or the lines speak for another delimiter, or for none.
pub fn has_rival(source: Source, contest: Contest) -> Bool {
  // A `sep=` line can't silence this, since the delimiter that it names wasn't used.
  is_one_column = contest.chosen.dialect.delimiter is none
  if is_one_column and could_be_split(contest) { return true }

  if contest.given.is_delimiter_settled { return false }
  (not is_one_column and is_close_call(source, contest))
    or is_split_evenly_by_another(source, contest.given, contest.chosen.dialect)
}

// Whether a table with no header has more than half of its rows cut at a decimal comma.
pub fn cuts_decimals(source: Source, contest: Contest, rows: [Record], has_header: Bool) -> Bool {
  if contest.given.is_delimiter_settled { return false }
  if has_header or contest.chosen.dialect.delimiter != ',' { return false }
  decimals = rows.count(row => {
    row.cells.size == 2 and commas.is_line_of_one_decimal(source.text_of(source.lines[row.first]))
  })

  decimals * 2 > rows.size
}

// Whether a file that's read as one column could be several. Unless quotes explain a delimiter, it
// counts in whichever style it splits the most lines.
fn could_be_split(contest: Contest) -> Bool {
  whole = contest.chosen
  (contest.best_split is some(split) and splits_many(split, whole))
    or (whole.quoted_cells == 0 and contest.candidates.any(other => splits_many(other, whole)))
}

// Whether a file that's split could be split elsewhere, or be one column.
fn is_close_call(source: Source, contest: Contest) -> Bool {
  contest.close_delimiters > 1
    or could_cut_cells(contest.chosen, contest.candidates, source, contest.given)
    or contest.is_one_number_a_line
    or has_only_prose_commas(source, contest.given, contest.chosen)
}

// Whether another delimiter splits over a quarter of the lines, evenly or not. Rows of only that
// delimiter are blank, so they don't count against it.
fn splits_many(other: Candidate, chosen: Candidate) -> Bool {
  uneven = max(other.irregular_lines - other.undelimited_lines - other.broken_lines, 0)
  lines = min(chosen.regular_lines, other.lines_above + other.regular_lines + other.irregular_lines)
  other.dialect.delimiter != chosen.dialect.delimiter and (other.regular_lines + uneven) * 4 > lines
}

// A few bad rows can make a file's own delimiter less regular than a character inside its cells.
fn could_cut_cells(
  chosen: Candidate,
  candidates: [Candidate],
  source: Source,
  given: Given,
) -> Bool {
  others = candidates.filter(other => splits_many(other, chosen))
  untidy_lines = chosen.lines_with_other_delimiters
  has_tidy_rival = others.any(other => other.lines_with_other_delimiters == 0)
  if chosen.dialect.delimiter != ',' {
    return has_tidy_rival and untidy_lines * 2 > chosen.regular_lines
  }

  // Commas turn up in numbers, so it takes less to doubt them.
  has_typed_rival = others.any(other => other.typed_cells >= max(chosen.typed_cells, 1))
  has_tidy_rival
    or (has_typed_rival and untidy_lines > 0)
    or (not others.is_empty()
      and source.lines[given.first_line..].any(
        line => commas.is_line_of_one_number(source.text_of(line))
      ))
}

// A column of names such as `Smith, J` splits evenly at its commas. So does one of decimals, below
// a title such as `Orders, as of March`.
fn has_only_prose_commas(source: Source, given: Given, split: Candidate) -> Bool {
  if split.dialect.delimiter != ',' { return false }
  var has_decimals = false
  for line in source.lines[given.first_line..] {
    contents = source.text_of(line)
    if commas.are_prose(contents) { continue }
    if not commas.is_line_of_one_number(contents) { return false }
    has_decimals = true
  }

  has_decimals or split.typed_cells == 0
}

// Whether another delimiter is on every line equally often, and not just in numbers and timestamps.
fn is_split_evenly_by_another(source: Source, given: Given, chosen: Dialect) -> Bool {
  scoring.delimiters.any(other => {
    other != chosen.delimiter
      and is_on_every_line(other, source, given.first_line, chosen)
      and not (other == ',' and has_commas_only_in_values(source, given, chosen))
  })
}

// Blank lines and quoted cells are left out.
fn is_on_every_line(other: u8, source: Source, first_line: Size, chosen: Dialect) -> Bool {
  var splitter = Splitter(source, chosen), end = first_line, usual: Int? = none
  while end < source.lines.size {
    first = end
    end = splitter.read(first)
    spans = splitter.spans[..]
    if not spans.is_empty() and spans.all(span => source.text[span.start..span.end].is_blank()) {
      continue
    }

    for line in source.lines[first..end] {
      if source.text_of(line).is_blank() { continue }
      count = count_outside_quotes(other, source.text.bytes, line, spans)
      if count == 0 or count != (usual else count) { return false }
      usual = count
    }
  }

  usual is not none
}

// `spans` are the cells of the line's record, which may have other lines too.
fn count_outside_quotes(wanted: u8, text: [u8], line: Line, spans: [Span]) -> Int {
  var count = text[line.start..line.end].count(byte => byte == wanted)
  for span in spans[spans.partition_point(each => each.end < line.start)..] {
    if span.start > line.end { break }
    if span.is_quoted {
      count -= text[max(span.start, line.start)..min(span.end, line.end)].count(
        byte => byte == wanted
      )
    }
  }

  count
}

// Whether each comma that isn't quoted is in a number or a timestamp.
fn has_commas_only_in_values(source: Source, given: Given, chosen: Dialect) -> Bool {
  amount_columns = AmountColumnsByWidth(source, given.first_line, chosen)
  var splitter = Splitter(source, chosen), end = given.first_line
  while end < source.lines.size {
    end = splitter.read(end)
    if splitter.spans.is_empty() { return false }
    for column, span in splitter.spans {
      cell = source.text[span.start..span.end]
      if span.is_quoted or not cell.has(',') { continue }
      is_among_amounts = amount_columns.has(splitter.spans.size, column)
      if not commas.is_number_or_timestamp(cell, is_among_amounts) { return false }
    }
  }

  true
}
