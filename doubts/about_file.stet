// Raises every doubt about the whole file. There's a function for each step of reading it, since a
// step may use up what the one before it made. A reason that takes more than a line is in the
// module beside this one that's named for its doubt. cells/columns.stet raises the doubts about one
// column.

import /answers { Answers }
import /cells/rows { Column, Row }
import /doubts { Question }
import /layout/dialects { Contest }
import /layout/encoding { EncodingChoice }
import /layout/header { Placement }
import /layout/lines { Source }
import /layout/records { Dialect, Record }
import /layout/starts { Search }
import ./about_delimiter
import ./about_header { is_named_by_money, starts_with_text_misfit }
import ./about_preamble
import ./about_quoting { could_be_several_rows, look_like_rows }

pub fn after_decoding(encoded_as: EncodingChoice) -> List<Question> {
  var raised = List<Question>()
  if encoded_as.encoding is :windows_1252 { raised.push(:encoding) }
  if encoded_as.is_damaged { raised.push(:damaged_text) }
  raised
}

pub fn after_scoring(source: Source, contest: Contest) -> List<Question> {
  var raised = List<Question>()
  chosen = contest.chosen
  if about_delimiter.has_rival(source, contest) { raised.push(:delimiter) }
  if chosen.dialect.delimiter is not none
      and chosen.irregular_lines >= max(chosen.regular_lines, 1) {
    raised.push(:column_count)
  }

  if about_quoting.has_rival(contest) { raised.push(:quoting) }
  raised
}

// Only for a start that's guessed.
pub fn after_placing(source: Source, dialect: Dialect, search: Search) -> List<Question> {
  var raised = List<Question>()
  grid = search.grid
  if search.whole is some(found) {
    // The preamble's doubt covers any header among its rows.
    skips_data = about_preamble.looks_like_data(grid, found)
    if about_header.is_unsure(grid, found)
        or (not skips_data and about_header.could_be_skipped(grid, found)) {
      raised.push(:header)
    }

    if skips_data { raised.push(:preamble) }
  }

  // A header that only the first rows have is always in doubt.
  for found in search.kept_headers {
    raised.push(:header)
    if about_preamble.looks_like_data(grid, found) { raised.push(:preamble) }
  }

  above = grid.records[..search.placement().start]
  if about_preamble.holds_other_dialect(source, above, dialect.delimiter) { raised.push(:preamble) }
  raised
}

// `data` has the records that will be the table's rows.
pub fn after_accounting(
  source: Source,
  contest: Contest,
  data: [Record],
  has_header: Bool,
) -> List<Question> {
  claim every record in data {
    if look_like_rows(source, record.first, record.end, contest.chosen.dialect, record.cells.size) {
      result.has(:quoting)
    }
  }

  var raised = List<Question>()
  if about_delimiter.cuts_decimals(source, contest, data, has_header) { raised.push(:delimiter) }
  if data.any(record => could_be_several_rows(record, source, contest.chosen.dialect)) {
    raised.push(:quoting)
  }

  raised
}

pub fn after_typing(rows: [Row], table_columns: [Column], placement: Placement) -> List<Question> {
  claim if starts_with_text_misfit(rows, table_columns, placement.has_header)
      or is_named_by_money(table_columns) {
    result.has(:header)
  }

  if about_header.is_unsure_by_types(rows, table_columns, placement) { [:header] } else { [] }
}

// Several steps may raise one question. It's asked once, in the place where it was first raised,
// and not at all if it's been answered.
pub fn to_ask(raised: [Question], answers: Answers) -> List<Question> {
  claim every question: Question {
    result.has(question) == (raised.has(question) and not answers.ends(question))
  }

  var asked = List<Question>()
  for question in raised {
    if not answers.ends(question) { asked.push_unique(question) }
  }

  asked
}
