// Raises doubts about the whole file. Their reasons are in the modules beside this one.

import /doubts { Question }
import /layout/dialects { Contest }
import /layout/lines { Source }
import /layout/records { Dialect }
import /layout/starts { Search }
import ./about_delimiter
import ./about_header
import ./about_preamble
import ./about_quoting

pub fn after_scoring(source: Source, contest: Contest) -> List<Question> {
  var raised = List<Question>()
  chosen = contest.chosen
  if about_delimiter.has_rival(source, contest) { raised.push(:delimiter) }
  if chosen.dialect.delimiter is not none
      and chosen.irregular_lines >= max(chosen.regular_lines, 1) {
    raised.push(:column_count)
  }

  if about_quoting.has_rival(contest) { raised.push(:quoting) }
  raised
}

// Only for a start that's guessed.
pub fn after_placing(source: Source, dialect: Dialect, search: Search) -> List<Question> {
  var raised = List<Question>()
  grid = search.grid
  if search.whole is some(found) {
    // The preamble's doubt covers any header among its rows.
    skips_data = about_preamble.looks_like_data(grid, found)
    if about_header.is_unsure(grid, found)
        or (not skips_data and about_header.could_be_skipped(grid, found)) {
      raised.push(:header)
    }

    if skips_data { raised.push(:preamble) }
  }

  // A header that only the first rows have is always in doubt.
  for found in search.kept_headers {
    raised.push(:header)
    if about_preamble.looks_like_data(grid, found) { raised.push(:preamble) }
  }

  above = grid.records[..search.placement().start]
  if about_preamble.holds_other_dialect(source, above, dialect.delimiter) { raised.push(:preamble) }
  raised
}
