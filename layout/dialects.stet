// Chooses a delimiter and a quoting style from their scores.

import /answers { Answers }
import /doubts { Question }
import ./amount_columns { AmountColumnsByWidth }
import ./commas
import ./lines { Source }
import ./records { Dialect, Quoting }
import ./scoring { Candidate, Given, Top }
import ./starts { lines_above }
import ./other_delimiters

pub data DialectChoice {
  chosen: Candidate,
  // The first line names a delimiter, as in `sep=;`, so no other was tried unless it was answered.
  is_declared: Bool,
  // All that were scored, best first. One that reads the file just as a simpler one does is left
  // out.
  candidates: List<Candidate>,
}

pub fn DialectChoice.first_line(self) -> Size {
  if @is_declared { 1 } else { 0 }
}

// Another delimiter is a rival if it has this share of the best score.
const close_share = 0.9

// Those that a `sep=` line or an answer may name.
pub const nameable_delimiters = ascii_set("\t|;,:~^#!")

pub spec fn obeys(dialect: Dialect, answers: Answers) -> Bool {
  (if answers.delimiter is some(delimiter) { dialect.delimiter == delimiter.byte })
    and (answers.quoting is none or dialect.quoting == answers.quoting)
}

pub fn choose(source: Source, answers: Answers, edit doubts: List<Question>) -> DialectChoice {
  claim obeys(result.chosen.dialect, answers)

  declared = declared_delimiter(source)
  declared_lines = if declared is none { 0 } else { 1 }
  is_delimiter_known = declared is not none or answers.delimiter is not none
  given = Given {
    first_line: max(lines_above(answers.start), declared_lines),
    top: answers.start.map(start => if start.is_header { Top.header } else { Top.data }),
    quoting: answers.quoting,
    allows_one_column: answers.start is not none and is_delimiter_known,
  }

  var candidates = List<Candidate>()
  var chosen = match answers.delimiter {
    some(delimiter) => use_delimiter(source, given, delimiter.byte, edit candidates)
    none => guess_delimiter(source, given, declared, edit candidates, edit doubts)
  }

  if not is_delimiter_known and other_delimiters.split_every_line(source, given, chosen.dialect) {
    doubts.push_unique(:delimiter)
  }

  if chosen.dialect.delimiter is not none
      and chosen.irregular_lines >= max(chosen.regular_lines, 1) {
    doubts.push(:column_count)
  }

  if candidates.any(other => is_quoting_rival(other, chosen)) { doubts.push(:quoting) }

  if answers.start?.confirmed_width(source, declared_lines, chosen) is some(columns) {
    chosen = scoring.score(source, Given { ..given, columns }, chosen.dialect)
    for edit candidate in candidates {
      if candidate.dialect == chosen.dialect { candidate = chosen }
    }
  }

  candidates.sort_by(candidate => -candidate.score)
  DialectChoice { chosen, is_declared: declared is not none, candidates }
}

// An answered delimiter that splits no row gives one column.
fn use_delimiter(
  source: Source,
  given: Given,
  delimiter: u8?,
  edit candidates: List<Candidate>,
) -> Candidate {
  split = best_quoting(source, given, delimiter, edit candidates)
  if split.regular_rows > 0 { return split }

  candidates.clear()
  best_quoting(source, Given { ..given, allows_one_column: true }, delimiter, edit candidates)
}

fn guess_delimiter(
  source: Source,
  given: Given,
  declared: u8?,
  edit candidates: List<Candidate>,
  edit doubts: List<Question>,
) -> Candidate {
  claim given.quoting is none or result.dialect.quoting == given.quoting

  delimiters: List<u8> = match declared {
    some(delimiter) => [delimiter]
    none =>
      scoring.delimiters.filter(delimiter => source.text_from(given.first_line).has(delimiter))
  }

  var finalists = List<Candidate>()
  for delimiter in delimiters {
    invariant are_quoted_as(finalists, given)

    finalists.push(best_quoting(source, given, delimiter, edit candidates))
  }

  rivals = close_to_best(fitting_start(finalists, source, given))

  // The wrong delimiter leaves values stuck to their neighbors, and seldom splits the header.
  best = rivals.min_by(rival => (-rival.typed_cells, rival.lines_above, -rival.score))
  is_one_number_a_line =
    declared is none and best?.dialect.delimiter == ',' and has_only_numeric_commas(source, given)

  if best is some(split) and is_table(split, declared is not none, is_one_number_a_line) {
    has_rival = rivals.size > 1 or could_cut_cells(split, candidates, source, given)
    could_be_one_column =
      is_one_number_a_line or (declared is none and has_only_prose_commas(source, given, split))
    if has_rival or could_be_one_column { doubts.push(:delimiter) }
    copy split
  } else {
    whole = best_quoting(source, given, none, edit candidates)

    // Unless quotes explain a delimiter, it counts in whichever style it splits the most lines.
    is_split_too = (best is some(split) and splits_many(split, whole))
      or (whole.quoted_cells == 0 and candidates.any(other => splits_many(other, whole)))
    if is_split_too { doubts.push(:delimiter) }

    whole
  }
}

spec fn are_quoted_as(candidates: [Candidate], given: Given) -> Bool {
  every each in candidates {
    given.quoting is none or each.dialect.quoting == given.quoting
  }
}

// Excel reads a first line such as `sep=;` as naming the delimiter.
pub fn declared_delimiter(source: Source) -> u8? {
  line = try source.lines.first()
  [delimiter] = try source.text_of(line).bytes.strip_prefix("sep=") else return none
  if nameable_delimiters.has(delimiter) { delimiter } else { none }
}

// Scores each style with this delimiter, adds them to `candidates`, and returns the best.
fn best_quoting(
  source: Source,
  given: Given,
  delimiter: u8?,
  edit candidates: List<Candidate>,
) -> Candidate {
  claim result.dialect.delimiter == delimiter
  claim given.quoting is none or result.dialect.quoting == given.quoting

  if given.quoting is some(quoting) {
    answered = scoring.score(source, given, Dialect { delimiter, quoting })
    candidates.push(answered)
    return answered
  }

  tried = Quoting.all
    .filter(quoting => quoting.could_apply(source.text_from(given.first_line)))
    .map(quoting => scoring.score(source, given, Dialect { delimiter, quoting }))
    .filter(candidate => is_distinct(candidate))
  candidates.extend(tried)
  tried.min_by(candidate => (-candidate.score, candidate.lines_with_stray_quotes))
    else panic("the unquoted style is always tried")
}

// A style whose quotes or backslashes never come up reads the file as a simpler one does.
fn is_distinct(candidate: Candidate) -> Bool {
  quoting = candidate.dialect.quoting
  if quoting.has_backslashes { return candidate.escaped_cells > 0 }
  quoting is :unquoted or candidate.quoted_cells + candidate.broken_lines > 0
}

// A guessed delimiter has to split the row at an answered start. If none does, one that finds its
// quotes broken may still be the file's, and then the start is refused.
fn fitting_start(take finalists: List<Candidate>, source: Source, given: Given) -> List<Candidate> {
  claim if are_quoted_as(old finalists, given) { are_quoted_as(result, given) }

  if given.top is none or given.allows_one_column { return finalists }

  var splitting = List<Candidate>(), breaking = List<Candidate>()
  for finalist in finalists {
    cells = records.cells_at(source, finalist.dialect, given.first_line)
    if cells.size > 1 { splitting.push(finalist) }
    if cells.is_empty() { breaking.push(finalist) }
  }

  if splitting.is_empty() { breaking } else { splitting }
}

fn close_to_best(finalists: [Candidate]) -> List<Candidate> {
  claim every each in result {
    any finalist in finalists { finalist.dialect == each.dialect }
  }

  top = finalists.max_by(finalist => finalist.score) else return []
  if top.score == 0.0 { return [top] }
  finalists.filter(finalist => {
    // In a very short file, one title with a comma in it is a large share.
    is_one_line_short = finalist.score >= top.score - 1.0 and finalist.typed_cells > top.typed_cells
    finalist.score >= top.score * close_share or is_one_line_short
  })
}

// Lines such as 1,5 could be two integers or one decimal. This can decide the delimiter, so amounts
// only count if the file would be a column of them.
fn has_only_numeric_commas(source: Source, given: Given) -> Bool {
  unsplit = Dialect { delimiter: none, quoting: :unquoted }
  is_among_amounts = AmountColumnsByWidth(source, given.first_line, unsplit).has(1, 0)
  source.lines[given.first_line..].all(line => {
    contents = source.text_of(line).trim()
    not contents.has(',') or commas.is_number(contents, is_among_amounts)
  })
}

// A column of names such as `Smith, J` splits evenly at its commas. So does one of decimals, below
// a title such as `Orders, as of March`.
fn has_only_prose_commas(source: Source, given: Given, split: Candidate) -> Bool {
  if split.dialect.delimiter != ',' { return false }
  var has_decimals = false
  for line in source.lines[given.first_line..] {
    contents = source.text_of(line)
    if commas.are_prose(contents) { continue }
    if not commas.is_line_of_one_number(contents) { return false }
    has_decimals = true
  }

  has_decimals or split.typed_cells == 0
}

// Whether another delimiter splits over a quarter of the lines, evenly or not. Rows of only that
// delimiter are blank, so they don't count against it.
fn splits_many(other: Candidate, chosen: Candidate) -> Bool {
  uneven = max(other.irregular_lines - other.undelimited_lines - other.broken_lines, 0)
  lines = min(chosen.regular_lines, other.lines_above + other.regular_lines + other.irregular_lines)
  other.dialect.delimiter != chosen.dialect.delimiter and (other.regular_lines + uneven) * 4 > lines
}

// A few bad rows can make a file's own delimiter less regular than a character inside its cells.
fn could_cut_cells(
  chosen: Candidate,
  candidates: [Candidate],
  source: Source,
  given: Given,
) -> Bool {
  others = candidates.filter(other => splits_many(other, chosen))
  untidy_lines = chosen.lines_with_other_delimiters
  has_tidy_rival = others.any(other => other.lines_with_other_delimiters == 0)
  if chosen.dialect.delimiter != ',' {
    return has_tidy_rival and untidy_lines * 2 > chosen.regular_lines
  }

  // Commas turn up in numbers, so it takes less to doubt them.
  has_typed_rival = others.any(other => other.typed_cells >= max(chosen.typed_cells, 1))
  has_tidy_rival
    or (has_typed_rival and untidy_lines > 0)
    or (not others.is_empty()
      and source.lines[given.first_line..].any(
        line => commas.is_line_of_one_number(source.text_of(line))
      ))
}

// Whether the file has several columns, and not one in which a delimiter happens to turn up.
fn is_table(split: Candidate, is_declared: Bool, is_one_number_a_line: Bool) -> Bool {
  // With no other lines, it's a sheet of empty rows.
  if split.regular_lines == 0 { return split.irregular_lines == 0 }
  if is_declared { return true }
  if is_one_number_a_line { return split.lines_above + split.undelimited_lines == 0 }
  if split.lines_above == 0 { return split.regular_lines >= split.undelimited_lines }
  split.regular_rows > 1 and split.regular_lines > split.undelimited_lines
}

fn is_quoting_rival(other: Candidate, chosen: Candidate) -> Bool {
  if other.dialect.delimiter != chosen.dialect.delimiter or other == chosen { return false }
  if differ_only_outside_table(other, chosen) { return false }

  reads_as_many_lines = other.regular_lines - other.lines_with_stray_quotes
    >= chosen.regular_lines - chosen.lines_with_stray_quotes

  // Two stray quotes can pair up, and make one cell of all the good rows between them.
  finds_swallowed_rows =
    other.regular_lines >= chosen.regular_lines and other.regular_rows > chosen.regular_rows
  explains_stray_quotes =
    other.quoted_cells > 0 and other.lines_with_stray_quotes < chosen.lines_with_stray_quotes

  // A few cells in apostrophes don't count as stray, but may be all that needed quotes.
  finds_quotes = chosen.quoted_cells == 0 and other.quoted_cells > other.broken_lines
  mends_broken_lines =
    other.broken_lines < chosen.broken_lines and other.quoted_cells >= chosen.quoted_cells
  reads_as_many_lines
    or finds_swallowed_rows
    or explains_stray_quotes
    or finds_quotes
    or mends_broken_lines
}

// A title may be the only thing in double quotes. If a regular row had a quoted cell, the unquoted
// style would have counted it as stray.
fn differ_only_outside_table(a: Candidate, b: Candidate) -> Bool {
  [a, b].all(each => {
    each.dialect.quoting is :double | :unquoted
      and each.lines_with_stray_quotes == 0
      and (each.broken_lines == 0 or each.irregular_lines == 0)
  }) and (a.columns, a.lines_above, a.regular_lines) == (b.columns, b.lines_above, b.regular_lines)
}
