// Chooses a delimiter and a quoting style from their scores.

import /answers { Answers }
import ./amount_columns { AmountColumnsByWidth }
import ./commas
import ./lines { Source }
import ./records { Dialect, Quoting }
import ./scoring { Candidate, Given, Top }
import ./starts { lines_above }

pub data DialectChoice {
  chosen: Candidate,
  // The first line names a delimiter, as in `sep=;`, so no other was tried unless it was answered.
  is_declared: Bool,
  // All that were scored, best first. One that reads the file just as a simpler one does is left
  // out.
  candidates: List<Candidate>,
}

// What the scores showed, with all that the doubts about them need.
pub data Contest {
  given: Given,
  chosen: Candidate,
  // In the order that they were scored.
  candidates: List<Candidate>,
  // The rest is only for a delimiter that wasn't answered. The best one may lose to one column.
  best_split: Candidate? = none,
  // How many delimiters have the best score, or nearly.
  close_delimiters: Int = 0,
  // The best is the comma, but each line that has one is a number.
  is_one_number_a_line: Bool = false,
}

// What the caller is told.
pub fn Contest.choice(self) -> DialectChoice {
  DialectChoice {
    chosen: @chosen,
    is_declared: @given.declared is not none,
    candidates: @candidates.sorted_by(candidate => -candidate.score),
  }
}

// Another delimiter is a rival if it has this share of the best score.
const close_share = 0.9

// Those that a `sep=` line or an answer may name.
pub const nameable_delimiters = ascii_set("\t|;,:~^#!")

pub spec fn obeys(dialect: Dialect, answers: Answers) -> Bool {
  (if answers.delimiter is some(delimiter) { dialect.delimiter == delimiter.byte })
    and (answers.quoting is none or dialect.quoting == answers.quoting)
}

// Scores the dialects that the answers allow, and picks one.
pub fn compare(source: Source, answers: Answers) -> Contest {
  claim obeys(result.chosen.dialect, answers)

  declared = declared_delimiter(source)
  is_delimiter_settled = declared is not none or answers.delimiter is not none
  given = Given {
    first_line: max(lines_above(answers.start), declared_lines(declared)),
    top: answers.start.map(start => if start.is_header { Top.header } else { Top.data }),
    declared,
    is_delimiter_settled,
    quoting: answers.quoting,
    allows_one_column: answers.start is not none and is_delimiter_settled,
  }

  match answers.delimiter {
    some(delimiter) => use_delimiter(source, given, delimiter.byte)
    none => guess_delimiter(source, given)
  }
}

// An answered delimiter that splits no row gives one column.
fn use_delimiter(source: Source, given: Given, delimiter: u8?) -> Contest {
  var candidates = List<Candidate>()
  var chosen = best_quoting(source, given, delimiter, edit candidates)
  if chosen.regular_rows == 0 {
    candidates.clear()
    chosen =
      best_quoting(source, Given { ..given, allows_one_column: true }, delimiter, edit candidates)
  }

  Contest { given, chosen, candidates }
}

fn guess_delimiter(source: Source, given: Given) -> Contest {
  claim given.quoting is none or result.chosen.dialect.quoting == given.quoting

  delimiters: List<u8> = match given.declared {
    some(delimiter) => [delimiter]
    none =>
      scoring.delimiters.filter(delimiter => source.text_from(given.first_line).has(delimiter))
  }

  var candidates = List<Candidate>(), finalists = List<Candidate>()
  for delimiter in delimiters {
    finalists.push(best_quoting(source, given, delimiter, edit candidates))
  }

  rivals = close_to_best(fitting_start(finalists, source, given))

  // The wrong delimiter leaves values stuck to their neighbors, and seldom splits the header.
  best = rivals.min_by(rival => (-rival.typed_cells, rival.lines_above, -rival.score))
  is_one_number_a_line = not given.is_delimiter_settled
    and best?.dialect.delimiter == ','
    and has_only_numeric_commas(source, given)

  chosen = if best is some(split) and is_table(split, given, is_one_number_a_line) {
    copy split
  } else {
    best_quoting(source, given, none, edit candidates)
  }

  Contest {
    given,
    chosen,
    candidates,
    best_split: best,
    close_delimiters: rivals.size,
    is_one_number_a_line,
  }
}

spec fn are_quoted_as(candidates: [Candidate], given: Given) -> Bool {
  every each in candidates {
    given.quoting is none or each.dialect.quoting == given.quoting
  }
}

// Excel reads a first line such as `sep=;` as naming the delimiter.
pub fn declared_delimiter(source: Source) -> u8? {
  line = try source.lines.first()
  [delimiter] = try source.text_of(line).bytes.strip_prefix("sep=") else return none
  if nameable_delimiters.has(delimiter) { delimiter } else { none }
}

// How many lines at the top are preamble for naming the `declared` delimiter.
pub fn declared_lines(declared: u8?) -> Size {
  if declared is none { 0 } else { 1 }
}

// Scores each style with this delimiter, adds them to `candidates`, and returns the best.
fn best_quoting(
  source: Source,
  given: Given,
  delimiter: u8?,
  edit candidates: List<Candidate>,
) -> Candidate {
  claim result.dialect.delimiter == delimiter
  claim given.quoting is none or result.dialect.quoting == given.quoting

  if given.quoting is some(quoting) {
    answered = scoring.score(source, given, Dialect { delimiter, quoting })
    candidates.push(answered)
    return answered
  }

  tried = Quoting.all
    .filter(quoting => quoting.could_apply(source.text_from(given.first_line)))
    .map(quoting => scoring.score(source, given, Dialect { delimiter, quoting }))
    .filter(candidate => is_distinct(candidate))
  candidates.extend(tried)
  tried.min_by(candidate => (-candidate.score, candidate.lines_with_stray_quotes))
    else panic("the unquoted style is always tried")
}

// A style whose quotes or backslashes never come up reads the file as a simpler one does.
fn is_distinct(candidate: Candidate) -> Bool {
  quoting = candidate.dialect.quoting
  if quoting.has_backslashes { return candidate.escaped_cells > 0 }
  quoting is :unquoted or candidate.quoted_cells + candidate.broken_lines > 0
}

// A guessed delimiter has to split the row at an answered start. If none does, one that finds its
// quotes broken may still be the file's, and then the start is refused.
fn fitting_start(take finalists: List<Candidate>, source: Source, given: Given) -> List<Candidate> {
  claim if are_quoted_as(old finalists, given) { are_quoted_as(result, given) }

  if given.top is none or given.allows_one_column { return finalists }

  var splitting = List<Candidate>(), breaking = List<Candidate>()
  for finalist in finalists {
    cells = records.cells_at(source, finalist.dialect, given.first_line)
    if cells.size > 1 { splitting.push(finalist) }
    if cells.is_empty() { breaking.push(finalist) }
  }

  if splitting.is_empty() { breaking } else { splitting }
}

fn close_to_best(finalists: [Candidate]) -> List<Candidate> {
  claim every each in result {
    any finalist in finalists { finalist.dialect == each.dialect }
  }

  top = finalists.max_by(finalist => finalist.score) else return []
  if top.score == 0.0 { return [top] }
  finalists.filter(finalist => {
    // In a very short file, one title with a comma in it is a large share.
    is_one_line_short = finalist.score >= top.score - 1.0 and finalist.typed_cells > top.typed_cells
    finalist.score >= top.score * close_share or is_one_line_short
  })
}

// Lines such as 1,5 could be two integers or one decimal. This can decide the delimiter, so amounts
// only count if the file would be a column of them.
fn has_only_numeric_commas(source: Source, given: Given) -> Bool {
  unsplit = Dialect { delimiter: none, quoting: :unquoted }
  is_among_amounts = AmountColumnsByWidth(source, given.first_line, unsplit).has(1, 0)
  source.lines[given.first_line..].all(line => {
    contents = source.text_of(line).trim()
    not contents.has(',') or commas.is_number(contents, is_among_amounts)
  })
}

// Whether the file has several columns, and not one in which a delimiter happens to turn up.
fn is_table(split: Candidate, given: Given, is_one_number_a_line: Bool) -> Bool {
  // With no other lines, it's a sheet of empty rows.
  if split.regular_lines == 0 { return split.irregular_lines == 0 }
  if given.is_delimiter_settled { return true }
  if is_one_number_a_line { return split.lines_above + split.undelimited_lines == 0 }
  if split.lines_above == 0 { return split.regular_lines >= split.undelimited_lines }
  split.regular_rows > 1 and split.regular_lines > split.undelimited_lines
}
