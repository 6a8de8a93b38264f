// Works out how an uploaded table was written, and reads it.

import ./answers { Answered, Answers }
import ./cells/column_answers { ColumnAnswers }
import ./cells/columns { fit_equally, needs_an_order }
import ./cells/rows {
  Column, Misfit, Row, are_named_by, cells_in, doubts_weak_format, is_row_of, locate_exactly,
  settles_dates,
}
import ./cells/values { keeps_zeros }
import ./doubts { Doubt, Question }
import ./doubts/about_file
import ./doubts/about_header { is_named_by_money, starts_with_text_misfit }
import ./doubts/about_quoting { look_like_rows }
import ./layout/account {
  Passage, Rejection, Role, account_for, begin_at, has_preamble_first, header_in, hold_exactly,
  is_fairly_marked, marks_blanks, with_role,
}
import ./layout/confirming
import ./layout/dialects { DialectChoice, obeys }
import ./layout/encoding { EncodingChoice, NotText }
import ./layout/header { HeaderEvidence }
import ./layout/lines { Source, line_count }
import ./layout/records { Record, cover }
import ./layout/starts { Start, lines_above }
import ./refusals { Refusal }

pub data Table {
  encoding: EncodingChoice,
  dialect: DialectChoice,
  has_header: Bool,
  header_evidence: HeaderEvidence,
  columns: List<Column>,
  rows: List<Row>,
  misfits: List<Misfit>,
  // What became of each line. Line 1 is at index 0.
  lines: List<Role>,
  preamble: List<Passage>,
  rejected: List<Rejection>,
  // The guesses that the data couldn't settle.
  doubts: List<Doubt>,
  answered: Answered,
}

// A line's role is data, preamble or rejected just when one entry of that list has the line.
spec fn Table.accounts_for_lines(self) -> Bool {
  hold_exactly(@preamble, @lines, :preamble)
    and hold_exactly(@rejected.map(each => each.passage), @lines, :rejected)
    and every at in 0..@lines.size {
      @rows.count(row => row.first_line <= at + 1 <= row.last_line)
        == if @lines[at] is :data { 1 } else { 0 }
    }
}

// The text of each preamble entry and rejected row is what its lines held.
spec fn Table.quotes_its_lines(self, source: Source) -> Bool {
  (every passage in @preamble { passage.is_from(source) })
    and every each in @rejected { each.passage.is_from(source) }
}

// The records are the whole text, as the dialect that was chosen spells it.
spec fn Table.is_split_into(self, split: [Record], source: Source) -> Bool {
  cover(split, source.lines.size)
    and every record in split { record.is_from(source, @dialect.chosen.dialect) }
}

// The rows are the records that are marked as data, in order, and each value is from its own cell.
spec fn Table.has_rows_of(self, data: [Record]) -> Bool {
  @rows.size == data.size and every at, row in @rows { is_row_of(row, data[at], @columns) }
}

// The header's cells name the columns, and no row that fits them is rejected.
spec fn Table.follows_header_in(self, split: [Record]) -> Bool {
  names = header_in(split, @lines)
  are_named_by(@columns, names)
    and every record in split { is_fairly_marked(record, @lines, names, @columns.size) }
}

// Each column that has answers is there, and is read as they say.
spec fn Table.obeys_columns_of(self, data: [Record], answers: Answers) -> Bool {
  (every at, about in answers.columns { 0 <= at < @columns.size or about == ColumnAnswers {} })
    and every at, column in @columns { column.obeys(at, data, answers.about(at), @doubts) }
}

spec fn Table.settles_dates_of(self, data: [Record], answers: Answers) -> Bool {
  every at, column in @columns {
    settles_dates(column.format, at, data, answers.about(at), @doubts)
  }
}

spec fn Table.doubts_weak_formats_of(self, data: [Record], answers: Answers) -> Bool {
  every at, column in @columns {
    doubts_weak_format(column.format, at, data, answers.about(at), @doubts)
  }
}

// Whatever type its column got, a cell never loses its zeros, or becomes a date on a coin toss.
spec fn Table.spoils_no_cell_of(self, data: [Record], answers: Answers) -> Bool {
  @rows.size == data.size and every at, record in data {
    @rows[at].values.size == record.cells.size and every column, cell in record.cells {
      value = @rows[at].values[column]
      earliest = answers.about(column).earliest()
      is_toss_up = answers.about(column).date_order is none
        and needs_an_order(cell, earliest)
        and fit_equally(cells_in(data, column), earliest)
      keeps_zeros(value, cell) and if is_toss_up { value is not (:date(_) | :timestamp(_)) }
    }
  }
}

proof fn settled_dates_spoil_no_cell(table: Table, data: [Record], answers: Answers) {
  require table.has_rows_of(data), table.settles_dates_of(data, answers)
  require every at, column in table.columns {
    column.format.earliest_year == answers.about(at).earliest()
  }

  claim table.spoils_no_cell_of(data, answers)
}

spec fn Table.is_read_from(self, split: [Record], source: Source, answers: Answers) -> Bool {
  data = with_role(split, @lines, :data)
  @is_split_into(split, source)
    and marks_blanks(@lines, split)
    and @follows_header_in(split)
    and @has_rows_of(data)
    and @obeys_columns_of(data, answers)
    and @settles_dates_of(data, answers)
    and @doubts_weak_formats_of(data, answers)
    and @spoils_no_cell_of(data, answers)
}

// If the first row is data, and has text that doesn't fit its column, the header is in doubt.
spec fn Table.doubts_text_on_top(self) -> Bool {
  if starts_with_text_misfit(@rows, @columns, @has_header) {
    any doubt in @doubts { doubt.question is :header }
  }
}

// If an amount of money names a column of numbers, the header is in doubt.
spec fn Table.doubts_money_as_name(self) -> Bool {
  if is_named_by_money(@columns) {
    any doubt in @doubts { doubt.question is :header }
  }
}

// If a row's lines each look like a whole row, the quoting is in doubt.
spec fn Table.doubts_joined_rows(self, source: Source) -> Bool {
  every row in @rows {
    if look_like_rows(
      source,
      row.first_line - 1,
      row.last_line,
      @dialect.chosen.dialect,
      @columns.size,
    ) {
      any doubt in @doubts { doubt.question is :quoting }
    }
  }
}

spec fn Table.starts_at(self, start: Start) -> Bool {
  @has_header == start.is_header and begin_at(@lines, start.line - 1, start.is_header)
}

spec fn Table.is_sound(self, lines_in_file: Int) -> Bool {
  @lines.size == lines_in_file
    and @accounts_for_lines()
    and has_preamble_first(@lines)
    and locate_exactly(@misfits, @rows)
    and every row in @rows { row.values.size == @columns.size }
}

// Reads one file. It only fails if the file isn't text, and then says what it seems to be.
export fn guess(bytes: [u8]) -> Table fails NotText {
  claim if succeeds { identical(result, guess_with_answers(bytes, Answers {})) }
  claim terminates

  guess_with_answers(bytes, Answers {}) catch Refusal(_) { panic("only an answer can be refused") }
}

// Reads one file as the answers say, and guesses the rest.
export fn guess_with_answers(bytes: [u8], answers: Answers) -> Table fails NotText | Refusal {
  claim if succeeds {
    result.is_sound(line_count(encoding.decode(bytes, answers.encoding).text.bytes))
  }

  claim if succeeds {
    result.quotes_its_lines(Source(encoding.decode(bytes, answers.encoding).text))
  }

  claim if succeeds {
    source = Source(encoding.decode(bytes, answers.encoding).text)
    dialect = result.dialect.chosen.dialect
    result.is_read_from(records.split(source, dialect, lines_above(answers.start)), source, answers)
  }

  claim if succeeds and answers.start is none { result.doubts_text_on_top() }
  claim if succeeds and answers.start is none { result.doubts_money_as_name() }
  claim if succeeds and answers.quoting is none {
    result.doubts_joined_rows(Source(encoding.decode(bytes, answers.encoding).text))
  }

  claim if succeeds {
    answers.encoding is none or result.encoding.encoding == answers.encoding
  }

  claim if succeeds { obeys(result.dialect.chosen.dialect, answers) }
  claim if succeeds and answers.start is some(start) { result.starts_at(start) }
  claim if succeeds { answers.leave_open(result.doubts) }
  claim terminates

  answers.check()
  decoded = encoding.decode(bytes, answers.encoding)
  read_table(Source(take decoded.text), decoded.choice, answers)
}

fn read_table(source: Source, encoded_as: EncodingChoice, answers: Answers) -> Table fails Refusal {
  proved require answers.are_valid_for_columns()
  claim if succeeds {
    result.encoding == encoded_as and obeys(result.dialect.chosen.dialect, answers)
  }

  claim if succeeds and answers.start is some(start) { result.starts_at(start) }
  claim if succeeds { answers.leave_open(result.doubts) }
  claim if succeeds { result.is_sound(source.lines.size) }
  claim if succeeds { result.quotes_its_lines(source) }
  claim if succeeds {
    dialect = result.dialect.chosen.dialect
    result.is_read_from(records.split(source, dialect, lines_above(answers.start)), source, answers)
  }

  claim if succeeds and answers.start is none { result.doubts_text_on_top() }
  claim if succeeds and answers.start is none { result.doubts_money_as_name() }
  claim if succeeds and answers.quoting is none { result.doubts_joined_rows(source) }

  if answers.start is some(start) { start.check(source) }
  contest = dialects.compare(source, answers)
  var raised = about_file.after_decoding(encoded_as) + about_file.after_scoring(source, contest)

  // Confirming a guessed header mustn't change the rows, by rule 10 in NOTES.md.
  dialect = confirming.keep_guessed_width(source, contest, answers.start).choice()
  split = records.split(source, dialect.chosen.dialect, lines_above(answers.start))
  (placement, width) = match answers.start {
    some(start) => start.place(split, dialect)
    none => {
      search = starts.search(split, contest)
      raised += about_file.after_placing(source, dialect.chosen.dialect, search)
      (search.placement(), search.grid.columns)
    }
  }

  answers.check_width(width)
  var account = account_for(source, split, placement, width)
  raised += about_file.after_accounting(source, contest, account.data, placement.has_header)

  spec data = account.data
  var column_doubts = List<Doubt>()
  table_columns =
    rows.infer_columns(account.data, account.header, width, answers, edit column_doubts)
  typed_rows = rows.read_rows(take account.data, table_columns)
  misfits = rows.find_misfits(typed_rows)
  raised += about_file.after_typing(typed_rows, table_columns, placement)

  questions = about_file.to_ask(raised, answers)
  table = Table {
    encoding: encoded_as,
    dialect,
    has_header: placement.has_header,
    header_evidence: placement.evidence,
    columns: table_columns,
    rows: typed_rows,
    misfits,
    lines: take account.roles,
    preamble: take account.preamble,
    rejected: take account.rejected,
    doubts: all_doubts(questions, column_doubts),
    answered: answers.answered(),
  }

  proof settled_dates_spoil_no_cell(table, data, answers)
  table
}

// Those about the whole file come first.
fn all_doubts(questions: [Question], take column_doubts: List<Doubt>) -> List<Doubt> {
  claim every question in questions {
    any doubt in result { doubt.question == question }
  }

  claim every doubt in old column_doubts { result.has(doubt) }
  claim every doubt in result {
    (old column_doubts).has(doubt) or (doubt.column is none and questions.has(doubt.question))
  }

  questions.map(question => Doubt(question, none)) + column_doubts
}
