// Turns a table's data records into typed rows.

import unicode
import /answers { Answers }
import /doubts { Doubt, Question }
import /layout/records { Record }
import ./column_answers { ColumnAnswered, ColumnAnswers }
import ./columns { Evidence, Format, are_ambiguous_dates, are_tied_numbers }
import ./values { Value, is_faithful, is_reading_of, read_value }

pub data Column {
  // From the header, without the spaces around it. It may be empty, or the same as another's.
  name: Text,
  format: Format,
  evidence: Evidence,
  answered: ColumnAnswered,
}

// Lines count from 1. A row has several if a quoted cell holds line breaks.
pub data Row { first_line: Int, last_line: Int, values: List<Value> }

// Where a cell that doesn't fit is. `row` and `column` count from 0, and `line` is its row's first.
pub data Misfit { row: Int, column: Int, line: Int }

pub spec fn cells_in(records: [Record], column: Int) -> [Str] {
  records.map(record => if 0 <= column < record.cells.size { record.cells[column][..] } else { "" })
}

// Unless their order is answered, ambiguous dates are text, and are reported. Others are read in
// the order that fits more of them.
pub spec fn settles_dates(
  format: Format,
  column: Int,
  records: [Record],
  answers: ColumnAnswers,
  doubts: [Doubt],
) -> Bool {
  cells = cells_in(records, column)
  if answers.date_order is none {
    format.has_better_order(cells)
      and if are_ambiguous_dates(cells, answers) {
        format.kind is :text and reports(doubts, :ambiguous_dates, column)
      }
  }
}

// A guessed date order or decimal mark that rests on a few cells is reported, as weak or as mixed.
pub spec fn doubts_weak_format(
  format: Format,
  column: Int,
  records: [Record],
  answers: ColumnAnswers,
  doubts: [Doubt],
) -> Bool {
  cells = cells_in(records, column)
  (if answers.date_order is none and format.has_weak_order(cells) {
    reports(doubts, :weak_date_order, column) or reports(doubts, :mixed_date_orders, column)
  })
    and if answers.decimal_mark is none and format.has_weak_mark(cells) {
      reports(doubts, :weak_decimal_mark, column) or reports(doubts, :mixed_decimal_marks, column)
    }
}

// The column is read as its answers say, and says which those were. Tied numbers are reported, and
// numbers have the symbol that most cells do.
pub spec fn Column.obeys(
  self,
  at: Int,
  records: [Record],
  answers: ColumnAnswers,
  doubts: [Doubt],
) -> Bool {
  cells = cells_in(records, at)
  @format.obeys(answers, cells)
    and @format.has_symbol_of(cells)
    and @format.earliest_year == answers.earliest()
    and @answered == answers.answered()
    and if answers.decimal_mark is none and are_tied_numbers(cells, answers) {
      reports(doubts, :ambiguous_numbers, at)
    }
}

spec fn reports(doubts: [Doubt], question: Question, column: Int) -> Bool {
  any doubt in doubts { doubt.question == question and doubt.column == column }
}

// Each column has the name that's above it, if there is one.
pub spec fn are_named_by(table_columns: [Column], header: [Text]) -> Bool {
  every at, column in table_columns {
    if at < header.size { column.name == unicode.trim(header[at]) } else { column.name == "" }
  }
}

// Each record must have `count` cells.
pub fn infer_columns(
  records: [Record],
  header: [Text],
  count: Size,
  answers: Answers,
  edit doubts: List<Doubt>,
) -> List<Column> {
  proved require answers.are_valid_for_columns()
  claim result.size == count
  claim every at, column in result { column.obeys(at, records, answers.about(at), doubts) }
  claim if answers.leave_open(old doubts) { answers.leave_open(doubts) }
  claim are_named_by(result, header)
  claim every at, column in result {
    settles_dates(column.format, at, records, answers.about(at), doubts)
  }

  claim every at, column in result {
    doubts_weak_format(column.format, at, records, answers.about(at), doubts)
  }

  var inferred = List<Column>()
  for at in 0..count {
    invariant inferred.size == at

    // A later column only adds doubts, so the earlier ones stay reported.
    invariant every i, column in inferred { column.obeys(i, records, answers.about(i), doubts) }
    invariant every i, column in inferred {
      settles_dates(column.format, i, records, answers.about(i), doubts)
    }

    invariant every i, column in inferred {
      doubts_weak_format(column.format, i, records, answers.about(i), doubts)
    }

    cells = records.map(record => record.cells[at][..])
    guess = columns.infer(cells, answers.about(at))
    add_doubts(guess.doubts, at, edit doubts)

    // A header may lack the delimiter that ends each row, and so the last column's name.
    name = if at < header.size { unicode.trim(header[at]) } else { "" }
    answered = answers.about(at).answered()
    inferred.push(Column { name, format: guess.format, evidence: guess.evidence, answered })
  }

  inferred
}

fn add_doubts(questions: [Question], column: Size, edit doubts: List<Doubt>) {
  claim every question in questions { reports(doubts, question, column) }
  claim (old doubts).is_prefix_of(doubts)
  claim every doubt in doubts {
    (old doubts).has(doubt) or (doubt.column == column and questions.has(doubt.question))
  }

  for question in questions { doubts.push(Doubt(question, column)) }
}

// The row has the record's lines, and each of its cells in its own column.
pub spec fn is_row_of(row: Row, record: Record, table_columns: [Column]) -> Bool {
  row.first_line == record.first + 1
    and row.last_line == record.end
    and row.values.size == record.cells.size
    and every at, value in row.values {
      at < table_columns.size
        and is_faithful(value, record.cells[at], table_columns[at].format)
        and is_reading_of(value, record.cells[at], table_columns[at].format)
    }
}

pub fn read_rows(take records: List<Record>, table_columns: [Column]) -> List<Row> {
  claim result.size == (old records).size
  claim every at, row in result { is_row_of(row, (old records)[at], table_columns) }

  var rows = List<Row>()
  rows.reserve(records.size)
  for record in take records { rows.push(read_row(record, table_columns)) }

  rows
}

fn read_row(take record: Record, table_columns: [Column]) -> Row {
  claim is_row_of(result, old record, table_columns)

  Record { first, end, cells } = take record
  var row = Row { first_line: first + 1, last_line: end, values: [] }
  row.values.reserve(cells.size)
  for at, cell in take cells { row.values.push(read_value(cell, table_columns[at].format)) }

  row
}

// Each location points at a cell that doesn't fit, and each such cell has a location.
pub spec fn locate_exactly(misfits: [Misfit], rows: [Row]) -> Bool {
  (every misfit in misfits { points_at_misfit(misfit, rows) })
    and every at, row in rows { is_located(misfits, at, row.values) }
}

spec fn points_at_misfit(misfit: Misfit, rows: [Row]) -> Bool {
  rows.get(misfit.row) is some(row)
    and row.first_line == misfit.line
    and row.values.get(misfit.column) is some(:misfit(_))
}

spec fn is_located(misfits: [Misfit], row: Int, cells: [Value]) -> Bool {
  every column, value in cells {
    if value is :misfit(_) {
      any misfit in misfits { misfit.row == row and misfit.column == column }
    }
  }
}

pub fn find_misfits(rows: [Row]) -> List<Misfit> {
  claim locate_exactly(result, rows)

  var misfits = List<Misfit>()
  for at, row in rows {
    for column, value in row.values {
      if value is :misfit(_) {
        misfits.push(Misfit { row: at, column, line: row.first_line })
      }
    }
  }

  misfits
}
