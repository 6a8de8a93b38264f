// Checks that confirming every guess about a file keeps its rows.

import /answers { Answers, Delimiter }
import /cells/column_answers { ColumnAnswers }
import /guesser { Table, guess, guess_with_answers }
import /layout/starts { Start }
import ./summaries { questions, roles }

// A file with no columns has no start to confirm, and an empty column has no type.
pub fn confirmation(table: Table) -> Answers {
  var columns = Map<Int, ColumnAnswers>()
  for at, column in table.columns {
    format = column.format
    if format.kind is :empty { continue }
    columns[at] = ColumnAnswers {
      kind: format.kind,
      date_order: format.date_order,
      decimal_mark: format.decimal_mark,
      earliest_year: if format.kind is :date | :timestamp { 1969 } else { none },
    }
  }

  first = if table.columns.is_empty() {
    none
  } else {
    table.lines.find_where(role => role is :header | :data)
  }

  Answers {
    encoding: table.encoding.encoding,
    delimiter: Delimiter { byte: table.dialect.chosen.dialect.delimiter },
    quoting: table.dialect.chosen.dialect.quoting,
    start: first.map(at => Start { line: at + 1, is_header: table.has_header }),
    columns,
  }
}

pub fn check_confirming(text: Str) {
  guessed = guess(text)
  confirmed = guess_with_answers(text, confirmation(guessed)) catch _ {
    panic("confirming {roles(guessed)} was refused in:\n{text}")
  }

  is_same = confirmed.rows == guessed.rows
    and confirmed.misfits == guessed.misfits
    and confirmed.rejected == guessed.rejected
    and confirmed.columns.map(each => each.name) == guessed.columns.map(each => each.name)
  if not is_same {
    panic("confirming made {roles(guessed)} into {roles(confirmed)} in:\n{text}")
  }

  if not guessed.columns.is_empty() { expect questions(confirmed) == "" }
}
