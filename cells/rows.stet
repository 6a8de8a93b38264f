// Turns a table's data records into typed rows.

import unicode
import /doubts { Doubt }
import /layout/records { Record }
import ./columns { Evidence, Format }
import ./values { Value, read_value }

pub data Column {
  // From the header, without the spaces around it. It may be empty, or the same as another's.
  name: Text,
  format: Format,
  evidence: Evidence,
}

// Lines count from 1. A row has several if a quoted cell holds line breaks.
pub data Row { first_line: Int, last_line: Int, values: List<Value> }

// Where a cell that doesn't fit is. `row` and `column` count from 0, and `line` is its row's first.
pub data Misfit { row: Int, column: Int, line: Int }

// Each record must have `count` cells.
pub fn infer_columns(
  records: [Record],
  header: [Text],
  count: Size,
  edit doubts: List<Doubt>,
) -> List<Column> {
  var inferred = List<Column>()
  for at in 0..count {
    guess = columns.infer(records.map(record => record.cells[at][..]))
    for question in guess.doubts { doubts.push(Doubt(question, at)) }

    // A header may lack the delimiter that ends each row, and so the last column's name.
    name = if at < header.size { unicode.trim(header[at]) } else { "" }
    inferred.push(Column { name, format: guess.format, evidence: guess.evidence })
  }

  inferred
}

pub fn read_rows(take records: List<Record>, table_columns: [Column]) -> List<Row> {
  var rows = List<Row>()
  rows.reserve(records.size)
  for record in take records { rows.push(read_row(record, table_columns)) }
  rows
}

fn read_row(take record: Record, table_columns: [Column]) -> Row {
  Record { first, end, cells } = take record
  var row = Row { first_line: first + 1, last_line: end, values: [] }
  row.values.reserve(cells.size)
  for at, cell in take cells { row.values.push(read_value(cell, table_columns[at].format)) }
  row
}

pub fn find_misfits(rows: [Row]) -> List<Misfit> {
  var misfits = List<Misfit>()
  for at, row in rows {
    for column, value in row.values {
      if value is :misfit(_) {
        misfits.push(Misfit { row: at, column, line: row.first_line })
      }
    }
  }

  misfits
}
