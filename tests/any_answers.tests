// Whatever I answer, it's obeyed or I'm told why not, I'm not asked again, and no line is lost.

import random { Rng }
import /answers { Answers, Delimiter }
import /cells/column_answers { ColumnAnswers }
import /cells/columns { Kind }
import /cells/dates { DateOrder }
import /cells/numbers { DecimalMark }
import /guesser { Table, guess_with_answers }
import /layout/encoding { Encoding }
import /layout/records { Quoting }
import /layout/starts { Start }
import /refusals { Refusal }
import ./helpers/answering { header_at }
import ./helpers/drawing { Piece, jumble }
import ./helpers/line_checks { check_lines }
import ./helpers/summaries { doubts_about }

fn maybe<T: Copy>(edit rng: Rng, items: [T]) -> T? {
  if rng.chance(0.4) { items[rng.below(items.size)] } else { none }
}

// These never contradict each other.
fn draw_column_answers(edit rng: Rng) -> ColumnAnswers {
  match rng.below(3) {
    0 => ColumnAnswers { kind: maybe(edit rng, [Kind.text, Kind.boolean]) }
    1 => ColumnAnswers {
      kind: maybe(edit rng, [Kind.integer, Kind.decimal]),
      decimal_mark: maybe(edit rng, DecimalMark.all),
    }
    else => ColumnAnswers {
      kind: maybe(edit rng, [Kind.date, Kind.timestamp]),
      date_order: maybe(edit rng, DateOrder.all),
      earliest_year: maybe(edit rng, [1000, 1900, 9900]),
    }
  }
}

fn draw_answers(edit rng: Rng) -> Answers {
  delimiters: [u8?; 4] = [none, ',', ';', ':']
  start = Start { line: rng.between(1, 4), is_header: rng.chance(0.5) }
  var answers = Answers {
    encoding: maybe(edit rng, [Encoding.utf8]),
    delimiter: maybe(edit rng, delimiters.map(byte => Delimiter { byte })),
    quoting: maybe(edit rng, Quoting.all),
    start: maybe(edit rng, [start]),
  }

  for column in 0..rng.below(3) { answers.columns[column] = draw_column_answers(edit rng) }
  answers
}

fn check_file(table: Table, answers: Answers) {
  dialect = table.dialect.chosen.dialect
  if answers.delimiter is some(delimiter) {
    expect dialect.delimiter == delimiter.byte and not doubts_about(table, "delimiter")
  }

  if answers.quoting is some(quoting) {
    expect dialect.quoting == quoting and not doubts_about(table, "quoting")
  }

  if answers.start is some(start) {
    expect table.lines[..start.line - 1].all(role => role is :preamble | :blank)
    expect table.lines[start.line - 1].name == if start.is_header { "header" } else { "data" }
    expect not ["header", "preamble", "column_count"].any(name => doubts_about(table, name))
  }
}

fn check_column(table: Table, at: Int, answers: ColumnAnswers) {
  if answers == ColumnAnswers {} { return }
  format = table.columns[at].format
  asked = table.doubts.filter(doubt => doubt.column == at).map(doubt => doubt.question.name)

  var open = List<Str>()
  if answers.kind is some(:date | :timestamp) or answers.earliest_year is not none {
    if answers.date_order is none {
      open.extend(["ambiguous_dates", "mixed_date_orders", "weak_date_order"])
    }
  }

  if format.kind is :date | :timestamp and answers.earliest_year is none {
    open.push("short_years")
  }

  if answers.kind is some(:integer | :decimal) and answers.decimal_mark is none {
    open.extend(["ambiguous_numbers", "mixed_decimal_marks", "weak_decimal_mark"])
  }

  expect asked.all(name => open.has(name))

  if asked.any(name => name.starts_with("ambiguous")) {
    expect format.kind is :text
  } else if answers.kind is some(kind) {
    expect format.kind == kind
  } else if answers.decimal_mark is none {
    expect format.kind is :date | :timestamp
  } else {
    expect format.kind is :integer | :decimal
  }

  expect answers.date_order is none or format.date_order == answers.date_order
  expect answers.decimal_mark is none or format.decimal_mark == answers.decimal_mark
  expect format.earliest_year.map(year => Int(year)) == answers.earliest_year
}

fn check_answers(text: Str, answers: Answers) {
  table = guess_with_answers(text, answers) catch Refusal(refusal) {
    // Only the start and the columns can be wrong for the file.
    if refusal.column is some(column) {
      expect refusal.objection is :no_such_column
      expect guess_with_answers(text, Answers { ..answers, columns: Map() }).columns.size <= column
    } else {
      expect refusal.topic is :start and answers.start is not none
    }

    return
  }

  check_lines(text, table)
  check_file(table, answers)
  for at, about_column in answers.columns { check_column(table, at, about_column) }
}

test "any answers about a jumble" (pieces: List<Piece>, seed: u64) {
  var rng = random.new(seed)
  text = jumble(pieces)
  for _ in 0..10 { check_answers(text, draw_answers(edit rng)) }
}

table Cell    | text: Str {
  blank       | ""
  marker      | "NULL"
  word        | " x "
  no          | "NO"
  code        | "007"
  integer     | "5"
  either_mark | "1,250"
  point       | "1.5"
  comma       | "1,5"
  dollars     | "$1,250"
  euros       | "1,5 €"
  either_way  | "1/2/26"
  day_first   | "13/2/2026"
  month_first | "2/13/2026 9:00"
  leap_day    | "29/02/00"
}

test "any answers about a column of any cells" (cells: List<Cell>, seed: u64) {
  var rng = random.new(seed)
  text = "id;cell\n" + cells.map(cell => "1;{cell.text}\n").join("")
  for _ in 0..10 {
    answers = draw_column_answers(edit rng)
    table = guess_with_answers(text, Answers {
      ..header_at(1),
      delimiter: Delimiter { byte: ';' },
      columns: Map.of_pairs([(1, answers)]),
    })

    check_column(table, 1, answers)
    for row, cell in cells {
      value = table.rows[row].values[1]
      if cell is :code { expect value == :text("007") or value == :misfit("007") }
      if value is :misfit(written) { expect written == cell.text }
      expect (value is :misfit(_))
        == table.misfits.any(place => (place.row, place.column, place.line) == (row, 1, row + 2))
    }
  }
}
