// Answers about one column.

import time { Date }
import /answers { Answers, Delimiter }
import /cells/column_answers { ColumnAnswers }
import /cells/columns { Format, Kind }
import /cells/rows { Misfit }
import /cells/values { Value }
import /guesser { Table, guess, guess_with_answers }
import /layout/encoding { Encoding }
import ./helpers/answering { about, as_kind, header_at }
import ./helpers/summaries { questions, schema, values_in, verdict }
import ./helpers/texts { encoded }

fn day(year: Int, month: Int, day: Int) -> Value {
  :date(Date.of(year, month, day) else panic("there's no such day"))
}

// Takes cells with | between them, and reads them as a table's first column.
fn read_column(cells: Str, answers: ColumnAnswers) -> Table {
  guess_with_answers("a;b\n" + cells.replace("|", ";x\n") + ";x", Answers {
    ..header_at(1),
    delimiter: Delimiter { byte: ';' },
    columns: Map.of_pairs([(0, answers)]),
  })
}

// Gives the column's kind, its values with a ! before each misfit, and the doubts.
fn reading(cells: Str, answers: ColumnAnswers) -> Text {
  table = read_column(cells, answers)
  shown = values_in(table, 0).map(value => show(value)).join("|")
  doubts = table.doubts.map(doubt => " {doubt.question.name}?").join("")
  "{table.columns[0].format.kind.name} {shown}{doubts}"
}

fn show(value: Value) -> Text {
  match value {
    :empty => ""
    :text(text) | :decimal(text) => text
    :boolean(truth) => "{truth}"
    :integer(n) => "{n}"
    :date(date) => "{date}"
    :timestamp(stamp) => "{stamp.date}T{stamp.time.hour}"
    :misfit(text) => "!{text}"
  }
}

test "each column gets its answered type, and the cells that don't fit are misfits" {
  text = """
    id,zip,qty,ip,late
    1,01067,5,192.168.001.002,NO
    2,80331,2.5,192.168.001.003,NO
    3,10115,NULL,NULL,NO
    """

  table = guess_with_answers(text, about([
    (1, as_kind(:integer)),
    (2, as_kind(:integer)),
    (3, as_kind(:text)),
    (4, as_kind(:boolean)),
  ]))

  expect values_in(table, 1) == [:misfit("01067"), :integer(80331), :integer(10115)]
  expect values_in(table, 2) == [:integer(5), :misfit("2.5"), :empty]
  expect values_in(table, 3) == [:text("192.168.001.002"), :text("192.168.001.003"), :text("NULL")]
  expect values_in(table, 4) == [:boolean(false), :boolean(false), :boolean(false)]
  expect table.misfits
    == [Misfit { row: 0, column: 1, line: 2 }, Misfit { row: 1, column: 2, line: 3 }]
  expect questions(table) == ""
  expect table.columns.map(column => column.answered.kind) == [false, true, true, true, true]
  expect table.columns.map(column => column.evidence)
    == guess(text).columns.map(column => column.evidence)
}

test "a type is obeyed though no cell fits it" {
  kind = each(Kind.boolean, Kind.integer, Kind.decimal, Kind.date, Kind.timestamp)
  expect reading(" x |N/A|", as_kind(kind)) == "{kind.name} ! x ||"
  expect reading("| ", as_kind(kind)) == "{kind.name} |"
}

// Nothing is rounded or cut.
expect reading("5|5.0|1e+3|9223372036854775808", as_kind(:integer))
  == "integer 5|!5.0|!1e+3|!9223372036854775808"

expect reading("5|9223372036854775808", as_kind(:decimal)) == "decimal 5|9223372036854775808"
expect reading("007|-01.5|+4912345678|7", as_kind(:decimal)) == "decimal !007|!-01.5|!+4912345678|7"
expect reading("2026-01-02|2026-01-02 00:00", as_kind(:date)) == "date 2026-01-02|!2026-01-02 00:00"
expect reading("2026-01-02", as_kind(:timestamp)) == "timestamp 2026-01-02T0"

const ties = "id;due;kg\n1;01/02/2026;1,250\n2;03/04/2026;2,500"

test "a type doesn't settle a tie" {
  dates = as_kind(each(Kind.date, Kind.timestamp))
  numbers = as_kind(each(Kind.decimal, Kind.integer))
  table = guess_with_answers(ties, about([(1, dates), (2, numbers)]))
  expect schema(table) == "id:integer due:text kg:text" and table.rows == guess(ties).rows
  expect questions(table) == "ambiguous_dates@1 ambiguous_numbers@2"
}

expect reading("x|y|1/2/2026", as_kind(:date)) == "text x|y|1/2/2026 ambiguous_dates?"
expect reading("007|1,250", as_kind(:integer)) == "text 007|1,250 ambiguous_numbers?"

// A type ends the doubts about other types, and leaves those about its own.
expect reading("1/2/2026|1,250", as_kind(:text)) == "text 1/2/2026|1,250"
expect reading("1/2/2026", as_kind(:integer)) == "integer !1/2/2026"
expect reading("1,250", as_kind(:date)) == "date !1,250"
expect reading("1.5|2.5|1,5|x", as_kind(:decimal)) == "decimal 1.5|2.5|!1,5|!x mixed_decimal_marks?"

expect reading("13/2/26|14/2/26|2/13/26|x", as_kind(:date))
  == "date 2026-02-13|2026-02-14|!2/13/26|!x mixed_date_orders? short_years?"

expect questions(read_column("1/2/2026|".repeat(10) + "13/2/2026", as_kind(:date)))
  == "weak_date_order@0"

test "text on top of a column that's answered to be numbers brings the header doubt" {
  table = guess_with_answers("Ann,1\nBob,2\nCy,3", about([(0, as_kind(:integer))]))
  expect not table.has_header and questions(table) == "header"
}

expect verdict(ties, about([(1, as_kind(:empty))])) == "kind@1 not_allowed"
expect verdict("", about([(0, as_kind(:text))])) == "kind@0 no_such_column"

test "a column that the table lacks is refused, if anything is answered about it" {
  column = each(-1, 3, Int.max_value())
  expect verdict(ties, about([(column, as_kind(:text))])) == "kind@{column} no_such_column"
  expect verdict(ties, about([(column, ColumnAnswers {})])) == "obeyed"
}

test "the columns are those that the other answers give" {
  answers = Answers { ..about([(1, as_kind(:text))]), delimiter: Delimiter { byte: none } }
  expect verdict(ties, answers) == "kind@1 no_such_column"
}

const day_first = ColumnAnswers { date_order: :day_first }
const month_first = ColumnAnswers { date_order: :month_first }
const point = ColumnAnswers { decimal_mark: :point }
const comma = ColumnAnswers { decimal_mark: :comma }

test "an answered order settles a tie, and the evidence stays" {
  table = guess_with_answers(ties, about([(1, day_first)]))
  expect schema(table) == "id:integer due:date kg:text"
  expect values_in(table, 1) == [day(2026, 2, 1), day(2026, 4, 3)]
  expect questions(table) == "ambiguous_numbers@2"

  due = table.columns[1]
  expect due.format.date_order is some(:day_first)
  expect due.answered.date_order and not due.answered.kind and not due.answered.decimal_mark
  expect due.evidence.fit_day_first == 2 and due.evidence.fit_month_first == 2
}

test "an answered mark settles a tie, and whether the column is integer or decimal" {
  (mark, kind, first, second) = each(
    (comma, "decimal", Value.decimal("1.250"), Value.decimal("2.500")),
    (point, "integer", Value.integer(1250), Value.integer(2500)),
  )

  table = guess_with_answers(ties, about([(1, day_first), (2, mark)]))
  expect schema(table) == "id:integer due:date kg:{kind}" and values_in(table, 2) == [first, second]
  expect questions(table) == "" and table.columns[2].answered.decimal_mark
}

test "an answered order overrules one that wasn't in doubt" {
  text = "id,due\n1,1/1/2026\n2,2/1/2026\n3,3/1/2026\n4,13/1/2026"
  expect guess(text).columns[1].format.date_order is some(:day_first)

  table = guess_with_answers(text, about([(1, month_first)]))
  expect values_in(table, 1)
    == [day(2026, 1, 1), day(2026, 2, 1), day(2026, 3, 1), :misfit("13/1/2026")]
  expect table.misfits == [Misfit { row: 3, column: 1, line: 5 }] and questions(table) == ""
}

// Only the cells that fit choose between the two types.
expect reading("1/2/2026|1/13/2026 9:00", month_first) == "timestamp 2026-01-02T0|2026-01-13T9"
expect reading("1/2/2026|1/13/2026 9:00", day_first) == "date 2026-02-01|!1/13/2026 9:00"
expect reading("1.250|2.5|007", point) == "decimal 1.250|2.5|!007"
expect reading("1.250|2.5|007", comma) == "integer 1250|!2.5|!007"
expect reading("1,250|2", ColumnAnswers { ..comma, kind: :integer }) == "integer !1,250|2"

// The mixed, weak and column_kind doubts end, and the one about years stays.
expect reading("13/2/2026|14/2/2026|2/13/2026|x", month_first)
  == "date !13/2/2026|!14/2/2026|2026-02-13|!x"

expect reading("1.5|2.5|1,5|x", comma) == "decimal !1.5|!2.5|1.5|!x"
expect questions(read_column("1/2/2026|".repeat(10) + "13/2/2026", day_first)) == ""
expect questions(read_column("1,250|".repeat(10) + "1,25", comma)) == ""
expect reading("1/2/26", day_first) == "date 2026-02-01 short_years?"

test "an answered order or mark is reported though no cell needs it" {
  cells = each("2026-01-02", "5", "")
  expect read_column(cells, month_first).columns[0].format
    == Format { kind: :date, date_order: :month_first }
  expect read_column(cells, comma).columns[0].format
    == Format { kind: :integer, decimal_mark: :comma }
}

test "an order only goes with dates, and a mark with numbers" {
  kind = each(Kind.all.filter(kind => kind is not :empty))
  expect verdict(ties, about([(1, ColumnAnswers { ..day_first, kind })]))
    == if kind is :date | :timestamp { "obeyed" } else { "date_order@1 contradicts_kind" }
  expect verdict(ties, about([(1, ColumnAnswers { ..comma, kind })]))
    == if kind is :integer | :decimal { "obeyed" } else { "decimal_mark@1 contradicts_kind" }
}

expect verdict(ties, about([(1, ColumnAnswers { ..day_first, decimal_mark: :comma })]))
  == "decimal_mark@1 contradicts_dates"

expect verdict(ties, about([(3, day_first)])) == "date_order@3 no_such_column"
expect verdict(ties, about([(3, comma)])) == "decimal_mark@3 no_such_column"

fn from_year(earliest_year: Int) -> ColumnAnswers { ColumnAnswers { earliest_year } }

const births = "name,born\nMüller,15.03.55\nKühn,20.04.19\nRoth,21.05.20"

test "two-digit years fall in the hundred years from the earliest" {
  (encoding, name, doubts) =
    each((Encoding.windows_1252, "Kühn", ""), (Encoding.utf8, "K\u{fffd}hn", "damaged_text"))
  answers = Answers { ..about([(1, from_year(1920))]), encoding }
  table = guess_with_answers(encoded(births, :windows_1252), answers)
  expect values_in(table, 1) == [day(1955, 3, 15), day(2019, 4, 20), day(1920, 5, 21)]
  expect table.rows[1].values[0] == :text(name) and questions(table) == doubts

  born = table.columns[1]
  expect born.format.earliest_year == 1920 and born.answered.earliest_year
  expect not born.answered.date_order
}

expect reading("13.01.00|13.01.99", from_year(1000)) == "date 1000-01-13|1099-01-13"
expect reading("13.01.00|13.01.99", from_year(9900)) == "date 9900-01-13|9999-01-13"
expect reading("5 Jan 19 9:00|13.01.1850", from_year(1820)) == "timestamp 1919-01-05T9|1850-01-13T0"
expect reading("55-03-15|x", from_year(1920)) == "date !55-03-15|!x"

// A year settles no tie. From 1900, the 29th of February 00 is no date, and so doesn't either.
expect reading("01/02/26", from_year(1950)) == "text 01/02/26 ambiguous_dates?"
expect reading("01/02/00|29/02/00", from_year(1901)) == "date 2000-02-01|2000-02-29"
expect reading("01/02/00|29/02/00", from_year(1900)) == "text 01/02/00|29/02/00 ambiguous_dates?"

expect reading("01/02/00|29/02/00", ColumnAnswers { ..day_first, earliest_year: 1900 })
  == "date 1900-02-01|!29/02/00"

expect verdict(births, about([(1, from_year(each(999, 9901, 0, -1920, 67_456, Int.max_value())))]))
  == "earliest_year@1 not_allowed"

expect verdict(births, about([(1, ColumnAnswers { ..comma, earliest_year: 1920 })]))
  == "decimal_mark@1 contradicts_dates"

expect verdict(births, about([(1, ColumnAnswers { kind: :text, earliest_year: 1920 })]))
  == "earliest_year@1 contradicts_kind"

expect verdict(births, about([(2, from_year(1920))])) == "earliest_year@2 no_such_column"

expect verdict("\u{feff}{births}", Answers {
  ..about([(1, from_year(1920))]),
  encoding: :windows_1252,
}) == "encoding contradicts_mark"
