// Exports that say enough about themselves are read exactly. doubts.tests has the rest.

import /cells/values { Value }
import /guesser { Table, guess }
import ./helpers/summaries { doubts_about, role_names }
import ./helpers/writer { Delimiter, Entry, Export, Field, Note, Order, Quotes, Style, Top }

type ClearStyle = Style where it.quotes.is_clear
type ClearOrder = Order where it.note.is_clear

// A note right above two columns may read as a row of them.
type ClearTop = Top where it is not :close_note

const clear_notes: List<Note> = Note.all.filter(note => note.is_clear)

fn with_doubled_backslashes(row: [Value]) -> List<Value> {
  row.map(value => if value is :text(text) { :text(text.replace("\\", "\\\\")) } else { value })
}

// If quotes are ignored, a bad row may be as wide as the rest, and so may "Orders, as of March".
fn has_line_like_a_row(file: Export) -> Bool {
  not file.passages("rejected").is_empty()
    or (file.top is :title and file.style.delimiter is :comma and file.fields.size == 2)
}

fn check(file: Export, table: Table) {
  var rows = file.rows()

  // "C:\\new" is valid with backslash escapes and without, and only an escaped quote tells which.
  // Without one, the backslashes stay as they were written, and nothing else changes.
  if doubts_about(table, "quoting") {
    has_escaped_backslashes = file.style.has_backslashes and file.text().contains(`\\`)
    expect has_escaped_backslashes or has_line_like_a_row(file)
    if has_escaped_backslashes and not table.dialect.chosen.dialect.quoting.has_backslashes {
      rows = rows.map(row => with_doubled_backslashes(row))
    }
  }

  expect role_names(table) == file.roles()
  expect table.rows.map(row => row.values) == rows
  expect table.has_header == file.has_header
  expect table.columns.map(column => column.name) == file.names()
  expect table.preamble.map(passage => passage.text) == file.passages("preamble")
  expect table.rejected.map(each => each.passage.text) == file.passages("rejected")
  expect table.misfits.size == rows.sum(row => row.count(value => value is :misfit(_)))
  for column in 0..file.fields.size {
    expect doubts_about(table, "ambiguous_dates", column)
      == (file.reading(column) is :as_ambiguous_dates)
  }
}

fn check_orders(orders: [Order], style: Style, has_title: Bool, has_header: Bool) {
  file = Export {
    style,
    top: if has_title { :title } else { :nothing },
    fields: [:code, :day, :amount, :note],
    has_header,
    entries: orders.map(order => :whole(order)),
  }

  check(file, guess(file.text()))
}

test "an export comes back as it went out" (
  first: ClearOrder,
  second: ClearOrder,
  rest: List<ClearOrder>,
  style: ClearStyle,
  has_title: Bool,
  has_header: Bool,
) {
  orders: List<Order> = [first, second]
  check_orders(orders + rest.map(order => order), style, has_title, has_header)
}

test "every style is read, with every kind of note" {
  style = Style {
    delimiter: each(Delimiter.all),
    ending: :windows,
    quotes: each(Quotes.all.filter(quotes => quotes.is_clear)),
    has_backslashes: each(false, true),
    has_decimal_commas: each(false, true),
    is_day_first: true,
  }

  note = each(clear_notes)
  orders = [
    Order { id: 7, day: 13, month: 2, cents: -123_450, note },
    Order { id: 8, day: 1, month: 2, cents: 5, note },
  ]

  check_orders(orders, style, each(false, true), each(false, true))
}

fn is_typed(field: Field) -> Bool { field is not (:buyer | :note) }

type Typed = Field where is_typed(it)
type Others = List<Field> where it.size <= 4

// Five whole rows, and then a line of any kind.
data Stretch { orders: [Order; 5], last: Entry }
type Stretches = List<Stretch> where 1 <= it.size <= 5

// A bad row with a delimiter in its quotes may be a good one in another style, which is a doubt.
fn without_delimiters(order: Order) -> Order {
  Order { ..order, cents: order.cents % 100_000, note: :plain }
}

// The notes take turns, so that no delimiter in one of them runs down the whole file.
fn entries_of(stretches: [Stretch], first_note: Note) -> List<Entry> {
  var entries = List<Entry>()
  for stretch in stretches {
    for order in stretch.orders {
      note = clear_notes[(Int(first_note) + entries.size) % clear_notes.size]
      entries.push(:whole(Order { ..order, note }))
    }

    entries.push(match stretch.last {
      :short_row(order) => :short_row(without_delimiters(order))
      :long_row(order) => :long_row(without_delimiters(order))
      else => stretch.last
    })
  }

  entries
}

test "an export of any shape comes back, with its gaps, misfits and bad rows" (
  style: ClearStyle,
  top: ClearTop,
  has_header: Bool,
  typed: Typed,
  other: Field,
  others: Others,
  turn: u8,
  stretches: Stretches,
  first_note: Note,
) {
  var fields: List<Field> = [typed, other]
  fields.extend(others)
  fields.swap(0, turn % fields.size)

  // Without a header, a title could be one or be data, and 1,234 could be one number or two.
  needs_header = top is not (:nothing | :declaration)
    or (style.delimiter is :comma and fields.all(field => field is :code | :count | :amount))
  entries = entries_of(stretches, first_note)
  file = Export { style, top, fields, has_header: has_header or needs_header, entries }
  table = guess(file.text())
  check(file, table)

  expect not ["delimiter", "column_count"].any(question => doubts_about(table, question))

  // Above two columns, `By,Ann` could be the header, and `Pages,3` a row of data.
  has_notes_like_rows = top is :notes and fields.size == 2
  expect not doubts_about(table, "preamble") or has_notes_like_rows

  // With no header above it, an early row whose only value is a misfit could be one.
  has_row_like_header = not file.has_header
    and stretches[0].last is :with_misfit(_, place)
    and fields.find_where(field => is_typed(field)) == place % fields.size
    and fields.count(field => is_typed(field)) == 1
  expect doubts_about(table, "header") == has_row_like_header or has_notes_like_rows
}
