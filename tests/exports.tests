// Writes tables as other programs would, and checks what comes back. Nothing here shares code with
// the reader.

import time { Date }
import /cells/values { Value }
import /guesser { Table, guess }

table Delimiter | text: Str {
  comma         | ","
  semicolon     | ";"
  tab           | "\t"
  pipe          | "|"
}

table Ending | text: Str {
  unix       | "\n"
  windows    | "\r\n"
  old_mac    | "\r"
}

table Note  | text: Str {
  plain     | "ok"
  prose     | "late, but paid"
  list      | "a;b|c"
  quotation | `said "no"`
  inches    | `5" nail`
  name      | "O'Hara"
  two_lines | "one\ntwo"
  path      | `C:\new`
}

type Quotes = where_needed | around_all | apostrophes_around_all

data Style {
  delimiter: Delimiter,
  ending: Ending,
  quotes: Quotes,
  has_backslashes: Bool,
  has_decimal_commas: Bool,
  is_day_first: Bool,
  has_title: Bool,
  has_header: Bool,
}

type Day = Int where 1 <= it <= 28
type Month = Int where 1 <= it <= 12
data Order { id: u16, day: Day, month: Month, cents: i32, note: Note }

fn Style.cell(self, text: Str) -> Text {
  is_needed = text.contains(@delimiter.text) or text.has('"') or text.has('\n')
  if @quotes is :where_needed and not is_needed { return text }

  mark = if @quotes is :apostrophes_around_all { "'" } else { "\"" }
  escaped = if @has_backslashes {
    text.replace("\\", "\\\\").replace(mark, "\\{mark}")
  } else {
    text.replace(mark, mark + mark)
  }

  "{mark}{escaped}{mark}"
}

fn Style.line(self, cells: [Text]) -> Text {
  cells.map(cell => @cell(cell)).join(@delimiter.text) + @ending.text
}

fn Style.date(self, order: Order) -> Text {
  if @is_day_first { "{order.day}.{order.month}.2026" } else { "{order.month}/{order.day}/2026" }
}

fn Order.amount(self, thousands: Str, mark: Str) -> Text {
  sign = if @cents < 0 { "-" } else { "" }
  size = Int(@cents).abs()
  "{sign}{(size / 100).with_commas().replace(",", thousands)}{mark}{(size % 100).zero_pad(2)}"
}

fn Order.code(self) -> Text { @id.zero_pad(6) }

fn written(orders: [Order], style: Style) -> Text {
  var text = ""
  if style.has_title {
    text.add(style.line(["Orders, as of March"]) + style.ending.text)
  }

  if style.has_header { text.add(style.line(["code", "day", "amount", "note"])) }
  for order in orders {
    amount = if style.has_decimal_commas { order.amount(".", ",") } else { order.amount(",", ".") }
    text.add(style.line([order.code(), style.date(order), amount, order.note.text]))
  }

  text
}

// `backslash` is what each backslash in a note comes back as.
fn expected_rows(orders: [Order], style: Style, backslash: Str) -> List<List<Value>> {
  is_settled = orders.any(order => order.day > 12)
  orders.map(order => {
    day: Value = if is_settled {
      :date(Date { year: 2026, month: order.month, day: order.day })
    } else {
      :text(style.date(order))
    }

    values: List<Value> = [
      :text(order.code()),
      day,
      :decimal(order.amount("", ".")),
      :text(order.note.text.replace("\\", backslash)),
    ]
    values
  })
}

fn Table.doubts_about(self, question: Str) -> Bool {
  @doubts.any(doubt => doubt.question.name == question)
}

fn check(orders: [Order], style: Style) {
  table = guess(written(orders, style))

  // "C:\\new" is valid with backslash escapes and without, and only an escaped quote tells which.
  // Without one, the backslashes stay as they were written, and nothing else changes.
  var backslash = "\\"
  if table.doubts_about("quoting") {
    expect style.has_backslashes and orders.any(order => order.note is :path)
    if not table.dialect.chosen.dialect.quoting.has_backslashes { backslash = "\\\\" }
  }

  expect table.rows.map(row => row.values) == expected_rows(orders, style, backslash)
  expect table.has_header == style.has_header
  expect table.preamble.size == if style.has_title { 1 } else { 0 }
  expect table.rejected.is_empty() and table.misfits.is_empty()
  expect table.doubts_about("ambiguous_dates") == orders.all(order => order.day <= 12)
}

test "an export comes back as it went out" (
  first: Order,
  second: Order,
  rest: List<Order>,
  style: Style,
) {
  orders: List<Order> = [first, second]
  check(orders + rest, style)
}

test "every style is read, with every kind of note" {
  style = Style {
    delimiter: each(Delimiter.all),
    ending: :windows,
    quotes: each(Quotes.all),
    has_backslashes: each(false, true),
    has_decimal_commas: each(false, true),
    is_day_first: true,
    has_title: each(false, true),
    has_header: each(false, true),
  }

  note = each(Note.all)
  check(
    [
      Order { id: 7, day: 13, month: 2, cents: -123_450, note },
      Order { id: 8, day: 1, month: 2, cents: 5, note },
    ],
    style,
  )
}
