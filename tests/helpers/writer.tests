// Writes tables as other programs would, and says what should come back. Nothing here shares code
// with the reader.

import time { Date }
import /cells/values { Value }

pub table Delimiter | text: Str {
  comma             | ","
  semicolon         | ";"
  tab               | "\t"
  pipe              | "|"
}

pub table Ending | text: Str {
  unix           | "\n"
  windows        | "\r\n"
  old_mac        | "\r"
}

// A style is clear if it puts double quotes around every cell that needs them, or quotes all cells.
pub table Quotes           | mark: Str | is_clear: Bool {
  where_needed             | "\""      | true
  around_text              | "\""      | true
  around_all               | "\""      | true
  apostrophes_around_all   | "'"       | true
  apostrophes_where_needed | "'"       | false
  nowhere                  | ""        | false
}

pub data Style {
  delimiter: Delimiter,
  ending: Ending,
  quotes: Quotes,
  has_backslashes: Bool,
  has_decimal_commas: Bool,
  is_day_first: Bool,
}

// A note isn't clear if it could open a cell in apostrophes.
pub table Note   | text: Str        | is_clear: Bool {
  plain          | "ok"             | true
  prose          | "late, but paid" | true
  list           | "a;b|c"          | true
  quotation      | `said "no"`      | true
  inches         | `5" nail`        | true
  name           | "O'Hara"         | true
  two_lines      | "one\ntwo"       | true
  path           | `C:\new`         | true
  folder         | `C:\new\`        | true
  opens_quoted   | `"Best" pizza`   | true
  all_quoted     | `"sic"`          | true
  ditto          | `"`              | true
  decade         | "'90s"           | false
  plural         | "Joneses'"       | true
  in_apostrophes | "'so-called'"    | false
}

type Day = Int where 1 <= it <= 28
type Month = Int where 1 <= it <= 12
pub data Order { id: u16, day: Day, month: Month, cents: i32, note: Note }

pub type Field = code | count | day | amount | paid | buyer | note
pub type Fields = List<Field> where 1 <= it.size <= 6

// A column, counted around and around the table.
type Place = Int where 0 <= it < 6

pub type Entry =
  | whole(Order)
  | with_hole(Order, Place)
  | with_misfit(Order, Place)
  | empty_line
  | empty_row
  | short_row(Order)
  | long_row(Order)

// What's above the table.
pub type Top = nothing | title | close_title | padded_title | notes | close_note | declaration

// What a header calls its columns.
pub type Naming = words | first_unnamed | years | last_is_year | last_is_number

// How the field `amount` is written, with N for its number.
pub table AmountForm | text: Str {
  bare               | "N"
  dollars            | "$N"
  pounds             | "£ N"
  euros              | "N\u{a0}€"
  percent            | "N%"
}

pub data Export {
  style: Style,
  top: Top,
  fields: Fields,
  has_header: Bool,
  naming: Naming = :words,
  amount_form: AmountForm = :bare,
  entries: List<Entry>,
}

// What's written for one row. It takes several lines of the file if a cell has line breaks.
data Part { role: Text, cells: List<Text>, order: Order? = none }

const misfit = "open"

fn Order.amount(self, thousands: Str, mark: Str) -> Text {
  sign = if @cents < 0 { "-" } else { "" }
  size = Int(@cents).abs()
  "{sign}{(size / 100).with_commas().replace(",", thousands)}{mark}{(size % 100).zero_pad(2)}"
}

fn Order.cell(self, field: Field, style: Style) -> Text {
  match field {
    :code => @id.zero_pad(6)
    :count => "{@id % 1000}"
    :day => if style.is_day_first { "{@day}.{@month}.2026" } else { "{@month}/{@day}/2026" }
    :amount => if style.has_decimal_commas { @amount(".", ",") } else { @amount(",", ".") }
    :paid => if @id % 2 == 0 { "yes" } else { "no" }
    :buyer => "Buyer {@id}"
    :note => @note.text
  }
}

// None for a field that's text.
fn Order.value(self, field: Field) -> Value? {
  match field {
    :count => :integer(@id % 1000)
    :day => :date(Date { year: 2026, month: @month, day: @day })
    :amount => :decimal(@amount("", "."))
    :paid => :boolean(@id % 2 == 0)
    :code | :buyer | :note => none
  }
}

fn Style.quoted(self, text: Str) -> Text {
  mark = @quotes.mark
  is_needed = text.contains(@delimiter.text) or text.contains(mark) or text.has('\n')
  is_quoted = match @quotes {
    :where_needed | :apostrophes_where_needed => is_needed
    :around_text => is_needed or text.bytes.any(byte => byte.is_letter())
    :around_all | :apostrophes_around_all => true
    :nowhere => false
  }

  if not is_quoted { return text }
  escaped = if @has_backslashes {
    text.replace("\\", "\\\\").replace(mark, "\\{mark}")
  } else {
    text.replace(mark, mark + mark)
  }

  "{mark}{escaped}{mark}"
}

fn Export.written(self, part: Part) -> Text {
  if @top is :declaration and part.role == "preamble" { return part.cells[0] }
  part.cells.map(cell => @style.quoted(cell)).join(@style.delimiter.text)
}

fn Export.padded(self, cells: [Text]) -> List<Text> {
  List.filled_by(max(@fields.size, cells.size), at => copy cells.get(at) else "")
}

fn Export.parts_above(self) -> List<Part> {
  title: List<Text> = ["Orders, as of March"]
  rows: List<List<Text>> = match @top {
    :nothing => []
    :title => [title, []]
    :close_title => [["Orders"]]
    :padded_title => [@padded(title), @padded([])]
    :notes => [["Orders"], ["By", "Ann"], ["Pages", "3"], []]
    :close_note => if @fields.size == 1 { [["123"]] } else { [["Account", "123"]] }
    :declaration => [["sep={@style.delimiter.text}"]]
  }

  rows.map(cells => part_of("preamble", cells))
}

fn part_of(role: Str, take cells: List<Text>, order: Order? = none) -> Part {
  Part { role: if cells.all(cell => cell == "") { "blank" } else { role }, cells, order }
}

fn Export.row(self, order: Order) -> List<Text> {
  @fields.map(field => {
    cell = order.cell(field, @style)
    if field is :amount { @amount_form.text.replace("N", cell) } else { cell }
  })
}

fn Export.row_with(self, order: Order, place: Place, cell: Str) -> List<Text> {
  var cells = @row(order)
  cells[place % cells.size] = cell
  cells
}

fn Export.part(self, entry: Entry) -> Part {
  match entry {
    :whole(order) => part_of("data", @row(order), order)
    :with_hole(order, place) => part_of("data", @row_with(order, place, ""), order)
    :with_misfit(order, place) => part_of("data", @row_with(order, place, misfit), order)
    :empty_line => part_of("blank", [])
    :empty_row => part_of("blank", @padded([]))
    :short_row(order) => part_of("rejected", @row(order)[..@fields.size - 1])
    // One column has no delimiter to have too many of.
    :long_row(order) if @fields.size == 1 => @part(:whole(order))
    :long_row(order) => part_of("rejected", @row(order) + ["extra"])
  }
}

pub fn Export.names(self) -> List<Text> {
  List.filled_by(@fields.size, column => if @has_header { @name_of(column) } else { "" })
}

fn Export.name_of(self, column: Size) -> Text {
  is_last = column > 0 and column == @fields.size - 1
  match @naming {
    :first_unnamed if column == 0 and @fields.size > 1 => ""
    :years if column > 0 => "{2026 - column}"
    :last_is_year if is_last => "2026"
    :last_is_number if is_last => "5"
    else => @fields[column].name
  }
}

fn Export.parts(self) -> List<Part> {
  var parts = @parts_above()
  if @has_header { parts.push(part_of("header", @names())) }
  parts + @entries.map(entry => @part(entry))
}

pub fn Export.text(self) -> Text {
  @parts().map(part => @written(part) + @style.ending.text).join("")
}

// With no quotes, there's no way to write a delimiter or a line break in a cell.
pub fn Export.can_be_written(self) -> Bool {
  cells = @parts().filter(part => part.role != "preamble").flat_map(part => part.cells)
  @style.quotes is not :nowhere
    or cells.all(cell => not cell.contains(@style.delimiter.text) and not cell.has('\n'))
}

// The cells that are written without quotes.
pub fn Export.bare_cells(self) -> List<Text> {
  @parts().flat_map(part => part.cells).filter(cell => @style.quoted(cell) == cell)
}

pub fn Export.has_note_as_wide_as_table(self) -> Bool {
  @parts_above().any(part => {
    width = if @style.quotes is :nowhere and @fields.size > 1 {
      @written(part).count(@style.delimiter.text) + 1
    } else {
      part.cells.size
    }

    part.role == "preamble" and width == @fields.size
  })
}

// One for each line of the file.
pub fn Export.roles(self) -> List<Text> {
  @parts().flat_map(part => List.filled(@written(part).count("\n") + 1, part.role))
}

// What was written for each row that has this role.
pub fn Export.passages(self, role: Str) -> List<Text> {
  @parts().filter(part => part.role == role).map(part => @written(part))
}

// How a column should be read.
pub type Reading = as_text | as_codes | as_ambiguous_dates | as_values

pub fn Export.reading(self, column: Size) -> Reading {
  filled = @parts().filter(part => part.role == "data" and part.cells[column] != "")
  fitting = filled.filter(part => part.cells[column] != misfit).filter_map(part => part.order)
  field = @fields[column]
  if fitting.size * 2 <= filled.size or field is :buyer | :note { return :as_text }
  if field is :code { return :as_codes }
  if field is :day and fitting.all(order => order.day <= 12) {
    :as_ambiguous_dates
  } else {
    :as_values
  }
}

pub fn Export.rows(self) -> List<List<Value>> {
  readings = List.filled_by(@fields.size, column => @reading(column))
  @parts()
    .filter(part => part.role == "data")
    .map(part => List.filled_by(@fields.size, at => value_in(part, at, @fields[at], readings[at])))
}

fn value_in(part: Part, column: Size, field: Field, reading: Reading) -> Value {
  cell = part.cells[column]
  if cell == "" { return :empty }
  if reading is not :as_values { return :text(cell) }
  if cell == misfit { :misfit(cell) } else { part.order?.value(field) else panic("it's typed") }
}
