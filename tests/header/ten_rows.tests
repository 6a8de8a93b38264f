// Once my table has ten rows, it keeps them and its header. A table that's skipped brings a doubt.
// The code that draws these files shares nothing with the reader.

import /cells/rows { Misfit }
import /guesser { guess }
import /tests/helpers/summaries { doubts_about, questions, role_names, roles, schema }
import /tests/helpers/texts { numbered }

const contact_header = "Name,Email,Postcode\n"
const bob = "Bob,bob@example.org,K1A 0B1\n"

// N is the postcode too, so it has five digits.
fn contacts(first: Int, last: Int) -> Text {
  numbered("Person N,pN@example.org,N", 10_000 + first, 10_000 + last)
}

test "an odd row after an empty one is data, wherever it is" {
  above = each(10, 40, 60, 99)
  table = guess(contact_header + contacts(1, above) + ",,\n" + bob + contacts(above + 1, 100))
  expect roles(table) == "h" + "d".repeat(above) + "b" + "d".repeat(101 - above)
  expect schema(table) == "Name:text Email:text Postcode:integer"
  expect table.misfits == [Misfit { row: above, column: 2, line: above + 3 }]
  expect table.rows[above].values[2] == :misfit("K1A 0B1")
  expect questions(table) == "header"
}

test "an odd row after a rejected one is data" {
  smith = "Smith, Jo,jo@example.org,10500\n"
  table = guess(contact_header + contacts(1, 10) + smith + bob + contacts(11, 100))
  expect roles(table) == "h" + "d".repeat(10) + "r" + "d".repeat(91)
  expect table.rejected[0].reason is :too_many_cells
  expect table.misfits == [Misfit { row: 10, column: 2, line: 13 }]
  expect questions(table) == "header"
}

test "nine rows above a gap and a header are still preamble" {
  table = guess(contact_header + contacts(1, 9) + ",,\n" + bob + contacts(10, 100))
  expect roles(table) == "p".repeat(10) + "bh" + "d".repeat(91)
  expect questions(table) == "preamble"
}

test "notes don't begin a table, however many there are" {
  table =
    guess("Gain,5,,\n".repeat(12) + ",,,\nName,Qty,Price,Total\n" + "Ann,2,1.50,3.00\n".repeat(30))

  expect roles(table) == "p".repeat(12) + "bh" + "d".repeat(30)
  expect questions(table) == ""
}

test "a repeat of the header after a gap is rejected, with no doubt" {
  title = each("", "Contacts,,\n")
  table =
    guess(title + contact_header + contacts(1, 40) + ",,\n" + contact_header + contacts(41, 100))

  expect table.rows.size == 100 and questions(table) == ""
  expect table.rejected.map(each => each.reason) == [:repeated_header]
}

test "a longer table of other types is read as more rows of the first" {
  second = "Id,Qty,Note\n" + "1,2,late\n".repeat(100)
  table = guess(contact_header + contacts(1, 10) + ",,\n" + second)
  expect roles(table) == "h" + "d".repeat(10) + "b" + "d".repeat(101)
  expect schema(table) == "Name:integer Email:integer Postcode:text"
  expect questions(table) == "header"
}

test "a second header doesn't unseat the first by sharing a name" {
  first = "Name,Town\n" + "Ann,Rome\n".repeat(10)
  table = guess(first + "\nName,Street\nBob,High Street\n")
  expect roles(table) == "h" + "d".repeat(10) + "bdd"
  expect questions(table) == "header"
}

test "settings of other types than the table's are still preamble" {
  padded =
    "Gain,5,dB,\n".repeat(12) + ",,,\nName,Qty,Price,Total\n" + "Ann,2,1.50,3.00\n".repeat(30)
  two_columns = "Gain,5\n".repeat(12) + "\nTime,Volts\n" + "0.5,1.25\n".repeat(30)
  expect roles(guess(each(padded, two_columns))) == "p".repeat(12) + "bh" + "d".repeat(30)
}

test "rows whose last column is empty begin a table" {
  stock = guess("Nut,5,\n".repeat(500) + "Bolt,-,ask Jo\n" + "Nut,5,\n".repeat(100))
  expect stock.rows.size == 601 and questions(stock) == ""

  payments = "2026-01-02,5,\n".repeat(40)
  table = guess(
    "day,amount,note\n{payments}\nFebruary,pending,ask Jo\n{payments}{payments}2026-02-02,5,late\n"
  )

  expect roles(table) == "h" + "d".repeat(40) + "b" + "d".repeat(82)
  expect questions(table) == "header"
}

test "a narrow table that's skipped as preamble is doubted" {
  text = each(
    "day,amount\n" + "2026-01-02,2\n".repeat(100) + "\nx,y,z\n" + "1,2,3\n".repeat(110),
    "name,qty\n" + "Ann,5\n".repeat(50) + "\nday,total\n" + "2026-01-01,3\n".repeat(100),
    "n\n" + "1\n".repeat(15) + "\nx,y\n1,2\n",
  )

  expect questions(guess(text)) == "preamble"
}

// Every line has three cells. An odd row has text wherever the others have a value.
table Subject | header: Str           | odd_row: Str {
  contacts    | "Name,Email,Postcode" | "Bob,bob@example.org,K1A 0B1"
  orders      | "Id,Day,Note"         | "draft,soon,call first"
  members     | "Member,Active,Fee"   | "Cy,maybe,waived"
  terms       | "Chair,From,To"       | "Di,unknown,now"
}

fn Subject.row(self, n: Int) -> Text {
  match self {
    :contacts => "Person {n},p{n}@example.org,{10_000 + n}"
    :orders => "{n},2026-03-{(n % 28 + 1).zero_pad(2)},parcel {n}"
    :members => "Member {n},yes,{n}.50"
    :terms => "Chair {n},{1950 + n % 50},{1952 + n % 50}"
  }
}

table Top | text: Str {
  nothing | ""
  title   | "Export\n\n"
  notes   | "Export,,\nBy,Ann,\nPages,3,\n,,\n"
}

table Gap    | text: Str  | role: Str {
  empty_line | ""         | "blank"
  empty_row  | ",,"       | "blank"
  short_row  | "see over" | "rejected"
  long_row   | "a,b,c,d"  | "rejected"
}

type Opener = plain_row | odd_row | same_header | other_header
type RowCount = Int where 1 <= it <= 60

// More lines, further down.
data Block { gap: Gap?, opener: Opener, rows: RowCount }
type Blocks = List<Block> where it.size <= 6

// A file, and what should be made of it.
type Sheet { text: Text, roles: List<Text>, has_second_header: Bool = false }

fn Sheet.add(edit self, line: Str, role: Str) {
  @text.add("{line}\n")
  @roles.push(role)
}

fn Sheet.add_rows(edit self, subject: Subject, count: Int) {
  for _ in 0..count { @add(subject.row(@roles.size), "data") }
}

fn begun_sheet(top: Top, subject: Subject, has_header: Bool) -> Sheet {
  var sheet = Sheet { text: "", roles: [] }
  if has_header {
    for line in top.text.lines() {
      sheet.add(line, if line == "" or line == ",," { "blank" } else { "preamble" })
    }

    sheet.add(subject.header, "header")
  }

  sheet.add_rows(subject, 10)
  sheet
}

fn Sheet.add_block(edit self, block: Block, subject: Subject) {
  if block.gap is some(gap) { @add(gap.text, gap.role) }

  is_repeat = block.opener is :same_header and @roles.has("header")
  match block.opener {
    :plain_row => @add_rows(subject, 1)
    :odd_row => @add(subject.odd_row, "data")
    :same_header => @add(subject.header, if is_repeat { "rejected" } else { "data" })
    :other_header => @add("This,That,Other", "data")
  }

  if block.gap is not none and block.opener is not :plain_row and not is_repeat {
    @has_second_header = true
  }

  @add_rows(subject, block.rows)
}

test "a table keeps its header and its ten rows, whatever gaps and odd rows follow" (
  top: Top,
  subject: Subject,
  has_header: Bool,
  blocks: Blocks,
) {
  var sheet = begun_sheet(top, subject, has_header)
  for block in blocks { sheet.add_block(block, subject) }

  table = guess(sheet.text)
  expect role_names(table) == sheet.roles
  expect doubts_about(table, "header") == sheet.has_second_header
}

table Content | example: Str {
  words       | "Ann"
  number      | "5"
  day         | "2026-03-14"
  truth       | "yes"
}

data Column { content: Content, is_sparse: Bool }
type Typed = Content where it is not :words
type Columns = List<Column> where 1 <= it.size <= 4

test "a table keeps its ten rows, whichever of its columns are seldom filled" (
  typed: Typed,
  others: Columns,
  turn: u8,
  has_header: Bool,
  above: RowCount,
  has_gap: Bool,
  below: RowCount,
) {
  var columns: List<Column> = [Column { content: typed, is_sparse: false }]
  columns.extend(others)
  columns.swap(0, turn % columns.size)
  usual =
    columns.map(column => if column.is_sparse { "" } else { column.content.example }).join(";")

  var sheet = Sheet { text: "", roles: [] }
  if has_header {
    sheet.add(columns.map(column => column.content.name).join(";"), "header")
  }

  for _ in 0..9 + above { sheet.add(usual, "data") }
  if has_gap { sheet.add("", "blank") }
  sheet.add(columns.map(_ => "unknown").join(";"), "data")
  for _ in 0..below { sheet.add(usual, "data") }
  sheet.add(columns.map(column => column.content.example).join(";"), "data")

  expect role_names(guess(sheet.text)) == sheet.roles
}

// Another table, of any subject or of only text.
data Second { gap: Gap?, subject: Subject?, has_header: Bool, rows: RowCount }
type Seconds = List<Second> where it.size <= 3

test "a table keeps its header and its ten rows, whatever tables follow" (
  top: Top,
  subject: Subject,
  has_header: Bool,
  seconds: Seconds,
) {
  var sheet = begun_sheet(top, subject, has_header)
  for second in seconds {
    if second.gap is some(gap) { sheet.add(gap.text, gap.role) }
    if second.has_header {
      sheet.add("Name,Day,Other", "data")
      if second.gap is not none { sheet.has_second_header = true }
    }

    match second.subject {
      some(other) => sheet.add_rows(other, second.rows)
      none => for _ in 0..second.rows { sheet.add("some,more,words", "data") }
    }
  }

  table = guess(sheet.text)

  // A first row of years may be a header, once fewer than half of the rows below it have years.
  has_few_years =
    (sheet.text.count("Chair ") - 1) * 2 < sheet.roles.count(role => role == "data") - 1
  if subject is :terms and not has_header and has_few_years and table.has_header {
    sheet.roles[0] = "header"
    expect doubts_about(table, "header")
  }

  expect role_names(table) == sheet.roles
  if sheet.has_second_header { expect doubts_about(table, "header") }
}

type Contents = List<Content> where 1 <= it.size <= 4

fn table_of(contents: [Content], has_header: Bool, rows: Size) -> Text {
  header = if has_header { contents.map(content => content.name).join(";") + "\n" } else { "" }
  header + (contents.map(content => content.example).join(";") + "\n").repeat(rows)
}

test "a table of any shape is doubted if it's skipped, unless it looks like a few notes" (
  first: Contents,
  has_header: Bool,
  first_rows: RowCount,
  second: Contents,
  second_rows: RowCount,
) {
  above = table_of(first, has_header, first_rows + 2)
  table = guess(above + "\n" + table_of(second, true, second_rows))

  // Titles, or labels and their values with no header of their own.
  is_like_notes = first is [:words] | [:words, :words] or (first is [:words, _] and not has_header)
  if table.preamble.size > 2 and not (is_like_notes and above.lines().size <= 20) {
    // A file of one column has no delimiter, so a wider row is one cell, which could be its header.
    is_unsplit = table.columns.size == 1 and first.size > 1
    expect doubts_about(table, "preamble") or (is_unsplit and doubts_about(table, "header"))
  }
}
