// Draws files whose header and rows are known, and checks that neither is taken for the other.
// Nothing here shares code with the reader.

import /guesser { guess }
import ./helpers/summaries { doubts_about, role_names }

// Every line has three cells. An odd row has text wherever the others have a value.
table Subject | header: Str           | odd_row: Str {
  contacts    | "Name,Email,Postcode" | "Bob,bob@example.org,K1A 0B1"
  orders      | "Id,Day,Note"         | "draft,soon,call first"
  members     | "Member,Active,Fee"   | "Cy,maybe,waived"
  terms       | "Chair,From,To"       | "Di,unknown,now"
}

fn Subject.row(self, n: Int) -> Text {
  match self {
    :contacts => "Person {n},p{n}@example.org,{10_000 + n}"
    :orders => "{n},2026-03-{(n % 28 + 1).zero_pad(2)},parcel {n}"
    :members => "Member {n},yes,{n}.50"
    :terms => "Chair {n},{1950 + n % 50},{1952 + n % 50}"
  }
}

table Top | text: Str {
  nothing | ""
  title   | "Export\n\n"
  notes   | "Export,,\nBy,Ann,\nPages,3,\n,,\n"
}

table Gap    | text: Str  | role: Str {
  empty_line | ""         | "blank"
  empty_row  | ",,"       | "blank"
  short_row  | "see over" | "rejected"
  long_row   | "a,b,c,d"  | "rejected"
}

type Opener = plain_row | odd_row | same_header | other_header
type RowCount = Int where 1 <= it <= 60

// More lines, further down.
data Block { gap: Gap?, opener: Opener, rows: RowCount }
type Blocks = List<Block> where it.size <= 6

// A file, and what should be made of it.
type Sheet { text: Text, roles: List<Text>, has_second_header: Bool = false }

fn Sheet.add(edit self, line: Str, role: Str) {
  @text.add("{line}\n")
  @roles.push(role)
}

fn Sheet.add_rows(edit self, subject: Subject, count: Int) {
  for _ in 0..count { @add(subject.row(@roles.size), "data") }
}

fn begun_sheet(top: Top, subject: Subject, has_header: Bool) -> Sheet {
  var sheet = Sheet { text: "", roles: [] }
  if has_header {
    for line in top.text.lines() {
      sheet.add(line, if line == "" or line == ",," { "blank" } else { "preamble" })
    }

    sheet.add(subject.header, "header")
  }

  sheet.add_rows(subject, 10)
  sheet
}

fn Sheet.add_block(edit self, block: Block, subject: Subject) {
  if block.gap is some(gap) { @add(gap.text, gap.role) }

  is_repeat = block.opener is :same_header and @roles.has("header")
  match block.opener {
    :plain_row => @add_rows(subject, 1)
    :odd_row => @add(subject.odd_row, "data")
    :same_header => @add(subject.header, if is_repeat { "rejected" } else { "data" })
    :other_header => @add("This,That,Other", "data")
  }

  if block.gap is not none and block.opener is not :plain_row and not is_repeat {
    @has_second_header = true
  }

  @add_rows(subject, block.rows)
}

test "a table keeps its header and its ten rows, whatever gaps and odd rows follow" (
  top: Top,
  subject: Subject,
  has_header: Bool,
  blocks: Blocks,
) {
  var sheet = begun_sheet(top, subject, has_header)
  for block in blocks { sheet.add_block(block, subject) }

  table = guess(sheet.text)
  expect role_names(table) == sheet.roles
  expect doubts_about(table, "header") == sheet.has_second_header
}

table Content | example: Str {
  words       | "Ann"
  number      | "5"
  day         | "2026-03-14"
  truth       | "yes"
}

data Column { content: Content, is_sparse: Bool }
type Typed = Content where it is not :words
type Columns = List<Column> where 1 <= it.size <= 4

test "a table keeps its ten rows, whichever of its columns are seldom filled" (
  typed: Typed,
  others: Columns,
  turn: u8,
  has_header: Bool,
  above: RowCount,
  has_gap: Bool,
  below: RowCount,
) {
  var columns: List<Column> = [Column { content: typed, is_sparse: false }]
  columns.extend(others)
  columns.swap(0, turn % columns.size)
  usual =
    columns.map(column => if column.is_sparse { "" } else { column.content.example }).join(";")

  var sheet = Sheet { text: "", roles: [] }
  if has_header {
    sheet.add(columns.map(column => column.content.name).join(";"), "header")
  }

  for _ in 0..9 + above { sheet.add(usual, "data") }
  if has_gap { sheet.add("", "blank") }
  sheet.add(columns.map(_ => "unknown").join(";"), "data")
  for _ in 0..below { sheet.add(usual, "data") }
  sheet.add(columns.map(column => column.content.example).join(";"), "data")

  expect role_names(guess(sheet.text)) == sheet.roles
}

// Another table, of any subject or of only text.
data Second { gap: Gap?, subject: Subject?, has_header: Bool, rows: RowCount }
type Seconds = List<Second> where it.size <= 3

test "a table keeps its header and its ten rows, whatever tables follow" (
  top: Top,
  subject: Subject,
  has_header: Bool,
  seconds: Seconds,
) {
  var sheet = begun_sheet(top, subject, has_header)
  for second in seconds {
    if second.gap is some(gap) { sheet.add(gap.text, gap.role) }
    if second.has_header {
      sheet.add("Name,Day,Other", "data")
      if second.gap is not none { sheet.has_second_header = true }
    }

    match second.subject {
      some(other) => sheet.add_rows(other, second.rows)
      none => for _ in 0..second.rows { sheet.add("some,more,words", "data") }
    }
  }

  table = guess(sheet.text)

  // A first row of years may be a header, once fewer than half of the rows below it have years.
  has_few_years =
    (sheet.text.count("Chair ") - 1) * 2 < sheet.roles.count(role => role == "data") - 1
  if subject is :terms and not has_header and has_few_years and table.has_header {
    sheet.roles[0] = "header"
    expect doubts_about(table, "header")
  }

  expect role_names(table) == sheet.roles
  if sheet.has_second_header { expect doubts_about(table, "header") }
}

type Year = Int where 1900 <= it <= 2100
type Heading = word | year(Year) | figure(u8)
type Headings = List<Heading> where 1 <= it.size <= 6

fn Heading.text(self) -> Text {
  match self {
    :word => "Total"
    :year(year) => "{year}"
    :figure(figure) => "{figure}"
  }
}

fn counts_up(headings: [Heading]) -> Bool {
  for i in 1..headings.size {
    if headings[i - 1] is :year(a) and headings[i] is :year(b) and b == a + 1 { return true }
  }

  false
}

test "a first row above amounts is a header if it has years, and is doubted if it has words" (
  headings: Headings,
  has_title: Bool,
  rows: RowCount,
) {
  title = if has_title { "Statement" + ",".repeat(headings.size) + "\n" } else { "" }
  first_row = "Item," + headings.map(heading => heading.text()).join(",") + "\n"
  table =
    guess(title + first_row + ("Sales" + ",12.50".repeat(headings.size) + "\n").repeat(rows + 1))

  has_years = headings.any(heading => heading is :year(_))
  has_words = headings.any(heading => heading is :word)
  if has_years and not headings.any(heading => heading is :figure(_)) {
    expect table.columns[1..].map(column => column.name) == headings.map(heading => heading.text())
    expect table.rows.size == rows + 1 and table.preamble.size == if has_title { 1 } else { 0 }
    expect doubts_about(table, "header")
  } else if not has_words {
    // Years that count up by one weigh as names do, and may outnumber the figures.
    expect table.has_header == doubts_about(table, "header")
    if not counts_up(headings) { expect not table.has_header }
  } else {
    expect table.has_header or doubts_about(table, "header")
  }
}

test "a header that's a cell short is doubted just when some row fills the last column" (
  rows: RowCount,
  filled: List<RowCount>,
) {
  var text = "Qty,Price\n"
  for row in 0..=rows {
    text.add("{row},5,{if filled.any(number => number == row + 1) { "2.50" } else { "" }}\n")
  }

  expect doubts_about(guess(text), "header") == text.contains("2.50")
}

type Contents = List<Content> where 1 <= it.size <= 4

fn table_of(contents: [Content], has_header: Bool, rows: Size) -> Text {
  header = if has_header { contents.map(content => content.name).join(";") + "\n" } else { "" }
  header + (contents.map(content => content.example).join(";") + "\n").repeat(rows)
}

test "a table of any shape is doubted if it's skipped, unless it looks like a few notes" (
  first: Contents,
  has_header: Bool,
  first_rows: RowCount,
  second: Contents,
  second_rows: RowCount,
) {
  above = table_of(first, has_header, first_rows + 2)
  table = guess(above + "\n" + table_of(second, true, second_rows))

  // Titles, or labels and their values with no header of their own.
  is_like_notes = first is [:words] | [:words, :words] or (first is [:words, _] and not has_header)
  if table.preamble.size > 2 and not (is_like_notes and above.lines().size <= 20) {
    // A file of one column has no delimiter, so a wider row is one cell, which could be its header.
    is_unsplit = table.columns.size == 1 and first.size > 1
    expect doubts_about(table, "preamble") or (is_unsplit and doubts_about(table, "header"))
  }
}
