import time { Date }

fn Table.schema(self) -> Text {
  @columns.map(column => "{column.name}:{column.format.kind.name}").join(" ")
}

// One letter for each line.
fn Table.roles(self) -> Text { @lines.map(role => role.name[..1]).join("") }

fn Table.questions(self) -> Text {
  @doubts.map(doubt => doubt.question.name + (doubt.column.map(at => "@{at}") else "")).join(" ")
}

test "a German bank statement" {
  table = guess("""
    Kontoauszug
    Konto;DE02 1203 0000 0000 2020 51

    Tag;Empfänger;PLZ;Betrag
    01.02.2026;"Müller; Söhne";01067;-1.234,50
    13.02.2026;Stadtwerke;80331;89,9
    14.02.2026;Kiosk;10115;offen
    15.02.2026;Post;50667;3
    16.02.2026;Bahn;60311;120,00
    Saldo;-1.021,60
    """)

  expect table.schema() == "Tag:date Empfänger:text PLZ:text Betrag:decimal"
  expect table.roles() == "ppbhdddddr"
  expect table.rows[0].values == [
    :date(Date { year: 2026, month: 2, day: 1 }),
    :text("Müller; Söhne"),
    :text("01067"),
    :decimal("-1234.50"),
  ]
  expect table.misfits == [Misfit { row: 2, column: 3, line: 7 }]
  expect table.rows[2].values[3] == :misfit("offen")
  expect table.questions() == ""
}

test "each date column is settled on its own" {
  table = guess("ordered,shipped\n01/02/2026,01/13/2026\n03/04/2026,03/04/2026\n")
  expect table.schema() == "ordered:text shipped:date"
  expect table.rows[1].values == [:text("03/04/2026"), :date(Date { year: 2026, month: 3, day: 4 })]
  expect table.questions() == "ambiguous_dates@0"
}

test "the last of many rows can settle a column" {
  table = guess("day,zip\n" + "01/02/2026,90210\n".repeat(5000) + "13/02/2026,02134\n")
  expect table.schema() == "day:date zip:text" and table.questions() == ""
}

test "a file with nothing in it has no columns" {
  text = each("", "\u{feff}", "\n \n", ",,\n,,\n")
  table = guess(text)
  expect table.columns.is_empty() and table.rows.is_empty() and table.doubts.is_empty()
  expect table.lines.all(role => role is :blank)
}

test "a sep= line is preamble, even over two columns" {
  table = guess("sep=;\n1;2\n3;4")
  expect table.roles() == "pdd"
    and table.schema() == ":integer :integer"
    and table.questions() == ""
}

test "rows that end in a delimiter have a last column with no name" {
  expect guess("name, qty\nAnn,5,\nBob,6,").schema() == "name:text qty:integer :empty"
}

test "a guessed or damaged encoding is doubted" {
  expect guess(concat(["a,b\ncaf", [0xe9], ",1"])).questions() == "encoding"
  expect guess(concat(["a,b\nZoë", [0xe9], ",1"])).questions() == "damaged_text"
}

expect guess("PK\u{3}\u{4}") fails :workbook
