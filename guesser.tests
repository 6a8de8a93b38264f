// A few whole files. tests/ has the others, by subject.

import time { Date }
import ./tests/helpers/summaries { questions, roles, schema }

test "a German bank statement" {
  table = guess("""
    Kontoauszug
    Konto;DE02 1203 0000 0000 2020 51

    Tag;Empfänger;PLZ;Betrag
    01.02.2026;"Müller; Söhne";01067;-1.234,50
    13.02.2026;Stadtwerke;80331;89,9
    14.02.2026;Kiosk;10115;offen
    15.02.2026;Post;50667;3
    16.02.2026;Bahn;60311;120,00
    Saldo;-1.021,60
    """)

  expect schema(table) == "Tag:date Empfänger:text PLZ:text Betrag:decimal"
  expect roles(table) == "ppbhdddddr"
  expect table.rows[0].values == [
    :date(Date { year: 2026, month: 2, day: 1 }),
    :text("Müller; Söhne"),
    :text("01067"),
    :decimal("-1234.50"),
  ]
  expect table.misfits == [Misfit { row: 2, column: 3, line: 7 }]
  expect table.rows[2].values[3] == :misfit("offen")
  expect questions(table) == ""
}

test "a file with nothing in it has no columns" {
  text = each("", "\u{feff}", "\n \n", ",,\n,,\n")
  table = guess(text)
  expect table.columns.is_empty() and table.rows.is_empty() and table.doubts.is_empty()
  expect table.lines.all(role => role is :blank)
}

test "a sep= line is preamble, even over two columns" {
  table = guess("sep=;\n1;2\n3;4")
  expect roles(table) == "pdd" and schema(table) == ":integer :integer" and questions(table) == ""
}

test "rows that end in a delimiter have a last column with no name" {
  expect schema(guess("name, qty\nAnn,5,\nBob,6,")) == "name:text qty:integer :empty"
}

test "a guessed or damaged encoding is doubted" {
  expect questions(guess(concat(["a,b\ncaf", [0xe9], ",1"]))) == "encoding"
  expect questions(guess(concat(["a,b\nZoë", [0xe9], ",1"]))) == "damaged_text"
}

expect guess("PK\u{3}\u{4}") fails :workbook
