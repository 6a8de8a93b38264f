import time { Date }
import ./cells/values { Value }
import ./tests/helpers/summaries { questions, roles, schema }
import ./tests/helpers/texts { numbered }

test "a German bank statement" {
  table = guess("""
    Kontoauszug
    Konto;DE02 1203 0000 0000 2020 51

    Tag;Empfänger;PLZ;Betrag
    01.02.2026;"Müller; Söhne";01067;-1.234,50
    13.02.2026;Stadtwerke;80331;89,9
    14.02.2026;Kiosk;10115;offen
    15.02.2026;Post;50667;3
    16.02.2026;Bahn;60311;120,00
    Saldo;-1.021,60
    """)

  expect schema(table) == "Tag:date Empfänger:text PLZ:text Betrag:decimal"
  expect roles(table) == "ppbhdddddr"
  expect table.rows[0].values == [
    :date(Date { year: 2026, month: 2, day: 1 }),
    :text("Müller; Söhne"),
    :text("01067"),
    :decimal("-1234.50"),
  ]
  expect table.misfits == [Misfit { row: 2, column: 3, line: 7 }]
  expect table.rows[2].values[3] == :misfit("offen")
  expect questions(table) == ""
}

test "each date column is settled on its own" {
  table = guess("ordered,shipped\n01/02/2026,01/13/2026\n03/04/2026,03/04/2026\n")
  expect schema(table) == "ordered:text shipped:date"
  expect table.rows[1].values == [:text("03/04/2026"), :date(Date { year: 2026, month: 3, day: 4 })]
  expect questions(table) == "ambiguous_dates@0"
}

test "the last of many rows can settle a column" {
  table = guess("day,zip\n" + "01/02/2026,90210\n".repeat(5000) + "13/02/2026,02134\n")
  expect schema(table) == "day:date zip:text" and questions(table) == "weak_date_order@0"
}

test "a file with nothing in it has no columns" {
  text = each("", "\u{feff}", "\n \n", ",,\n,,\n")
  table = guess(text)
  expect table.columns.is_empty() and table.rows.is_empty() and table.doubts.is_empty()
  expect table.lines.all(role => role is :blank)
}

test "a sep= line is preamble, even over two columns" {
  table = guess("sep=;\n1;2\n3;4")
  expect roles(table) == "pdd" and schema(table) == ":integer :integer" and questions(table) == ""
}

test "rows that end in a delimiter have a last column with no name" {
  expect schema(guess("name, qty\nAnn,5,\nBob,6,")) == "name:text qty:integer :empty"
}

test "a guessed or damaged encoding is doubted" {
  expect questions(guess(concat(["a,b\ncaf", [0xe9], ",1"]))) == "encoding"
  expect questions(guess(concat(["a,b\nZoë", [0xe9], ",1"]))) == "damaged_text"
}

expect guess("PK\u{3}\u{4}") fails :workbook

const first_of_month = "N,N/1/2026"

test "a date order that rests on one typo is used, with a doubt" {
  table = guess("id,due\n" + numbered(first_of_month, 1, 13))
  expect schema(table) == "id:integer due:date"
  expect table.columns[1].format.date_order is some(:day_first)
  expect table.rows.map(row => row.values[1])
    == List.filled_by(13, at => Value.date(Date { year: 2026, month: 1, day: at + 1 }))
  expect questions(table) == "weak_date_order@1"
}

test "a date order is weak at ten to one, and not at nine" {
  expect questions(guess("id,due\n" + numbered(first_of_month, 3, 13))) == "weak_date_order@1"
  expect questions(guess("id,due\n" + numbered(first_of_month, 4, 13) + each("", "14,2026-01-05")))
    == ""
}

test "a decimal mark that rests on one typo is used, with a doubt" {
  text = "id;amount\n" + numbered("N;N,250", 1, 12) + "13;13,25\n"
  table = guess(text)
  expect schema(table) == "id:integer amount:decimal"
  expect table.columns[1].format.decimal_mark is some(:comma)
  expect table.rows[0].values[1] == :decimal("1.250")
  expect table.rows[12].values[1] == :decimal("13.25")
  expect questions(table) == "weak_decimal_mark@1"
  expect questions(guess(text + "14;14,5")) == ""
}

test "mixed date orders aren't called weak as well" {
  year = numbered(first_of_month, 1, 12)
  table = guess("id,due\n{year}{year}13,13/1/2026\n14,14/1/2026\n15,1/15/2026")
  expect table.columns[1].format.date_order is some(:day_first)
  expect table.misfits == [Misfit { row: 26, column: 1, line: 28 }]
  expect questions(table) == "mixed_date_orders@1"
}

fn Table.row_lines(self) -> List<(Int, Int)> { @rows.map(row => (row.first_line, row.last_line)) }

test "rows that stray quotes join are doubted, though other cells need their quotes" {
  table = guess("""
    id,item,qty
    1,"Nut, hex",5
    2,"Big bolt,6
    3,Washer,7
    4,Pipe 5",8
    5,"Pin, long",9
    """)

  expect table.row_lines() == [(2, 2), (3, 5), (6, 6)]
  expect questions(table) == "quoting"
}

test "an address isn't doubted if one of its lines is too short to be a row" {
  table = guess("""
    id,address,qty
    1,"Nut, hex",5
    2,"1 Main St
    Springfield, IL",6
    3,Washer,7
    """)

  expect table.row_lines() == [(2, 2), (3, 4), (5, 5)]
  expect questions(table) == ""
}

test "country codes stay text, though most are Norway's" {
  table = guess("""
    id,country,paid,late
    1,NO,NO,No
    2,NO,YES,No
    3,NA,NA,No
    4,NO,NO,No
    5,NO,NO,No
    6,SE,NO,No
    """)

  expect schema(table) == "id:integer country:text paid:boolean late:boolean"
  expect table.rows.map(row => row.values[1])
    == ["NO", "NO", "NA", "NO", "NO", "SE"].map(code => Value.text(code))
  expect table.rows[2].values[2] is :empty and table.misfits.is_empty()
  expect questions(table) == "column_kind@1"
}
