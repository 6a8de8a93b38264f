import time { Date }
import ./cells/values { Value }
import ./tests/helpers/summaries { questions, roles, schema }
import ./tests/helpers/texts { numbered }

test "a German bank statement" {
  table = guess("""
    Kontoauszug
    Konto;DE02 1203 0000 0000 2020 51

    Tag;Empfänger;PLZ;Betrag
    01.02.2026;"Müller; Söhne";01067;-1.234,50
    13.02.2026;Stadtwerke;80331;89,9
    14.02.2026;Kiosk;10115;offen
    15.02.2026;Post;50667;3
    16.02.2026;Bahn;60311;120,00
    Saldo;-1.021,60
    """)

  expect schema(table) == "Tag:date Empfänger:text PLZ:text Betrag:decimal"
  expect roles(table) == "ppbhdddddr"
  expect table.rows[0].values == [
    :date(Date { year: 2026, month: 2, day: 1 }),
    :text("Müller; Söhne"),
    :text("01067"),
    :decimal("-1234.50"),
  ]
  expect table.misfits == [Misfit { row: 2, column: 3, line: 7 }]
  expect table.rows[2].values[3] == :misfit("offen")
  expect questions(table) == ""
}

test "each date column is settled on its own" {
  table = guess("ordered,shipped\n01/02/2026,01/13/2026\n03/04/2026,03/04/2026\n")
  expect schema(table) == "ordered:text shipped:date"
  expect table.rows[1].values == [:text("03/04/2026"), :date(Date { year: 2026, month: 3, day: 4 })]
  expect questions(table) == "ambiguous_dates@0"
}

test "the last of many rows can settle a column" {
  table = guess("day,zip\n" + "01/02/2026,90210\n".repeat(5000) + "13/02/2026,02134\n")
  expect schema(table) == "day:date zip:text" and questions(table) == "weak_date_order@0"
}

test "a file with nothing in it has no columns" {
  text = each("", "\u{feff}", "\n \n", ",,\n,,\n")
  table = guess(text)
  expect table.columns.is_empty() and table.rows.is_empty() and table.doubts.is_empty()
  expect table.lines.all(role => role is :blank)
}

test "a sep= line is preamble, even over two columns" {
  table = guess("sep=;\n1;2\n3;4")
  expect roles(table) == "pdd" and schema(table) == ":integer :integer" and questions(table) == ""
}

test "rows that end in a delimiter have a last column with no name" {
  expect schema(guess("name, qty\nAnn,5,\nBob,6,")) == "name:text qty:integer :empty"
}

test "a guessed or damaged encoding is doubted" {
  expect questions(guess(concat(["a,b\ncaf", [0xe9], ",1"]))) == "encoding"
  expect questions(guess(concat(["a,b\nZoë", [0xe9], ",1"]))) == "damaged_text"
}

expect guess("PK\u{3}\u{4}") fails :workbook

const contact_header = "Name,Email,Postcode\n"
const bob = "Bob,bob@example.org,K1A 0B1\n"

// N is the postcode too, so it has five digits.
fn contacts(first: Int, last: Int) -> Text {
  numbered("Person N,pN@example.org,N", 10_000 + first, 10_000 + last)
}

test "an odd row after an empty one is data, wherever it is" {
  above = each(10, 40, 60, 99)
  table = guess(contact_header + contacts(1, above) + ",,\n" + bob + contacts(above + 1, 100))
  expect roles(table) == "h" + "d".repeat(above) + "b" + "d".repeat(101 - above)
  expect schema(table) == "Name:text Email:text Postcode:integer"
  expect table.misfits == [Misfit { row: above, column: 2, line: above + 3 }]
  expect table.rows[above].values[2] == :misfit("K1A 0B1")
  expect questions(table) == "header"
}

test "an odd row after a rejected one is data" {
  smith = "Smith, Jo,jo@example.org,10500\n"
  table = guess(contact_header + contacts(1, 10) + smith + bob + contacts(11, 100))
  expect roles(table) == "h" + "d".repeat(10) + "r" + "d".repeat(91)
  expect table.rejected[0].reason is :too_many_cells
  expect table.misfits == [Misfit { row: 10, column: 2, line: 13 }]
  expect questions(table) == "header"
}

test "nine rows above a gap and a header are still preamble" {
  table = guess(contact_header + contacts(1, 9) + ",,\n" + bob + contacts(10, 100))
  expect roles(table) == "p".repeat(10) + "bh" + "d".repeat(91)
  expect questions(table) == "preamble"
}

test "notes don't begin a table, however many there are" {
  table =
    guess("Gain,5,,\n".repeat(12) + ",,,\nName,Qty,Price,Total\n" + "Ann,2,1.50,3.00\n".repeat(30))

  expect roles(table) == "p".repeat(12) + "bh" + "d".repeat(30)
  expect questions(table) == ""
}

test "a repeat of the header after a gap is rejected, with no doubt" {
  title = each("", "Contacts,,\n")
  table =
    guess(title + contact_header + contacts(1, 40) + ",,\n" + contact_header + contacts(41, 100))

  expect table.rows.size == 100 and questions(table) == ""
  expect table.rejected.map(each => each.reason) == [:repeated_header]
}

test "a longer table of other types is read as more rows of the first" {
  second = "Id,Qty,Note\n" + "1,2,late\n".repeat(100)
  table = guess(contact_header + contacts(1, 10) + ",,\n" + second)
  expect roles(table) == "h" + "d".repeat(10) + "b" + "d".repeat(101)
  expect schema(table) == "Name:integer Email:integer Postcode:text"
  expect questions(table) == "header"
}

test "a second header doesn't unseat the first by sharing a name" {
  first = "Name,Town\n" + "Ann,Rome\n".repeat(10)
  table = guess(first + "\nName,Street\nBob,High Street\n")
  expect roles(table) == "h" + "d".repeat(10) + "bdd"
  expect questions(table) == "header"
}

test "settings of other types than the table's are still preamble" {
  padded =
    "Gain,5,dB,\n".repeat(12) + ",,,\nName,Qty,Price,Total\n" + "Ann,2,1.50,3.00\n".repeat(30)
  two_columns = "Gain,5\n".repeat(12) + "\nTime,Volts\n" + "0.5,1.25\n".repeat(30)
  expect roles(guess(each(padded, two_columns))) == "p".repeat(12) + "bh" + "d".repeat(30)
}

const statement = """
  Item,2026,2025,2024
  Revenue,1200.50,1100.25,990.00
  Costs,800.00,750.10,700.40
  Profit,400.50,350.15,289.60
  """

test "a header of falling years is a header, with a doubt" {
  (titles, expected) = each(("", "hddd"), ("Income statement,,,\n,,,\n", "pbhddd"))
  table = guess(titles + statement)
  expect schema(table) == "Item:text 2026:decimal 2025:decimal 2024:decimal"
  expect roles(table) == expected and questions(table) == "header"
}

test "years may be spaced, and have names beside them" {
  table = guess("Id,Country,2000,2010,2020\n1,DE,82,81,83\n2,FR,61,65,67\n3,IT,57,59,60")
  expect schema(table) == "Id:integer Country:text 2000:integer 2010:integer 2020:integer"
  expect roles(table) == "hddd" and table.misfits.is_empty() and questions(table) == "header"
}

test "a first row of data with text above numbers is doubted" {
  table = guess("Account,Name,1,2,3,Total\n" + "4000,Sales,5.00,6.00,7.00,18.00\n".repeat(10))
  expect not table.has_header and table.rows.size == 11
  expect table.misfits
    == [Misfit { row: 0, column: 0, line: 1 }, Misfit { row: 0, column: 5, line: 1 }]
  expect questions(table) == "header"
}

test "years above years are data, and so are other numbers above numbers" {
  table = guess(each("Ann,1984\nBob,1990\nCy,2001", "Store,1,2,3\nRome,5,6,7\nOslo,8,9,10"))
  expect roles(table) == "ddd" and questions(table) == ""
}

test "text on top is doubted, whatever the column's values and wherever they are" {
  text = each(
    "1,2,Total\n" + "3,4,5\n".repeat(10) + "3,4,\n".repeat(20),
    "1,2,Zip\n" + "3,4,02134\n".repeat(10),
    "1,2,Due\n" + "3,4,01/02/2026\n".repeat(10),
    "1,2,Paid\n" + "3,4,yes\n".repeat(10),
    "No,1,2\n" + "3,4,5\n".repeat(10),
    "Accounts,,,\nName,1,2,Total\n" + "Sales,3,4,7\n".repeat(10),
    "Orders,\nday,5\n2026-04-15,3\n,4\n,5\n,6\n",
  )

  table = guess(text)
  expect not table.has_header and table.doubts[0].question is :header
}

test "text on top of text, or in a later row, isn't doubted" {
  table = guess(each("Ann,1,2,N/A\n", "Ann,1,2,3\nBob,1,2,open\n") + "Cy,4,5,6\n".repeat(10))
  expect not table.has_header and questions(table) == ""
}

test "rows whose last column is empty begin a table" {
  stock = guess("Nut,5,\n".repeat(500) + "Bolt,-,ask Jo\n" + "Nut,5,\n".repeat(100))
  expect stock.rows.size == 601 and questions(stock) == ""

  payments = "2026-01-02,5,\n".repeat(40)
  table = guess(
    "day,amount,note\n{payments}\nFebruary,pending,ask Jo\n{payments}{payments}2026-02-02,5,late\n"
  )

  expect roles(table) == "h" + "d".repeat(40) + "b" + "d".repeat(82)
  expect questions(table) == "header"
}

test "a row with a misfit doesn't take the header's place without a doubt" {
  top = each("name,qty\n\n", "name,qty\nAl,\nJo,\n\n", ",qty\n", "name,qty,\n")
  expect questions(guess(top + "Ann,unknown\n" + "Bob,5\n".repeat(9))) == "header"
}

test "a row that could be the header is doubted, right below one that reads as data" {
  text = each(
    "Account,123\nname,qty\n" + "Ann,5\n".repeat(9),
    "HDR,20260101,9\nname,qty,price\n" + "Ann,5,2.50\n".repeat(9),
    "buyer,2026\nAnn,open\nBob,open\nCy,008500\n",
  )

  expect questions(guess(text)) == "header"
}

test "a narrow table that's skipped as preamble is doubted" {
  text = each(
    "day,amount\n" + "2026-01-02,2\n".repeat(100) + "\nx,y,z\n" + "1,2,3\n".repeat(110),
    "name,qty\n" + "Ann,5\n".repeat(50) + "\nday,total\n" + "2026-01-01,3\n".repeat(100),
    "n\n" + "1\n".repeat(15) + "\nx,y\n1,2\n",
  )

  expect questions(guess(text)) == "preamble"
}

const first_of_month = "N,N/1/2026"

test "a date order that rests on one typo is used, with a doubt" {
  table = guess("id,due\n" + numbered(first_of_month, 1, 13))
  expect schema(table) == "id:integer due:date"
  expect table.columns[1].format.date_order is some(:day_first)
  expect table.rows.map(row => row.values[1])
    == List.filled_by(13, at => Value.date(Date { year: 2026, month: 1, day: at + 1 }))
  expect questions(table) == "weak_date_order@1"
}

test "a date order is weak at ten to one, and not at nine" {
  expect questions(guess("id,due\n" + numbered(first_of_month, 3, 13))) == "weak_date_order@1"
  expect questions(guess("id,due\n" + numbered(first_of_month, 4, 13) + each("", "14,2026-01-05")))
    == ""
}

test "a decimal mark that rests on one typo is used, with a doubt" {
  text = "id;amount\n" + numbered("N;N,250", 1, 12) + "13;13,25\n"
  table = guess(text)
  expect schema(table) == "id:integer amount:decimal"
  expect table.columns[1].format.decimal_mark is some(:comma)
  expect table.rows[0].values[1] == :decimal("1.250")
  expect table.rows[12].values[1] == :decimal("13.25")
  expect questions(table) == "weak_decimal_mark@1"
  expect questions(guess(text + "14;14,5")) == ""
}

test "mixed date orders aren't called weak as well" {
  year = numbered(first_of_month, 1, 12)
  table = guess("id,due\n{year}{year}13,13/1/2026\n14,14/1/2026\n15,1/15/2026")
  expect table.columns[1].format.date_order is some(:day_first)
  expect table.misfits == [Misfit { row: 26, column: 1, line: 28 }]
  expect questions(table) == "mixed_date_orders@1"
}

fn Table.row_lines(self) -> List<(Int, Int)> { @rows.map(row => (row.first_line, row.last_line)) }

test "rows that stray quotes join are doubted, though other cells need their quotes" {
  table = guess("""
    id,item,qty
    1,"Nut, hex",5
    2,"Big bolt,6
    3,Washer,7
    4,Pipe 5",8
    5,"Pin, long",9
    """)

  expect table.row_lines() == [(2, 2), (3, 5), (6, 6)]
  expect questions(table) == "quoting"
}

test "an address isn't doubted if one of its lines is too short to be a row" {
  table = guess("""
    id,address,qty
    1,"Nut, hex",5
    2,"1 Main St
    Springfield, IL",6
    3,Washer,7
    """)

  expect table.row_lines() == [(2, 2), (3, 4), (5, 5)]
  expect questions(table) == ""
}

test "country codes stay text, though most are Norway's" {
  table = guess("""
    id,country,paid,late
    1,NO,NO,No
    2,NO,YES,No
    3,NA,NA,No
    4,NO,NO,No
    5,NO,NO,No
    6,SE,NO,No
    """)

  expect schema(table) == "id:integer country:text paid:boolean late:boolean"
  expect table.rows.map(row => row.values[1])
    == ["NO", "NO", "NA", "NO", "NO", "SE"].map(code => Value.text(code))
  expect table.rows[2].values[2] is :empty and table.misfits.is_empty()
  expect questions(table) == "column_kind@1"
}
