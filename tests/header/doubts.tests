// A first row isn't taken for the header, or for data, on too little evidence with no doubt.

import random
import /cells/rows { Misfit }
import /guesser { guess, guess_with_answers }
import /tests/helpers/answering { about, as_kind, data_at, header_at }
import /tests/helpers/summaries { doubts_about, questions, roles, schema, values_in }

const sizes = "Shirt,M\nShoe,42\nHat,L\nCap,S\nCoat,XL\nTee,M\nBoot,40\nClog,38\nPump,37\nVest,L"

test "a header over text is doubted, though the last rows have numbers" {
  table = guess(sizes)
  expect schema(table) == "Shirt:text M:text" and questions(table) == "header"

  answers = each(data_at(1), header_at(1))
  expect questions(guess_with_answers(sizes, answers)) == ""
}

test "a header over text is doubted, though a column is answered to be numbers" {
  table = guess_with_answers("name,town\nAnn,Rome\nBob,Oslo", about([(1, as_kind(:integer))]))
  expect values_in(table, 1) == [:misfit("Rome"), :misfit("Oslo")]
  expect roles(table) == "hdd" and questions(table) == "header"
}

test "codes and ties are read as text, but still show a header" {
  (first, second, doubts) = each(
    ("01067", "01068", ""),
    ("01/02/2026", "03/04/2026", "ambiguous_dates@0"),
    ("1.250", "2.500", "ambiguous_numbers@0"),
    ("NO", "NO", "column_kind@0"),
  )

  table = guess("zip,name\n{first},Ann\n{second},Bob")
  expect schema(table) == "zip:text name:text"
  expect roles(table) == "hdd" and questions(table) == doubts
}

table Filling | text: Str {
  number      | "42"
  code        | "007"
  dollars     | "$5"
  share       | "5%"
  day         | "2026-03-14"
  truth       | "yes"
}

// A column of text, in which each value has a word to match it.
data Mixed { filling: Filling, values: u8 }
type MixedColumns = List<Mixed> where 1 <= it.size <= 3
type Pairs = Int where 1 <= it <= 12

test "over columns of text the header is doubted, whatever the order of the rows" (
  columns: MixedColumns,
  pairs: Pairs,
  seed: u64,
) {
  var rows = List.filled_by(2 * pairs + 1, row => {
    columns
      .map(column => {
        is_value = 0 < row <= column.values % (pairs + 1)
        if is_value { copy column.filling.text } else { "word {row}" }
      })
      .join(";")
  })

  var rng = random.new(seed)
  for _ in 0..5 {
    rng.shuffle(edit rows)
    expect doubts_about(guess(rows.join("\n")), "header")
  }
}

test "a first row of data with text above numbers is doubted" {
  table = guess("Account,Name,1,2,3,Total\n" + "4000,Sales,5.00,6.00,7.00,18.00\n".repeat(10))
  expect not table.has_header and table.rows.size == 11
  expect table.misfits
    == [Misfit { row: 0, column: 0, line: 1 }, Misfit { row: 0, column: 5, line: 1 }]
  expect questions(table) == "header"
}

test "text on top is doubted, whatever the column's values and wherever they are" {
  text = each(
    "1,2,Total\n" + "3,4,5\n".repeat(10) + "3,4,\n".repeat(20),
    "1,2,Zip\n" + "3,4,02134\n".repeat(10),
    "1,2,Due\n" + "3,4,01/02/2026\n".repeat(10),
    "1,2,Paid\n" + "3,4,yes\n".repeat(10),
    "No,1,2\n" + "3,4,5\n".repeat(10),
    "Accounts,,,\nName,1,2,Total\n" + "Sales,3,4,7\n".repeat(10),
    "Orders,\nday,5\n2026-04-15,3\n,4\n,5\n,6\n",
  )

  table = guess(text)
  expect not table.has_header and table.doubts[0].question is :header
}

test "text on top of text, or in a later row, isn't doubted" {
  table = guess(each("Ann,1,2,N/A\n", "Ann,1,2,3\nBob,1,2,open\n") + "Cy,4,5,6\n".repeat(10))
  expect not table.has_header and questions(table) == ""
}

test "a row with a misfit doesn't take the header's place without a doubt" {
  top = each("name,qty\n\n", "name,qty\nAl,\nJo,\n\n", ",qty\n", "name,qty,\n")
  expect questions(guess(top + "Ann,unknown\n" + "Bob,5\n".repeat(9))) == "header"
}

test "a row that could be the header is doubted, right below one that reads as data" {
  text = each(
    "Account,123\nname,qty\n" + "Ann,5\n".repeat(9),
    "HDR,20260101,9\nname,qty,price\n" + "Ann,5,2.50\n".repeat(9),
    "buyer,2026\nAnn,open\nBob,open\nCy,008500\n",
  )

  expect questions(guess(text)) == "header"
}

type RowCount = Int where 1 <= it <= 60

test "a header that's a cell short is doubted just when some row fills the last column" (
  rows: RowCount,
  filled: List<RowCount>,
) {
  var text = "Qty,Price\n"
  for row in 0..=rows {
    text.add("{row},5,{if filled.any(number => number == row + 1) { "2.50" } else { "" }}\n")
  }

  expect doubts_about(guess(text), "header") == text.contains("2.50")
}
