// Amounts count as numbers in a column of amounts, and as text in any other.

import /guesser { guess, guess_with_answers }
import /tests/helpers/answering { about, as_kind, data_at }
import /tests/helpers/summaries { doubts_about, questions, roles, schema, values_in }

test "a column of amounts shows that there's no header" {
  table = guess("Ann,$5.00\nBob,$6.00\nCy,$7.00")
  expect schema(table) == ":text :decimal$" and roles(table) == "ddd" and questions(table) == ""
}

test "percentages can head plain numbers" {
  table = guess("Item,25%,50%\nA,5.5,6.1\nB,7.1,8.2")
  expect schema(table) == "Item:text 25%:decimal 50%:decimal"
  expect roles(table) == "hdd" and questions(table) == ""
}

test "ten rows of amounts begin a table, whatever is below them" {
  below = each("Id,Note\n" + "x,late\n".repeat(100), "Day,Paid\n" + "2026-01-02,yes\n".repeat(100))
  table = guess("Tip,Fee\n" + "$4,$5\n".repeat(10) + "\n" + below)
  expect roles(table) == "h" + "d".repeat(10) + "b" + "d".repeat(101)
}

test "a first row of data is doubted for text above amounts, and not for an amount" {
  (top, rest, doubts) = each(
    ("Total", "$5", "header"),
    ("Total", "$1,250", "header ambiguous_numbers@2"),
    ("25%", "$5", "header"),
    ("25%", "5", "header"),
    ("$5", "$5", ""),
    ("$05", "$5", ""),
    ("5", "$5", ""),
    ("$1.250", "$1.250", "ambiguous_numbers@2"),
    ("$1,250", "$1,250", "ambiguous_numbers@2"),
  )

  table = guess("1;2;{top}\n" + "3;4;{rest}\n".repeat(9))
  expect not table.has_header and questions(table) == doubts
}

test "a header with money above numbers is doubted" {
  table = guess(
    each(
      "Revenue,$1200,$1100\nCOGS,400,380\nRent,100,90\nWages,300,280",
      "Ann,$5\nBob,6\nCy,7",
      "Ann;-5,50 €\nBob;6,25\nCy;7",
      "Ann,£5\nBob,006\nCy,007",
      "Ann,¥5\nBob,1.250\nCy,2.500",
      "id,$007\n1,6\n2,7",
    )
  )

  expect table.has_header and doubts_about(table, "header")
}

test "an answered start ends the doubt about money on top, and an answered type doesn't" {
  text = "Ann,$5\nBob,6\nCy,7"
  as_text = guess_with_answers(text, about([(1, as_kind(:text))]))
  expect roles(as_text) == "hdd" and questions(as_text) == "header"

  as_data = guess_with_answers(text, data_at(1))
  expect schema(as_data) == ":text :integer"
  expect values_in(as_data, 1) == [:misfit("$5"), :integer(6), :integer(7)]
  expect roles(as_data) == "ddd" and questions(as_data) == "column_kind@1"
}

test "a name with a symbol, a percentage, or money above text heads a table with no doubt" {
  table = guess(
    each("Item,Price $\nA,5\nB,6", "Item,25%,50%\nA,5.5,6.1\nB,7.1,8.2", "Qty,$5\n1,Ann\n2,Bob")
  )

  expect roles(table) == "hdd" and questions(table) == ""
}
