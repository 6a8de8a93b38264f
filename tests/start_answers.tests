// Answers about where the table starts.

import /answers { Answers, Delimiter }
import /guesser { guess, guess_with_answers }
import ./helpers/answering { data_at, header_at }
import ./helpers/summaries { questions, roles, schema, verdict }

const sales = "Sales\n\nStore,1,2,3\nA,5,6,7\nB,7,8,1"

test "a row that looks like data is the header if that's the answer" {
  table = guess_with_answers(sales, header_at(3))
  expect schema(table) == "Store:text 1:integer 2:integer 3:integer"
  expect roles(table) == "pbhdd" and questions(table) == ""
  expect table.answered.start and table.header_evidence == guess(sales).header_evidence
}

test "a start with no header leaves the columns unnamed" {
  table = guess_with_answers(sales, data_at(4))
  expect schema(table) == ":text :integer :integer :integer"
  expect roles(table) == "pbpdd" and questions(table) == ""
}

test "one column of text has no doubts once its start is answered" {
  answers = Answers { ..data_at(1), delimiter: Delimiter { byte: none } }
  table = guess_with_answers("Smith, Ann\nJones, Bob\nWu, Cy", answers)
  expect schema(table) == ":text" and roles(table) == "ddd" and questions(table) == ""
}

test "text on top of numbers is a misfit, with no doubt, if it's answered to be data" {
  table = guess_with_answers("name,qty\n" + "Ann,5\n".repeat(9), data_at(1))
  expect table.rows[0].values[1] == :misfit("qty") and questions(table) == ""
}

const two_tables = "a;1\nb;2\nc;3\nd;4\ne;5\nid,name,qty\n1,Ann,5\n2,Bob\n3,Cy,7"

test "the delimiter is guessed from the start on" {
  table = guess_with_answers(two_tables, header_at(6))
  expect table.dialect.chosen.dialect.delimiter == ','
  expect roles(table) == "ppppphdrd" and questions(table) == ""
}

test "the delimiter has to split the start's row" {
  delimiter: Delimiter? = if each(true, false) { Delimiter { byte: ';' } } else { none }
  table = guess_with_answers(two_tables, Answers { ..data_at(1), delimiter })
  expect schema(table) == ":text :integer"
  expect roles(table) == "dddddrrrr" and questions(table) == ""
}

test "a delimiter that's only inside cells loses to one that splits the start" {
  text = each("id,tags\n", "\"id\",\"tags\"\n") + "x,1;2\n".repeat(50)
  table = guess_with_answers(text, header_at(1))
  expect schema(table) == "id:text tags:text" and questions(table) == "delimiter"
}

test "a start of one cell gives one column" {
  table = guess_with_answers("Title\na;b\n1;2", header_at(1))
  expect roles(table) == "hdd" and questions(table) == "delimiter"

  declared = guess_with_answers("sep=;\nTitle\na;b\n1;2", header_at(2))
  expect roles(declared) == "phrr" and questions(declared) == ""
}

test "the lines above the start change nothing below it, whatever they hold" {
  above = each("\"open", "'open", "a;b|c", `"x\"y","z"`, "1,5", "7,8", "Smith, J", "x\",\"")
  below = each("name,size\nNail,5\"\nPin,6", "1,5\n2,25", "Smith, J\nDoe, A", "a,b\n\"x,y\",1'")
  alone = guess_with_answers(below, header_at(1))
  table = guess_with_answers("{above}\n".repeat(30) + "\n" + below, header_at(32))
  expect roles(table) == "p".repeat(30) + "b" + roles(alone)
  expect table.dialect == alone.dialect and table.doubts == alone.doubts
  expect table.columns == alone.columns
}

test "the start sets the number of columns, however few rows match it" {
  text = "a,b\n" + "1,2,3\n".repeat(3) + "1,2,\n4,5"
  (answers, expected) = each((header_at(1), "hrrrrd"), (data_at(1), "drrrrd"))
  table = guess_with_answers(text, answers)
  expect roles(table) == expected and table.dialect.chosen.columns == 2
  expect table.doubts.all(doubt => doubt.column is not none)
}

test "only a header may differ from the rows by a trailing delimiter" {
  (text, columns) = each(("a,b\n1,2,\n3,4,", 3), ("a,b,\n1,2\n3,4", 2))
  table = guess_with_answers(text, header_at(1))
  expect table.columns.size == columns and roles(table) == "hdd" and questions(table) == ""
  expect roles(guess_with_answers(text, data_at(1))) == "drr"
}

expect verdict(sales, header_at(2)) == "start blank_line"
expect verdict(",,,\na,b\n1,2", data_at(1)) == "start blank_line"
expect verdict(sales, header_at(each(6, 0, Int.min_value()))) == "start no_such_line"
expect verdict("", data_at(1)) == "start no_such_line"
expect verdict("sep=;\na;b", data_at(1)) == "start sep_line"

test "a start with broken quotes is refused, unless they're answered to be text" {
  text = "\"a,b\n1,2\n3,4"
  expect verdict(text, header_at(1)) == "start broken_quotes"
  expect verdict(text, Answers { ..header_at(1), quoting: :double }) == "start broken_quotes"
  expect verdict(text, Answers { ..header_at(1), quoting: :unquoted }) == "obeyed"
}
