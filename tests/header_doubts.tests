// A first row isn't taken for the header, or for data, on too little evidence with no doubt.

import random
import /guesser { guess, guess_with_answers }
import ./helpers/answering { data_at, header_at }
import ./helpers/summaries { doubts_about, questions, roles, schema }

const sizes = "Shirt,M\nShoe,42\nHat,L\nCap,S\nCoat,XL\nTee,M\nBoot,40\nClog,38\nPump,37\nVest,L"

test "a header over text is doubted, though the last rows have numbers" {
  table = guess(sizes)
  expect schema(table) == "Shirt:text M:text" and questions(table) == "header"

  answers = each(data_at(1), header_at(1))
  expect questions(guess_with_answers(sizes, answers)) == ""
}

test "codes and ties are read as text, but still show a header" {
  (first, second, doubts) = each(
    ("01067", "01068", ""),
    ("01/02/2026", "03/04/2026", "ambiguous_dates@0"),
    ("1.250", "2.500", "ambiguous_numbers@0"),
    ("NO", "NO", "column_kind@0"),
  )

  table = guess("zip,name\n{first},Ann\n{second},Bob")
  expect schema(table) == "zip:text name:text"
  expect roles(table) == "hdd" and questions(table) == doubts
}

table Filling | text: Str {
  number      | "42"
  code        | "007"
  dollars     | "$5"
  share       | "5%"
  day         | "2026-03-14"
  truth       | "yes"
}

// A column of text, in which each value has a word to match it.
data Mixed { filling: Filling, values: u8 }
type MixedColumns = List<Mixed> where 1 <= it.size <= 3
type Pairs = Int where 1 <= it <= 12

test "over columns of text the header is doubted, whatever the order of the rows" (
  columns: MixedColumns,
  pairs: Pairs,
  seed: u64,
) {
  var rows = List.filled_by(2 * pairs + 1, row => {
    columns
      .map(column => {
        is_value = 0 < row <= column.values % (pairs + 1)
        if is_value { copy column.filling.text } else { "word {row}" }
      })
      .join(";")
  })

  var rng = random.new(seed)
  for _ in 0..5 {
    rng.shuffle(edit rows)
    expect doubts_about(guess(rows.join("\n")), "header")
  }
}

test "a header with money above numbers is doubted" {
  table = guess(
    each(
      "Revenue,$1200,$1100\nCOGS,400,380\nRent,100,90\nWages,300,280",
      "Ann,$5\nBob,6\nCy,7",
      "Ann;-5,50 €\nBob;6,25\nCy;7",
      "Ann,£5\nBob,006\nCy,007",
      "Ann,¥5\nBob,1.250\nCy,2.500",
      "id,$007\n1,6\n2,7",
    )
  )

  expect table.has_header and doubts_about(table, "header")
}

test "a name with a symbol, a percentage, or money above text heads a table with no doubt" {
  table = guess(
    each("Item,Price $\nA,5\nB,6", "Item,25%,50%\nA,5.5,6.1\nB,7.1,8.2", "Qty,$5\n1,Ann\n2,Bob")
  )

  expect roles(table) == "hdd" and questions(table) == ""
}
