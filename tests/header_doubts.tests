// A first row isn't taken for the header, or for data, on too little evidence with no doubt.

import /answers { Answers }
import /guesser { guess, guess_with_answers }
import /layout/starts { Start }
import ./summaries { questions, roles, schema }

const sizes = "Shirt,M\nShoe,42\nHat,L\nCap,S\nCoat,XL\nTee,M\nBoot,40\nClog,38\nPump,37\nVest,L"

test "a header over text is doubted, though the last rows have numbers" {
  table = guess(sizes)
  expect schema(table) == "Shirt:text M:text" and questions(table) == "header"

  answers = Answers { start: Start { line: 1, is_header: each(false, true) } }
  expect questions(guess_with_answers(sizes, answers)) == ""
}

test "codes and ties are read as text, but still show a header" {
  (first, second, doubts) = each(
    ("01067", "01068", ""),
    ("01/02/2026", "03/04/2026", "ambiguous_dates@0"),
    ("1.250", "2.500", "ambiguous_numbers@0"),
    ("NO", "NO", "column_kind@0"),
  )

  table = guess("zip,name\n{first},Ann\n{second},Bob")
  expect schema(table) == "zip:text name:text"
  expect roles(table) == "hdd" and questions(table) == doubts
}
