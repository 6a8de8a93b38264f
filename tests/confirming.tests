// If I confirm every guess, my rows stay the same.

import random { Rng }
import /answers { Answers, Delimiter }
import /cells/column_answers { ColumnAnswers }
import /guesser { Table, guess, guess_with_answers }
import /layout/starts { Start }
import ./doubts { draw_export }
import ./odd_files { Piece }
import ./summaries { questions, roles, verdict }

// A file with no columns has no start to confirm, and an empty column has no type.
fn confirmation(table: Table) -> Answers {
  var columns = Map<Int, ColumnAnswers>()
  for at, column in table.columns {
    format = column.format
    if format.kind is :empty { continue }
    columns[at] = ColumnAnswers {
      kind: format.kind,
      date_order: format.date_order,
      decimal_mark: format.decimal_mark,
      earliest_year: if format.kind is :date | :timestamp { 1969 } else { none },
    }
  }

  first = if table.columns.is_empty() {
    none
  } else {
    table.lines.find_where(role => role is :header | :data)
  }

  Answers {
    encoding: table.encoding.encoding,
    delimiter: Delimiter { byte: table.dialect.chosen.dialect.delimiter },
    quoting: table.dialect.chosen.dialect.quoting,
    start: first.map(at => Start { line: at + 1, is_header: table.has_header }),
    columns,
  }
}

pub fn check_confirming(text: Str) {
  guessed = guess(text)
  confirmed = guess_with_answers(text, confirmation(guessed)) catch _ {
    panic("confirming {roles(guessed)} was refused in:\n{text}")
  }

  is_same = confirmed.rows == guessed.rows
    and confirmed.misfits == guessed.misfits
    and confirmed.rejected == guessed.rejected
    and confirmed.columns.map(each => each.name) == guessed.columns.map(each => each.name)
  if not is_same {
    panic("confirming made {roles(guessed)} into {roles(confirmed)} in:\n{text}")
  }

  if not guessed.columns.is_empty() { expect questions(confirmed) == "" }
}

test "confirming keeps the rows of an export" (seed: u64) {
  var rng = random.new(seed)
  for _ in 0..20 { check_confirming(draw_export(edit rng).text()) }
}

test "confirming keeps the rows of a jumble" (pieces: List<Piece>) {
  check_confirming(pieces.map(piece => piece.text).join(""))
}

const ragged_lines: List<Text> = [
  "a,b", "a,b,", "a,b,c", "a,b,,", "1,2", "1,2,", "1,2,3", "1,2,,", "x,5", "Title", "", "\"x",
  "1,\"2\"",
]

// Runs of equal lines make close calls between one width and the next.
fn draw_ragged(edit rng: Rng) -> Text {
  var text = ""
  for _ in 0..rng.between(1, 7) {
    line = ragged_lines[rng.below(ragged_lines.size)]
    text.add("{line}\n".repeat(if rng.chance(0.5) { 1 } else { rng.between(2, 12) }))
  }

  text
}

test "confirming keeps the rows where only some end in a delimiter" (seed: u64) {
  var rng = random.new(seed)
  for _ in 0..50 { check_confirming(draw_ragged(edit rng)) }
}

test "a guessed header of broken quotes has no columns or rows, and is refused as a start" {
  table = guess("\"")
  expect roles(table) == "h" and table.columns.is_empty()
  answers = Answers { ..confirmation(table), start: Start { line: 1, is_header: true } }
  expect verdict("\"", answers) == "start broken_quotes"
}

test "a confirmed header keeps its guessed width, though the rows below it favor another" {
  (text, expected) = each(
    ("\"sep=;\n\";\né\ra,b\n", "hhrr"),
    ("x,5\n".repeat(3) + "\na,b\n" + "1,2\n".repeat(4) + "1,2,\n".repeat(4), "pppbhddddrrrr"),
  )

  guessed = guess(text)
  confirmed = guess_with_answers(text, confirmation(guessed))
  expect roles(guessed) == expected and roles(confirmed) == expected
  expect confirmed.dialect.chosen.columns == 2
  expect confirmed.dialect.candidates == [confirmed.dialect.chosen]
}
