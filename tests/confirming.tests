// If I confirm every guess, my rows stay the same.

import random { Rng }
import /answers { Answers }
import /guesser { guess, guess_with_answers }
import /layout/starts { Start }
import ./helpers/confirmations { check_confirming, confirmation }
import ./helpers/drawing { Piece, draw_export, jumble }
import ./helpers/summaries { roles, verdict }

test "confirming keeps the rows of an export" (seed: u64) {
  var rng = random.new(seed)
  for _ in 0..20 { check_confirming(draw_export(edit rng).text()) }
}

test "confirming keeps the rows of a jumble" (pieces: List<Piece>) {
  check_confirming(jumble(pieces))
}

const ragged_lines: List<Text> = [
  "a,b", "a,b,", "a,b,c", "a,b,,", "1,2", "1,2,", "1,2,3", "1,2,,", "x,5", "Title", "", "\"x",
  "1,\"2\"",
]

// Runs of equal lines make close calls between one width and the next.
fn draw_ragged(edit rng: Rng) -> Text {
  var text = ""
  for _ in 0..rng.between(1, 7) {
    line = ragged_lines[rng.below(ragged_lines.size)]
    text.add("{line}\n".repeat(if rng.chance(0.5) { 1 } else { rng.between(2, 12) }))
  }

  text
}

test "confirming keeps the rows where only some end in a delimiter" (seed: u64) {
  var rng = random.new(seed)
  for _ in 0..50 { check_confirming(draw_ragged(edit rng)) }
}

test "a guessed header of broken quotes has no columns or rows, and is refused as a start" {
  table = guess("\"")
  expect roles(table) == "h" and table.columns.is_empty()
  answers = Answers { ..confirmation(table), start: Start { line: 1, is_header: true } }
  expect verdict("\"", answers) == "start broken_quotes"
}

test "a confirmed header keeps its guessed width, though the rows below it favor another" {
  (text, expected) = each(
    ("\"sep=;\n\";\né\ra,b\n", "hhrr"),
    ("x,5\n".repeat(3) + "\na,b\n" + "1,2\n".repeat(4) + "1,2,\n".repeat(4), "pppbhddddrrrr"),
  )

  guessed = guess(text)
  confirmed = guess_with_answers(text, confirmation(guessed))
  expect roles(guessed) == expected and roles(confirmed) == expected
  expect confirmed.dialect.chosen.columns == 2
  expect confirmed.dialect.candidates == [confirmed.dialect.chosen]
}
