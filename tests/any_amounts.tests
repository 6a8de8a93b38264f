// My euros are never taken for dollars, and a symbol changes nothing else about my table.

import random { Rng }
import /answers { Answers, Delimiter }
import /cells/column_answers { ColumnAnswers }
import /guesser { Table, guess, guess_with_answers }
import ./helpers/answering { header_at }
import ./helpers/confirmations { check_confirming }
import ./helpers/drawing { draw_export }
import ./helpers/mistakes { silent_mistake }
import ./helpers/summaries { questions, role_names, roles }
import ./helpers/writer { AmountForm, Export }

// No value here depends on which decimal mark is guessed. `value` is "" if it can't be a number.
table Cell     | text: Str  | symbol: Str | value: Str {
  blank        | " "        | ""          | ""
  marker       | "NULL"     | ""          | ""
  word         | "R$5"      | ""          | ""
  bare         | "-7"       | ""          | "-7"
  dollars      | "$5"       | "$"         | "5"
  owed_dollars | "($1 200)" | "$"         | "-1200"
  cents        | "$-0.10"   | "$"         | "-0.10"
  padded       | "$007"     | "$"         | ""
  euros        | " 6 € "    | "€"         | "6"
  owed_euros   | "6.25-€"   | "€"         | "-6.25"
  share        | "45.2%"    | "%"         | "45.2"
}

type Run = Int where 1 <= it <= 6

test "a column has the symbol of most cells, and only amounts with it are numbers" (
  runs: List<(Cell, Run)>,
) {
  cells = runs.flat_map(((cell, size)) => List.filled(size, cell))
  is_answered = each(false, true)
  text = "id;cell\n" + cells.map(cell => "1;{cell.text}\n").join("")
  table = guess_with_answers(text, Answers {
    ..header_at(1),
    delimiter: Delimiter { byte: ';' },
    columns: Map.of_pairs([(1, ColumnAnswers { kind: if is_answered { :decimal } else { none } })]),
  })

  filled = cells.filter(cell => cell is not (:blank | :marker))
  voters = filled.filter(cell => is_answered or cell.value != "")
  symbol = ["$", "€", "%"].first_where(
    each => voters.count(cell => cell.symbol == each) * 2 > filled.size
  ) else ""
  format = table.columns[1].format
  expect (format.symbol?.text else "") == symbol
  if symbol != "" { expect format.kind is :integer | :decimal }

  for row, cell in cells {
    is_number = format.kind is :integer | :decimal and cell.symbol == symbol and cell.value != ""
    match table.rows[row].values[1] {
      :integer(n) => expect is_number and "{n}" == cell.value
      :decimal(digits) => expect is_number and digits == cell.value
      :text(written) | :misfit(written) => expect not is_number and written == cell.text
      :empty => expect cell is :blank | :marker
      else => panic("{cell.text} became another type")
    }
  }
}

fn draw_with_symbols(edit rng: Rng) -> Export {
  var file = draw_export(edit rng)
  file.fields[rng.below(file.fields.size)] = :amount
  file.amount_form = AmountForm.all[rng.between(1, AmountForm.all.size - 1)]
  file
}

fn is_read_rightly(file: Export, table: Table) -> Bool {
  role_names(table) == file.roles() and table.rows.map(row => row.values) == file.rows()
}

// Where half of its cells or more are misfits, a column's amounts are text.
fn has_amounts_as_text(file: Export) -> Bool {
  for column, field in file.fields {
    if field is :amount and file.reading(column) is :as_text { return true }
  }

  false
}

test "an export that's read rightly without symbols is with them, and has the same doubts" (
  seed: u64,
) {
  var rng = random.new(seed)
  for _ in 0..20 {
    file = draw_with_symbols(edit rng)
    if not file.can_be_written() or has_amounts_as_text(file) { continue }
    bare = guess(Export { ..file, amount_form: :bare }.text())
    if not is_read_rightly(file, bare) { continue }

    table = guess(file.text())
    if not is_read_rightly(file, table) or table.doubts != bare.doubts {
      panic("{questions(bare)} became {roles(table)} {questions(table)} in:\n{file.text()}")
    }
  }
}

test "no mistake is silent in an export with symbols, and confirming keeps its rows" (seed: u64) {
  var rng = random.new(seed)
  for _ in 0..20 {
    file = draw_with_symbols(edit rng)
    check_confirming(file.text())
    if file.can_be_written() and silent_mistake(file) is some(mistake) {
      panic("wrong {mistake}, with no doubt, in:\n{file.text()}")
    }
  }
}
