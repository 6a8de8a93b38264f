// A delimiter that wasn't chosen, or none, may be the right one.

import /answers { Answers }
import /guesser { guess, guess_with_answers }
import ./helpers/answering { data_at, split_at }
import ./helpers/summaries { doubts_about, questions, roles, schema, values_in }
import ./helpers/texts { encoded, numbered }

const item_lists = "order,items\n1,11;21\n2,12;22\n3,13;23"

test "a delimiter that's on every line equally often is doubted" {
  text = each(
    item_lists,
    numbered("N, Ann, 3|4", 1, 8),
    numbered("N, Ann, 3|4\n \n|", 1, 8),
    numbered("2026-01-05 10:00:1N,123\t", 0, 9),
    numbered("N;Jan 5, 2026", 1, 8),
    numbered(`"Smith, J";N;a, b`, 1, 8) + `Lee;9;c, d`,
  )

  expect doubts_about(guess(text), "delimiter")
}

test "an answered comma keeps a list in one cell" {
  table = guess_with_answers(item_lists, split_at(','))
  expect schema(table) == "order:integer items:text" and questions(table) == ""
  expect table.rows[0].values == [:integer(1), :text("11;21")]
}

test "commas in numbers, timestamps and quoted cells bring no doubt" {
  table = guess(
    each(
      "Ann;1,50\nBob;2,50\nCy;3,50",
      numbered("Ann; N,50 €", 1, 3),
      numbered("Ann;1/2N/2026, 10:00", 1, 3),
      "\"Smith, J\";5\n\"Lee, K\";6\n\"Poe, E\";7",
    )
  )

  expect table.dialect.chosen.dialect.delimiter == ';'
  expect roles(table) == "ddd" and questions(table) == ""
}

test "the commas of amounts are only in numbers if their column is one of amounts" {
  most = guess("Ann;1,50 €\nBob;2,50 €\nCy;3,50")
  expect most.dialect.chosen.dialect.delimiter == ';' and schema(most) == ":text :decimal€"
  expect values_in(most, 1) == [:decimal("1.50"), :decimal("2.50"), :misfit("3,50")]
  expect roles(most) == "ddd" and questions(most) == "column_kind@1"

  one = guess("Ann;1,50 €\nBob;2,50\nCy;3,50")
  expect one.dialect.chosen.dialect.delimiter == ';'
  expect roles(one) == "hdd" and questions(one) == "delimiter header"
}

test "a sep= line still settles the delimiter" {
  answers = each(Answers {}, data_at(2))
  expect questions(guess_with_answers("sep=|\n" + numbered("N, Ann, 3|4", 1, 8), answers)) == ""
}

test "a sep= line that splits no row gives one column, doubted only if other quoting would split it" {
  (rows, doubts) = each(("a,b\nc,d", "header"), ("\"a;b", "delimiter quoting header"))
  table = guess("sep=;\n{rows}")
  expect table.dialect.chosen.dialect.delimiter is none and questions(table) == doubts
}

test "lines above an answered start don't hide a delimiter that's on all the others" {
  answers = data_at(2)
  table = guess_with_answers("Orders\n" + numbered("N, Ann, 3|4", 1, 8), answers)
  expect questions(table) == "delimiter"
}

// What a column holds, in a program that never quotes. Its rows take the forms in turn.
table Content | forms: Str {
  count       | "N"
  name        | "Ann"
  spaced      | " Ann"
  rare        | "____retry"
  price       | "N,50"
  euros       | "N,50 €"
  logged      | "2026-01-05 10:00:10,123"
  items       | "1N;2N"
  shares      | " 3|4"
  tabbed      | "x\ty"
  authors     | "Lee; Kim"
  person      | "Lee, K"
  title       | `"Emma"_"Emma" revisited_Persuasion`
}

type Contents = List<Content> where 2 <= it.size <= 4
type RowCount = Int where 1 <= it <= 30

fn Content.cell(self, row: Int) -> Text {
  forms = @forms.split('_').list()
  forms[row % forms.size].replace("N", "{row}")
}

// Whether each comma is in a cell such as 1,50 or 1,50 €, or in a timestamp.
fn has_commas_only_in_values(line: Str, delimiter: u8?) -> Bool {
  line.split(delimiter else '\n').all(cell => {
    digits = cell.trim_prefix("2026-01-05 10:00:").trim_suffix(" €").replace(",", "")
    not cell.has(',') or digits.to_int() is not none
  })
}

test "a file whose own delimiter splits every line evenly is split there, or that's doubted" (
  contents: Contents,
  has_header: Bool,
  rows: RowCount,
) {
  own = each(",", ";", "\t", "|")
  if contents.any(content => content.forms.contains(own)) { return }
  var lines = List.filled_by(rows, row => contents.map(content => content.cell(row + 1)).join(own))
  if has_header {
    lines.insert(0, contents.map(content => content.name).join(own))
  }

  table = guess(lines.join(each("\n", "\n\n")))
  chosen = table.dialect.chosen.dialect.delimiter
  if chosen != own[0] and not table.columns.is_empty() {
    expect doubts_about(table, "delimiter")
      or (own == "," and lines.all(line => has_commas_only_in_values(line, chosen)))
  }
}

const prices = "1,50 €\n3,40 €\nca. 5,00 €\n2,10 €\n7,20 €\n8,30 €"

test "prices aren't split at their decimal commas silently, though one is odd" {
  answers = each(Answers {}, data_at(2))
  expect doubts_about(guess_with_answers(each("", "Preis\n") + prices, answers), "delimiter")
}

test "the delimiter's doubt comes before the header's, unless it took the rows to show it" {
  expect questions(guess(item_lists)) == "delimiter header"
  expect questions(guess(encoded("Preis\n{prices}", :windows_1252))) == "encoding header delimiter"
}

test "pairs of numbers are doubted if most could be decimals" {
  table = guess("1,5\n2,6\n3,7\n4,-8")
  expect schema(table) == ":integer :integer"
  expect roles(table) == "dddd" and questions(table) == "delimiter"
}

test "prices are one column if that's the answer" {
  table = guess_with_answers("Preis\n{prices}", split_at(none))
  expect schema(table) == "Preis:decimal€" and questions(table) == ""
  expect values_in(table, 0) == [
    :decimal("1.50"),
    :decimal("3.40"),
    :misfit("ca. 5,00 €"),
    :decimal("2.10"),
    :decimal("7.20"),
    :decimal("8.30"),
  ]
}

test "pairs of numbers are two columns with no doubt, if anything shows that they are" {
  table = guess(
    each(
      "id,qty\n1,5\n2,6\n3,7",
      "sep=,\n1,5\n2,6\n3,7",
      "1,5\n2,6\n3,-7\n4,-8",
      "1,100.5\n2,200.5\n3,7.5",
      "\"1\",\"5\"\n\"2\",\"6\"",
    )
  )

  expect table.columns.size == 2 and questions(table) == ""
}

table Price | text: Str {
  bare      | "N,5"
  grouped   | "N.200,50"
  three     | "N,250"
  owed      | "-N,50"
  euros     | "N,50 €"
  dollars   | " $N,50 "
  share     | "N,5%"
}

table OddLine | text: Str {
  rough       | "ca. N,00 €"
  coded       | "N,50 EUR"
  prose       | "open, ask Jo"
  range       | "N,50-9,50"
  whole       | "N"
  word        | "open"
}

test "a column that's mostly decimals isn't split with no header and no doubt" (
  cells: List<(Price, OddLine?)>,
  last: Price,
) {
  var lines = List<Text>()
  for (price, odd) in cells {
    if odd is some(line) { lines.push(line.text) }
    lines.push(price.text)
  }

  lines.push(last.text)
  text = each("", "Preis\n") + lines.map(line => line.replace("N", "7") + "\n").join("")
  table = guess(text)

  // The rule leaves out a file whose top line reads as a header, as `id,qty` would.
  if table.dialect.chosen.dialect.delimiter is not none and not table.has_header {
    expect doubts_about(table, "delimiter")
  }
}
