// Once my table has ten rows, amounts further down don't turn its header into data.

import /guesser { guess, guess_with_answers }
import /layout/header { HeaderEvidence }
import /tests/helpers/answering { header_at }
import /tests/helpers/summaries { questions, roles, schema }
import /tests/helpers/texts { numbered }

const rates = "Item,25%,50%\n"

test "a header of percentages stays, however many rows of them follow its ten" {
  table = guess(rates + numbered("AN,N.5,N.7", 1, 10) + numbered("BN,N%,N%", 1, 41))
  expect schema(table) == "Item:text 25%:integer% 50%:integer%"
  expect table.rows.size == 51 and questions(table) == "header"
  expect table.misfits.size == 20 and table.misfits.all(misfit => misfit.row < 10)
}

test "its evidence is from its ten rows, and confirming it keeps them all" {
  text = rates + numbered("AN,N.5,N.7", 1, 10) + numbered("BN,N%,N%", 1, 41)
  guessed = guess(text)
  expect guessed.header_evidence == HeaderEvidence { typed_columns: 2, labels: 2, values: 0 }

  confirmed = guess_with_answers(text, header_at(1))
  expect confirmed.rows == guessed.rows and confirmed.misfits == guessed.misfits
  expect confirmed.rows.size == 51 and confirmed.misfits.size == 20 and questions(confirmed) == ""
}

test "it stays above a gap and as many percentages" {
  table = guess(rates + numbered("AN,N.5,N.7", 1, 10) + "\n" + numbered("BN,N%,N%", 1, 10))
  expect roles(table) == "h" + "d".repeat(10) + "b" + "d".repeat(10)
}

test "a header stays above later amounts of any kind, though a note could take its place" {
  (header, first, later) =
    each(("Item,$5,$10", "AN,N,N", "BN,$N,$N"), ("Item,25%,50%", "AN,N,N", "BN,N €,N €"))

  notes = each("", "By,Ann,\n")
  table = guess("{notes}{header}\n" + numbered(first, 1, 10) + numbered(later, 1, 41))
  expect roles(table) == "p".repeat(notes.count("\n")) + "h" + "d".repeat(51)
  expect questions(table) == "header"
}

test "one percentage doesn't unseat a header by changing which rows show the types" {
  rows = "A1,1%,$1\nA2,,$2\nA3,,$3\nA4,4%,$4\n" + numbered("AN,,$N", 5, 10)
  table = guess("Account,123,\nBase,$100,\n\nItem,Low,25%\n{rows}" + each("", "A11,,11%"))
  expect roles(table).starts_with("ppbhd")
}

test "a first row of amounts stays data, if the ten below it leave it so" {
  table = guess(
    each(
      numbered("AN,N%,N%", 1, 7) + numbered("BN,N,N", 1, 4) + numbered("CN,N%,N%", 1, 41),
      "Ann,$5\n" + numbered("AN,", 1, 10) + numbered("BN,$N", 1, 41),
    )
  )

  expect roles(table) == "d".repeat(52) and questions(table) == ""
}

// What's above the table. Its notes have two cells, and `padded` brings them to the table's width.
table Top  | text: Str {
  nothing  | ""
  title    | "Rates\n\n"
  padded   | "Rates,\nBy,Ann\n"
  notes    | "Account,123\nBase,$100\n\n"
  settings | "Gain,5\nGain,5\nGain,5\nGain,5\nGain,5\nGain,5\nGain,5\n\n"
}

table Name | text: Str {
  word     | "Low"
  share    | "25%"
  money    | "$25"
  year     | "2026"
  figure   | "25"
  unnamed  | ""
}

table Content | text: Str {
  number      | "N.5"
  money       | "$N"
  day         | "2026-03-14"
  truth       | "yes"
  words       | "word N"
  nothing     | ""
}

// `turns` says whether it has percentages further down. Up to three come early too.
data Column { name: Name, content: Content, turns: Bool, early_shares: Few }
type Columns = List<Column> where 1 <= it.size <= 3
type Few = Int where 0 <= it <= 3
type RowCount = Int where 0 <= it <= 60

// What's between the table and the percentages.
type Joint = nothing | gap | other_header | same_header

fn line_of(first: Str, cells: [Text]) -> Text { "{first},{cells.join(",")}" }

// The lines of `top`, with a cell for each of `width` columns, unless they're titles or blank.
fn padded(top: Top, width: Size) -> Text {
  top.text.lines()
    .map(line => line + (if line.has(',') { ",".repeat(width - 2) } else { "" }) + "\n")
    .join("")
}

test "a table keeps the header of its ten rows, whatever percentages follow" (
  top: Top,
  columns: Columns,
  has_ids: Bool,
  ends_in_comma: Bool,
  joint: Joint,
  later: RowCount,
) {
  header = line_of("Item", columns.map(column => copy column.name.text)) + "\n"
  (label, end) = (if has_ids { "N" } else { "AN" }, if ends_in_comma { "," } else { "" })
  var text = padded(top, columns.size + 1) + header
  for row in 1..=10 {
    cells = columns.map(column => {
      if row % 3 == 1 and row / 3 < column.early_shares { "N%" } else { copy column.content.text }
    })

    text.add(numbered(line_of(label, cells) + end, row, row))
  }

  at = top.text.count("\n")
  if guess(text).lines[at] is not :header { return }

  text.add(match joint {
    :nothing => ""
    :gap => "\n"
    :other_header => "\n" + line_of("Item", columns.map(_ => "Rate")) + end + "\n"
    :same_header => header
  })

  // It's the percentages that mustn't move the header, and not the row that comes before them.
  if guess(text).lines[at] is not :header { return }

  cells = columns.map(column => if column.turns { "N%" } else { copy column.content.text })
  if not cells.has("N%") { return }
  table = guess(text + numbered(line_of(label, cells) + end, 11, 11 + later))

  if table.lines[at] is :header { return }

  // Any rows further down can make it preamble, in these ways that README.md and NOTES.md give. Ten
  // rows that look like notes don't count above a longer table. And an early row with misfits may
  // take the place of a header of another width, or of one with fewer filled cells.
  is_skipped = joint is :other_header and table.lines[at + 12] is :header
  is_outranked = ends_in_comma or columns.any(column => column.name is :unnamed)
  expect table.lines[at] is :preamble and table.has_header and (is_skipped or is_outranked)
}
