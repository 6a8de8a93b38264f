// Years can name columns, though other numbers are data.

import /guesser { guess }
import /tests/helpers/summaries { doubts_about, questions, roles, schema }

const statement = """
  Item,2026,2025,2024
  Revenue,1200.50,1100.25,990.00
  Costs,800.00,750.10,700.40
  Profit,400.50,350.15,289.60
  """

test "a header of falling years is a header, with a doubt" {
  (titles, expected) = each(("", "hddd"), ("Income statement,,,\n,,,\n", "pbhddd"))
  table = guess(titles + statement)
  expect schema(table) == "Item:text 2026:decimal 2025:decimal 2024:decimal"
  expect roles(table) == expected and questions(table) == "header"
}

test "years may be spaced, and have names beside them" {
  table = guess("Id,Country,2000,2010,2020\n1,DE,82,81,83\n2,FR,61,65,67\n3,IT,57,59,60")
  expect schema(table) == "Id:integer Country:text 2000:integer 2010:integer 2020:integer"
  expect roles(table) == "hddd" and table.misfits.is_empty() and questions(table) == "header"
}

test "years above years are data, and so are other numbers above numbers" {
  table = guess(each("Ann,1984\nBob,1990\nCy,2001", "Store,1,2,3\nRome,5,6,7\nOslo,8,9,10"))
  expect roles(table) == "ddd" and questions(table) == ""
}

type Year = Int where 1900 <= it <= 2100
type Heading = word | year(Year) | figure(u8)
type Headings = List<Heading> where 1 <= it.size <= 6
type RowCount = Int where 1 <= it <= 60

fn Heading.text(self) -> Text {
  match self {
    :word => "Total"
    :year(year) => "{year}"
    :figure(figure) => "{figure}"
  }
}

fn counts_up(headings: [Heading]) -> Bool {
  for i in 1..headings.size {
    if headings[i - 1] is :year(a) and headings[i] is :year(b) and b == a + 1 { return true }
  }

  false
}

test "a first row above amounts is a header if it has years, and is doubted if it has words" (
  headings: Headings,
  has_title: Bool,
  rows: RowCount,
) {
  title = if has_title { "Statement" + ",".repeat(headings.size) + "\n" } else { "" }
  first_row = "Item," + headings.map(heading => heading.text()).join(",") + "\n"
  table =
    guess(title + first_row + ("Sales" + ",12.50".repeat(headings.size) + "\n").repeat(rows + 1))

  has_years = headings.any(heading => heading is :year(_))
  has_words = headings.any(heading => heading is :word)
  if has_years and not headings.any(heading => heading is :figure(_)) {
    expect table.columns[1..].map(column => column.name) == headings.map(heading => heading.text())
    expect table.rows.size == rows + 1 and table.preamble.size == if has_title { 1 } else { 0 }
    expect doubts_about(table, "header")
  } else if not has_words {
    // Years that count up by one weigh as names do, and may outnumber the figures.
    expect table.has_header == doubts_about(table, "header")
    if not counts_up(headings) { expect not table.has_header }
  } else {
    expect table.has_header or doubts_about(table, "header")
  }
}
