// Where exports in two delimiters are joined, the first isn't skipped with no doubt.

import /answers { Answers }
import /guesser { guess, guess_with_answers }
import ./helpers/answering { header_at, split_at }
import ./helpers/summaries { doubts_about, questions, roles }
import ./helpers/texts { numbered }
import ./helpers/writer { Entry, Export, Fields, Order, Style }

fn joined_orders(commas: Int, semicolons: Int) -> Text {
  "id,name,qty\n{numbered("N,Ann,N", 1, commas)}id;name;qty\n"
    + numbered("N;Bob;N", 11, 10 + semicolons)
}

test "an export with commas is doubted as the preamble of one with semicolons" {
  (commas, semicolons) = each((10, 7), (3, 50), (2, 50))
  answers = each(Answers {}, split_at(';'))
  table = guess_with_answers(joined_orders(commas, semicolons), answers)
  expect roles(table) == "p".repeat(commas + 1) + "h" + "d".repeat(semicolons)
  expect questions(table) == "preamble"
}

test "an answered start ends the doubt about the export above it" {
  answers = header_at(12)
  table = guess_with_answers(joined_orders(10, 7), answers)
  expect table.rows.size == 7 and questions(table) == ""
}

test "notes with commas are no table, unless three in a row have as many" {
  notes = each(
    "Orders, as of March\nPrinted by Ann, Sales\n",
    "Orders, as of March\nPrinted by Ann, Sales\nRome, Oslo, Bonn\n",
    "Orders, as of March\nPrinted by Ann, Sales\nDraft\nRome, Italy\n",
  )

  table = guess(notes + "id;name;qty\n1;Ann;1\n2;Bob;2\n3;Cy;3\n4;Di;4")
  expect roles(table) == "p".repeat(notes.count("\n")) + "hdddd" and questions(table) == ""
}

type WideFields = Fields where it.size >= 2
type Orders = List<(Order, Bool)> where 2 <= it.size <= 8

// An order that's marked has an empty line below it.
fn export_of(style: Style, fields: Fields, has_header: Bool, orders: [(Order, Bool)]) -> Export {
  var entries = List<Entry>()
  for (order, has_gap) in orders {
    entries.push(:whole(order))
    if has_gap { entries.push(:empty_line) }
  }

  Export { style, top: :nothing, fields, has_header, entries }
}

test "an export of three lines or more is doubted if it's skipped for another delimiter" (
  style: Style,
  fields: WideFields,
  has_header: Bool,
  orders: Orders,
) {
  above = export_of(style, fields, has_header, orders)
  other = each(",", ";", "\t", "|")
  lines = above.roles().count(role => role != "blank")
  if other == style.delimiter.text or lines < 3 or not above.can_be_written() { return }

  below = ("id_name_qty_a_b_c_d\n" + numbered(`N_"Bob"_N_1_2_3_4`, 1, 50)).replace("_", other)
  text = each("", "Orders\n") + above.text() + each("", "\r\n") + below
  answers = each(Answers {}, split_at(other[0]))
  table = guess_with_answers(text, answers)
  expect table.rows.size == 50 and doubts_about(table, "preamble")
}
