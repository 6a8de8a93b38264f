// Rows that quotes spread over several lines, among rows that need their quotes.

import /guesser { guess }
import ./helpers/summaries { questions, row_lines }
import ./helpers/writer { Delimiter, Ending }

test "rows that stray quotes join are doubted, though other cells need their quotes" {
  table = guess("""
    id,item,qty
    1,"Nut, hex",5
    2,"Big bolt,6
    3,Washer,7
    4,Pipe 5",8
    5,"Pin, long",9
    """)

  expect row_lines(table) == [(2, 2), (3, 5), (6, 6)]
  expect questions(table) == "quoting"
}

test "an address isn't doubted if one of its lines is too short to be a row" {
  table = guess("""
    id,address,qty
    1,"Nut, hex",5
    2,"1 Main St
    Springfield, IL",6
    3,Washer,7
    """)

  expect row_lines(table) == [(2, 2), (3, 4), (5, 5)]
  expect questions(table) == ""
}

type Few = Int where 0 <= it <= 3

// A line that's wholly inside the quotes.
type Inner = with_delimiters(Few) | empty | spaces
type Inners = List<Inner> where it.size <= 3

// The quoted cell has `before` cells on its left and `after` on its right. Its first and last lines
// hold `in_first` and `in_last` delimiters.
test "a row of several lines brings one quoting doubt, just if each could be a row" (
  delimiter: Delimiter,
  ending: Ending,
  before: Few,
  after: Few,
  in_first: Few,
  inners: Inners,
  in_last: Few,
) {
  quote = each("\"", "'")
  copies = each(1, 2)
  words = "{delimiter.text} and"
  left = "1{delimiter.text}".repeat(before) + quote
  right = quote + "{delimiter.text}2".repeat(after) + ending.text
  inside = inners
    .map(
      inner => ending.text + match inner {
        :with_delimiters(count) => "Washer" + words.repeat(count)
        :empty => ""
        :spaces => " \u{a0}"
      }
    )
    .join("")

  joined =
    "{left}Bolt{words.repeat(in_first)}{inside}{ending.text}Pipe{words.repeat(in_last)}{right}"
  others = "{left}Nut{words}{right}{left}Pin{right}".repeat(10)
  table = guess(others + joined.repeat(copies) + others)

  // In one column any line could be a row, and the unquoted style is a rival that brings the doubt.
  needed = before + after
  looks_like_rows = before + in_first >= needed
    and in_last + after >= needed
    and not inners.any(inner => inner is :with_delimiters(count) and count < needed)
  expect table.doubts.count(doubt => doubt.question is :quoting)
    == if looks_like_rows { 1 } else { 0 }

  // That rival may even win, since half of the column's lines hold a delimiter.
  if needed == 0 and table.dialect.chosen.dialect.quoting is :unquoted { return }
  expect table.rows.size == 40 + copies and table.columns.size == needed + 1
  expect table.rows[20].last_line == 22 + inners.size
}
