// A column's type, date order and decimal mark are guessed from all its cells, and no others.

import time { Date }
import /cells/rows { Misfit }
import /cells/values { Value }
import /guesser { guess }
import ./helpers/summaries { questions, schema }
import ./helpers/texts { numbered }

test "each date column is settled on its own" {
  table = guess("ordered,shipped\n01/02/2026,01/13/2026\n03/04/2026,03/04/2026\n")
  expect schema(table) == "ordered:text shipped:date"
  expect table.rows[1].values == [:text("03/04/2026"), :date(Date { year: 2026, month: 3, day: 4 })]
  expect questions(table) == "ambiguous_dates@0"
}

test "the last of many rows can settle a column" {
  table = guess("day,zip\n" + "01/02/2026,90210\n".repeat(5000) + "13/02/2026,02134\n")
  expect schema(table) == "day:date zip:text" and questions(table) == "weak_date_order@0"
}

const first_of_month = "N,N/1/2026"

test "a date order that rests on one typo is used, with a doubt" {
  table = guess("id,due\n" + numbered(first_of_month, 1, 13))
  expect schema(table) == "id:integer due:date"
  expect table.columns[1].format.date_order is some(:day_first)
  expect table.rows.map(row => row.values[1])
    == List.filled_by(13, at => Value.date(Date { year: 2026, month: 1, day: at + 1 }))
  expect questions(table) == "weak_date_order@1"
}

test "a date order is weak at ten to one, and not at nine" {
  expect questions(guess("id,due\n" + numbered(first_of_month, 3, 13))) == "weak_date_order@1"
  expect questions(guess("id,due\n" + numbered(first_of_month, 4, 13) + each("", "14,2026-01-05")))
    == ""
}

test "a decimal mark that rests on one typo is used, with a doubt" {
  text = "id;amount\n" + numbered("N;N,250", 1, 12) + "13;13,25\n"
  table = guess(text)
  expect schema(table) == "id:integer amount:decimal"
  expect table.columns[1].format.decimal_mark is some(:comma)
  expect table.rows[0].values[1] == :decimal("1.250")
  expect table.rows[12].values[1] == :decimal("13.25")
  expect questions(table) == "weak_decimal_mark@1"
  expect questions(guess(text + "14;14,5")) == ""
}

test "mixed date orders aren't called weak as well" {
  year = numbered(first_of_month, 1, 12)
  table = guess("id,due\n{year}{year}13,13/1/2026\n14,14/1/2026\n15,1/15/2026")
  expect table.columns[1].format.date_order is some(:day_first)
  expect table.misfits == [Misfit { row: 26, column: 1, line: 28 }]
  expect questions(table) == "mixed_date_orders@1"
}

test "country codes stay text, though most are Norway's" {
  table = guess("""
    id,country,paid,late
    1,NO,NO,No
    2,NO,YES,No
    3,NA,NA,No
    4,NO,NO,No
    5,NO,NO,No
    6,SE,NO,No
    """)

  expect schema(table) == "id:integer country:text paid:boolean late:boolean"
  expect table.rows.map(row => row.values[1])
    == ["NO", "NO", "NA", "NO", "NO", "SE"].map(code => Value.text(code))
  expect table.rows[2].values[2] is :empty and table.misfits.is_empty()
  expect questions(table) == "column_kind@1"
}
