// Amounts of money and percentages.

import /answers { Answers }
import /cells/column_answers { ColumnAnswers }
import /cells/rows { Misfit }
import /cells/values { Value }
import /guesser { Table, guess, guess_with_answers }
import /layout/starts { Start }
import ./helpers/answering { about }
import ./helpers/summaries { questions, roles, schema, values_in }
import ./helpers/texts { encoded }

fn decimals(digits: Str) -> List<Value> { digits.words().map(each => :decimal(each)) }

fn texts(cells: Str) -> List<Value> { cells.words().map(each => :text(each)) }

fn with_second_column(text: Str, answers: ColumnAnswers) -> Table {
  guess_with_answers(text, about([(1, answers)]))
}

test "a bank's dollars" {
  table = guess("""
    Date,Amount,Balance
    01/05/2026,-$4.50,"$1,200.00"
    01/15/2026,"$2,000.00",$ 3200.00
    01/20/2026,"($3,500.00)",$-300.00
    01/21/2026,+$2.00,$(298.00)
    """)

  expect schema(table) == "Date:date Amount:decimal$ Balance:decimal$"
  expect values_in(table, 1) == decimals("-4.50 2000.00 -3500.00 2.00")
  expect values_in(table, 2) == decimals("1200.00 3200.00 -300.00 -298.00")
  expect roles(table) == "hdddd" and questions(table) == ""
}

test "a price list's euros and discounts" {
  table = guess("Artikel;Preis;Rabatt\nA;12,50 €;5%\nB;1.200,00 €;12,5 %\nC;3,00\u{a0}€;20%")
  expect schema(table) == "Artikel:text Preis:decimal€ Rabatt:decimal%"
  expect values_in(table, 1) == decimals("12.50 1200.00 3.00")
  expect values_in(table, 2) == decimals("5 12.5 20")
  expect roles(table) == "hddd" and questions(table) == ""
}

test "euros, pounds and yen in Windows-1252" {
  text = "item;eur;gbp;jpy\nA;1,50 €;£2.25;¥300\nB;2,75 €;£3.50;¥450"
  table = guess(encoded(text, :windows_1252))
  expect schema(table) == "item:text eur:decimal€ gbp:decimal£ jpy:integer¥"
  expect values_in(table, 1) == decimals("1.50 2.75")
  expect values_in(table, 2) == decimals("2.25 3.50")
  expect values_in(table, 3) == [:integer(300), :integer(450)]
  expect roles(table) == "hdd" and questions(table) == "encoding"
}

const fees = "id,fee\n1,£5\n2,£6\n3,€7\n4,£8\n5,9.50\n6,NULL"

test "other symbols and bare numbers are misfits" {
  answered = with_second_column(fees, ColumnAnswers { kind: :integer })
  (table, doubts) = each((guess(fees), "column_kind@1"), (answered, ""))
  expect schema(table) == "id:integer fee:integer£"
  expect values_in(table, 1)
    == [:integer(5), :integer(6), :misfit("€7"), :integer(8), :misfit("9.50"), :empty]
  expect table.misfits
    == [Misfit { row: 2, column: 1, line: 4 }, Misfit { row: 4, column: 1, line: 6 }]
  expect roles(table) == "hdddddd" and questions(table) == doubts
}

const mixed = "id,fee,qty\n1,$5,1\n2,€6,2\n3,£7,3\n4,$8,$4\n5,¥9,5"

test "without a majority, amounts are text or misfits" {
  table = guess(mixed)
  expect schema(table) == "id:integer fee:text qty:integer"
  expect values_in(table, 1) == texts("$5 €6 £7 $8 ¥9")
  expect values_in(table, 2) == [:integer(1), :integer(2), :integer(3), :misfit("$4"), :integer(5)]
  expect table.misfits == [Misfit { row: 3, column: 2, line: 5 }]
  expect roles(table) == "hddddd" and questions(table) == ""
}

test "a column that's answered to be numbers needs the same majority for a symbol" {
  table = with_second_column(mixed, ColumnAnswers { kind: :decimal })
  expect schema(table) == "id:integer fee:decimal qty:integer" and table.misfits.size == 6
}

test "a column that's answered to be anything else has no symbol" {
  table = with_second_column(fees, ColumnAnswers { kind: each(:text, :boolean, :date, :timestamp) })
  expect table.columns[1].format.symbol is none and questions(table) == ""
}

test "amounts that read with either mark are text until that's answered" {
  written = texts("€1,250 €2,500")
  thousands: List<Value> = [:integer(1250), :integer(2500)]
  (answers, kind, values, doubts) = each(
    (ColumnAnswers {}, "text", written, "ambiguous_numbers@1"),
    (ColumnAnswers { kind: :decimal }, "text", written, "ambiguous_numbers@1"),
    (ColumnAnswers { decimal_mark: :comma }, "decimal€", decimals("1.250 2.500"), ""),
    (ColumnAnswers { decimal_mark: :point }, "integer€", thousands, ""),
    (ColumnAnswers { kind: :text }, "text", written, ""),
  )

  table = with_second_column("id;price\n1;€1,250\n2;€2,500", answers)
  expect schema(table) == "id:integer price:{kind}" and values_in(table, 1) == values
  expect roles(table) == "hdd" and questions(table) == doubts
}

test "one column of euros isn't split at its decimal commas" {
  table = guess("Preis\n1,50 €\n3,40 €\n5,00 €")
  expect schema(table) == "Preis:decimal€" and values_in(table, 0) == decimals("1.50 3.40 5.00")
  expect roles(table) == "hddd" and questions(table) == "delimiter"
}

test "an answered start has the same evidence as a guessed one" {
  (text, is_header) = each(("name,fee\nAnn,$5", true), ("Ann,$5\nBob,$6", false))
  evidence =
    guess_with_answers(text, Answers { start: Start { line: 1, is_header } }).header_evidence
  expect evidence == guess(text).header_evidence and evidence.typed_columns == 1
}

test "a symbol may be on either side, and makes a quantity of a phone number" {
  table = guess("id;gain\n1;+1 234 567 €\n2;-250 €\n3;30€\n4;€40\n5;€5%")
  expect schema(table) == "id:integer gain:integer€"
  expect values_in(table, 1)
    == [:integer(1_234_567), :integer(-250), :integer(30), :integer(40), :misfit("€5%")]
  expect table.misfits == [Misfit { row: 4, column: 1, line: 6 }]
  expect roles(table) == "hddddd" and questions(table) == ""
}

test "an amount is never cut to fit, and keeps its zeros" {
  table = with_second_column("id;fee\n1;$2.50\n2;$007\n3;$4", ColumnAnswers { kind: :integer })
  expect schema(table) == "id:integer fee:integer$"
  expect values_in(table, 1) == [:misfit("$2.50"), :misfit("$007"), :integer(4)]
}
