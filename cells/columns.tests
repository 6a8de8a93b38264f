// Takes cells with | between them, and gives the kind, any symbol, mark or order, and the doubts.
fn verdict(column: Str) -> Text {
  guess = infer(column.split('|').list())
  var words: List<Text> = [guess.format.kind.name]
  if guess.format.symbol is some(symbol) { words.push(symbol.text) }
  if guess.format.decimal_mark is some(mark) { words.push(mark.name) }
  if guess.format.date_order is some(order) { words.push(order.name) }
  for question in guess.doubts { words.push("{question.name}?") }
  words.join(" ")
}

expect verdict("| ") == "empty"
expect verdict("NA|") == "text"
expect verdict("Ann|Bob|7") == "text"
expect verdict("Yes|no|TRUE") == "boolean"

expect verdict("1| 2\u{a0}|NULL|n/a|") == "integer"
expect verdict("1|99999999999999999999") == "decimal"
expect verdict("1,234|1,234,567") == "integer point"
expect verdict("1,234|2.5") == "decimal point"
expect verdict("1.234|2,5") == "decimal comma"
expect verdict("1,234|5,678|9") == "text ambiguous_numbers?"
expect verdict("1.5|1,5") == "text ambiguous_numbers?"
expect verdict("1.5|2.5|1,5") == "decimal point mixed_decimal_marks?"
expect verdict("90210|10001|60601|02134") == "text"

expect verdict("2026-01-02|3 Feb 2026") == "date"
expect verdict("2026-01-02|2026-01-02 10:00") == "timestamp"
expect verdict("01/02/2026|13/02/2026") == "date day_first"
expect verdict("01/02/2026|02/13/2026") == "date month_first"
expect verdict("01.02.26|13.02.26") == "date day_first short_years?"
expect verdict("01/02/2026|03/04/2026") == "text ambiguous_dates?"
expect verdict("01/01/2026|02/02/2026") == "text ambiguous_dates?"
expect verdict("2026-01-13|2026-01-14|01/02/2026") == "text ambiguous_dates?"
expect verdict("13/02/2026|02/13/2026") == "text ambiguous_dates?"
expect verdict("13/02/2026|14/02/2026|02/13/2026") == "date day_first mixed_date_orders?"
expect verdict("13/2/2026|14/2/2026|2/13/2026|x") == "text mixed_date_orders? column_kind?"

// A date that's impossible in both orders is evidence for neither.
expect verdict("1/2/2026|1/3/2026|1/4/2026|1/5/2026|31/2/2026") == "text ambiguous_dates?"

expect verdict("1|x") == "text column_kind?"
expect verdict("1|2|3|x") == "integer column_kind?"
expect verdict("1|2|3|4|x") == "integer"

test "the evidence counts every way that the cells can be read" {
  cells = "|NULL|yes|007|1|1,234|1.5|2.5|1,5|2026-01-02|1/2/2026|13/2/2026|x".split('|').list()
  expect infer(cells).evidence == Evidence {
    blank: 1,
    missing_markers: 1,
    filled: 11,
    booleans: 1,
    codes: 1,
    numbers: 5,
    plain_numbers: 1,
    fit_decimal_point: 4,
    fit_decimal_comma: 3,
    dates: 3,
    plain_dates: 1,
    fit_day_first: 3,
    fit_month_first: 2,
  }
}

// Neither decimal mark fits most of the cells.
expect verdict("1.5|2.5|1,5|x") == "text mixed_decimal_marks? column_kind?"

expect verdict("1.234e+05|2.345e-07") == "decimal point"
expect verdict("1.234e+05|2,5|3,5") == "decimal comma mixed_decimal_marks?"

expect verdict("$5| 6 $ |NULL|") == "integer $"
expect verdict("5%|2.5%") == "decimal % point"
expect verdict("€1.250|€2,5") == "decimal € comma"
expect verdict("$1|$99999999999999999999") == "decimal $"
expect verdict("$1.5|$2.5|$1,5") == "decimal $ point mixed_decimal_marks?"
expect verdict("$1.5|$1,5") == "text ambiguous_numbers?"
expect verdict("$1,250|".repeat(10) + "$1,25") == "decimal $ comma weak_decimal_mark?"

// Only the column's own amounts have a say in its mark and its type.
expect verdict("$1,250|".repeat(4) + each("1.5", "€1.5")) == "text ambiguous_numbers?"
expect verdict("$5|".repeat(4) + each("1.5", "€1.5", "007", "$007")) == "integer $"
expect verdict("5|".repeat(4) + each("€1.5", "$007")) == "integer"

// Each symbol is a type of its own.
expect verdict(each("$5|€6", "$5|6", "$5|x", "$5|007", "$5|$6|€7|8")) == "text column_kind?"
expect verdict("$5|€6|£7") == "text"
expect verdict("$5|$6|$7|€8") == "integer $ column_kind?"

// Amounts that would lose their zeros don't fit.
expect verdict("05%|07%|10%") == "text"
expect verdict("05%|10%|12%") == "integer % column_kind?"

// A cell that reads both ways, one that reads only one way, one that reads only the other way, and
// one that needs no choice.
table Choice  | both: Str      | only: Str   | other: Str  | plain: Str   | weak: Str {
  day_first   | "1/1/2026"     | "13/1/2026" | "1/13/2026" | "2026-01-05" | "weak_date_order"
  month_first | "1/2/26 10:00" | "1/13/26"   | "13/1/26"   | "5 Jan 2026" | "weak_date_order"
  comma       | "12,250"       | "13,25"     | "13.25"     | "987"        | "weak_decimal_mark"
  point       | " -1.250"      | "0.250"     | "0,250"     | "1 000"      | "weak_decimal_mark"
  thousands   | "12,250"       | "1,000,000" | "1.000.000" | "987"        | "weak_decimal_mark"
}

type Few = Int where 0 <= it <= 3

test "a choice is weak just if ten times as many cells read both ways, and none reads the other" (
  only: Few,
  plain: u8,
  markers: Few,
) {
  choice = each(Choice.all)
  both = max(10 * only + each(-1, 0, 1), 0)
  other = each(0, 1)
  column = "{choice.both}|".repeat(both)
    + "{choice.only}|".repeat(only)
    + "{choice.other}|".repeat(other)
    + "{choice.plain}|".repeat(plain)
    + "NULL|".repeat(markers)

  is_weak = only > 0 and other == 0 and both >= 10 * only
  expect verdict(column).words().filter(word => word.starts_with("weak")).join(" ")
    == if is_weak { "{choice.weak}?" } else { "" }
}

type Letter = u8 where 'A' <= it <= 'Z'
type Codes = List<(Letter, Letter)> where it.size <= 12
type Count = Int where 1 <= it <= 30

test "two-letter codes are text, and only another boolean makes NO an answer" (
  others: Codes,
  norways: Count,
) {
  codes = others.map(((first, second)) => "{Char(first)}{Char(second)}")
    + List.filled(norways, copy each("NO", " NO\u{a0}"))
  column = codes.join("|")
  noes = column.count("NO")
  expect verdict(column)
    == if noes * 2 >= codes.count(code => code != "NA") { "text column_kind?" } else { "text" }

  answer = each("YES", "No", "no", "nO", "FALSE", "true")
  if noes * 2 > codes.size { expect verdict("{column}|{answer}").starts_with("boolean") }
}
