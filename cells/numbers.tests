// The cell with a decimal point and with a decimal comma, or "-" where it isn't a number.
fn readings(cell: Str) -> Text {
  DecimalMark.all.map(mark => read(cell, mark).map(number => number.plain()) else "-").join(" ")
}

expect readings("42") == "42 42"
expect readings("0") == "0 0"
expect readings("1.50") == "1.50 -"
expect readings("1,50") == "- 1.50"
expect readings(".5") == "0.5 -"
expect readings("1,234") == "1234 1.234"
expect readings("0,123") == "- 0.123"
expect readings("1234,567") == "- 1234.567"
expect readings("1,234,567.8") == "1234567.8 -"
expect readings("12,34,567") == "1234567 -"
expect readings("1.234.567,8") == "- 1234567.8"
expect readings("1\u{202f}234,5") == "- 1234.5"
expect readings("1.200.000.000") == "- 1200000000"
expect readings("1'234.5") == "1234.5 -"
expect readings("1,5E-07") == "- 1.5e-07"
expect readings("1e+21") == "1e+21 1e+21"
expect readings("+5") == "5 5"
expect readings(each("-5", "−5", "5-", "(5)")) == "-5 -5"

test "what only looks a little like a number isn't one" {
  cell =
    each("", "-", ".", "5.", "1,2,3", "1.2.3", "1 23", "1,234 567,8", "--5", "(-5)", "12E3", "5é")
  expect readings(cell) == "- -" and not is_numeric(cell)
}

test "a code is numeric, but isn't read as a number" {
  cell = each("007", "00", "-01", "01.5", "01,5", "012 345", "+4915112345678", "192.168.100.101")
  expect readings(cell) == "- -" and is_numeric(cell)
}

expect read("-9,223,372,036,854,775,808", :point)?.integer() == Int.min_value()
expect read("9223372036854775808", :point)?.integer() is none
expect read("1.0", :point)?.integer() is none

test "an amount reads back in either style" (whole: Int, cents: u8) {
  fraction = (cents % 100).zero_pad(2)
  expected = "{whole}.{fraction}"
  grouped = whole.with_commas()
  expect read("{grouped}.{fraction}", :point)?.plain() == expected
  expect read("{grouped.replace(",", ".")},{fraction}", :comma)?.plain() == expected
  expect read(grouped, :point)?.integer() == whole
}

type Group = Int where 1 <= it <= 4
type Groups = List<Group> where it.size <= 5

test "no phone number is read as a number, however it's spaced" (groups: Groups) {
  cell = "+" + groups.map(size => "7".repeat(size)).join(each("", " ", "-"))
  if cell.count("7") >= 7 { expect readings(cell) == "- -" }
}

test "scientific notation has only one reading" (whole: u8, fraction: u16, exponent: i8) {
  written = "{whole}.{fraction}e{exponent}"
  expect readings(written) == "{written} -"
  expect readings(written.replace(".", ",")) == "- {written}"
}
