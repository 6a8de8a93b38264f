// Reads dates, each of which may have a time of day.

import scan { Scanner }
import time { Date }

pub type DateOrder = day_first | month_first

// The first of the hundred years that a two-digit year may stand for. They all have four digits.
pub type EarliestYear = u16 where 1000 <= it <= 9900

// Its fields are narrow because it sets the size of every value in a table.
pub data Time {
  hour: u8,
  minute: u8,
  second: u8,
  nanosecond: u32,
  // Minutes east of UTC, if the cell says.
  offset_minutes: i16?,
}

// A date as it was written, which may be valid in one order, in both or in neither.
pub type Written {
  // Below 100 if it has two digits.
  year: Int,
  // The day and the month, if the day comes first.
  day: Int,
  month: Int,
  // This is false if the year leads or the month is named, which leaves only one reading.
  pub readonly needs_order: Bool,
  pub readonly has_short_year: Bool,
  pub readonly time: Time? = none,
}

const digits = ascii_set("0123456789")
const letters = ascii_set_where(byte => byte.is_letter())
const separators = ascii_set("/-., ")
const ordinal_endings: List<Text> = ["st", "nd", "rd", "th"]

const month_names: List<Text> =
  "january february march april may june july august september october november december".words()
    .map(name => copy name)

// As in POSIX, 68 is 2068 and 69 is 1969.
const usual_earliest_year = 1969

pub fn Written.date(self, order: DateOrder, earliest: EarliestYear? = none) -> Date? {
  year = if @has_short_year { full_year(@year, earliest else usual_earliest_year) } else { @year }
  if @needs_order and order is :month_first {
    Date.of(year, @day, @month)
  } else {
    Date.of(year, @month, @day)
  }
}

fn full_year(short: Int, earliest: EarliestYear) -> Int {
  claim earliest <= result < earliest + 100 and result.floor_mod(100) == short.floor_mod(100)

  Int(earliest) + (short.floor_mod(100) - Int(earliest)).floor_mod(100)
}

pub fn parse(cell: Str) -> Written? {
  claim if cell.bytes.all(byte => byte.is_digit()) { result is none }

  var scanner = scan.new(cell)
  first = try eat_part(edit scanner)
  separator = scanner.eat_while(separators)
  second = try eat_part(edit scanner)
  second_separator = scanner.eat_while(separators)
  third = scanner.eat_while(digits)
  if third.is_empty() { return none }

  written = if first[0].is_letter() {
    try with_named_month(second, first, third)
  } else if second[0].is_letter() {
    if first.size == 4 {
      try with_named_month(third, second, first)
    } else {
      try with_named_month(first, second, third)
    }
  } else {
    if separator != second_separator { return none }
    try in_digits(first, second, third, separator)
  }

  if scanner.is_at_end() { return written }
  is_iso = scanner.eat("T")
  if not is_iso and not scanner.eat(", ") and not scanner.eat(" ") { return none }
  time = try eat_time(edit scanner, is_iso)
  if scanner.is_at_end() { Written { ..written, time } } else { none }
}

// Reads a word or a number, and drops the ending of one such as 3rd.
fn eat_part(edit scanner: Scanner) -> Str? {
  number = scanner.eat_while(digits)
  if not number.is_empty() {
    _ = ordinal_endings.any(ending => scanner.eat(ending))
    return number
  }

  word = scanner.eat_while(letters)
  if word.is_empty() { none } else { word }
}

fn with_named_month(day: Str, name: Str, year: Str) -> Written? {
  if not 3 <= name.size { return none }
  index = try month_names.find_where(month => month.bytes.starts_with_no_case_ascii(name))
  Written {
    year: try read_year(year),
    day: try small_number(day),
    month: index + 1,
    needs_order: false,
    has_short_year: year.size == 2,
  }
}

fn in_digits(first: Str, second: Str, third: Str, separator: Str) -> Written? {
  if separator is not ("/" | "-" | "." | ". ") { return none }
  is_year_first = first.size == 4
  (day, year) = if is_year_first { (third, first) } else { (first, third) }

  // 1.2.10 is a version number.
  if separator == "." and year.size == 2 and (day.size < 2 or second.size < 2) { return none }

  Written {
    year: try read_year(year),
    day: try small_number(day),
    month: try small_number(second),
    needs_order: not is_year_first,
    has_short_year: year.size == 2,
  }
}

// A year such as 0012 is refused, since the cell is likelier to be a code that needs its zeros.
fn read_year(text: Str) -> Int? {
  if text.size == 4 and text[0] != '0' { return text.bytes.parse_digits(10) }
  if text.size == 2 { small_number(text) } else { none }
}

fn small_number(text: Str) -> Int? {
  if text.size <= 2 { text.bytes.parse_digits(10) } else { none }
}

fn eat_time(edit scanner: Scanner, is_iso: Bool) -> Time? {
  var hour = try small_number(scanner.eat_while(digits)), second = 0, nanosecond = 0
  if not scanner.eat(":") { return none }
  minute = try eat_sixtieths(edit scanner)
  has_seconds = scanner.eat(":")
  if has_seconds {
    second = try eat_sixtieths(edit scanner)
    if scanner.eat(".") or scanner.eat(",") {
      fraction = scanner.eat_while(digits)
      if fraction.size > 9 { return none }
      nanosecond = (try fraction.bytes.parse_digits(10)) * Int(10).pow(9 - fraction.size)
    }
  }

  _ = scanner.eat(" ") or scanner.eat("\u{202f}")
  is_morning = scanner.eat("AM") or scanner.eat("am")
  if is_morning or scanner.eat("PM") or scanner.eat("pm") {
    if not 1 <= hour <= 12 { return none }
    hour = hour % 12 + if is_morning { 0 } else { 12 }
    _ = scanner.eat(" ")
  }

  if hour > 23 { return none }
  could_be_span = not is_iso and not has_seconds
  offset_minutes: i16? = if scanner.is_at_end() {
    none
  } else {
    i16(try eat_offset(edit scanner, could_be_span))
  }

  Time {
    hour: u8(hour),
    minute: u8(minute),
    second: u8(second),
    nanosecond: u32(nanosecond),
    offset_minutes,
  }
}

fn eat_sixtieths(edit scanner: Scanner) -> Int? {
  text = scanner.eat_while(digits)
  if text.size == 2 { text.bytes.parse_digits_max(10, 59) } else { none }
}

// Reads Z, UTC, GMT, +01, +0100 or +01:00, but not the end of a span such as 10:00-11:00.
fn eat_offset(edit scanner: Scanner, could_be_span: Bool) -> Int? {
  if scanner.eat("Z") or scanner.eat("UTC") or scanner.eat("GMT") { return 0 }
  is_west = scanner.eat("-")
  if not is_west and not scanner.eat("+") { return none }

  text = scanner.eat_while(digits)
  minutes = match text.size {
    2 if is_west and could_be_span => return none
    2 => if scanner.eat(":") { try eat_sixtieths(edit scanner) } else { 0 }
    4 => try text.bytes[2..].parse_digits_max(10, 59)
    else => return none
  }

  offset = (try text.bytes[..2].parse_digits_max(10, 23)) * 60 + minutes
  if is_west { -offset } else { offset }
}
