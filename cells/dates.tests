// The cell read day-first and month-first, or "-" where it isn't a date.
fn readings(cell: Str) -> Text {
  DateOrder.all.map(order => parse(cell)?.date(order).map(date => "{date}") else "-").join(" ")
}

expect readings(each("01/02/2026", "1-2-2026", "01.02.26", "1. 2. 2026")) == "2026-02-01 2026-01-02"
expect readings("13/02/2026") == "2026-02-13 -"
expect readings("02/13/2026") == "- 2026-02-13"
expect readings("29/02/2024") == "2024-02-29 -"
expect readings("31/12/68") == "2068-12-31 -"
expect readings("31/12/69") == "1969-12-31 -"

test "a leading year or a named month leaves one reading" {
  cell = each(
    "2026-09-03",
    "2026/9/3",
    "3 Sep 2026",
    "03-SEP-26",
    "03Sep2026",
    "2026-Sep-03",
    "Sept. 3, 2026",
    "September 3rd, 2026",
  )
  expect readings(cell) == "2026-09-03 2026-09-03"
  expect parse(cell)?.needs_order == false
}

test "what only looks a little like a date isn't one" {
  cell = each(
    "",
    "20260903",
    "29/02/2026",
    "13/13/2026",
    "1/2-2026",
    "1 2 2026",
    "1.2.10",
    "1/2/202",
    "0012-01-02",
    "3 Ma 2026",
    "3 Mayo 2026",
    "May June 2026",
    "2026-09-03x",
  )
  expect readings(cell) == "- -"
}

fn time_of(text: Str) -> Time? { parse("2026-09-03{text}")?.time }

expect time_of("") is none

expect time_of(" 9:05")
  == Time { hour: 9, minute: 5, second: 0, nanosecond: 0, offset_minutes: none }

expect time_of("T23:59:58.25Z")
  == Time { hour: 23, minute: 59, second: 58, nanosecond: 250_000_000, offset_minutes: 0 }

expect time_of(" 12:00 AM")?.hour == 0
expect time_of(", 12:00:00 PM")?.hour == 12
expect time_of(" 1:00pm")?.hour == 13
expect time_of(each("T10:00-05:30", " 10:00 -0530"))?.offset_minutes == -330
expect time_of(" 10:00:00+02")?.offset_minutes == 120

test "a bad time spoils its date" {
  time = each(
    "24:00",
    "13:00 PM",
    "10:60",
    "10:5",
    "10",
    "10:00:00.1234567891",
    "10:00+1",
    "10:00 CET",
    "10:00Zx",
  )
  expect parse("2026-09-03 {time}") is none
}

test "any date reads back in the order that it was written" (date: Date) {
  if date.year < 1000 { return }
  expect parse("{date.day}/{date.month}/{date.year}")?.date(:day_first) == date
  expect parse("{date.month}/{date.day}/{date.year}")?.date(:month_first) == date
  expect parse("{date}")?.date(each(DateOrder.all)) == date
}

type Minute = Int where 0 <= it < 1440

fn clock(minute: Minute) -> Text { "{(minute / 60).zero_pad(2)}:{(minute % 60).zero_pad(2)}" }

test "the end of a span is never taken for an offset" (from: Minute, to: Minute) {
  seconds = each("", ":00")
  span = clock(from) + seconds + each("-", " -", " - ") + clock(to) + seconds
  expect parse(each("2026-09-03 ", "3.9.2026, ", "3 Sep 2026 ") + span) is none
}

test "an offset reads back as programs write it" (at: Minute, offset: Minute, is_west: Bool) {
  zone = (if is_west { "-" } else { "+" }) + clock(offset)
  written =
    each("T{clock(at)}{zone}", " {clock(at)}:00{zone}", " {clock(at)} {zone.replace(":", "")}")
  expect time_of(written)?.offset_minutes == i16(if is_west { -offset } else { offset })
}
