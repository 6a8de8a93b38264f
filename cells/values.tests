// Takes a column's cells, with | between them.
fn values_of(column: Str) -> List<Value> {
  cells = column.split('|').list()
  format = columns.infer(cells).format
  cells.map(cell => read_value(cell, format))
}

const february_13 = Date { year: 2026, month: 2, day: 13 }

expect values_of("1| 2 ||N/A| x ") == [:integer(1), :integer(2), :empty, :empty, :misfit(" x ")]
expect values_of("1.234|2,50|3") == [:decimal("1234"), :decimal("2.50"), :decimal("3")]
expect values_of("yes|No") == [:boolean(true), :boolean(false)]
expect values_of(" Chad |NA| ") == [:text(" Chad "), :text("NA"), :empty]
expect values_of("02134|90210") == [:text("02134"), :text("90210")]
expect values_of("01/02/2026|03/04/2026") == [:text("01/02/2026"), :text("03/04/2026")]

expect values_of("2/13/2026|13 Feb 2026|007")
  == [:date(february_13), :date(february_13), :misfit("007")]

test "a date among timestamps is at midnight" {
  expect values_of("13/02/2026|13/02/2026 09:30") == [
    :timestamp(Timestamp { date: february_13, time: midnight }),
    :timestamp(Timestamp { date: february_13, time: Time { ..midnight, hour: 9, minute: 30 } }),
  ]
}

expect values_of("13.01.2026 10:00-11:00") == [:text("13.01.2026 10:00-11:00")]
expect values_of("+34 612 345 678") == [:text("+34 612 345 678")]
